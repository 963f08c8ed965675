// Keeps a game in the file that the player named.
import io
import ./desk { Desk }
import ./save

// `contents` is what the file held when it was last read or written, or none if it wasn't there.
pub type SaveFile { path: Path, contents: List<u8>? }

pub fn SaveFile.open(path: Path) -> SaveFile {
  contents = io.read(path) catch io.Error { reason: :missing, .. } {
    return SaveFile { path, contents: none }
  }

  SaveFile { path, contents }
}

// Returns none for a file that's yet to be made.
pub fn SaveFile.desk(self) -> Desk? { save.decode(try @contents) }

// Fails if something else has written the file, since that may be another sitting's work.
pub fn SaveFile.keep(edit self, state: Desk) {
  latest = save.encode(state).into_bytes()
  if @contents == latest { return }

  io.update(@path, found => {
    if found is some(other) and @contents != other and other != latest {
      fail io.error(@path, :changed)
    }

    latest
  })

  @contents = latest
}
