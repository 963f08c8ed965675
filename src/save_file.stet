// Keeps a game in the file that the player named.
import io
import ./desk { Desk }
import ./save

pub type SaveFile {
  path: Path,
  // What this sitting last read there or wrote, or none if the file was missing.
  contents: List<u8>?,
  // What a failed save was writing, which the file may hold all the same.
  unconfirmed: List<u8>? = none,
}

pub fn SaveFile.open(path: Path) -> SaveFile { SaveFile { path, contents: contents_of(path) } }

fn contents_of(path: Path) -> List<u8>? {
  io.read(path) catch io.Error { reason: :missing, .. } { return none }
}

// Returns none for a file that's yet to be made.
pub fn SaveFile.desk(self) -> Desk? { save.decode(try @contents) }

// Fails if something else has written the file, since that may be another sitting's work.
pub fn SaveFile.keep(edit self, state: Desk) {
  latest = save.encode(state).into_bytes()
  if @unconfirmed is none and @contents == latest and contents_of(@path) == latest { return }

  io.update(@path, found => {
    if found is some(other) and @contents != other and @unconfirmed != other and other != latest {
      fail io.error(@path, :changed)
    }

    (@contents, @unconfirmed) = (found, latest)
    latest
  })

  (@contents, @unconfirmed) = (latest, none)
}
