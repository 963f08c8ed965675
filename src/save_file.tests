// These tests change the game, its file and the disk in any order, and check what each save says.
import system { FakeDisk, FakeLog }
import ./box_1 { first_spot }
import ./game { Game }

with Fs, Disk, FileInfo, FileControl = FakeDisk.new(), Log = FakeLog.new()

table Guess | words: Str {
  erased    | ""
  oil       | "oil"
  salt      | "salt"
}

// A save syncs the new file, renames it, and then syncs the folder.
type Fault = full_disk | first_sync | second_sync

type Step = play(Guess, Fault?) | remove_file | replace_file

const strangers = "shopping list"

fn holds(contents: Str) -> Bool {
  Fs.files.get("game.json") is some(found) and found == contents
}

fn is_kept(edit file: SaveFile, state: Desk, fault: Fault?) -> Bool {
  Fs.free_bytes = if fault == :full_disk { 0 } else { 1_000_000 }
  Fs.syncs_before_failure = match fault {
    some(:first_sync) => 0
    some(:second_sync) => 1
    else => none
  }

  file.keep(state) catch _ { return false }
  true
}

test "a save succeeds only if the file holds the game, and fails only for a reason" (
  steps: List<Step>,
) {
  run_as_written()
  var file = SaveFile.open("game.json"), state = Desk { game: Game.new(1) }
  for step in steps.first_items(30) {
    match step {
      :remove_file => _ = Fs.files.swap_remove("game.json")
      :replace_file => Fs.files["game.json"] = copy strangers.bytes
      :play(guess, fault) => {
        state.game.write(first_spot, guess.words)
        is_strangers = holds(strangers)
        if is_kept(edit file, state, fault) {
          expect holds(save.encode(state))
        } else {
          expect is_strangers or fault is not none
        }

        expect holds(strangers) == is_strangers
      }
    }
  }
}
