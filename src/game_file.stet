// The file that a game is kept in. It's only ever written whole, and never over someone else's.
// Its path is whatever --game names, or a name that save_name.stet has accepted.
import io
import ./record { Record }

pub type GameFile {
  path: Path,
  pub readonly name: Text,  // This is how the player spelled the path.
  // What this run last read or wrote there. It's none once something else has been found in its
  // place, since the same bytes would then be the work of whoever took the file over.
  own_contents: List<u8>?,
  pub readonly last_write_failed: Bool = false,
}

// Fails if anything has that name already.
pub fn create(path: Path, name: Str, game: Record) -> GameFile {
  claim never uses files except [io.save_new]

  contents = game.spell().into_bytes()
  io.save_new(path, contents)
  GameFile { path, name, own_contents: contents }
}

// Returns none if there's no such file.
pub fn open(path: Path, name: Str) -> (GameFile, Record)? {
  claim never uses files except [files.read]

  found = try io.stat(path)

  // A pipe or a device can't keep a game, and reading one may never end.
  if found.kind is not :file | :folder { fail io.error(path, :not_file) }
  contents = io.read(path)
  game = record.parse(contents.utf8_lossy())
  (GameFile { path, name, own_contents: contents }, game)
}

// Brings the file up to date, or else sets `last_write_failed`.
pub fn GameFile.write(edit self, game: Record) {
  contents = game.spell().into_bytes()
  var may_write = false
  io.update(@path, found => {
    may_write = found is none or found == @own_contents
    if not may_write {
      @own_contents = none
      fail io.error(@path, :changed)
    }

    copy contents
  }) catch _ {
    // A write that fails may still have happened. Look now, since another run may write the same
    // bytes later. If there's no telling, it's safer to give the file up than to overwrite theirs.
    if may_write and @is_known_to_hold(contents) { @own_contents = contents }
    @last_write_failed = true
    return
  }

  @own_contents = contents
  @last_write_failed = false
}

fn GameFile.is_known_to_hold(self, contents: [u8]) -> Bool {
  found = io.read(@path) catch _ { return false }
  found == contents
}
