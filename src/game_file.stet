// The file that a game is kept in. It's only ever written whole, and never over someone else's.
import io
import ./record { Record }

pub type GameFile {
  path: Path,
  pub readonly name: Text,  // This is how the player spelled the path.
  // What the file may hold if nobody else has touched it. A write that fails may still have
  // happened, so after one there's more than one possibility.
  own_contents: List<List<u8>>,
  pub readonly last_write_failed: Bool = false,
}

// Fails if anything has that name already.
pub fn create(path: Path, name: Str, game: Record) -> GameFile {
  claim never uses files except [io.save_new]

  contents = game.spell().into_bytes()
  io.save_new(path, contents)
  GameFile { path, name, own_contents: [contents] }
}

// Returns none if there's no such file.
pub fn open(path: Path, name: Str) -> (GameFile, Record)? {
  claim never uses files except [files.read]

  found = try io.stat(path)

  // A pipe or a device can't keep a game, and reading one may never end.
  if found.kind is not :file | :folder { fail io.error(path, :not_file) }
  contents = io.read(path)
  game = record.parse(contents.utf8_lossy())
  (GameFile { path, name, own_contents: [contents] }, game)
}

// Brings the file up to date, or else sets `last_write_failed`.
pub fn GameFile.write(edit self, game: Record) {
  contents = game.spell().into_bytes()
  io.update(@path, found => @replacement(found, contents)) catch _ {
    @own_contents.push_unique(contents)
    @last_write_failed = true
    return
  }

  @own_contents = [contents]
  @last_write_failed = false
}

// Fails if the file that was found is no longer this game's.
fn GameFile.replacement(self, found: [u8]?, contents: [u8]) -> List<u8> {
  if found is some(bytes) and not @own_contents.any(own => own == bytes) {
    fail io.error(@path, :changed)
  }

  copy contents
}
