// Keeps a session's file up to date, and tells the player when it isn't.
part of session

// From now on, the game is kept in a new file. If that can't be made, it's kept where it was.
fn Session.save(edit self, request: SaveRequest) -> Text {
  :named(name) = request else return wording.barred_name
  @file = game_file.create(name.path(), name.text, @history.record()) catch _ {
    return wording.cant_save_to(name.text)
  }

  wording.saving_to(name.text)
}

// Each move, undo and change of level calls this.
fn Session.write_file(edit self) {
  if edit @file is some(file) { file.write(@history.record()) }
}

// The game's file, if the last write to it failed.
fn Session.stale_file(self) -> read GameFile? {
  if @file is some(file) and file.last_write_failed { file } else { none }
}

fn Session.write_warning(self) -> List<Text> {
  if @stale_file() is some(file) { [wording.cant_save_to(file.name)] } else { [] }
}

// A game's last move ends the program, which would lose an ending that couldn't be written. So such
// a game is opened for study, where there's a prompt at which to save it elsewhere.
fn Session.study_if_ending_is_unsaved(edit self) -> List<Text> {
  if not @history.game.is_over() or @stale_file() is none { return [] }
  @is_studying = true
  [wording.how_to_keep]
}
