// The rules that `Session.start` and `Session.respond` claim to keep. Only claims use these, and
// they're written apart from the code so that they don't share its slips.
part of session

// Moves

// The move that was typed, if there was one and it's allowed.
spec fn Session.allowed_move(self, typed: Command?) -> Move? {
  if typed is some(:play(move)) and @history.game.preview(move) returns _ { move } else { none }
}

// The move comes next in the history, before any reply, and the earlier ones still stand.
spec fn Session.has_recorded(self, move: Move, before: History) -> Bool {
  count = before.turns.size
  @history.continues(before) and @history.turns.size > count and @history.turns[count].move == move
}

// A person's move takes one turn, and earns what its preview said.
spec fn Session.has_scored_as_previewed(self, move: Move, before: Game) -> Bool {
  was = before.player(before.to_move())
  now = @history.game.player(before.to_move())
  if @history.setup.is_person(before.to_move()) and before.preview(move) returns previewed {
    now.turns_taken() == was.turns_taken() + 1 and now.score == was.score + previewed.points()
  }
}

// No turn, bead, tube or score has changed, nor the history, nor the computer's random numbers.
spec fn Session.leaves_game_as_in(self, before: History) -> Bool {
  @history.game == before.game
    and identical(@history.rng, before.rng)
    and identical(@history.turns, before.turns)
}

// Taking turns

// No person has gained or lost a turn, a bead, the tube or a point since `before`.
spec fn Session.leaves_people_as_in(self, before: Game) -> Bool {
  every seat: Seat {
    if @history.setup.is_person(seat) { @history.game.player(seat) == before.player(seat) }
  }
}

// One person's line makes no move for another.
spec fn Session.leaves_other_person_as_in(self, before: Game) -> Bool {
  other = before.to_move().other()
  if @history.setup.is_person(:first) and @history.setup.is_person(:second) {
    @history.game.player(other) == before.player(other)
  }
}

// The computer has made any move that's due, so nobody is left typing moves for it.
spec fn Session.awaits_person(self) -> Bool {
  @history.game.is_over() or @history.setup.is_person(@history.game.to_move())
}

// The level

// Only the level can change. It becomes the one that's typed, if the computer is playing and the
// game isn't over.
spec fn Session.setup_after(self, typed: Command?) -> Setup {
  has_computer = not @history.setup.is_person(:first) or not @history.setup.is_person(:second)
  if typed is some(:level(:set(level))) and has_computer and not @history.game.is_over() {
    Setup { ..@history.setup, level }
  } else {
    @history.setup
  }
}

// Saving, and the end of a session

spec fn Session.is_unsaved(self) -> Bool { @file is some(file) and file.last_write_failed }

// Nobody whose game couldn't be written is left without a prompt at the end of `lines`.
spec fn Session.leaves_a_way_to_save(self, lines: [Text]) -> Bool {
  if @is_unsaved() and not @has_quit { not @is_finished() and lines.last() == @prompt() }
}

// A session ends when the player quits. It also ends with its game, unless that was being studied,
// or the move that ended it couldn't be written.
spec fn Session.should_finish(self, was_studying: Bool, has_moved: Bool) -> Bool {
  @has_quit or (@history.game.is_over() and not was_studying and not (has_moved and @is_unsaved()))
}
