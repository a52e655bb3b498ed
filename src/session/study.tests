// Studying a finished game, which was resumed so or couldn't be written.
import io
import system { FakeDisk }
import ../computer { Level }
import ../mirrors
import ../record { Record }
import ../session { Session, after_typing, pairings, prompt_of, resumed, studying, try_every_move }
import ../setup { Controller }
import ../wording
import ./printed { picture_height, study_prompt }

with Fs, Disk, FileInfo, FileControl = FakeDisk.new()

// The game in `studying`, resumed with its last `count` moves still to play.
fn nearly_done(first: Controller, second: Controller, count: Size) -> Session {
  whole = studying(first, second).history.record()
  io.save("done", Record { ..whole, moves: whole.moves[..24 - count] }.spell())
  resumed("done")
}

fn unsaved_ending(session: Session, name: Str) -> List<Text> {
  [
    wording.verdict(session.history),
    "Can't save to {name}.",
    "Type save NAME to keep this game.",
    study_prompt,
  ]
}

test "a finished game resumes for study, where there are no moves to ask about" {
  var session = studying(:human, :human)
  lines = session.start()
  expect lines[picture_height + 1..]
    == ["Player 1    22", "Player 2    25", "Player 2 wins, 25 to 22.", study_prompt]

  expect session.respond(each("e3", "d1", "turn left", "preview d1", "moves", "hint"))
    == ["The game is over.", study_prompt]
  expect session.respond("look") == lines
  expect session.respond("history")[23..]
    == ["24. Player 2 plays ruby on g3: 0 points (22 to 25)", study_prompt]
  expect session.respond("save again") == ["Saving to again.", study_prompt]
  expect io.read("again") == io.read("done") and not session.is_finished()
  expect session.respond("quit").is_empty() and session.is_finished()
}

test "after an undo, a studied game is under way again, and its last move ends it" {
  (first, second) = each(pairings)
  var session = studying(first, second)
  expect session.respond("undo").last_items(1)[0].contains("turn 12 of 12")
  expect resumed("done").history.turns.size == if second == :human { 23 } else { 22 }

  var quitting = copy session
  expect quitting.respond("quit") == ["The game is left unfinished."]
  expect session.respond("g3").last() == wording.verdict(session.history) and session.is_finished()
}

test "a game between two computers can be studied, but has no move to take back" {
  var session = studying(:computer, :computer)
  expect session.respond("undo") == ["There's no move to take back.", study_prompt]
  expect not session.is_finished()
}

test "the level of a finished game can't be set until a move is taken back" {
  (first, second) = each(pairings[..2])
  var session = studying(first, second)
  before = io.read_text("done")
  level = each(Level.all).name
  expect session.respond("level {level}") == ["The game is over.", study_prompt]
  expect session.respond("level") == ["The level is normal.", study_prompt]
  expect session.respond("level expert") == ["Choose easy, normal or hard.", study_prompt]
  expect io.read_text("done") == before

  _ = session.respond("undo")
  expect session.respond("level {level}") == ["The level is now {level}.", prompt_of(session)]
  expect resumed("done").history.setup.level.name == level
}

test "in study, two people still have no level, and two computers' level can't be set" {
  (both, answer) = each(
    (Controller.human, "The computer isn't playing."),
    (Controller.computer, "The game is over."),
  )
  var session = studying(both, both)
  expect session.respond("level hard") == [answer, study_prompt]
  expect resumed("done").history.setup.level == :normal
}

test "if the last move can't be written, that's said after the result, with how to keep the game" {
  var session =
    after_typing(List.filled_by(23, cell => mirrors.cell_name(cell)).map(name => name[..]))
  _ = session.respond("save mine")
  Fs.free_bytes = 0
  lines = session.respond("e5")
  expect lines.last_items(4) == unsaved_ending(session, "mine")
  expect not session.is_finished()
}

test "whoever moves last, a game that can't be written is then studied as if it were resumed" {
  (first, second, count) = (each(Controller.all), each(Controller.all), each(1, 2))
  var session = nearly_done(first, second, count)
  Fs.denied = ["done"]
  var lines = session.start()
  while not session.history.game.is_over() {
    lines = session.respond(try_every_move(session.history.game)[0].0)
  }

  expect lines.last_items(4) == unsaved_ending(session, "done")

  expect session.respond("save kept") == ["Saving to kept.", study_prompt]
  io.copy_file("kept", "copy")
  var expected = resumed("copy")
  for line in ["look", "history", "e5", "hint", "level", "undo", "quit"] {
    expect session.respond(line) == expected.respond(line)
    expect session.is_finished() == (line == "quit")
  }
}

test "a game whose last write succeeds ends the session, though an earlier one failed" {
  var session = nearly_done(:human, :human, 1)
  Fs.denied = ["done"]
  for line in ["g3", "undo"] { _ = session.respond(line) }
  lines = session.respond("g3")
  expect lines.last_items(4) == unsaved_ending(session, "done")

  _ = session.respond("undo")
  Fs.denied = []
  expect session.respond("g3").last() == wording.verdict(session.history) and session.is_finished()
}
