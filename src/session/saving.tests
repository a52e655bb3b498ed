// Saving a game, writes that fail, and resuming.
import random
import system { FakeDisk }
import ../fixtures { deal_3 }

with Fs, Disk, FileInfo, FileControl = FakeDisk.new()

test "no file is touched until save, which keeps the game there after each move and undo" {
  var session = dealt(3, :human, :computer)
  for line in ["e3", "undo", "e5"] { _ = session.respond(line) }
  expect Fs.files.is_empty()

  expect session.respond("SAVE Mine.txt")
    == ["Saving to Mine.txt.", "Player, turn 2 of 12: where does your ruby () go?"]
  expect io.read_text("Mine.txt") == "{deal_3}e5\na1\n"
  _ = session.respond("c1")
  expect io.read_text("Mine.txt") == "{deal_3}e5\na1\nc1\nb1\n"
  for _ in 0..2 { _ = session.respond("undo") }
  expect io.read_text("Mine.txt") == deal_3 and Fs.files.size == 1
}

test "a second save leaves the first file as it stands" {
  var session = dealt(3, :human, :computer)
  for line in ["save one", "e5", "save two", "c1"] { _ = session.respond(line) }
  expect io.read_text("one") == "{deal_3}e5\na1\n"
  expect io.read_text("two") == "{deal_3}e5\na1\nc1\nb1\n"
}

test "a save that's refused changes nothing, so the game is still kept where it was" {
  io.make_folders("old")
  io.save("notes", "Buy more beads.\n")
  io.save("taken\u{fffd}", "")
  Fs.denied = ["locked"]
  var session = dealt(3, :human, :computer)
  _ = session.respond("save mine")
  before = copy Fs.files

  barred: List<Str> = ["a\0", "old/a\u{7f}", "taken\u{fffd}"]
  unusable: List<Str> = [
    "notes", "mine", "old", "old/new", "./new", "/new", "new/", ".", "..", "locked",
  ]
  name = each(barred + unusable)
  answer = if barred.has(name) { "Can't save under that name." } else { "Can't save to {name}." }
  expect session.respond("save {name}") == [answer, prompt_of(session)]
  expect Fs.files == before
  _ = session.respond("e5")
  expect io.read_text("mine") == "{deal_3}e5\na1\n"
}

test "a write that fails is reported once, after the standings, and play goes on" {
  var session = dealt(3, :human, :computer), unsaved = dealt(3, :human, :computer)
  _ = session.respond("save mine")
  Fs.denied = ["mine"]
  for line in ["e5", "c1", "undo"] {
    var expected = unsaved.respond(line)
    expected.insert(expected.size - 1, "Can't save to mine.")
    expect session.respond(line) == expected
  }

  Fs.denied = []
  expect io.read_text("mine") == deal_3
  for line in ["look", "e5", "c1"] { expect session.respond(line) == unsaved.respond(line) }
  expect io.read_text("mine") == "{deal_3}e5\na1\nc1\nb1\n"
}

test "a game that's resumed at every prompt is answered like one that's played straight through" {
  (first, second) = each(pairings)
  seed = each(0..3)
  var rng = random.new(seed), straight = easy_game(seed, first, second)
  var saving = copy straight
  _ = saving.respond("save game")
  while not straight.is_finished() {
    var session = resumed("game")
    expect session.start() == straight.respond("look")
    expect move_at(:easy, session) == move_at(:easy, straight)

    (move, _) = random_move(straight.history.game, edit rng)
    for line in ["history", if rng.below(4) == 0 { "undo" } else { move[..] }] {
      expect session.respond(line) == straight.respond(line)
    }
  }
}

test "a hint is the same after an undo or a resume" {
  var session = late_game(each(telling_seeds))
  hand_over(edit session, :computer, :human)
  io.save("game", session.history.record().spell())
  session = resumed("game")
  hint = session.respond("hint")
  for line in [command.spell(move_at(:easy, session)), "undo"] { _ = session.respond(line) }
  expect session.respond("hint") == hint
  session = resumed("game")
  expect session.respond("hint") == hint
}
