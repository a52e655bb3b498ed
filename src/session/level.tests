// The computer's level: naming it, changing it, and keeping it in the file.
import io
import random
import system { FakeDisk }
import ../command
import ../computer { Level }
import ../fixtures { deal_3 }
import ../session {
  dealt, easy_game, hand_over, late_game, move_at, pairings, prompt_of, random_move, replayed,
  resumed, telling_seeds,
}
import ../setup { Setup }
import ./printed { read_reports, true_report }

with Fs, Disk, FileInfo, FileControl = FakeDisk.new()

// The hard level is too slow for whole games here.
const quick_levels: List<Level> = [:easy, :normal]

test "level names the level or sets it, in one line, and anything else after it is refused" {
  (first, second) = each(pairings[..2])
  var session = easy_game(3, first, second)
  prompt = prompt_of(session)
  for (line, answer) in [
    ("level", "The level is easy."),
    ("level normal", "The level is now normal."),
    ("  LEVEL   Hard ", "The level is now hard."),
    ("level hard", "The level is now hard."),
    ("level expert", "Choose easy, normal or hard."),
    ("level easy hard", "Choose easy, normal or hard."),
    ("Level", "The level is hard."),
  ] {
    expect session.respond(line) == [answer, prompt]
  }
}

test "between two people, no level command changes anything" {
  var session = dealt(3, :human, :human)
  expect session.respond(each("level", "level easy", "level expert", "level easy hard"))
    == ["The computer isn't playing.", prompt_of(session)]
  expect session.history.setup.level == :normal
}

test "the computer plays at the level that was set" {
  var session = late_game(each(telling_seeds))
  moves = Level.all.map(level => move_at(level, session))
  expect Set.of(moves).size == 3

  level = each(Level.all)
  var expected = copy session.history.game
  _ = expected.play(moves[Int(level)])
  hand_over(edit session, :human, :computer, level)
  _ = session.start()
  expect session.history.game == expected
}

test "the computer's next move is at the level that was typed last" {
  var session = late_game(each(telling_seeds))
  expected = Level.all.map(level => move_at(level, session))
  last_move = command.spell(session.history.turns[16].move)
  _ = session.respond("undo")
  hand_over(edit session, :human, :computer)

  (earlier, level) = (each(Level.all), each(Level.all))
  for line in ["level {earlier.name}", "level {level.name}", last_move] {
    _ = session.respond(line)
  }

  expect session.history.moves()[17] == expected[Int(level)]
}

test "a hint is the hard computer's move and its points, whatever the level" {
  var session = late_game(each(telling_seeds))
  hand_over(edit session, :human, :human, each(Level.all))
  move = move_at(:hard, session)
  var after = copy session.history.game
  _ = after.play(move)
  expected = true_report("Try {command.spell(move)}", session.history.game, after)
  expect read_reports(session.respond("hint")) == [expected]
}

test "through changes of level and undos, play is like that of a game started at the last level" {
  (first, second) = each(pairings[..2])
  seed = each(0..5)
  var rng = random.new(seed), session = easy_game(seed, first, second), level = Level.easy
  while not session.is_finished() {
    if rng.below(2) == 0 {
      level = quick_levels[rng.below(2)]
      before = [session.respond("look"), session.respond("history")]
      _ = session.respond("level {level.name}")
      expect [session.respond("look"), session.respond("history")] == before
    }

    if rng.below(4) == 0 { _ = session.respond("undo") }

    var expected = replayed(Setup { deal: seed, first, second, level }, session.history.moves())
    (move, _) = random_move(expected.history.game, edit rng)
    for line in ["level", move] { expect session.respond(line) == expected.respond(line) }
  }
}

test "the level is written as soon as it's set, and only then" {
  var session = dealt(3, :human, :computer)
  for line in ["level hard", "level normal", "e5"] { _ = session.respond(line) }
  expect Fs.files.is_empty()

  io.save("game", "{deal_3}E5\nA1")
  session = resumed("game")
  for line in ["level", "level expert"] { _ = session.respond(line) }
  expect io.read_text("game") == "{deal_3}E5\nA1"

  easy = deal_3.replace("normal", "easy")
  expect session.respond("level easy") == ["The level is now easy.", prompt_of(session)]
  expect io.read_text("game") == "{easy}e5\na1\n"
  for line in ["undo", "save again"] { _ = session.respond(line) }
  expect io.read_text("game") == easy and io.read_text("again") == easy
}

test "a level that can't be written is still set, and the player is told" {
  var session = dealt(3, :human, :computer)
  _ = session.respond("save mine")
  io.save("mine", "Buy more beads.\n")
  expect session.respond("level easy")
    == ["The level is now easy.", "Can't save to mine.", prompt_of(session)]
  expect session.respond("level") == ["The level is easy.", prompt_of(session)]
  expect io.read_text("mine") == "Buy more beads.\n"

  io.remove("mine")
  expect session.respond("level easy") == ["The level is now easy.", prompt_of(session)]
  expect io.read_text("mine") == deal_3.replace("normal", "easy")
}

test "a game that's resumed after each change of level goes on like one that's never left" {
  (first, second) = each(pairings[..2])
  seed = each(0..3)
  var rng = random.new(seed), straight = easy_game(seed, first, second)
  io.save("game", straight.history.record().spell())
  while not straight.is_finished() {
    (move, _) = random_move(straight.history.game, edit rng)
    for line in ["level {quick_levels[rng.below(2)].name}", "level", move] {
      var session = resumed("game")
      expect session.respond(line) == straight.respond(line)
    }
  }
}
