// The commands `history` and `undo`.
import random
import ../fixtures { board_with }
import ../picture
import ../session { Session, dealt, easy_game, move_at, pairings, prompt_of, random_move }
import ./printed { picture_height }

test "history lists both sides' moves, with the first player's score first" {
  var session = dealt(3, :human, :computer)
  expect session.respond("history")
    == ["No moves yet.", "Player, turn 1 of 12: where does your aqua [] go?"]

  for line in ["e5", "e5", "preview a2", "preview c1", "c1"] { _ = session.respond(line) }
  expect session.respond("history") == [
    "1. Player plays aqua on e5: 2 points (2 to 0)",
    "2. Computer plays ruby on a1: 2 points (2 to 2)",
    "3. Player plays ruby on c1: 0 points (2 to 2)",
    "4. Computer plays ruby on b1: 11 points (2 to 13)",
    "Player, turn 3 of 12: where does your ruby () go?",
  ]
}

test "history repeats each move's report, with the scores that the game then had" {
  seed = each(0..10)
  var rng = random.new(seed), session = dealt(seed, :human, :human), expected = List<Text>()
  for number in 1..=23 {
    (line, after) = random_move(session.history.game, edit rng)
    reported = session.respond(line)[picture_height + 1]
    expected.push("{number}. {reported} ({after.first.score} to {after.second.score})")
    expect session.respond("history") == expected + [prompt_of(session)]
  }
}

test "undo takes back a move and the reply, newest first, until there's none left" {
  var session = dealt(3, :human, :computer)
  for line in ["e5", "c1"] { _ = session.respond(line) }
  lines = session.respond("undo")
  expect lines[..=picture_height] == [""] + picture.draw(board_with(ruby: "a1", aqua: "e5"), :plain)
  expect lines[picture_height + 1..] == [
    "Computer takes back ruby on b1",
    "Player takes back ruby on c1",
    "Player       2   tube ready    () () <> <> () [] () () () [] []",
    "Computer     2   tube ready    () () () () <> [] () [] <> [] []",
    "Player, turn 2 of 12: where does your ruby () go?",
  ]

  expect session.respond("u")[picture_height + 1..picture_height + 3]
    == ["Computer takes back ruby on a1", "Player takes back aqua on e5"]
  expect session.respond("undo")
    == ["There's no move to take back.", "Player, turn 1 of 12: where does your aqua [] go?"]
}

test "the computer's opening move can't be taken back" {
  var session = dealt(1, :computer, :human)
  _ = session.start()
  before = copy session.history.game
  expect session.respond("undo")[0] == "There's no move to take back."
  expect session.history.game == before
}

test "between two people, undo takes back one move, and a tumble gives back the tube" {
  var session = dealt(11, :human, :human)
  for line in ["h2", "i1", "turn bottom"] { _ = session.respond(line) }
  expect session.respond("undo")[picture_height + 1..] == [
    "Player 1 takes back a tumble to the bottom",
    "Player 1     0   tube ready    () [] [] () [] [] <> () <> () ()",
    "Player 2     2   tube ready    () <> [] () [] <> [] () () [] ()",
    "Player 1, turn 2 of 12: where does your ruby () go?",
  ]

  _ = session.respond("turn left")
  expect session.respond("undo")[picture_height + 1] == "Player 1 takes back a tumble to the left"
  _ = session.respond("turn bottom")
  expect session.respond("history")[..3] == [
    "1. Player 1 plays ruby on h2: 0 points (0 to 0)",
    "2. Player 2 plays ruby on i1: 2 points (0 to 2)",
    "3. Player 1 plays a tumble to the bottom: 2 points (2 to 2)",
  ]
}

test "a game with undos is answered like one that's played straight through" {
  (first, second) = each(pairings)
  seed = each(0..5)
  var rng = random.new(seed), session = easy_game(seed, first, second)

  // These are the sessions at each prompt so far, and none has seen an undo.
  var straight: List<Session> = [session]
  while not session.is_finished() {
    if rng.below(3) == 0 {
      _ = session.respond("undo")
      if straight.size > 1 { _ = straight.pop() }
      continue
    }

    var expected = copy straight[straight.size - 1]
    (move, _) = random_move(expected.history.game, edit rng)
    expect move_at(:easy, session) == move_at(:easy, expected)
    for line in ["look", "history", move] { expect session.respond(line) == expected.respond(line) }
    straight.push(expected)
  }
}
