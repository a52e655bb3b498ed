// Moves that are played or refused, the computer's replies, and hints.
import random
import ../command
import ../computer
import ../game { Seat }
import ../session { after_typing, all_ruby, dealt }
import ../setup { Controller }
import ./printed { picture_height, read_reports }

test "a line that isn't an allowed move leaves the game as it was" {
  var session = after_typing(["e3", "turn bottom", "e3"])
  before = copy session.history.game
  (line, answer) = each(
    ("e1", "That cell already has a bead."),
    ("p e1", "That cell already has a bead."),
    ("turn left", "You've already had your one turn of the tube."),
    ("e9", "That isn't a cell or a command. Type help for a list."),
  )

  expect session.respond(line) == [answer, "Player 2, turn 2 of 12: where does your ruby () go?"]
  expect session.history.game == before
}

test "a turn of the tube that would move nothing is refused" {
  var session = after_typing(["e1"])
  expect session.respond(each("turn bottom", "preview turn bottom"))
    == ["No loose bead would fall that way.", "Player 2, turn 1 of 12: where does your ruby () go?"]
}

test "any text at all gets an answer" (lines: List<Text>) {
  var session = all_ruby()
  for line in lines { expect not session.respond(line).is_empty() }
}

test "a player who has turned the tube keeps their bead for the next turn" {
  var session = dealt(3, :human, :human)
  for line in ["e5", "e3"] { _ = session.respond(line) }
  expect session.respond("turn right")[picture_height + 1..] == [
    "Player 1 plays a tumble to the right: 0 points",
    "Player 1     2   tube turned   () () <> <> () [] () () () [] []",
    "Player 2     0   tube ready    () () () () <> [] () [] <> [] []",
    "Player 2, turn 2 of 12: where does your ruby () go?",
  ]
}

test "the computer answers a move, and both are reported under one picture" {
  var session = dealt(1, :human, :computer)
  lines = session.respond("e3")
  expect lines[picture_height + 1] == "Player plays aqua on e3: 0 points"
  expect lines[picture_height + 2].starts_with("Computer plays aqua on ")
  expect lines.last() == "Player, turn 2 of 12: where does your ruby () go?"
}

test "the computer can open the game" {
  var session = dealt(1, :computer, :human)
  expect session.start()[picture_height + 1].starts_with("Computer plays ")
  expect session.history.game.to_move() == :second
}

test "a person and the computer take turns to the end, and the right one is said to win" {
  (first, second, names, person) = each(
    (Controller.human, Controller.computer, ["Player", "Computer"], Seat.first),
    (Controller.computer, Controller.human, ["Computer", "Player"], Seat.second),
  )

  var winners = Set<Text>(), tumbles = 0
  for seed in 0..12 {
    // The level is easy, so that the person wins some.
    var rng = random.new(seed), session = dealt(seed, first, second, :easy)
    var lines = session.start(), reports = read_reports(lines), typed = 0
    while not session.is_finished() {
      expect session.history.game.to_move() == person
      move = computer.choose_move(session.history.game, :easy, edit rng)
      if move is :turn(_) { tumbles += 1 }
      lines = session.respond(command.spell(move))
      reports.append(read_reports(lines))
      typed += 1
    }

    expect typed == 12 and reports.size == 24
    var scores = [0, 0]
    for turn, played in reports {
      expect played.heading.starts_with("{names[turn % 2]} plays ")
      scores[turn % 2] += played.points
    }

    standings = [0, 1].map(seat => "{names[seat].pad_end(10)} {"{scores[seat]}".pad_start(3)}")
    ahead = if scores[0] > scores[1] { 0 } else { 1 }
    verdict = if scores[0] == scores[1] {
      "It's a draw, at {scores[0]} each."
    } else {
      winners.add(names[ahead])
      "{names[ahead]} wins, {scores[ahead]} to {scores[1 - ahead]}."
    }

    expect lines.last_items(3) == standings + [verdict]
  }

  // These games have to reach the cases that matter.
  expect winners.size == 2 and tumbles > 0
}

test "a hint names a move that's allowed, and changes nothing" {
  var session = dealt(each(0..3), :human, :human)
  for _ in 0..19 {
    _ = session.respond(command.spell(session.history.game.choices()[0].0))
  }

  before = copy session
  (heading, _) = session.respond("hint")[0].cut(':')
  expect session.history.game == before.history.game
  var rng = copy session.history.rng, untouched = copy before.history.rng
  expect rng.next() == untouched.next()

  _ = session.respond(heading.trim_prefix("Try "))
  expect session.history.game.to_move() == :first
}
