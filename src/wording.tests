// What a session prints: positions, lists of moves, previews and help.
import random
import ./board { Color }
import ./fixtures { board_with }
import ./session { after_typing, all_ruby, dealt, random_move, try_every_move, with_strings }
import ./session/printed { picture_height, printed_points, read_reports, true_report }

test "a move is followed by the picture, its shapes, the scores and a prompt" {
  var session = after_typing(["c1", "d1"])
  lines = session.respond("e1")
  expect lines[1..=picture_height] == picture.draw(session.history.game.board, :plain)
  expect lines[picture_height + 1..] == [
    "Player 1 plays ruby on e1: 6 points",
    "  ring c1 d1 e1 +6",
    "Player 1     6   tube ready    () () () () () () () () () ()",
    "Player 2     0   tube ready    () () () () () () () () () () ()",
    "Player 2, turn 2 of 12: where does your ruby () go?",
  ]
}

test "look and an empty line show the picture and the scores again" {
  var session = after_typing(["c1", "d1", "e1"])
  lines = session.respond(each("look", "", " \t"))
  expect lines[..=picture_height] == [""] + picture.draw(board_with(ruby: "c1 d1 e1"), :plain)
  expect lines[picture_height + 1..] == [
    "Player 1     6   tube ready    () () () () () () () () () ()",
    "Player 2     0   tube ready    () () () () () () () () () () ()",
    "Player 2, turn 2 of 12: where does your ruby () go?",
  ]
}

test "the strings, the tubes, the scores and the prompt keep up with a whole game" {
  seed = each(0..10)
  var rng = random.new(seed), session = dealt(seed, :human, :human)
  symbols = ["()", "[]", "<>"]
  var strings = [
    copy session.history.game.first.string[..],
    copy session.history.game.second.string[..],
  ]
  var tubes = ["tube ready ", "tube ready "], scores = [0, 0]
  var lines = session.start()
  for turn in 0..24 {
    mover = turn % 2
    standings = [0, 1].map(seat => {
      beads = strings[seat].map(color => symbols[Int(color)]).join(" ")
      copy "Player {seat + 1}   {"{scores[seat]}".pad_start(3)}   {tubes[seat]}   {beads}".trim_end()
    })

    bead = "{strings[mover][0].name} {symbols[Int(strings[mover][0])]}"
    prompt = "Player {mover + 1}, turn {turn / 2 + 1} of 12: where does your {bead} go?"
    expect lines.last_items(3) == standings + [prompt]

    (line, _) = random_move(session.history.game, edit rng)
    lines = session.respond(line)
    scores[mover] += printed_points(lines)
    if line.starts_with("turn") {
      tubes[mover] = "tube turned"
    } else {
      _ = strings[mover].remove(0)
    }
  }

  expect session.is_finished()
}

test "in color, the picture, a preview, the strings and the prompt are all colored" {
  var session = all_ruby(:colored)
  expected = picture.draw(board_with(ruby: "e3"), :colored)
  expect session.respond("preview e3")[..picture_height] == expected

  lines = session.respond("e3")
  expect lines[1..=picture_height] == expected
  expect lines.last_items(3).map(line => line.count(Style.colored.bead(:ruby, false)))
    == [11, 12, 1]
}

test "moves lists what scores, best first" {
  var session = after_typing(["c1", "d1", "e5", "i1"])
  expect session.respond("moves").filter(line => line.contains(" points"))
    == ["e1: 6 points", "a1: 2 points", "h1: 2 points", "e4: 2 points"]
}

test "moves lists a turn of the tube that scores" {
  (names, line, shape) = each(
    ("c1 d4 e2", "turn bottom: 6 points", "  ring c1 d1 e1 +6"),
    ("b2 g1 e2", "turn left: 6 points", "  ring b2 c2 c3 +6"),
    ("h2 c1 e2", "turn right: 6 points", "  ring g2 h2 g3 +6"),
  )

  var session = after_typing(names.words().list())
  lines = session.respond("moves")
  expect lines[..2] == [line, shape] and lines[lines.size - 2] == "Any other move scores nothing."
}

test "moves says so if nothing scores" {
  var second: [Color; 12] = [:gold; 12]
  second[0] = :aqua
  var session = with_strings([:ruby; 12], second)
  for name in ["a1", "i1", "e5"] { _ = session.respond(name) }
  expect session.respond("moves")
    == ["No move scores right now.", "Player 2, turn 2 of 12: where does your gold <> go?"]
}

test "a printed preview has the picture and the points of the move itself" {
  seed = each(0..30)
  var rng = random.new(seed), session = dealt(seed, :human, :human)
  while rng.choice(session.history.game.choices()) is some((move, _)) {
    before = copy session.history.game
    previewed = session.respond("preview {command.spell(move)}")
    expect session.history.game == before

    played = session.respond(command.spell(move))
    gain =
      session.history.game.player(before.to_move()).score - before.player(before.to_move()).score
    expect printed_points(previewed) == gain and printed_points(played) == gain
    expect previewed[..picture_height] == played[1..=picture_height]
  }

  expect session.is_finished()
}

test "moves, a preview and a move each print all the shapes, which add up to the points" {
  var most_shapes = 0, scoring_tumbles = 0
  for seed in 0..8 {
    var rng = random.new(seed)
    var session = if seed < 2 { all_ruby() } else { dealt(seed, :human, :human) }
    while not session.history.game.is_over() {
      (line, after) = random_move(session.history.game, edit rng)
      before = copy session.history.game
      scoring = try_every_move(before)
        .map(((typed, next)) => true_report(typed, before, next))
        .filter(expected => expected.points > 0)

      expect read_reports(session.respond("moves"))
        == scoring.sorted_by(expected => -expected.points)
      scoring_tumbles += scoring.count(expected => expected.heading.starts_with("turn"))

      action = match line.strip_prefix("turn ") {
        some(side) => "a tumble to the {side}"
        none => "{before.next_bead().name} on {line}"
      }

      expect read_reports(session.respond("preview {line}"))
        == [true_report("Preview of {action}", before, after)]

      played = read_reports(session.respond(line))
      expect played
        == [true_report("Player {Int(before.to_move()) + 1} plays {action}", before, after)]
      expect played[0].shapes.sum(
        shape => shape.cut('+').1?.to_int() else panic("no points in {shape}")
      ) == played[0].points

      most_shapes = max(most_shapes, played[0].shapes.size)
    }
  }

  // These games have to reach the cases that matter, such as a report of three lines.
  expect most_shapes > 6 and scoring_tumbles > 0
}

test "help prints the rules and then the prompt" {
  var session = all_ruby()
  expect session.respond("help").join("\n")
    == "{help_text.trim_end()}\nPlayer 1, turn 1 of 12: where does your ruby () go?"
}

expect help_text.lines().all(line => line.size <= 80)
