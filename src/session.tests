fn dealt(seed: Int, first: Controller, second: Controller) -> Session {
  var rng = random.new(seed)
  game = Game.deal(edit rng)
  Session(game, Setup { first, second, level: :normal, style: :plain }, rng)
}

fn all_ruby() -> Session {
  Session { ..dealt(0, :human, :human), game: Game([:ruby; 12], [:ruby; 12]) }
}

fn after_typing(lines: [Str]) -> Session {
  var session = all_ruby()
  for line in lines { _ = session.respond(line) }
  session
}

const picture_height = 20

test "a move is followed by the picture, its shapes, the scores and a prompt" {
  var session = after_typing(["c1", "d1"])
  lines = session.respond("e1")
  expect lines[1..=picture_height] == picture.draw(session.game.board, :plain)
  expect lines[picture_height + 1..] == [
    "Player 1 plays ruby on e1: 6 points",
    "  ring c1 d1 e1 +6",
    "Player 1     6   tube ready    () () () () () () () () () ()",
    "Player 2     0   tube ready    () () () () () () () () () () ()",
    "Player 2, turn 2 of 12: where does your ruby () go?",
  ]
}

test "moves lists what scores, best first" {
  var session = after_typing(["c1", "d1", "e5", "i1"])
  expect session.respond("moves").filter(line => line.contains(" points"))
    == ["e1: 6 points", "a1: 2 points", "h1: 2 points", "e4: 2 points"]
}

test "a line that isn't an allowed move leaves the game as it was" {
  var session = after_typing(["e3", "turn bottom", "e3"])
  before = copy session.game
  (line, answer) = each(
    ("e1", "That cell already has a bead."),
    ("p e1", "That cell already has a bead."),
    ("turn left", "You've already had your one turn of the tube."),
    ("e9", "That isn't a cell or a command. Type help for a list."),
  )

  expect session.respond(line) == [answer, "Player 2, turn 2 of 12: where does your ruby () go?"]
  expect session.game == before
}

test "any text at all gets an answer" (lines: List<Text>) {
  var session = all_ruby()
  for line in lines { expect not session.respond(line).is_empty() }
}

// The number in a line such as "Preview of ruby on e1: 6 points".
fn printed_points(lines: [Text]) -> Int {
  line = lines.first_where(text => text.contains(" point")) else panic("no points were printed")
  words = line.words().list()
  words[words.size - 2].to_int() else panic("no number in {line}")
}

test "a printed preview has the picture and the points of the move itself" {
  seed = each(0..30)
  var rng = random.new(seed), session = dealt(seed, :human, :human)
  while rng.choice(session.game.choices()) is some((move, _)) {
    before = copy session.game
    previewed = session.respond("preview {command.spell(move)}")
    expect session.game == before

    played = session.respond(command.spell(move))
    gain = session.game.player(before.to_move()).score - before.player(before.to_move()).score
    expect printed_points(previewed) == gain and printed_points(played) == gain
    expect previewed[..picture_height] == played[1..=picture_height]
  }

  expect session.is_finished()
}

test "the computer answers a move, and both are reported under one picture" {
  var session = dealt(1, :human, :computer)
  lines = session.respond("e3")
  expect lines[picture_height + 1] == "Player plays aqua on e3: 0 points"
  expect lines[picture_height + 2].starts_with("Computer plays aqua on ")
  expect lines.last() == "Player, turn 2 of 12: where does your ruby () go?"
}

test "the computer can open the game" {
  var session = dealt(1, :computer, :human)
  expect session.start()[picture_height + 1].starts_with("Computer plays ")
  expect session.game.to_move() == :second
}

test "a hint names a move that's allowed, and changes nothing" {
  var session = dealt(each(0..3), :human, :human)
  for _ in 0..19 {
    _ = session.respond(command.spell(session.game.choices()[0].0))
  }

  before = copy session
  (heading, _) = session.respond("hint")[0].cut(':')
  expect session.game == before.game
  var untouched = copy before.rng
  expect session.rng.next() == untouched.next()

  _ = session.respond(heading.trim_prefix("Try "))
  expect session.game.to_move() == :first
}

expect help_text.lines().all(line => line.size <= 80)
