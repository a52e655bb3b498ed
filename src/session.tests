import io
import random
import system { FakeDisk }
import ./board { Color }
import ./computer { Level }
import ./fixtures { board_with, deal_3, play_at_random }
import ./mirrors
import ./setup { Controller }
import ./shapes

with Fs, Disk, FileInfo, FileControl = FakeDisk.new()

fn dealt(seed: Int, first: Controller, second: Controller, level: Level = :normal) -> Session {
  Session(Setup { deal: seed, first, second, level }, :plain)
}

// A game between two people who have these strings.
fn with_strings(first: [Color; 12], second: [Color; 12], style: Style = :plain) -> Session {
  two_people = Setup { deal: 0, first: :human, second: :human, level: :normal }
  Session { history: history.starting_from(two_people, Game(first, second)), style }
}

pub fn all_ruby(style: Style = :plain) -> Session { with_strings([:ruby; 12], [:ruby; 12], style) }

// Changes who plays, and at what level, in the middle of a game.
fn hand_over(edit session: Session, first: Controller, second: Controller, level: Level = :normal) {
  changed = Setup { ..session.history.setup, first, second, level }
  session.history = history.with_setup(session.history, changed)
}

// A game in which these moves were made, whoever would have chosen them.
fn replayed(setup: Setup, moves: [Move]) -> Session {
  Session { history: History.replay(Record { setup, moves }), style: :plain }
}

fn after_typing(lines: [Str]) -> Session {
  var session = all_ruby()
  for line in lines { _ = session.respond(line) }
  session
}

const picture_height = 20

test "a move is followed by the picture, its shapes, the scores and a prompt" {
  var session = after_typing(["c1", "d1"])
  lines = session.respond("e1")
  expect lines[1..=picture_height] == picture.draw(session.history.game.board, :plain)
  expect lines[picture_height + 1..] == [
    "Player 1 plays ruby on e1: 6 points",
    "  ring c1 d1 e1 +6",
    "Player 1     6   tube ready    () () () () () () () () () ()",
    "Player 2     0   tube ready    () () () () () () () () () () ()",
    "Player 2, turn 2 of 12: where does your ruby () go?",
  ]
}

test "moves lists what scores, best first" {
  var session = after_typing(["c1", "d1", "e5", "i1"])
  expect session.respond("moves").filter(line => line.contains(" points"))
    == ["e1: 6 points", "a1: 2 points", "h1: 2 points", "e4: 2 points"]
}

test "moves lists a turn of the tube that scores" {
  (names, line, shape) = each(
    ("c1 d4 e2", "turn bottom: 6 points", "  ring c1 d1 e1 +6"),
    ("b2 g1 e2", "turn left: 6 points", "  ring b2 c2 c3 +6"),
    ("h2 c1 e2", "turn right: 6 points", "  ring g2 h2 g3 +6"),
  )

  var session = after_typing(names.words().list())
  lines = session.respond("moves")
  expect lines[..2] == [line, shape] and lines[lines.size - 2] == "Any other move scores nothing."
}

test "moves says so if nothing scores" {
  var second: [Color; 12] = [:gold; 12]
  second[0] = :aqua
  var session = with_strings([:ruby; 12], second)
  for name in ["a1", "i1", "e5"] { _ = session.respond(name) }
  expect session.respond("moves")
    == ["No move scores right now.", "Player 2, turn 2 of 12: where does your gold <> go?"]
}

test "a line that isn't an allowed move leaves the game as it was" {
  var session = after_typing(["e3", "turn bottom", "e3"])
  before = copy session.history.game
  (line, answer) = each(
    ("e1", "That cell already has a bead."),
    ("p e1", "That cell already has a bead."),
    ("turn left", "You've already had your one turn of the tube."),
    ("e9", "That isn't a cell or a command. Type help for a list."),
  )

  expect session.respond(line) == [answer, "Player 2, turn 2 of 12: where does your ruby () go?"]
  expect session.history.game == before
}

test "a turn of the tube that would move nothing is refused" {
  var session = after_typing(["e1"])
  expect session.respond(each("turn bottom", "preview turn bottom"))
    == ["No loose bead would fall that way.", "Player 2, turn 1 of 12: where does your ruby () go?"]
}

test "any text at all gets an answer" (lines: List<Text>) {
  var session = all_ruby()
  for line in lines { expect not session.respond(line).is_empty() }
}

// The number in a line such as "Preview of ruby on e1: 6 points".
fn printed_points(lines: [Text]) -> Int {
  line = lines.first_where(text => text.contains(" point")) else panic("no points were printed")
  words = line.words().list()
  words[words.size - 2].to_int() else panic("no number in {line}")
}

test "a printed preview has the picture and the points of the move itself" {
  seed = each(0..30)
  var rng = random.new(seed), session = dealt(seed, :human, :human)
  while rng.choice(session.history.game.choices()) is some((move, _)) {
    before = copy session.history.game
    previewed = session.respond("preview {command.spell(move)}")
    expect session.history.game == before

    played = session.respond(command.spell(move))
    gain =
      session.history.game.player(before.to_move()).score - before.player(before.to_move()).score
    expect printed_points(previewed) == gain and printed_points(played) == gain
    expect previewed[..picture_height] == played[1..=picture_height]
  }

  expect session.is_finished()
}

// A line such as "e1: 6 points", and the shapes that are printed under it.
data Report { heading: Text, points: Int, shapes: List<Text> }

fn read_reports(lines: [Text]) -> List<Report> {
  var reports = List<Report>()
  for line in lines {
    if line.ends_with(" points") {
      reports.push(Report { heading: line.cut(':').0, points: printed_points([line]), shapes: [] })
    } else if line.contains(" +") {
      reports[reports.size - 1].shapes.append(line.split(',').map(shape => copy shape.trim()))
    }
  }

  reports
}

// Works the report out from the games before and after the move, and not from its outcome.
fn true_report(heading: Str, before: Game, after: Game) -> Report {
  seat = before.to_move()
  made =
    shapes.all.filter(shape => after.board.completes(shape) and not before.board.completes(shape))
  points = after.player(seat).score - before.player(seat).score
  Report { heading, points, shapes: made.map(shape => "{shape.name()} +{shape.points()}") }
}

// Every move that's accepted, and the game after it. This doesn't rely on `choices` or `all_moves`.
fn try_every_move(before: Game) -> List<(Text, Game)> {
  cells = List.filled_by(25, cell => mirrors.cell_name(cell))
  (cells + ["turn bottom", "turn left", "turn right"]).filter_map(line => {
    :play(move) = command.parse(line) else panic("{line} isn't a move")
    var after = before
    _ = after.play(move) catch _ { return none }
    (copy line, after)
  })
}

// A move as it's typed, and the game after it.
fn random_move(before: Game, edit rng: random.Rng) -> (Text, Game) {
  rng.choice(try_every_move(before)) else panic("there's no move")
}

test "moves, a preview and a move each print all the shapes, which add up to the points" {
  var most_shapes = 0, scoring_tumbles = 0
  for seed in 0..8 {
    var rng = random.new(seed)
    var session = if seed < 2 { all_ruby() } else { dealt(seed, :human, :human) }
    while not session.history.game.is_over() {
      (line, after) = random_move(session.history.game, edit rng)
      before = copy session.history.game
      scoring = try_every_move(before)
        .map(((typed, next)) => true_report(typed, before, next))
        .filter(expected => expected.points > 0)

      expect read_reports(session.respond("moves"))
        == scoring.sorted_by(expected => -expected.points)
      scoring_tumbles += scoring.count(expected => expected.heading.starts_with("turn"))

      action = match line.strip_prefix("turn ") {
        some(side) => "a tumble to the {side}"
        none => "{before.next_bead().name} on {line}"
      }

      expect read_reports(session.respond("preview {line}"))
        == [true_report("Preview of {action}", before, after)]

      played = read_reports(session.respond(line))
      expect played
        == [true_report("Player {Int(before.to_move()) + 1} plays {action}", before, after)]
      expect played[0].shapes.sum(
        shape => shape.cut('+').1?.to_int() else panic("no points in {shape}")
      ) == played[0].points

      most_shapes = max(most_shapes, played[0].shapes.size)
    }
  }

  // These games have to reach the cases that matter, such as a report of three lines.
  expect most_shapes > 6 and scoring_tumbles > 0
}

test "the strings, the tubes, the scores and the prompt keep up with a whole game" {
  seed = each(0..10)
  var rng = random.new(seed), session = dealt(seed, :human, :human)
  symbols = ["()", "[]", "<>"]
  var strings = [
    copy session.history.game.first.string[..],
    copy session.history.game.second.string[..],
  ]
  var tubes = ["tube ready ", "tube ready "], scores = [0, 0]
  var lines = session.start()
  for turn in 0..24 {
    mover = turn % 2
    standings = [0, 1].map(seat => {
      beads = strings[seat].map(color => symbols[Int(color)]).join(" ")
      copy "Player {seat + 1}   {"{scores[seat]}".pad_start(3)}   {tubes[seat]}   {beads}".trim_end()
    })

    bead = "{strings[mover][0].name} {symbols[Int(strings[mover][0])]}"
    prompt = "Player {mover + 1}, turn {turn / 2 + 1} of 12: where does your {bead} go?"
    expect lines.last_items(3) == standings + [prompt]

    (line, _) = random_move(session.history.game, edit rng)
    lines = session.respond(line)
    scores[mover] += printed_points(lines)
    if line.starts_with("turn") {
      tubes[mover] = "tube turned"
    } else {
      _ = strings[mover].remove(0)
    }
  }

  expect session.is_finished()
}

test "a player who has turned the tube keeps their bead for the next turn" {
  var session = dealt(3, :human, :human)
  for line in ["e5", "e3"] { _ = session.respond(line) }
  expect session.respond("turn right")[picture_height + 1..] == [
    "Player 1 plays a tumble to the right: 0 points",
    "Player 1     2   tube turned   () () <> <> () [] () () () [] []",
    "Player 2     0   tube ready    () () () () <> [] () [] <> [] []",
    "Player 2, turn 2 of 12: where does your ruby () go?",
  ]
}

test "look and an empty line show the picture and the scores again" {
  var session = after_typing(["c1", "d1", "e1"])
  lines = session.respond(each("look", "", " \t"))
  expect lines[..=picture_height] == [""] + picture.draw(board_with(ruby: "c1 d1 e1"), :plain)
  expect lines[picture_height + 1..] == [
    "Player 1     6   tube ready    () () () () () () () () () ()",
    "Player 2     0   tube ready    () () () () () () () () () () ()",
    "Player 2, turn 2 of 12: where does your ruby () go?",
  ]
}

test "in color, the picture, a preview, the strings and the prompt are all colored" {
  var session = all_ruby(:colored)
  expected = picture.draw(board_with(ruby: "e3"), :colored)
  expect session.respond("preview e3")[..picture_height] == expected

  lines = session.respond("e3")
  expect lines[1..=picture_height] == expected
  expect lines.last_items(3).map(line => line.count(Style.colored.bead(:ruby, false)))
    == [11, 12, 1]
}

test "the computer answers a move, and both are reported under one picture" {
  var session = dealt(1, :human, :computer)
  lines = session.respond("e3")
  expect lines[picture_height + 1] == "Player plays aqua on e3: 0 points"
  expect lines[picture_height + 2].starts_with("Computer plays aqua on ")
  expect lines.last() == "Player, turn 2 of 12: where does your ruby () go?"
}

test "the computer can open the game" {
  var session = dealt(1, :computer, :human)
  expect session.start()[picture_height + 1].starts_with("Computer plays ")
  expect session.history.game.to_move() == :second
}

test "a person and the computer take turns to the end, and the right one is said to win" {
  (first, second, names, person) = each(
    (Controller.human, Controller.computer, ["Player", "Computer"], Seat.first),
    (Controller.computer, Controller.human, ["Computer", "Player"], Seat.second),
  )

  var winners = Set<Text>(), tumbles = 0
  for seed in 0..12 {
    // The level is easy, so that the person wins some.
    var rng = random.new(seed), session = dealt(seed, first, second, :easy)
    var lines = session.start(), reports = read_reports(lines), typed = 0
    while not session.is_finished() {
      expect session.history.game.to_move() == person
      move = computer.choose_move(session.history.game, :easy, edit rng)
      if move is :turn(_) { tumbles += 1 }
      lines = session.respond(command.spell(move))
      reports.append(read_reports(lines))
      typed += 1
    }

    expect typed == 12 and reports.size == 24
    var scores = [0, 0]
    for turn, played in reports {
      expect played.heading.starts_with("{names[turn % 2]} plays ")
      scores[turn % 2] += played.points
    }

    standings = [0, 1].map(seat => "{names[seat].pad_end(10)} {"{scores[seat]}".pad_start(3)}")
    ahead = if scores[0] > scores[1] { 0 } else { 1 }
    verdict = if scores[0] == scores[1] {
      "It's a draw, at {scores[0]} each."
    } else {
      winners.add(names[ahead])
      "{names[ahead]} wins, {scores[ahead]} to {scores[1 - ahead]}."
    }

    expect lines.last_items(3) == standings + [verdict]
  }

  // These games have to reach the cases that matter.
  expect winners.size == 2 and tumbles > 0
}

test "a hint names a move that's allowed, and changes nothing" {
  var session = dealt(each(0..3), :human, :human)
  for _ in 0..19 {
    _ = session.respond(command.spell(session.history.game.choices()[0].0))
  }

  before = copy session
  (heading, _) = session.respond("hint")[0].cut(':')
  expect session.history.game == before.history.game
  var rng = copy session.history.rng, untouched = copy before.history.rng
  expect rng.next() == untouched.next()

  _ = session.respond(heading.trim_prefix("Try "))
  expect session.history.game.to_move() == :first
}

// A game between two people, with seven moves left.
fn late_game(seed: Int) -> Session {
  var rng = random.new(seed), session = dealt(seed, :human, :human)
  var game = copy session.history.game
  for move in play_at_random(edit game, edit rng, 17) { _ = session.respond(command.spell(move)) }
  session
}

fn move_at(level: Level, session: Session) -> Move {
  var rng = copy session.history.rng
  computer.choose_move(session.history.game, level, edit rng)
}

// In these games, each level chooses a different move.
const telling_seeds = [12, 22]

test "the computer plays at the level that was set" {
  var session = late_game(each(telling_seeds))
  moves = Level.all.map(level => move_at(level, session))
  expect Set.of(moves).size == 3

  level = each(Level.all)
  var expected = copy session.history.game
  _ = expected.play(moves[Int(level)])
  hand_over(edit session, :human, :computer, level)
  _ = session.start()
  expect session.history.game == expected
}

test "a hint is the hard computer's move and its points, whatever the level" {
  var session = late_game(each(telling_seeds))
  hand_over(edit session, :human, :human, each(Level.all))
  move = move_at(:hard, session)
  var after = copy session.history.game
  _ = after.play(move)
  expected = true_report("Try {command.spell(move)}", session.history.game, after)
  expect read_reports(session.respond("hint")) == [expected]
}

test "history lists both sides' moves, with the first player's score first" {
  var session = dealt(3, :human, :computer)
  expect session.respond("history")
    == ["No moves yet.", "Player, turn 1 of 12: where does your aqua [] go?"]

  for line in ["e5", "e5", "preview a2", "preview c1", "c1"] { _ = session.respond(line) }
  expect session.respond("history") == [
    "1. Player plays aqua on e5: 2 points (2 to 0)",
    "2. Computer plays ruby on a1: 2 points (2 to 2)",
    "3. Player plays ruby on c1: 0 points (2 to 2)",
    "4. Computer plays ruby on b1: 11 points (2 to 13)",
    "Player, turn 3 of 12: where does your ruby () go?",
  ]
}

test "history repeats each move's report, with the scores that the game then had" {
  seed = each(0..10)
  var rng = random.new(seed), session = dealt(seed, :human, :human), expected = List<Text>()
  for number in 1..=23 {
    (line, after) = random_move(session.history.game, edit rng)
    reported = session.respond(line)[picture_height + 1]
    expected.push("{number}. {reported} ({after.first.score} to {after.second.score})")
    expect session.respond("history") == expected + [session.prompt()]
  }
}

test "undo takes back a move and the reply, newest first, until there's none left" {
  var session = dealt(3, :human, :computer)
  for line in ["e5", "c1"] { _ = session.respond(line) }
  lines = session.respond("undo")
  expect lines[..=picture_height] == [""] + picture.draw(board_with(ruby: "a1", aqua: "e5"), :plain)
  expect lines[picture_height + 1..] == [
    "Computer takes back ruby on b1",
    "Player takes back ruby on c1",
    "Player       2   tube ready    () () <> <> () [] () () () [] []",
    "Computer     2   tube ready    () () () () <> [] () [] <> [] []",
    "Player, turn 2 of 12: where does your ruby () go?",
  ]

  expect session.respond("u")[picture_height + 1..picture_height + 3]
    == ["Computer takes back ruby on a1", "Player takes back aqua on e5"]
  expect session.respond("undo")
    == ["There's no move to take back.", "Player, turn 1 of 12: where does your aqua [] go?"]
}

test "the computer's opening move can't be taken back" {
  var session = dealt(1, :computer, :human)
  _ = session.start()
  before = copy session.history.game
  expect session.respond("undo")[0] == "There's no move to take back."
  expect session.history.game == before
}

test "between two people, undo takes back one move, and a tumble gives back the tube" {
  var session = dealt(11, :human, :human)
  for line in ["h2", "i1", "turn bottom"] { _ = session.respond(line) }
  expect session.respond("undo")[picture_height + 1..] == [
    "Player 1 takes back a tumble to the bottom",
    "Player 1     0   tube ready    () [] [] () [] [] <> () <> () ()",
    "Player 2     2   tube ready    () <> [] () [] <> [] () () [] ()",
    "Player 1, turn 2 of 12: where does your ruby () go?",
  ]

  _ = session.respond("turn left")
  expect session.respond("undo")[picture_height + 1] == "Player 1 takes back a tumble to the left"
  _ = session.respond("turn bottom")
  expect session.respond("history")[..3] == [
    "1. Player 1 plays ruby on h2: 0 points (0 to 0)",
    "2. Player 2 plays ruby on i1: 2 points (0 to 2)",
    "3. Player 1 plays a tumble to the bottom: 2 points (2 to 2)",
  ]
}

// The easy computer has the most ties to break, so it shows best whether it would play the same.
fn easy_game(seed: Int, first: Controller, second: Controller) -> Session {
  var session = dealt(seed, first, second, :easy)
  _ = session.start()
  session
}

const pairings: List<(Controller, Controller)> = [
  (:human, :computer),
  (:computer, :human),
  (:human, :human),
]

test "a game with undos is answered like one that's played straight through" {
  (first, second) = each(pairings)
  seed = each(0..5)
  var rng = random.new(seed), session = easy_game(seed, first, second)

  // These are the sessions at each prompt so far, and none has seen an undo.
  var straight: List<Session> = [session]
  while not session.is_finished() {
    if rng.below(3) == 0 {
      _ = session.respond("undo")
      if straight.size > 1 { _ = straight.pop() }
      continue
    }

    var expected = copy straight[straight.size - 1]
    (move, _) = random_move(expected.history.game, edit rng)
    expect move_at(:easy, session) == move_at(:easy, expected)
    for line in ["look", "history", move] { expect session.respond(line) == expected.respond(line) }
    straight.push(expected)
  }
}

test "level names the level or sets it, in one line, and anything else after it is refused" {
  (first, second) = each(pairings[..2])
  var session = easy_game(3, first, second)
  prompt = session.prompt()
  for (line, answer) in [
    ("level", "The level is easy."),
    ("level normal", "The level is now normal."),
    ("  LEVEL   Hard ", "The level is now hard."),
    ("level hard", "The level is now hard."),
    ("level expert", "Choose easy, normal or hard."),
    ("level easy hard", "Choose easy, normal or hard."),
    ("Level", "The level is hard."),
  ] {
    expect session.respond(line) == [answer, prompt]
  }
}

test "between two people, no level command changes anything" {
  var session = dealt(3, :human, :human)
  expect session.respond(each("level", "level easy", "level expert", "level easy hard"))
    == ["The computer isn't playing.", session.prompt()]
  expect session.history.setup.level == :normal
}

test "the computer's next move is at the level that was typed last" {
  var session = late_game(each(telling_seeds))
  expected = Level.all.map(level => move_at(level, session))
  last_move = command.spell(session.history.turns[16].move)
  _ = session.respond("undo")
  hand_over(edit session, :human, :computer)

  (earlier, level) = (each(Level.all), each(Level.all))
  for line in ["level {earlier.name}", "level {level.name}", last_move] {
    _ = session.respond(line)
  }

  expect session.history.moves()[17] == expected[Int(level)]
}

// The hard level is too slow for whole games here.
const quick_levels: List<Level> = [:easy, :normal]

test "through changes of level and undos, play is like that of a game started at the last level" {
  (first, second) = each(pairings[..2])
  seed = each(0..5)
  var rng = random.new(seed), session = easy_game(seed, first, second), level = Level.easy
  while not session.is_finished() {
    if rng.below(2) == 0 {
      level = quick_levels[rng.below(2)]
      before = [session.respond("look"), session.respond("history")]
      _ = session.respond("level {level.name}")
      expect [session.respond("look"), session.respond("history")] == before
    }

    if rng.below(4) == 0 { _ = session.respond("undo") }

    var expected = replayed(Setup { deal: seed, first, second, level }, session.history.moves())
    (move, _) = random_move(expected.history.game, edit rng)
    for line in ["level", move] { expect session.respond(line) == expected.respond(line) }
  }
}

test "no file is touched until save, which keeps the game there after each move and undo" {
  var session = dealt(3, :human, :computer)
  for line in ["e3", "undo", "e5"] { _ = session.respond(line) }
  expect Fs.files.is_empty()

  expect session.respond("SAVE Mine.txt")
    == ["Saving to Mine.txt.", "Player, turn 2 of 12: where does your ruby () go?"]
  expect io.read_text("Mine.txt") == "{deal_3}e5\na1\n"
  _ = session.respond("c1")
  expect io.read_text("Mine.txt") == "{deal_3}e5\na1\nc1\nb1\n"
  for _ in 0..2 { _ = session.respond("undo") }
  expect io.read_text("Mine.txt") == deal_3 and Fs.files.size == 1
}

test "a second save leaves the first file as it stands" {
  var session = dealt(3, :human, :computer)
  for line in ["save one", "e5", "save two", "c1"] { _ = session.respond(line) }
  expect io.read_text("one") == "{deal_3}e5\na1\n"
  expect io.read_text("two") == "{deal_3}e5\na1\nc1\nb1\n"
}

test "a save that's refused changes nothing, so the game is still kept where it was" {
  io.make_folders("old")
  io.save("notes", "Buy more beads.\n")
  io.save("taken\u{fffd}", "")
  Fs.denied = ["locked"]
  var session = dealt(3, :human, :computer)
  _ = session.respond("save mine")
  before = copy Fs.files

  barred: List<Str> = ["a\0", "old/a\u{7f}", "taken\u{fffd}"]
  unusable: List<Str> = [
    "notes", "mine", "old", "old/new", "./new", "/new", "new/", ".", "..", "locked",
  ]
  name = each(barred + unusable)
  answer = if barred.has(name) { "Can't save under that name." } else { "Can't save to {name}." }
  expect session.respond("save {name}") == [answer, session.prompt()]
  expect Fs.files == before
  _ = session.respond("e5")
  expect io.read_text("mine") == "{deal_3}e5\na1\n"
}

test "a write that fails is reported once, after the standings, and play goes on" {
  var session = dealt(3, :human, :computer), unsaved = dealt(3, :human, :computer)
  _ = session.respond("save mine")
  Fs.denied = ["mine"]
  for line in ["e5", "c1", "undo"] {
    var expected = unsaved.respond(line)
    expected.insert(expected.size - 1, "Can't save to mine.")
    expect session.respond(line) == expected
  }

  Fs.denied = []
  expect io.read_text("mine") == deal_3
  for line in ["look", "e5", "c1"] { expect session.respond(line) == unsaved.respond(line) }
  expect io.read_text("mine") == "{deal_3}e5\na1\nc1\nb1\n"
}

const study_prompt = "Type undo, history or quit."

fn unsaved_ending(session: Session, name: Str) -> List<Text> {
  [
    wording.verdict(session.history),
    "Can't save to {name}.",
    "Type save NAME to keep this game.",
    study_prompt,
  ]
}

test "if the last move can't be written, that's said after the result, with how to keep the game" {
  var session =
    after_typing(List.filled_by(23, cell => mirrors.cell_name(cell)).map(name => name[..]))
  _ = session.respond("save mine")
  Fs.free_bytes = 0
  lines = session.respond("e5")
  expect lines.last_items(4) == unsaved_ending(session, "mine")
  expect not session.is_finished()
}

fn resumed(name: Str) -> Session {
  (file, saved) = game_file.open("./{name}", name) else panic("{name} is missing")
  Session.resume(file, saved, :plain)
}

test "a game that's resumed at every prompt is answered like one that's played straight through" {
  (first, second) = each(pairings)
  seed = each(0..3)
  var rng = random.new(seed), straight = easy_game(seed, first, second)
  var saving = copy straight
  _ = saving.respond("save game")
  while not straight.is_finished() {
    var session = resumed("game")
    expect session.start() == straight.respond("look")
    expect move_at(:easy, session) == move_at(:easy, straight)

    (move, _) = random_move(straight.history.game, edit rng)
    for line in ["history", if rng.below(4) == 0 { "undo" } else { move[..] }] {
      expect session.respond(line) == straight.respond(line)
    }
  }
}

test "the level is written as soon as it's set, and only then" {
  var session = dealt(3, :human, :computer)
  for line in ["level hard", "level normal", "e5"] { _ = session.respond(line) }
  expect Fs.files.is_empty()

  io.save("game", "{deal_3}E5\nA1")
  session = resumed("game")
  for line in ["level", "level expert"] { _ = session.respond(line) }
  expect io.read_text("game") == "{deal_3}E5\nA1"

  easy = deal_3.replace("normal", "easy")
  expect session.respond("level easy") == ["The level is now easy.", session.prompt()]
  expect io.read_text("game") == "{easy}e5\na1\n"
  for line in ["undo", "save again"] { _ = session.respond(line) }
  expect io.read_text("game") == easy and io.read_text("again") == easy
}

test "a level that can't be written is still set, and the player is told" {
  var session = dealt(3, :human, :computer)
  _ = session.respond("save mine")
  io.save("mine", "Buy more beads.\n")
  expect session.respond("level easy")
    == ["The level is now easy.", "Can't save to mine.", session.prompt()]
  expect session.respond("level") == ["The level is easy.", session.prompt()]
  expect io.read_text("mine") == "Buy more beads.\n"

  io.remove("mine")
  expect session.respond("level easy") == ["The level is now easy.", session.prompt()]
  expect io.read_text("mine") == deal_3.replace("normal", "easy")
}

test "a game that's resumed after each change of level goes on like one that's never left" {
  (first, second) = each(pairings[..2])
  seed = each(0..3)
  var rng = random.new(seed), straight = easy_game(seed, first, second)
  io.save("game", straight.history.record().spell())
  while not straight.is_finished() {
    (move, _) = random_move(straight.history.game, edit rng)
    for line in ["level {quick_levels[rng.below(2)].name}", "level", move] {
      var session = resumed("game")
      expect session.respond(line) == straight.respond(line)
    }
  }
}

test "a hint is the same after an undo or a resume" {
  var session = late_game(each(telling_seeds))
  hand_over(edit session, :computer, :human)
  io.save("game", session.history.record().spell())
  session = resumed("game")
  hint = session.respond("hint")
  for line in [command.spell(move_at(:easy, session)), "undo"] { _ = session.respond(line) }
  expect session.respond("hint") == hint
  session = resumed("game")
  expect session.respond("hint") == hint
}

fn studying(first: Controller, second: Controller) -> Session {
  moves = "e5 i1 a1 b1 h2 c1 b2 d3 f1 c2 h1 c3 TURN d2 e2 f2 g1 e1 e4 f4 e3 d4 g2 g3"
    .replace(" ", "\n")
    .replace("TURN", "turn bottom")

  io.save("done", "deal 5\nfirst {first.name}\nsecond {second.name}\nlevel normal\n{moves}\n")
  resumed("done")
}

test "a finished game resumes for study, where there are no moves to ask about" {
  var session = studying(:human, :human)
  lines = session.start()
  expect lines[picture_height + 1..]
    == ["Player 1    22", "Player 2    25", "Player 2 wins, 25 to 22.", study_prompt]

  expect session.respond(each("e3", "d1", "turn left", "preview d1", "moves", "hint"))
    == ["The game is over.", study_prompt]
  expect session.respond("look") == lines
  expect session.respond("history")[23..]
    == ["24. Player 2 plays ruby on g3: 0 points (22 to 25)", study_prompt]
  expect session.respond("save again") == ["Saving to again.", study_prompt]
  expect io.read("again") == io.read("done") and not session.is_finished()
  expect session.respond("quit").is_empty() and session.is_finished()
}

test "after an undo, a studied game is under way again, and its last move ends it" {
  (first, second) = each(pairings)
  var session = studying(first, second)
  expect session.respond("undo").last_items(1)[0].contains("turn 12 of 12")
  expect resumed("done").history.turns.size == if second == :human { 23 } else { 22 }

  var quitting = copy session
  expect quitting.respond("quit") == ["The game is left unfinished."]
  expect session.respond("g3").last() == wording.verdict(session.history) and session.is_finished()
}

test "the level of a finished game can't be set until a move is taken back" {
  (first, second) = each(pairings[..2])
  var session = studying(first, second)
  before = io.read_text("done")
  level = each(Level.all).name
  expect session.respond("level {level}") == ["The game is over.", study_prompt]
  expect session.respond("level") == ["The level is normal.", study_prompt]
  expect session.respond("level expert") == ["Choose easy, normal or hard.", study_prompt]
  expect io.read_text("done") == before

  _ = session.respond("undo")
  expect session.respond("level {level}") == ["The level is now {level}.", session.prompt()]
  expect resumed("done").history.setup.level.name == level
}

test "in study, two people still have no level, and two computers' level can't be set" {
  (both, answer) = each(
    (Controller.human, "The computer isn't playing."),
    (Controller.computer, "The game is over."),
  )
  var session = studying(both, both)
  expect session.respond("level hard") == [answer, study_prompt]
  expect resumed("done").history.setup.level == :normal
}

test "a game between two computers can be studied, but has no move to take back" {
  var session = studying(:computer, :computer)
  expect session.respond("undo") == ["There's no move to take back.", study_prompt]
  expect not session.is_finished()
}

// The game in `studying`, resumed with its last `count` moves still to play.
fn nearly_done(first: Controller, second: Controller, count: Size) -> Session {
  whole = studying(first, second).history.record()
  io.save("done", Record { ..whole, moves: whole.moves[..24 - count] }.spell())
  resumed("done")
}

test "whoever moves last, a game that can't be written is then studied as if it were resumed" {
  (first, second, count) = (each(Controller.all), each(Controller.all), each(1, 2))
  var session = nearly_done(first, second, count)
  Fs.denied = ["done"]
  var lines = session.start()
  while not session.history.game.is_over() {
    lines = session.respond(try_every_move(session.history.game)[0].0)
  }

  expect lines.last_items(4) == unsaved_ending(session, "done")

  expect session.respond("save kept") == ["Saving to kept.", study_prompt]
  io.copy_file("kept", "copy")
  var expected = resumed("copy")
  for line in ["look", "history", "e5", "hint", "level", "undo", "quit"] {
    expect session.respond(line) == expected.respond(line)
    expect session.is_finished() == (line == "quit")
  }
}

test "a game whose last write succeeds ends the session, though an earlier one failed" {
  var session = nearly_done(:human, :human, 1)
  Fs.denied = ["done"]
  for line in ["g3", "undo"] { _ = session.respond(line) }
  lines = session.respond("g3")
  expect lines.last_items(4) == unsaved_ending(session, "done")

  _ = session.respond("undo")
  Fs.denied = []
  expect session.respond("g3").last() == wording.verdict(session.history) and session.is_finished()
}
