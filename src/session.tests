// Sessions to start a test from, and moves to make in them. The tests themselves are in session/,
// in a file for each subject, and in wording.tests.
import random
import ./board { Color }
import ./computer { Level }
import ./fixtures { play_at_random }
import ./mirrors
import ./record { Record }
import ./setup { Controller }

pub const pairings: List<(Controller, Controller)> = [
  (:human, :computer),
  (:computer, :human),
  (:human, :human),
]

pub fn dealt(seed: Int, first: Controller, second: Controller, level: Level = :normal) -> Session {
  Session(Setup { deal: seed, first, second, level }, :plain)
}

// The easy computer has the most ties to break, so it shows best whether it would play the same.
pub fn easy_game(seed: Int, first: Controller, second: Controller) -> Session {
  var session = dealt(seed, first, second, :easy)
  _ = session.start()
  session
}

// A game between two people who have these strings.
pub fn with_strings(first: [Color; 12], second: [Color; 12], style: Style = :plain) -> Session {
  two_people = Setup { deal: 0, first: :human, second: :human, level: :normal }
  Session { history: history.starting_from(two_people, Game(first, second)), style }
}

pub fn all_ruby(style: Style = :plain) -> Session { with_strings([:ruby; 12], [:ruby; 12], style) }

pub fn after_typing(lines: [Str]) -> Session {
  var session = all_ruby()
  for line in lines { _ = session.respond(line) }
  session
}

// A game in which these moves were made, whoever would have chosen them.
pub fn replayed(setup: Setup, moves: [Move]) -> Session {
  Session { history: History.replay(Record { setup, moves }), style: :plain }
}

// A game between two people, with seven moves left.
pub fn late_game(seed: Int) -> Session {
  var rng = random.new(seed), session = dealt(seed, :human, :human)
  var game = copy session.history.game
  for move in play_at_random(edit game, edit rng, 17) { _ = session.respond(command.spell(move)) }
  session
}

// In these games, each level chooses a different move.
pub const telling_seeds = [12, 22]

pub fn resumed(name: Str) -> Session {
  (file, saved) = game_file.open("./{name}", name) else panic("{name} is missing")
  Session.resume(file, saved, :plain)
}

// A finished game, resumed from the file "done".
pub fn studying(first: Controller, second: Controller) -> Session {
  moves = "e5 i1 a1 b1 h2 c1 b2 d3 f1 c2 h1 c3 TURN d2 e2 f2 g1 e1 e4 f4 e3 d4 g2 g3"
    .replace(" ", "\n")
    .replace("TURN", "turn bottom")

  io.save("done", "deal 5\nfirst {first.name}\nsecond {second.name}\nlevel normal\n{moves}\n")
  resumed("done")
}

// Changes who plays, and at what level, in the middle of a game.
pub fn hand_over(
  edit session: Session,
  first: Controller,
  second: Controller,
  level: Level = :normal,
) {
  changed = Setup { ..session.history.setup, first, second, level }
  session.history = history.with_setup(session.history, changed)
}

pub fn prompt_of(session: Session) -> Text { session.prompt() }

pub fn move_at(level: Level, session: Session) -> Move {
  var rng = copy session.history.rng
  computer.choose_move(session.history.game, level, edit rng)
}

// Every move that's accepted, and the game after it. This doesn't rely on `choices` or `all_moves`.
pub fn try_every_move(before: Game) -> List<(Text, Game)> {
  cells = List.filled_by(25, cell => mirrors.cell_name(cell))
  (cells + ["turn bottom", "turn left", "turn right"]).filter_map(line => {
    :play(move) = command.parse(line) else panic("{line} isn't a move")
    var after = before
    _ = after.play(move) catch _ { return none }
    (copy line, after)
  })
}

// A move as it's typed, and the game after it.
pub fn random_move(before: Game, edit rng: random.Rng) -> (Text, Game) {
  rng.choice(try_every_move(before)) else panic("there's no move")
}
