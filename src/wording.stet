// All that a session says to its players. Nothing here changes the game or touches a file.
import ./command
import ./computer { Level }
import ./game { Game, Move, Outcome, Refusal, Seat, turns_each }
import ./history { History, Turn }
import ./mirrors
import ./picture { Style }
import ./setup { Setup }

pub const not_a_command = "That isn't a cell or a command. Type help for a list."
pub const nothing_to_undo = "There's no move to take back."
pub const left_unfinished = "The game is left unfinished."

pub table explain(refusal: Refusal) -> Str {
  :game_over       => "The game is over."
  :cell_taken      => "That cell already has a bead."
  :already_turned  => "You've already had your one turn of the tube."
  :nothing_tumbles => "No loose bead would fall that way."
}

pub const no_computer = "The computer isn't playing."
pub const unknown_level = "Choose easy, normal or hard."
pub fn level_is(level: Level) -> Text { "The level is {level.name}." }
pub fn level_is_now(level: Level) -> Text { "The level is now {level.name}." }

pub const barred_name = "Can't save under that name."
pub const how_to_keep = "Type save NAME to keep this game."
pub fn saving_to(name: Str) -> Text { "Saving to {name}." }
pub fn cant_save_to(name: Str) -> Text { "Can't save to {name}." }

pub fn greeting(deal: Int) -> List<Text> {
  [
    "Beads Among Three Mirrors, deal {deal}",
    "Make rings of six and rows of five in one color. Reflections count.",
    "Type a cell's name, such as e3, or help for the rules and commands.",
  ]
}

pub fn resumed_after(moves: Size) -> Text { "Resumed after {moves.with_noun("move", "moves")}." }

const help_text: Str = embed "help.txt"

pub fn help() -> List<Text> { help_text.lines().map(text => copy text) }

// The picture, and under it the news, the standings and any result.
pub fn position(history: History, style: Style, news: [Text]) -> List<Text> {
  var lines: List<Text> = [""]
  lines.append(picture.draw(history.game.board, style))
  lines.extend(news)
  for seat in Seat.all { lines.push(standing(history, style, seat)) }
  if history.game.is_over() { lines.push(verdict(history)) }
  lines
}

// A player's score, and the beads that they have yet to place, with the next one first.
fn standing(history: History, style: Style, seat: Seat) -> Text {
  player = history.game.player(seat)
  score = "{player_name(history.setup, seat).pad_end(10)} {"{player.score}".pad_start(3)}"
  if history.game.is_over() { return score }
  tube = if player.has_turned { "tube turned" } else { "tube ready " }
  beads = player.string[player.placed..].map(color => style.bead(color, false))
  "{score}   {tube}   {beads.join(" ")}".trim_end()
}

pub fn verdict(history: History) -> Text {
  game = history.game
  winner = game.leader() else return "It's a draw, at {game.first.score} each."
  scores = "{game.player(winner).score} to {game.player(winner.other()).score}"
  "{player_name(history.setup, winner)} wins, {scores}."
}

pub fn prompt(history: History, style: Style) -> Text {
  game = history.game
  if game.is_over() { return "Type undo, history or quit." }
  mover = player_name(history.setup, game.to_move())
  turn = "turn {game.player(game.to_move()).turns_taken() + 1} of {turns_each}"
  color = game.next_bead()
  "{mover}, {turn}: where does your {color.name} {style.bead(color, false)} go?"
}

pub fn played(setup: Setup, before: Game, move: Move, outcome: Outcome) -> List<Text> {
  report(tell(setup, before, "plays", move), outcome)
}

// The newest move comes first.
pub fn taken_back(setup: Setup, turns: [Turn]) -> List<Text> {
  turns.reversed().map(turn => tell(setup, turn.before, "takes back", turn.move))
}

pub fn list_history(history: History) -> List<Text> {
  if history.turns.is_empty() { return ["No moves yet."] }
  var lines = List<Text>(), scores = [0, 0]
  for at, turn in history.turns {
    scores[Int(turn.before.to_move())] += turn.points
    told = tell(history.setup, turn.before, "plays", turn.move)
    points = turn.points.with_noun("point", "points")
    lines.push("{at + 1}. {told}: {points} ({scores[0]} to {scores[1]})")
  }

  lines
}

pub fn preview(game: Game, style: Style, move: Move, outcome: Outcome) -> List<Text> {
  picture.draw(outcome.board, style) + report("Preview of {describe(game, move)}", outcome)
}

// The moves that score, with the best first.
pub fn list_moves(choices: [(Move, Outcome)]) -> List<Text> {
  scoring = choices.filter(((_, outcome)) => outcome.points() > 0)
  if scoring.is_empty() { return ["No move scores right now."] }
  var lines = List<Text>()
  for (move, outcome) in scoring.sorted_by(((_, outcome)) => -outcome.points()) {
    lines.append(report(command.spell(move), outcome))
  }

  lines + ["Any other move scores nothing."]
}

pub fn hint(move: Move, outcome: Outcome) -> List<Text> {
  report("Try {command.spell(move)}", outcome)
}

// The points that a move earns, and the shapes that they come from.
fn report(heading: Str, outcome: Outcome) -> List<Text> {
  var lines: List<Text> = ["{heading}: {outcome.points().with_noun("point", "points")}"]
  for shapes in outcome.shapes.chunks(3) {
    lines.push("  " + shapes.map(shape => "{shape.name()} +{shape.points()}").join(", "))
  }

  lines
}

// Such as "Player plays ruby on b1".
fn tell(setup: Setup, before: Game, verb: Str, move: Move) -> Text {
  "{player_name(setup, before.to_move())} {verb} {describe(before, move)}"
}

fn describe(game: Game, move: Move) -> Text {
  match move {
    :place(cell) => "{game.next_bead().name} on {mirrors.cell_name(cell)}"
    :turn(side) => "a tumble to the {side.name}"
  }
}

fn player_name(setup: Setup, seat: Seat) -> Text {
  kind = match setup.controller(seat) {
    :human => "Player"
    :computer => "Computer"
  }

  if setup.first == setup.second { "{kind} {Int(seat) + 1}" } else { kind }
}
