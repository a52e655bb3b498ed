// A game as its players see it. It takes the lines that they type, and returns the lines to print.
import ./command
import ./game { Game, Move, Outcome, Refusal, Seat }
import ./mirrors
import ./picture { Style }

pub type Session { pub readonly game: Game, style: Style, has_quit: Bool = false }

const help_text: Str = embed "help.txt"

table explain(refusal: Refusal) -> Str {
  :game_over       => "The game is over."
  :cell_taken      => "That cell already has a bead."
  :already_turned  => "You've already had your one turn of the tube."
  :nothing_tumbles => "No loose bead would fall that way."
}

pub fn Session.new(game: Game, style: Style) -> Session { Session { game, style } }

pub fn Session.is_finished(self) -> Bool { @has_quit or @game.is_over() }

pub fn Session.start(self) -> List<Text> { @show([]) + [@prompt()] }

pub fn Session.respond(edit self, line: Str) -> List<Text> {
  var lines = @obey(line) catch refusal { [copy explain(refusal)] }
  if not @is_finished() { lines.push(@prompt()) }
  lines
}

fn Session.obey(edit self, line: Str) -> List<Text> {
  typed = command.parse(line) else return ["That isn't a cell or a command. Type help for a list."]
  match typed {
    :play(move) => {
      news = @play(move)
      @show(news)
    }
    :preview(move) => @preview(move)
    :list_moves => @list_moves()
    :look => @show([])
    :help => help_text.lines().map(text => copy text)
    :quit => {
      @has_quit = true
      ["The game is left unfinished."]
    }
  }
}

// Makes the move, and returns the news of it.
fn Session.play(edit self, move: Move) -> List<Text> {
  mover = @name(@game.to_move())
  before = copy @game
  outcome = @game.play(move)
  report("{mover} plays {describe(before, move)}", outcome)
}

fn Session.preview(self, move: Move) -> List<Text> {
  outcome = @game.preview(move)
  picture.draw(outcome.board, @style) + report("Preview of {describe(@game, move)}", outcome)
}

fn Session.list_moves(self) -> List<Text> {
  scoring = @game.choices().filter(((_, outcome)) => outcome.points() > 0)
  if scoring.is_empty() { return ["No move scores right now."] }
  var lines = List<Text>()
  for (move, outcome) in scoring.sorted_by(((_, outcome)) => -outcome.points()) {
    lines.append(report(command.spell(move), outcome))
  }

  lines + ["Any other move scores nothing."]
}

fn describe(game: Game, move: Move) -> Text {
  match move {
    :place(cell) => "{game.next_bead().name} on {mirrors.cell_name(cell)}"
    :turn(side) => "a tumble to the {side.name}"
  }
}

// The points that a move earns, and the shapes that they come from.
fn report(heading: Str, outcome: Outcome) -> List<Text> {
  var lines: List<Text> = ["{heading}: {outcome.points().with_noun("point", "points")}"]
  for shapes in outcome.shapes.chunks(3) {
    lines.push("  " + shapes.map(shape => "{shape.name()} +{shape.points()}").join(", "))
  }

  lines
}

fn Session.show(self, news: [Text]) -> List<Text> {
  var lines: List<Text> = [""]
  lines.append(picture.draw(@game.board, @style))
  lines.extend(news)
  for seat in Seat.all { lines.push(@standing(seat)) }
  if @game.is_over() { lines.push(@verdict()) }
  lines
}

fn Session.name(self, seat: Seat) -> Text { "Player {Int(seat) + 1}" }

// A player's score, and the beads that they have yet to place, with the next one first.
fn Session.standing(self, seat: Seat) -> Text {
  player = @game.player(seat)
  score = "{@name(seat).pad_end(10)} {"{player.score}".pad_start(3)}"
  if @game.is_over() { return score }
  tube = if player.has_turned { "tube turned" } else { "tube ready " }
  beads = player.string[player.placed..].map(color => @style.bead(color, false))
  "{score}   {tube}   {beads.join(" ")}".trim_end()
}

fn Session.verdict(self) -> Text {
  winner = @game.leader() else return "It's a draw, at {@game.first.score} each."
  "{@name(winner)} wins, {@game.player(winner).score} to {@game.player(winner.other()).score}."
}

fn Session.prompt(self) -> Text {
  seat = @game.to_move()
  turn = "turn {@game.player(seat).turns_taken() + 1} of {game.turns_each}"
  color = @game.next_bead()
  "{@name(seat)}, {turn}: where does your {color.name} {@style.bead(color, false)} go?"
}
