// A game as its players see it. It takes the lines that they type, and returns the lines to print.
// If the game has a file, it keeps that up to date.
import io
import random
import ./command { LevelRequest }
import ./computer { Level }
import ./game { Game, Move, Outcome, Refusal, Seat }
import ./game_file { GameFile }
import ./mirrors
import ./picture { Style }
import ./record { Record }
import ./save_name { SaveRequest }
import ./setup { Setup }

// A move that stands, and the points that it earned. An undo goes back to `before` and `rng`.
data Turn { before: Game, rng: random.Rng, move: Move, points: Int }

pub type Session {
  pub readonly game: Game,
  pub readonly setup: Setup,
  style: Style,
  rng: random.Rng,  // This breaks the computer's ties.
  history: List<Turn> = [],
  file: GameFile? = none,
  is_studying: Bool = false,  // The game is over, but was resumed so or couldn't be written.
  has_quit: Bool = false,
}
  // The game and the computer's random numbers are where the moves that stand lead from the deal.
  claim identical(@setup.opening(), (@game_after(0), @rng_after(0)))
  claim every at, turn in @history {
    next_game(turn.before, turn.move) == @game_after(at + 1)
      and identical(next_rng(turn.before, turn.rng, @setup), @rng_after(at + 1))
  }

  // The points in the history add up to the scores, now and after each earlier move.
  claim every count in 0..=@history.size {
    @game_after(count).first.score == points_of(:first, @history[..count])
      and @game_after(count).second.score == points_of(:second, @history[..count])
  }

  claim if @is_studying { @game.is_over() }

spec fn Session.game_after(self, moves: Int) -> Game {
  if 0 <= moves < @history.size { @history[moves].before } else { @game }
}

spec fn Session.rng_after(self, moves: Int) -> random.Rng {
  if 0 <= moves < @history.size { @history[moves].rng } else { @rng }
}

spec fn points_of(seat: Seat, turns: [Turn]) -> Int {
  turns.sum(turn => if turn.before.to_move() == seat { turn.points } else { 0 })
}

// Only claims use this. It returns none if the move isn't allowed.
fn next_game(game: Game, move: Move) -> Game? {
  var next = game
  _ = next.play(move) catch _ { return none }
  next
}

// The random numbers after a move in `game`. They don't depend on which move it is.
fn next_rng(game: Game, rng: random.Rng, setup: Setup) -> random.Rng {
  claim if setup.is_person(game.to_move()) { identical(result, rng) }

  var next = rng
  if setup.controller(game.to_move()) == :computer { computer.skip_choice(game, edit next) }
  next
}

const help_text: Str = embed "help.txt"

table explain(refusal: Refusal) -> Str {
  :game_over       => "The game is over."
  :cell_taken      => "That cell already has a bead."
  :already_turned  => "You've already had your one turn of the tube."
  :nothing_tumbles => "No loose bead would fall that way."
}

// A game with no moves yet. If it has a file, that has to hold this game already.
pub fn Session.new(setup: Setup, style: Style, take file: GameFile? = none) -> Session {
  claim result.setup == setup and result.moves().is_empty()
  claim not result.is_finished()
  claim io.update never called

  (game, rng) = setup.opening()
  Session { game, setup, style, rng, file }
}

// Plays the moves that were read from `file`, and goes on keeping the game there.
pub fn Session.resume(take file: GameFile, saved: Record, style: Style) -> Session {
  claim result.setup == saved.setup and result.moves() == saved.moves
  claim not result.is_finished()
  claim io.update never called

  var session = Session(saved.setup, style)
  for at, move in saved.moves {
    invariant session.moves() == saved.moves[..at]

    _ = session.play(move) catch _ { panic("a record's moves are checked as it's read") }
  }

  session.file = file
  session.is_studying = session.game.is_over()
  session
}

pub fn Session.is_finished(self) -> Bool { @has_quit or (@game.is_over() and not @is_studying) }

// Nobody is left typing moves for the computer.
spec fn Session.awaits_person(self) -> Bool { @game.is_over() or @setup.is_person(@game.to_move()) }

// If the game couldn't be written, the session goes on, and `lines` end with its prompt.
spec fn Session.leaves_a_way_to_save(self, lines: [Text]) -> Bool {
  if @last_write_failed() and not @has_quit { not @is_finished() and lines.last() == @prompt() }
}

// No person has gained or lost a turn, a bead, the tube or a point since `before`.
spec fn Session.leaves_people_as_in(self, before: Game) -> Bool {
  every seat: Seat {
    if @setup.is_person(seat) { @game.player(seat) == before.player(seat) }
  }
}

spec fn Session.continues(self, earlier: [Turn]) -> Bool {
  earlier.size <= @history.size and identical(@history[..earlier.size], earlier)
}

// The latest move by a person is gone, with the computer's replies and nothing else, and the game
// and the computer are as they were before it. If no person has moved, nothing is taken back.
spec fn Session.has_undone(self, before: Session) -> Bool {
  kept = @history.size
  kept <= before.history.size
    and identical(@history, before.history[..kept])
    and @game == before.game_after(kept)
    and identical(@rng, before.rng_after(kept))
    and if kept == before.history.size {
      every turn in before.history { not @setup.is_person(turn.before.to_move()) }
    } else {
      every at in kept..before.history.size {
        @setup.is_person(before.history[at].before.to_move()) == (at == kept)
      }
    }
}

// Plays until a person has to move. If nobody does, that's the whole game.
pub fn Session.start(edit self) -> List<Text> {
  claim @leaves_people_as_in(old @game) and @awaits_person()
  claim @setup == old @setup and @style == old @style and @has_quit == old @has_quit
  claim @continues(old @history)
  claim @leaves_a_way_to_save(result)
  claim if (old @game).is_over() { io.update never called }

  var lines = @advance([])
  if not @is_finished() { lines.push(@prompt()) }
  lines
}

pub fn Session.respond(edit self, line: Str) -> List<Text> {
  // Only an undo or a move that's allowed changes the game, or how the computer will play.
  spec is_allowed_move =
    command.parse(line) is some(:play(move)) and (old @game).preview(move) returns _
  claim if not is_allowed_move and command.parse(line) != :undo {
    @game == old @game and identical(@rng, old @rng) and identical(@history, old @history)
  }

  claim if command.parse(line) == :undo { @has_undone(old self) }

  // Only the level can change, and only to the one that's typed, while the computer is playing.
  spec has_computer = not (old @setup).is_person(:first) or not (old @setup).is_person(:second)
  claim @setup
    == if command.parse(line) is some(:level(:set(level)))
        and has_computer
        and not (old @game).is_over() {
          Setup { ..old @setup, level }
        } else {
          old @setup
        }

  claim @style == old @style

  // Whatever follows `level`, it costs no turn, and changes no bead, tube or score.
  claim if command.parse(line) is some(:level(_)) {
    @game == old @game
      and @moves() == (old self).moves()
      and @is_finished() == (old self).is_finished()
  }

  // A person's allowed move is made, takes one turn, and earns what its preview said.
  spec mover = (old @game).to_move()
  claim if command.parse(line) is some(:play(move))
      and (old @game).preview(move) returns previewed
      and @setup.is_person(mover) {
    spec was = (old @game).player(mover)
    Game.play(move: move) returned _
      and @game.player(mover).turns_taken() == was.turns_taken() + 1
      and @game.player(mover).score == was.score + previewed.points()
  }

  // It's added to the history, and so is any reply.
  claim if command.parse(line) is some(:play(move)) and is_allowed_move {
    spec count = (old @history).size
    @continues(old @history) and @history.size > count and @history[count].move == move
  }

  // One person's line makes no move for another.
  claim if @setup.is_person(mover.other())
      and @setup.is_person(mover)
      and command.parse(line) != :undo {
    @game.player(mover.other()) == (old @game).player(mover.other())
  }

  // The computer makes any reply that's due.
  claim if (old self).awaits_person() { @awaits_person() }

  // Nobody is told that the game can't be saved, and then left without a prompt.
  claim if not (old self).is_finished() { @leaves_a_way_to_save(result) }

  // A line ends the session early only if it says to.
  claim @has_quit == (old @has_quit or command.parse(line) == :quit)
  claim @is_finished()
    == (@has_quit
      or (@game.is_over()
        and not old @is_studying
        and not (is_allowed_move and @last_write_failed())))

  var lines = @obey(line) catch refusal { [copy explain(refusal)] }
  if not @is_finished() { lines.push(@prompt()) }
  lines
}

fn Session.obey(edit self, line: Str) -> List<Text> {
  // Whatever is typed, a finished game's file is rewritten only if a move is taken back.
  claim if (old @game).is_over() and @history.size >= (old @history).size { io.update never called }

  typed = command.parse(line) else return ["That isn't a cell or a command. Type help for a list."]
  match typed {
    :play(move) => {
      news = @play(move)
      @advance(news)
    }
    :preview(move) => @preview(move)
    :list_moves => @list_moves()
    :hint => @hint()
    :undo => @undo()
    :history => @list_history()
    :level(request) => @answer_level(request)
    :save(request) => [@save(request)]
    :look => @show([])
    :help => help_text.lines().map(text => copy text)
    :quit => {
      @has_quit = true
      if @game.is_over() { [] } else { ["The game is left unfinished."] }
    }
  }
}

// Lets the computer make any moves that are due. The picture is shown once for a person's move and
// the reply to it, so that the news of both is next to the prompt.
fn Session.advance(edit self, take news: List<Text>) -> List<Text> {
  // The computer makes each move that's its own, and never a person's.
  claim @leaves_people_as_in(old @game) and @awaits_person()
  claim @continues(old @history)

  // It chooses each one at the level that's set.
  claim before Session.choose_move(_, level) { level == old @setup.level }

  var lines = List<Text>(), unshown = news
  while @is_computers_turn() {
    move = @choose_move(@setup.level)
    unshown.append(@play(move) catch _ { panic("the computer chooses a move that's allowed") })
    if @is_computers_turn() { lines.append(@show(replace(edit unshown, []))) }
  }

  lines.append(@show(unshown) + @write_warning())
  if @game.is_over() and @last_write_failed() {
    @is_studying = true
    lines.push("Type save NAME to keep this game.")
  }

  lines
}

fn Session.is_computers_turn(self) -> Bool {
  not @game.is_over() and @setup.controller(@game.to_move()) == :computer
}

// Only `play` uses up random numbers. So a hint doesn't change how the computer plays afterward,
// and it makes no difference whether the computer's move was chosen or read from a file.
fn Session.choose_move(self, level: Level) -> Move {
  var rng = copy @rng
  computer.choose_move(@game, level, edit rng)
}

// Makes the move, and returns the news of it.
fn Session.play(edit self, move: Move) -> List<Text> {
  claim succeeds == (old @game).preview(move) returns _
  claim if fails { io.update never called }
  claim if fails {
    @game == old @game and identical(@rng, old @rng) and identical(@history, old @history)
  }

  // It's the game's own move, so it takes one turn, and only the mover gains.
  claim if succeeds {
    spec mover = (old @game).to_move()
    spec was = (old @game).player(mover)
    Game.play(move: move) returned _
      and @game.player(mover).turns_taken() == was.turns_taken() + 1
      and @game.player(mover).score == was.score + (old @game).preview(move).points()
      and @game.player(mover.other()) == (old @game).player(mover.other())
  }

  // The move is added to the history, with all that's needed to take it back.
  claim if succeeds {
    spec points = (old @game).preview(move).points()
    identical(@history, old @history + [Turn { before: old @game, rng: old @rng, move, points }])
  }

  before = copy @game
  outcome = @game.play(move)
  turn = Turn { before, rng: @rng, move, points: outcome.points() }
  @history.push(turn)
  @rng = next_rng(before, @rng, @setup)
  @write_file()
  report(@tell(turn, "plays"), outcome)
}

fn Session.undo(edit self) -> List<Text> {
  claim @has_undone(old self)
  claim if @history.size == (old @history).size { io.update never called }

  // An undo never ends the session.
  claim if @game.is_over() { (old @game).is_over() and @is_studying == old @is_studying }

  latest = @history.find_last_where(turn => @setup.controller(turn.before.to_move()) == :human)
    else return ["There's no move to take back."]

  undone = @history.split_off(latest)
  @game = undone[0].before
  @rng = undone[0].rng
  @is_studying = false
  @write_file()
  @show(undone.reversed().map(turn => @tell(turn, "takes back"))) + @write_warning()
}

fn Session.answer_level(edit self, request: LevelRequest) -> List<Text> {
  claim if (old @game).is_over() { io.update never called }

  if @setup.first == :human and @setup.second == :human { return ["The computer isn't playing."] }
  match request {
    :ask => ["The level is {@setup.level.name}."]
    :unknown => ["Choose easy, normal or hard."]
    :set(level) => {
      if @game.is_over() { fail Refusal.game_over }
      @setup.level = level
      @write_file()  // The player may quit now, and the game has to resume at this level.
      ["The level is now {level.name}."] + @write_warning()
    }
  }
}

fn Session.moves(self) -> List<Move> { @history.map(turn => turn.move) }

fn Session.record(self) -> Record { Record { setup: @setup, moves: @moves() } }

fn Session.save(edit self, request: SaveRequest) -> Text {
  :named(name) = request else return "Can't save under that name."
  @file = game_file.create(name.path(), name.text, @record()) catch _ {
    return cant_save(name.text)
  }

  "Saving to {name.text}."
}

fn Session.write_file(edit self) {
  current = @record()
  if edit @file is some(file) { file.write(current) }
}

fn Session.last_write_failed(self) -> Bool { @file is some(file) and file.last_write_failed }

fn Session.write_warning(self) -> List<Text> {
  if @file is some(file) and file.last_write_failed { [cant_save(file.name)] } else { [] }
}

fn cant_save(name: Str) -> Text { "Can't save to {name}." }

fn Session.list_history(self) -> List<Text> {
  if @history.is_empty() { return ["No moves yet."] }
  var lines = List<Text>(), scores = [0, 0]
  for at, turn in @history {
    scores[Int(turn.before.to_move())] += turn.points
    points = turn.points.with_noun("point", "points")
    lines.push("{at + 1}. {@tell(turn, "plays")}: {points} ({scores[0]} to {scores[1]})")
  }

  lines
}

fn Session.preview(self, move: Move) -> List<Text> {
  outcome = @game.preview(move)
  picture.draw(outcome.board, @style) + report("Preview of {describe(@game, move)}", outcome)
}

fn Session.list_moves(self) -> List<Text> {
  if @game.is_over() { fail Refusal.game_over }
  scoring = @game.choices().filter(((_, outcome)) => outcome.points() > 0)
  if scoring.is_empty() { return ["No move scores right now."] }
  var lines = List<Text>()
  for (move, outcome) in scoring.sorted_by(((_, outcome)) => -outcome.points()) {
    lines.append(report(command.spell(move), outcome))
  }

  lines + ["Any other move scores nothing."]
}

fn Session.hint(self) -> List<Text> {
  if @game.is_over() { fail Refusal.game_over }
  move = @choose_move(:hard)
  report("Try {command.spell(move)}", @game.preview(move))
}

// Such as "Player plays ruby on b1".
fn Session.tell(self, turn: Turn, verb: Str) -> Text {
  "{@name(turn.before.to_move())} {verb} {describe(turn.before, turn.move)}"
}

fn describe(game: Game, move: Move) -> Text {
  match move {
    :place(cell) => "{game.next_bead().name} on {mirrors.cell_name(cell)}"
    :turn(side) => "a tumble to the {side.name}"
  }
}

// The points that a move earns, and the shapes that they come from.
fn report(heading: Str, outcome: Outcome) -> List<Text> {
  var lines: List<Text> = ["{heading}: {outcome.points().with_noun("point", "points")}"]
  for shapes in outcome.shapes.chunks(3) {
    lines.push("  " + shapes.map(shape => "{shape.name()} +{shape.points()}").join(", "))
  }

  lines
}

fn Session.show(self, news: [Text]) -> List<Text> {
  var lines: List<Text> = [""]
  lines.append(picture.draw(@game.board, @style))
  lines.extend(news)
  for seat in Seat.all { lines.push(@standing(seat)) }
  if @game.is_over() { lines.push(@verdict()) }
  lines
}

fn Session.name(self, seat: Seat) -> Text {
  kind = match @setup.controller(seat) {
    :human => "Player"
    :computer => "Computer"
  }

  if @setup.first == @setup.second { "{kind} {Int(seat) + 1}" } else { kind }
}

// A player's score, and the beads that they have yet to place, with the next one first.
fn Session.standing(self, seat: Seat) -> Text {
  player = @game.player(seat)
  score = "{@name(seat).pad_end(10)} {"{player.score}".pad_start(3)}"
  if @game.is_over() { return score }
  tube = if player.has_turned { "tube turned" } else { "tube ready " }
  beads = player.string[player.placed..].map(color => @style.bead(color, false))
  "{score}   {tube}   {beads.join(" ")}".trim_end()
}

fn Session.verdict(self) -> Text {
  winner = @game.leader() else return "It's a draw, at {@game.first.score} each."
  "{@name(winner)} wins, {@game.player(winner).score} to {@game.player(winner.other()).score}."
}

fn Session.prompt(self) -> Text {
  if @game.is_over() { return "Type undo, history or quit." }
  seat = @game.to_move()
  turn = "turn {@game.player(seat).turns_taken() + 1} of {game.turns_each}"
  color = @game.next_bead()
  "{@name(seat)}, {turn}: where does your {color.name} {@style.bead(color, false)} go?"
}

spec fn differ_only_in_level(one: Setup, other: Setup) -> Bool {
  Setup { ..one, level: other.level } == other
}

// Sessions with the same deal, players and moves have the same game and random numbers, whether
// they got there by undos, from a file or by playing straight through, and at whatever levels.
pub proof fn same_moves_same_game(one: Session, other: Session) {
  require differ_only_in_level(one.setup, other.setup) and one.moves() == other.moves()
  claim one.game == other.game and identical(one.rng, other.rng)

  agree_after(one, other, one.history.size)
}

proof fn agree_after(one: Session, other: Session, count: Int) {
  require differ_only_in_level(one.setup, other.setup) and one.moves() == other.moves()
  require 0 <= count <= one.history.size
  claim one.game_after(count) == other.game_after(count)
  claim identical(one.rng_after(count), other.rng_after(count))

  if count > 0 {
    agree_after(one, other, count - 1)
    prove one.moves()[count - 1] == other.moves()[count - 1]
  }
}
