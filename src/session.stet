// Obeys the lines that the players type, and returns the lines to print. The moves are kept by
// history.stet, the file by session/saving.stet, and the answers are worded by wording.stet.
part session/rules, session/saving

import io
import ./command { Command, LevelRequest }
import ./game { Game, Move, Refusal, Seat }
import ./game_file { GameFile }
import ./history { History }
import ./picture { Style }
import ./record { Record }
import ./save_name { SaveRequest }
import ./setup { Setup }
import ./wording

pub type Session {
  pub readonly history: History,
  style: Style,
  file: GameFile? = none,
  is_studying: Bool = false,  // The game is over, but was resumed so or couldn't be written.
  has_quit: Bool = false,
}
  claim if @is_studying { @history.game.is_over() }

// A game with no moves yet. If it has a file, that has to hold this game already.
pub fn Session.new(setup: Setup, style: Style, take file: GameFile? = none) -> Session {
  claim result.history.setup == setup and result.history.moves().is_empty()
  claim not result.is_finished()
  claim io.update never called

  Session { history: History(setup), style, file }
}

// Plays the moves that were read from `file`, and goes on keeping the game there.
pub fn Session.resume(take file: GameFile, saved: Record, style: Style) -> Session {
  claim result.history.setup == saved.setup and result.history.moves() == saved.moves
  claim not result.is_finished()
  claim io.update never called

  replayed = History.replay(saved)
  Session { is_studying: replayed.game.is_over(), history: replayed, style, file }
}

pub fn Session.is_finished(self) -> Bool {
  @has_quit or (@history.game.is_over() and not @is_studying)
}

// Plays until a person has to move. If nobody does, that's the whole game.
pub fn Session.start(edit self) -> List<Text> {
  claim @leaves_people_as_in(old @history.game) and @awaits_person()
  claim @history.setup == old @history.setup and @style == old @style and @has_quit == old @has_quit
  claim @history.continues(old @history)
  claim @leaves_a_way_to_save(result)
  claim if (old @history.game).is_over() { io.update never called }

  var lines = @advance([])
  if not @is_finished() { lines.push(@prompt()) }
  lines
}

// The rules that these claims name are spelled out in session/rules.stet.
pub fn Session.respond(edit self, line: Str) -> List<Text> {
  spec typed = command.parse(line)
  spec allowed = (old self).allowed_move(typed)

  // An allowed move is played, an undo takes one back, and no other line changes the game.
  claim if allowed is some(move) { Game.play(move: move) returned _ }
  claim if allowed is some(move) { @has_recorded(move, old @history) }
  claim if allowed is some(move) { @has_scored_as_previewed(move, old @history.game) }
  claim if typed == :undo { @history.has_undone(old @history) }
  claim if typed != :undo and allowed is none { @leaves_game_as_in(old @history) }

  // Each player takes their own turns.
  claim if typed != :undo { @leaves_other_person_as_in(old @history.game) }
  claim if (old self).awaits_person() { @awaits_person() }

  // Only the level can change, and only while the computer is playing and the game isn't over.
  claim @history.setup == (old self).setup_after(typed) and @style == old @style

  // The session ends just when it should, and never strands a game that couldn't be written.
  claim @has_quit == (old @has_quit or typed == :quit)
  claim @is_finished() == @should_finish(old @is_studying, has_moved: allowed is not none)
  claim if not (old self).is_finished() { @leaves_a_way_to_save(result) }

  // Whatever is typed, a finished game's file is rewritten only if a move is taken back.
  claim if (old @history.game).is_over() and @history.turns.size >= (old @history.turns).size {
    io.update never called
  }

  var lines = @obey(line) catch refusal { [copy wording.explain(refusal)] }
  if not @is_finished() { lines.push(@prompt()) }
  lines
}

fn Session.obey(edit self, line: Str) -> List<Text> {
  typed = command.parse(line) else return [wording.not_a_command]
  match typed {
    :play(move) => {
      news = @play(move)
      @advance(news)
    }
    :preview(move) => wording.preview(@history.game, @style, move, @history.game.preview(move))
    :list_moves => @list_moves()
    :hint => @hint()
    :undo => @undo()
    :history => wording.list_history(@history)
    :level(request) => @answer_level(request)
    :save(request) => [@save(request)]
    :look => @show([])
    :help => wording.help()
    :quit => {
      @has_quit = true
      if @history.game.is_over() { [] } else { [wording.left_unfinished] }
    }
  }
}

// What follows the start of a session, or a person's move: the computer's moves, a warning if the
// game couldn't be written, and study if it's then over.
fn Session.advance(edit self, take news: List<Text>) -> List<Text> {
  claim if (old @history.game).is_over() { io.update never called }

  var lines = @play_computers_moves(news)
  lines.append(@write_warning())
  lines.append(@study_if_ending_is_unsaved())
  lines
}

// Makes any moves that are due, and shows the picture. It's shown once for a person's move and the
// reply to it, so that the news of both is next to the prompt.
fn Session.play_computers_moves(edit self, take news: List<Text>) -> List<Text> {
  // The computer makes each move that's its own, and never a person's.
  claim @leaves_people_as_in(old @history.game) and @awaits_person()
  claim @history.continues(old @history)

  // It chooses each one at the level that's set.
  claim before History.choose_move(_, level) { level == old @history.setup.level }

  var lines = List<Text>(), unshown = news
  while @history.is_computers_turn() {
    move = @history.choose_move(@history.setup.level)
    unshown.append(@play(move) catch _ { panic("the computer chooses a move that's allowed") })
    if @history.is_computers_turn() { lines.append(@show(replace(edit unshown, []))) }
  }

  lines.append(@show(unshown))
  lines
}

// Makes the move, and returns the news of it.
fn Session.play(edit self, move: Move) -> List<Text> {
  claim if fails { io.update never called }

  before = copy @history.game
  outcome = @history.play(move)
  @write_file()
  wording.played(@history.setup, before, move, outcome)
}

fn Session.undo(edit self) -> List<Text> {
  claim @history.has_undone(old @history)
  claim if @history.turns.size == (old @history.turns).size { io.update never called }

  // An undo never ends the session.
  claim if @history.game.is_over() {
    (old @history.game).is_over() and @is_studying == old @is_studying
  }

  undone = @history.undo()
  if undone.is_empty() { return [wording.nothing_to_undo] }

  @is_studying = false
  @write_file()
  @show(wording.taken_back(@history.setup, undone)) + @write_warning()
}

fn Session.answer_level(edit self, request: LevelRequest) -> List<Text> {
  claim if (old @history.game).is_over() { io.update never called }

  if @history.setup.first == :human and @history.setup.second == :human {
    return [wording.no_computer]
  }

  match request {
    :ask => [wording.level_is(@history.setup.level)]
    :unknown => [wording.unknown_level]
    :set(level) => {
      if @history.game.is_over() { fail Refusal.game_over }
      @history.set_level(level)
      @write_file()  // The player may quit now, and the game has to resume at this level.
      [wording.level_is_now(level)] + @write_warning()
    }
  }
}

fn Session.list_moves(self) -> List<Text> {
  if @history.game.is_over() { fail Refusal.game_over }
  wording.list_moves(@history.game.choices())
}

fn Session.hint(self) -> List<Text> {
  if @history.game.is_over() { fail Refusal.game_over }
  move = @history.choose_move(:hard)
  wording.hint(move, @history.game.preview(move))
}

fn Session.show(self, news: [Text]) -> List<Text> { wording.position(@history, @style, news) }

fn Session.prompt(self) -> Text { wording.prompt(@history, @style) }
