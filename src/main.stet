// Reads the options, and passes lines between the terminal and the session.
import cli
import io
import system
import terminal
import ./computer { Level }
import ./game_file
import ./picture { Style }
import ./record { Record }
import ./session { Session }
import ./setup { Controller, Setup }

// Files are only written by the two calls that put a whole file in place at once.
claim never uses files except [files.read, io.save_new, io.update]

type ColorChoice = auto | always | off

// Beads Among Three Mirrors: a placement game inside a kaleidoscope.
data Options {
  first: Controller?,          // who moves first: human by default
  second: Controller?,         // who moves second: computer by default
  level: Level?,               // how well the computer plays: normal by default
  deal: Int?,                  // play this numbered deal of the beads, not a random one
  game: cli.File?,             // keep the game in this file, and resume it if the file exists
  color: ColorChoice = :auto,  // whether to print in color
}

Options is cli.Cli {
  first as "--first",
  second as "--second",
  level as "--level",
  deal as "--deal N",
  game as "--game FILE",
  color as "--color"
}

fn choose_style(choice: ColorChoice) -> Style {
  match choice {
    :auto => if terminal.palette(:output) is :plain | :no_color { :plain } else { :colored }
    :always => :colored
    :off => :plain
  }
}

fn print_lines(lines: [Text]) {
  for line in lines { Console.print(line) }
}

// An option that was given takes the place of the setting in `other`.
fn Options.setup(self, other: Setup) -> Setup {
  Setup {
    deal: @deal else other.deal,
    first: @first else other.first,
    second: @second else other.second,
    level: @level else other.level,
  }
}

fn Options.new_setup(self) -> Setup {
  @setup(Setup { deal: Random.below(1_000_000), first: :human, second: :computer, level: :normal })
}

// The saved game's settings that the options disagree with, such as "level easy".
data Disagreement { settings: List<Text> }

Disagreement is Shown {
  fn text(self) -> LogLine {
    held = system.unquoted_line(@settings.join(" and "))
    options = system.unquoted_line(@settings.map(setting => "--{setting.cut(' ').0}").join(" and "))
    "the saved game has {held}. To resume it, leave out {options}."
  }
}

fn Options.check_against(self, saved: Setup) {
  settings = saved.spell().filter(setting => not @setup(saved).spell().has(setting))
  if not settings.is_empty() { fail Disagreement { settings } }
}

// Also returns the number of moves that were read, if the game was resumed.
fn open_session(options: Options) -> (Session, Size?) {
  style = choose_style(options.color)
  named = options.game else return (Session(options.new_setup(), style), none)
  if game_file.open(named.path(), named.text()) is some((file, saved)) {
    options.check_against(saved.setup)
    return (Session.from_file(file, saved, style), saved.moves.size)
  }

  fresh = Record { setup: options.new_setup() }
  (Session.from_file(game_file.create(named.path(), named.text(), fresh), fresh, style), none)
}

fn run(options: Options) {
  (opened, resumed_after) = open_session(options)
  var session = opened

  Console.print("Beads Among Three Mirrors, deal {session.setup.deal}")
  Console.print("Make rings of six and rows of five in one color. Reflections count.")
  Console.print("Type a cell's name, such as e3, or help for the rules and commands.")
  if resumed_after is some(moves) {
    Console.print("Resumed after {moves.with_noun("move", "moves")}.")
  }

  print_lines(session.start())

  var input = io.stdin()
  while not session.is_finished() {
    line = input.read_line()
    print_lines(session.respond(line?.utf8_lossy() else "quit"))
  }
}

fn main() -> u8 {
  options = cli.read<Options>("beads") catch e { return cli.report(e) }
  run(options) catch e { return io.report(2, "beads: {e}") }
  0
}
