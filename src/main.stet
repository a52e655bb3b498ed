// Reads the options, and passes lines between the terminal and the session.
import cli
import io
import system
import terminal
import ./computer { Level }
import ./game_file
import ./picture { Style }
import ./record { Record }
import ./session { Session }
import ./setup { Controller, SettingName, Setup }
import ./wording

// Files are only written by the two calls that put a whole file in place at once.
claim never uses files except [files.read, io.save_new, io.update]

type ColorChoice = auto | always | off

// Beads Among Three Mirrors: a placement game inside a kaleidoscope.
data Options {
  first: Controller?,          // who moves first: human by default
  second: Controller?,         // who moves second: computer by default
  level: Level?,               // how well the computer plays: normal by default
  deal: Int?,                  // play this numbered deal of the beads, not a random one
  game: cli.File?,             // keep the game in this file, and resume it if the file exists
  color: ColorChoice = :auto,  // whether to print in color
}

Options is cli.Cli {
  first as "--first",
  second as "--second",
  level as "--level",
  deal as "--deal N",
  game as "--game FILE",
  color as "--color"
}

fn choose_style(choice: ColorChoice) -> Style {
  match choice {
    :auto => if terminal.palette(:output) is :plain | :no_color { :plain } else { :colored }
    :always => :colored
    :off => :plain
  }
}

fn print_lines(lines: [Text]) {
  for line in lines { Console.print(line) }
}

fn Options.new_setup(self) -> Setup {
  Setup {
    deal: @deal else Random.below(1_000_000),
    first: @first else :human,
    second: @second else :computer,
    level: @level else :normal,
  }
}

// To resume a game, each option has to be left out, or else be what the game has.
fn Options.disagrees_with(self, saved: Setup, setting: SettingName) -> Bool {
  match setting {
    :deal => @deal is some(deal) and deal != saved.deal
    :first => @first is some(first) and first != saved.first
    :second => @second is some(second) and second != saved.second
    :level => @level is some(level) and level != saved.level
  }
}

fn Options.check_against(self, saved: Setup) {
  settings = SettingName.all.filter(setting => @disagrees_with(saved, setting))
  if not settings.is_empty() { fail Disagreement { saved, settings } }
}

data Disagreement { saved: Setup, settings: List<SettingName> }

Disagreement is Shown {
  fn text(self) -> LogLine {
    held = system.unquoted_line(@settings.map(setting => @saved.spell(setting)).join(" and "))
    options = system.unquoted_line(@settings.map(setting => "--{setting.name}").join(" and "))
    "the saved game has {held}. To resume it, leave out {options}."
  }
}

type Origin = new_game | resumed(after_moves: Size)

fn open_session(options: Options) -> (Session, Origin) {
  style = choose_style(options.color)
  named = options.game else return (Session(options.new_setup(), style), :new_game)
  if game_file.open(named.path(), named.text()) is some((file, saved)) {
    options.check_against(saved.setup)
    return (Session.resume(file, saved, style), :resumed(saved.moves.size))
  }

  setup = options.new_setup()
  file = game_file.create(named.path(), named.text(), Record { setup })
  (Session(setup, style, file), :new_game)
}

fn run(options: Options) {
  (opened, origin) = open_session(options)
  var session = opened

  print_lines(wording.greeting(session.history.setup.deal))
  if origin is :resumed(moves) { Console.print(wording.resumed_after(moves)) }
  print_lines(session.start())

  var input = io.stdin()
  while not session.is_finished() {
    line = input.read_line()
    print_lines(session.respond(line?.utf8_lossy() else "quit"))
  }
}

fn main() -> u8 {
  options = cli.read<Options>("beads") catch e { return cli.report(e) }
  run(options) catch e { return io.report(2, "beads: {e}") }
  0
}
