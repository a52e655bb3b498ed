// Reads the options, and passes lines between the terminal and the session.
import cli
import io
import terminal
import ./computer { Level }
import ./picture { Style }
import ./record { Controller, Setup }
import ./session { Session }

type ColorChoice = auto | always | off

// Beads Among Three Mirrors: a placement game inside a kaleidoscope.
data Options {
  first: Controller = :human,      // who moves first
  second: Controller = :computer,  // who moves second
  level: Level = :normal,          // how well the computer plays
  deal: Int?,                      // play this numbered deal of the beads, not a random one
  color: ColorChoice = :auto,      // whether to print in color
}

Options is cli.Cli {
  first as "--first",
  second as "--second",
  level as "--level",
  deal as "--deal N",
  color as "--color"
}

fn choose_style(choice: ColorChoice) -> Style {
  match choice {
    :auto => if terminal.palette(:output) is :plain | :no_color { :plain } else { :colored }
    :always => :colored
    :off => :plain
  }
}

fn print_lines(lines: [Text]) {
  for line in lines { Console.print(line) }
}

fn run(options: Options) {
  deal = options.deal else Random.below(1_000_000)
  setup = Setup { deal, first: options.first, second: options.second, level: options.level }
  var session = Session(setup, choose_style(options.color))

  Console.print("Beads Among Three Mirrors, deal {deal}")
  Console.print("Make rings of six and rows of five in one color. Reflections count.")
  Console.print("Type a cell's name, such as e3, or help for the rules and commands.")
  print_lines(session.start())

  var input = io.stdin()
  while not session.is_finished() {
    line = input.read_line()
    print_lines(session.respond(line?.utf8_lossy() else "quit"))
  }
}

fn main() -> u8 {
  options = cli.read<Options>("beads") catch e { return cli.report(e) }
  run(options) catch e { return io.report(2, "beads: {e}") }
  0
}
