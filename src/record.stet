// A game as it's written in a file: four settings, and then a line for each move.
import system
import ./command
import ./computer { Level }
import ./game { Game, Move, all_moves }
import ./setup { Controller, SettingName, Setup }

pub data Record { setup: Setup, moves: List<Move> = [] }

// The first line that's wrong or missing, counting blank ones, and what belongs there.
pub data WrongLine { number: Int, expected: Text }

pub WrongLine is Shown {
  fn text(self) -> LogLine { "line {@number}: expected {system.unquoted_line(@expected)}" }
}

pub fn Record.spell(self) -> Text {
  settings = SettingName.all.map(setting => @setup.spell(setting))
  (settings + @moves.map(move => command.spell(move))).join("\n") + "\n"
}

// Fails unless each move is allowed where it stands.
pub fn parse(text: Str) -> Record {
  var reader = Reader { lines: text.lines() }
  deal = reader.setting("deal")?.to_int() else fail reader.wrong("deal and a number")
  first = reader.controller("first")
  second = reader.controller("second")
  level = (if reader.setting("level") is some(name) { Level.from_name(name) } else { none })
    else fail reader.wrong("level easy, level normal or level hard")

  setup = Setup { deal, first, second, level }
  var game = setup.opening().0, moves = List<Move>()
  while reader.next_line() is some(line) {
    move = all_moves.first_where(move => command.spell(move) == line)
      else fail reader.wrong("a move, such as e3 or turn left")
    _ = game.play(move) catch _ { fail reader.wrong("a move that's allowed") }
    moves.push(move)
  }

  Record { setup, moves }
}

// `number` is that of the line that was read last, or one past the end if there was none to read.
type Reader { lines: List<Str>, number: Size = 0 }

// The next line that isn't blank, in lowercase and without extra spaces.
fn Reader.next_line(edit self) -> Text? {
  loop {
    @number += 1
    line = try @lines.get(@number - 1)
    if not line.is_blank() { return line.words().list().join(" ").lower_ascii() }
  }
}

// The value on the next line, if that line has this setting.
fn Reader.setting(edit self, name: Str) -> Text? {
  line = try @next_line()
  copy try line.strip_prefix("{name} ")
}

fn Reader.controller(edit self, seat: Str) -> Controller {
  (if @setting(seat) is some(name) { Controller.from_name(name) } else { none })
    else fail @wrong("{seat} human or {seat} computer")
}

fn Reader.wrong(self, expected: Str) -> WrongLine { WrongLine { number: @number, expected } }
