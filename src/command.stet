// What a player can type.
import ./computer { Level }
import ./game { Move }
import ./mirrors { Side }
import ./save_name { SaveRequest }

pub type LevelRequest = ask | set(Level) | unknown

pub type Command =
  | play(Move)
  | preview(Move)
  | list_moves
  | hint
  | undo
  | history
  | level(LevelRequest)
  | save(SaveRequest)
  | look
  | help
  | quit

// Returns none if the line isn't a command. Capitals and extra spaces don't matter, except that a
// file's name keeps its capitals.
pub fn parse(line: Str) -> Command? {
  lowered = line.lower_ascii()
  words = lowered.words().list()
  match words {
    ["moves" | "m"] => :list_moves
    ["hint"] => :hint
    ["undo" | "u"] => :undo
    ["history"] => :history
    ["level", ..] => :level(parse_level(words[1..]))
    ["save", ..] => :save(try save_name.parse(after_first_word(line, words)))
    [] | ["look"] => :look
    ["help" | "rules" | "?"] => :help
    ["quit" | "q" | "exit"] => :quit
    ["preview" | "p", ..] => :preview(try parse_move(words[1..]))
    else => :play(try parse_move(words))
  }
}

// The rest of the line, just as it was typed.
fn after_first_word(line: Str, words: [Str]) -> Str { line.trim_start()[words[0].size..] }

fn parse_move(words: [Str]) -> Move? {
  match words {
    ["turn", side] => :turn(try Side.from_name(side))
    [name] | ["place", name] => :place(try mirrors.cell_named(name))
    else => none
  }
}

fn parse_level(words: [Str]) -> LevelRequest {
  match words {
    [] => :ask
    [name] if Level.from_name(name) is some(level) => :set(level)
    else => :unknown
  }
}

// The move as a player would type it.
pub fn spell(move: Move) -> Text {
  match move {
    :place(cell) => mirrors.cell_name(cell)
    :turn(side) => "turn {side.name}"
  }
}

test "every move reads back from its spelling" {
  move = each(game.all_moves)
  expect parse(spell(move)) == :play(move)
  expect parse("preview {spell(move)}") == :preview(move)
}

test parse {
  "m"           => :list_moves
  "u"           => :undo
  "rules"       => :help
  "?"           => :help
  "q"           => :quit
  "exit"        => :quit
  "p turn left" => :preview(:turn(:left))
}

expect parse("  Place\tA1 ") == :play(:place(0))
expect parse(each("z9", "turn", "turn up", "preview", "a1 b1", "p p a1", "é1")) is none

expect parse(each(" SAVE  Mine.txt ", "\tsave\tMine.txt\t")) is some(:save(:named(name)))
  and name.text == "Mine.txt"

expect parse(each("save\rmine", "save mine\u{c}")) == :save(:barred_name)
expect parse(each("save", "save \t", "save my game", "save my\tgame")) is none
expect parse(each("level", " Level\t")) == :level(:ask)
expect parse("  LEVEL   Hard ") == :level(:set(:hard))
expect parse(each("level expert", "level easy hard", "level 2", "level e3")) == :level(:unknown)
expect parse(each("easy", "levels", "leveleasy", "preview level")) is none
