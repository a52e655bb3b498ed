import random
import ./fixtures { at, deal_3, first_24_cells, play_at_random }

const usual = Setup { deal: 3, first: :human, second: :computer, level: :normal }

expect Record { setup: usual, moves: [:place(at("e5")), :turn(:left)] }.spell()
  == "{deal_3}e5\nturn left\n"

test "a game reads back as it was written, at any point" (setup: Setup, length: u8) {
  var rng = random.new(length), game = setup.opening().0
  written = Record { setup, moves: play_at_random(edit game, edit rng, length % 25) }
  expect parse(written.spell()) == written
}

test "capitals, extra spaces, blank lines and CR LF don't matter" {
  text = "\n Deal 3\r\nfirst  human\r\n \t\r\nsecond\tCOMPUTER \nlevel normal\n\nE3\r\n Turn  LEFT"
  expect parse(text) == Record { setup: usual, moves: [:place(at("e3")), :turn(:left)] }
}

fn wrong_line(text: Str) -> Int? {
  _ = parse(text) catch e { return e.number }
  none
}

test wrong_line {
  ""                                    => 1
  "\n\n"                                => 3
  "deal 3"                              => 2
  "deal 3\nfirst human\nsecond human\n" => 4
  "deal 3\nfirst human\nsecond human\n\ne3\n" => 5
  "deal\n"                              => 1
  "deal3\n"                             => 1
  "deal 3 4\n"                          => 1
  "deal 9223372036854775808\n"          => 1
  "deal 3\nsecond human\nfirst human\nlevel easy\n" => 2
  "deal 3\nfirst human\nsecond robot\nlevel easy\n" => 3
  "deal 3\nfirst human\nsecond human\nlevel human\n" => 4
}

test "only a move, spelled as moves spells it, can follow the settings" {
  line = each("z9", "place e1", "p e1", "undo", "quit", "turn", "e1 e2", "level easy", "# hi", "é")
  expect wrong_line("{deal_3}e3\n\n{line}\nd2\n") == 7
}

test "a refused move is wrong, even if a later line is no move at all" {
  (moves, number) = each(
    ("e3\ne3", 6),
    ("turn left", 5),
    ("e3\nd2\nturn bottom\nf3\nturn left", 9),
    ("{first_24_cells}\ne5", 29),
  )

  expect wrong_line("{deal_3}{moves}\nz9\n") == number
}

test "any text is read, or has a wrong line within it or just past its end" (text: Text) {
  whole = each("", deal_3) + text
  if wrong_line(whole) is some(number) { expect 1 <= number <= whole.lines().size + 1 }
}
