import ./fixtures { board_with }

// The two characters that are printed for a spot, or none if it's outside the view.
fn printed_at(lines: [Text], spot: Spot) -> Text? {
  line = try lines.get(2 * (6 - spot.y) + (if spot.points_up() { 1 } else { 0 }))
  symbol = try line.slice(2 * (spot.x + 18), 2 * (spot.x + 19))
  if symbol.is_blank() { none } else { symbol }
}

fn is_bead(symbol: Str) -> Bool { ["()", "[]", "<>", "@@", "##", "$$"].has(symbol) }

// Reads the text back. Starting from each cell, it follows the images of images across the page.
test "every printed bead is a reflection of one in the triangle" (board: Board) {
  lines = draw(board, :plain)
  var reflections = 0
  for cell, origin in mirrors.cell_spots {
    expected = board.beads[cell].map(color => Style.plain.bead(color, board.is_set(cell)))
    var seen = Set<Spot>(), waiting: List<Spot> = [origin]
    while waiting.pop() is some(spot) {
      if seen.has(spot) or spot.x.abs() + spot.y.abs() > 40 { continue }
      seen.add(spot)
      waiting.append(Side.all.map(side => spot.reflected(side)))
      symbol = printed_at(lines, spot) else continue
      if expected is some(bead) { expect symbol == bead } else { expect not is_bead(symbol) }
      if is_bead(symbol) { reflections += 1 }
    }
  }

  // Nothing else on the page looks like a bead.
  expect lines.sum(line => line.bytes.count(byte => "()[]<>@#$".has(byte))) == 2 * reflections
}

test "a small position, as it's printed" {
  lines = draw(board_with(ruby: "c1 d1 e1", aqua: "e3", gold: "e5"), :plain)
  expect lines.join("\n") + "\n" == expected_picture
}

const expected_picture: Str = embed "../test/picture.txt"

test "each bead looks as the rules say, and has its own color" {
  (color, is_set, symbol, code) = each(
    (Color.ruby, false, "()", "1;31"),
    (Color.aqua, false, "[]", "1;36"),
    (Color.gold, false, "<>", "1;33"),
    (Color.ruby, true, "@@", "91;41"),
    (Color.aqua, true, "##", "96;46"),
    (Color.gold, true, "$$", "93;43"),
  )

  expect Style.plain.bead(color, is_set) == symbol
  expect Style.colored.bead(color, is_set) == "\u{1b}[{code}m{symbol}\u{1b}[0m"
}

test "color adds only escape codes" (board: Board) {
  colored = draw(board, :colored).join("\n")
  var stripped = "", is_in_code = false
  for byte in colored.bytes {
    if byte == 0x1b { is_in_code = true }
    if not is_in_code { stripped.push_char(Char(byte)) }
    if byte == 'm' { is_in_code = false }
  }

  expect stripped == draw(board, :plain).join("\n") and stripped != colored
}
