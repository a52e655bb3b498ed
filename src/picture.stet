// Draws the view down the tube. A spot is two columns wide and two lines high: its bead is on the
// line of its base, and the line of its tip has room for the mirrors that pass by.
//
//       /\
//      /e5\
//     / e4 \
//    /d4  f4\
import ./board { Board, Color }
import ./mirrors { Side, Spot }
import ./paper

pub type Style = plain | colored

// Each color has its own outline too, so that the game can be played without color.
pub table loose_symbol(color: Color) -> Str {
  :ruby => "()"
  :aqua => "[]"
  :gold => "<>"
}

pub table set_symbol(color: Color) -> Str {
  :ruby => "@@"
  :aqua => "##"
  :gold => "$$"
}

table ansi_digit(color: Color) -> Int {
  :ruby => 1
  :aqua => 6
  :gold => 3
}

fn Style.paint(self, ansi_code: Str, text: Str) -> Text {
  if self == :plain or text.is_blank() { text } else { "\u{1b}[{ansi_code}m{text}\u{1b}[0m" }
}

pub fn Style.bead(self, color: Color, is_set: Bool) -> Text {
  digit = ansi_digit(color)
  if is_set { return @paint("9{digit};4{digit}", set_symbol(color)) }
  @paint("1;3{digit}", loose_symbol(color))
}

// The view is a wide hexagon around the triangle, 74 columns by 20 lines.
const half_width = 18
const lowest_strip = -3
const highest_strip = 6

fn is_in_view(spot: Spot) -> Bool {
  -8 <= spot.distance(:left) <= 10 and -8 <= spot.distance(:right) <= 10
}

pub fn draw(board: Board, style: Style) -> List<Text> {
  var lines = List<Text>()
  for y in reverse lowest_strip..=highest_strip {
    var upper = "", lower = ""
    for x in -half_width..=half_width {
      spot = Spot { x, y }
      (base, tip) = if is_in_view(spot) {
        (draw_base(board, spot, style), draw_tip(spot))
      } else {
        ("  ", "  ")
      }

      upper.add(if spot.points_up() { tip } else { base })
      lower.add(if spot.points_up() { base } else { tip })
    }

    lines.push(upper.trim_end())
    lines.push(lower.trim_end())
  }

  lines
}

// An empty cell shows its name, so that the player can see what to type.
fn draw_base(board: Board, spot: Spot, style: Style) -> Text {
  cell = spot.cell()
  if board.beads[cell] is some(color) { return style.bead(color, board.is_set(cell)) }
  if spot.is_real() { mirrors.cell_name(cell) } else { style.paint("2", " .") }
}

// Only the three real mirrors are drawn, since their own images would cut up the pattern.
fn draw_tip(spot: Spot) -> Text {
  rising = if is_mirror(spot, :left) { "/" } else { " " }
  falling = if is_mirror(spot, :right) { "\\" } else { " " }
  if spot.points_up() { return rising + falling }
  if spot.is_real() and spot.y == 0 { "__" } else { falling + rising }
}

// Whether a mirror runs along the spot's edge that is parallel to `side`.
fn is_mirror(spot: Spot, side: Side) -> Bool { spot.is_real() != spot.neighbor(side).is_real() }

const is_view_mirrored: Bool = check_view()

// A real spot shows its own cell, and any spot shows what its image in each mirror shows. That's
// the cell that it's a reflection of, even if the light from there leaves the view on its way.
fn check_view() -> Bool {
  for y in lowest_strip..=highest_strip {
    for x in -half_width..=half_width {
      spot = Spot { x, y }
      if spot.is_real() and mirrors.cell_spots[spot.cell()] != spot { return false }
      if Side.all.any(side => spot.reflected(side).cell() != spot.cell()) { return false }
      if paper.traced_back([spot], 0) != [mirrors.cell_spots[spot.cell()]] { return false }
    }
  }

  true
}

pub proof fn every_spot_in_view_is_a_true_reflection() { claim is_view_mirrored }
