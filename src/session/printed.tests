// Helps the tests to read back what a session printed.
import ../game { Game }
import ../shapes

pub const picture_height = 20

pub const study_prompt = "Type undo, history or quit."

// The number in a line such as "Preview of ruby on e1: 6 points".
pub fn printed_points(lines: [Text]) -> Int {
  line = lines.first_where(text => text.contains(" point")) else panic("no points were printed")
  words = line.words().list()
  words[words.size - 2].to_int() else panic("no number in {line}")
}

// A line such as "e1: 6 points", and the shapes that are printed under it.
pub data Report { heading: Text, points: Int, shapes: List<Text> }

pub fn read_reports(lines: [Text]) -> List<Report> {
  var reports = List<Report>()
  for line in lines {
    if line.ends_with(" points") {
      reports.push(Report { heading: line.cut(':').0, points: printed_points([line]), shapes: [] })
    } else if line.contains(" +") {
      reports[reports.size - 1].shapes.append(line.split(',').map(shape => copy shape.trim()))
    }
  }

  reports
}

// Works the report out from the games before and after the move, and not from its outcome.
pub fn true_report(heading: Str, before: Game, after: Game) -> Report {
  seat = before.to_move()
  made =
    shapes.all.filter(shape => after.board.completes(shape) and not before.board.completes(shape))
  points = after.player(seat).score - before.player(seat).score
  Report { heading, points, shapes: made.map(shape => "{shape.name()} +{shape.points()}") }
}
