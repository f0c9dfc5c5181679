// The lines that cross the hole, along its rows and its columns, and the scenery at their ends.
import ./level { Level, Sample }

// A stretch of hole, with the samples just before it and just after it. There's none where it runs
// off the picture.
pub data Line { is_row: Bool, places: List<(Int, Int)>, first: Sample?, last: Sample? }

// Lists the lines along the rows, and then those along the columns.
pub fn across(level: Level) -> List<Line> {
  (width, height) = (level.hole.width, level.hole.height)
  var lines = List<Line>()
  for y in 0..height {
    lines.append(among(level, true, List.filled_by(width, x => (x, y))))
  }

  for x in 0..width {
    lines.append(among(level, false, List.filled_by(height, y => (x, y))))
  }

  lines
}

// `places` is a whole row or column.
fn among(level: Level, is_row: Bool, places: [(Int, Int)]) -> List<Line> {
  var lines = List<Line>(), start = 0, first: Sample? = none
  for end in 0..=places.size {
    var last: Sample? = none
    if places.get(end) is some((x, y)) {
      if level.hole.at(x, y) { continue }
      last = level.sample(x, y)
    }

    if start < end {
      lines.push(Line { is_row, places: copy places[start..end], first, last })
    }

    (start, first) = (end + 1, last)
  }

  lines
}
