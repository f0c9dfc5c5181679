// Finds the scraps in a fill. A scrap is a connected piece of the gap whose pixels share an offset.
import ./elect { Run }
import ./field { Offset }

pub data Point { x: Int, y: Int }

// The pixels of row `y` from `start` up to `end`.
pub data Span { y: i32, start: i32, end: i32 }

// Each of its `size` pixels was copied from the one that `offset` leads to. Its spans are in
// reading order, from `first` up to `end` in the list of them all.
pub data Scrap { offset: Offset, size: Int, first: Size, end: Size }

// The scraps are from the largest to the smallest, and otherwise in reading order.
pub data Scraps { scraps: List<Scrap>, spans: List<Span> }

pub fn Scraps.spans_of(self, scrap: Scrap) -> [Span] { @spans[scrap.first..scrap.end] }

// A whole stretch of a row that has one offset. `link` is an earlier piece of the same scrap, or
// the piece itself if none is known.
data Piece { span: Span, offset: Offset, link: Size }

// `rows` has each row's runs.
pub fn find(rows: [List<Run>]) -> Scraps {
  var pieces = linked_pieces(rows), scraps = List<Scrap>()

  // Each piece's link is replaced by its scrap's number, and `end` counts a scrap's pieces for now.
  for i in 0..pieces.size {
    Piece { span, offset, link } = pieces[i]
    if link == i { scraps.push(Scrap { offset, size: 0, first: 0, end: 0 }) }
    pieces[i].link = if link == i { scraps.size - 1 } else { pieces[link].link }
    edit scrap = scraps[pieces[i].link]
    scrap.size += span.end - span.start
    scrap.end += 1
  }

  var total: Size = 0
  for edit scrap in scraps {
    (scrap.first, scrap.end, total) = (total, total, total + scrap.end)
  }

  var spans = List.filled(pieces.size, Span { y: 0, start: 0, end: 0 })
  for piece in pieces {
    edit scrap = scraps[piece.link]
    spans[scrap.end] = piece.span
    scrap.end += 1
  }

  scraps.sort_by_int(scrap => -scrap.size)
  Scraps { scraps, spans }
}

fn linked_pieces(rows: [List<Run>]) -> List<Piece> {
  var pieces = List<Piece>(), above: Size = 0
  for y, runs in rows {
    first = pieces.size
    for run in runs {
      offset = Offset { dx: run.origin.dx, dy: run.origin.dy }
      if edit pieces[first..].last() is some(last)
          and last.span.end == run.start
          and last.offset == offset {
        last.span.end = run.end
      } else {
        span = Span { y: i32(y), start: run.start, end: run.end }
        pieces.push(Piece { span, offset, link: pieces.size })
      }
    }

    // Goes along this row and the one above together, and joins the pieces that overlap.
    var here = first
    while above < first and here < pieces.size {
      (upper, lower) = (pieces[above], pieces[here])
      if upper.offset == lower.offset
          and upper.span.start < lower.span.end
          and lower.span.start < upper.span.end {
        (a, b) = (leader(edit pieces, above), leader(edit pieces, here))
        pieces[max(a, b)].link = min(a, b)
      }

      if upper.span.end < lower.span.end { above += 1 } else { here += 1 }
    }

    above = first
  }

  pieces
}

// Follows the links to their end, and shortens them on the way.
fn leader(edit pieces: [Piece], start: Size) -> Size {
  var at = start
  while pieces[at].link != at {
    pieces[at].link = pieces[pieces[at].link].link
    at = pieces[at].link
  }

  at
}

// The pixel of a scrap that's nearest to its center of mass, which may itself be outside the scrap.
// Of several, it's the first that a breadth-first walk from the scrap's first pixel comes to.
pub fn middle(spans: [Span]) -> Point {
  require not spans.is_empty()

  var size = 0, sum_x = 0, sum_y = 0
  for span in spans {
    length = Int(span.end) - span.start
    size += length
    sum_x += (Int(span.start) + span.end - 1) * length / 2
    sum_y += span.y * length
  }

  center = Point { x: sum_x / size, y: sum_y / size }
  nearest = spans.map(span => Point { x: center.x.clamp(span.start, span.end - 1), y: span.y })
  least = nearest.map(point => point.steps_to(center)).min() else panic("it has spans")
  if nearest.filter(point => point.steps_to(center) == least) is [only] { return only }
  first_reached(spans, point => point.steps_to(center) == least)
}

fn Point.steps_to(self, other: Point) -> Int { (@x - other.x).abs() + (@y - other.y).abs() }

fn first_reached(spans: [Span], is_wanted: fn(Point) -> Bool) -> Point {
  // The walk stays in a box that has a margin around the scrap.
  left = Int(spans.map(span => span.start).min() else panic("it has spans")) - 1
  width = Int(spans.map(span => span.end).max() else panic("it has spans")) + 1 - left
  top = Int(spans[0].y) - 1
  var is_new = List.filled(width * (spans[spans.size - 1].y + 2 - top), false)
  for span in spans {
    is_new[(span.y - top) * width..][span.start - left..span.end - left].fill(true)
  }

  var queue = Deque<Point>()
  queue.push_back(Point { x: spans[0].start, y: spans[0].y })
  is_new[width + spans[0].start - left] = false
  loop {
    point = queue.pop_front() else panic("a scrap is connected")
    if is_wanted(point) { return point }
    for (dx, dy) in [(-1, 0), (1, 0), (0, -1), (0, 1)] {
      next = Point { x: point.x + dx, y: point.y + dy }
      if replace(edit is_new[(next.y - top) * width + next.x - left], false) {
        queue.push_back(next)
      }
    }
  }
}
