// Finds a way for each link between two sherds that don't touch. Sherds are only written on near
// their centers, so an arch keeps to the gutters between rows and the cracks within one, or else
// goes around the outside.
import ./mosaic { Cell }
import ./outline { Point, center_of, column_width, row_height, sherd_reach }

// An arch ends this far above or below a sherd's center, or this far to one side.
const foot = 25
const side_foot = 34

// Arches that share a gutter or a crack are set apart by these distances from its middle.
const lanes = [0, 5, -5, 9, -9]
const outer_lane_width = 10

// Returns each arch's corners, from its first cell to its second. `cells` has the whole drawing's.
pub fn route(ends: [(Cell, Cell)], cells: [Cell]) -> List<List<Point>> {
  if ends.is_empty() { return [] }
  var edge = Edge(cells), traffic = Traffic {}
  var routes = List<List<Point>>.filled(ends.size, [])

  // Those nearest the top or the bottom go first, so that the ones around the outside don't cross.
  for i in List.filled_by(ends.size, i => i).sorted_by(i => edge.depth_of(ends[i].0, ends[i].1)) {
    (from, to) = ends[i]
    routes[i] = edge.way_around(from, to) else traffic.way_through(from, to)
  }

  routes
}

data Span { first: Int, last: Int }

fn span_of(numbers: [Int]) -> Span {
  (some(first), some(last)) = (numbers.min(), numbers.max()) else panic("an arch has two cells")
  Span { first, last }
}

// The outside of a drawing, and how many arches have gone over it and under it.
type Edge {
  rows: Span,
  columns: Span,
  columns_by_row: Map<Int, Span>,
  over: Int = 0,
  under: Int = 0,
}

fn Edge.new(cells: [Cell]) -> Edge {
  var by_row = Map<Int, List<Int>>()
  for cell in cells { by_row.get_or_insert(cell.row, []).push(cell.column) }

  Edge {
    rows: span_of(by_row.keys()),
    columns: span_of(cells.map(cell => cell.column)),
    columns_by_row: Map.of(by_row.keys(), row => (row, span_of(by_row[row]))),
  }
}

fn Edge.depth_of(self, a: Cell, b: Cell) -> Int {
  min(a.row + b.row - 2 * @rows.first, 2 * @rows.last - a.row - b.row)
}

// A link that closes a ring goes from one end of a wide row to the far end of that row or the next.
fn Edge.way_around(edit self, from: Cell, to: Cell) -> List<Point>? {
  (left, right) = if from.column < to.column { (from, to) } else { (to, from) }
  closes_a_ring = left.column == @columns_by_row[left.row].first
    and right.column == @columns_by_row[right.row].last
    and (left.row - right.row).abs() <= 1
    and 2 * (right.column - left.column) >= @columns.last - @columns.first
  if not closes_a_ring { return none }

  is_over = left.row + right.row <= @rows.first + @rows.last
  edit count = if is_over { @over } else { @under }
  margin = sherd_reach + count * outer_lane_width
  count += 1
  (start, end) = (center_of(left), center_of(right))
  (west, east) = (@columns.first * column_width - margin, @columns.last * column_width + margin)
  y = if is_over { @rows.first * row_height - margin } else { @rows.last * row_height + margin }
  corners: List<Point> = [
    Point { x: start.x - side_foot, y: start.y },
    Point { x: west, y: start.y },
    Point { x: west, y },
    Point { x: east, y },
    Point { x: east, y: end.y },
    Point { x: end.x + side_foot, y: end.y },
  ]
  if from == left { corners } else { corners.reversed() }
}

// A crack is named by its row, and a stretch of gutter by the row above it.
type Passage = crack(row: Int, column: Int) | gutter(row: Int, column: Int)

// How many arches are in each lane of each passage.
type Traffic { counts: Map<(Passage, Int), Int> = Map() }

// Takes the lane that's least used along these passages.
fn Traffic.take_lane(edit self, passages: [Passage]) -> Int {
  lane = lanes.min_by(it => passages.sum(passage => @counts.get((passage, it)) else 0))
    else panic("there are lanes")
  for passage in passages { @counts.get_or_insert((passage, lane), 0) += 1 }

  lane
}

// Goes down by one crack in each row that's between the two, and along the last gutter.
fn Traffic.way_through(edit self, from: Cell, to: Cell) -> List<Point> {
  (upper, lower) = if from.row <= to.row { (from, to) } else { (to, from) }
  (start, end) = (center_of(upper), center_of(lower))
  last_gutter = max(upper.row, lower.row - 1)
  var corners: List<Point> = [Point { x: start.x, y: start.y + foot }]
  var column = upper.column, x = start.x
  for row in upper.row..=last_gutter {
    // There's a crack straight below a sherd, and one to either side below a crack.
    sidestep = if row == upper.row { 0 } else if column < lower.column { 1 } else { -1 }
    next = if row == last_gutter { lower.column } else { column + sidestep }
    stretch =
      List.filled_by((next - column).abs() + 1, i => Passage.gutter(row, min(column, next) + i))
    y = row * row_height + row_height / 2 + @take_lane(stretch)
    corners.push(Point { x, y })
    column = next
    x = if row == last_gutter {
      end.x
    } else {
      column * column_width + @take_lane([:crack(row + 1, column)])
    }

    corners.push(Point { x, y })
  }

  corners.push(Point { x, y: if lower.row == upper.row { end.y + foot } else { end.y - foot } })
  if from == upper { corners } else { corners.reversed() }
}

const corner_radius = 14

// As an SVG's path, with the corners rounded.
pub fn path_through(corners: [Point]) -> Text {
  var path: Text = "M{corners[0].x},{corners[0].y}"
  for i in 1..corners.size - 1 {
    (before, corner, after) =
      (toward(corners[i], corners[i - 1]), corners[i], toward(corners[i], corners[i + 1]))
    path.add(" L{before.x},{before.y} Q{corner.x},{corner.y} {after.x},{after.y}")
  }

  end = corners[corners.size - 1]
  "{path} L{end.x},{end.y}"
}

// Where a corner's curve meets the straight line to the next, which is at most halfway there.
fn toward(corner: Point, next: Point) -> Point {
  Point {
    x: corner.x + ((next.x - corner.x) / 2).clamp(-corner_radius, corner_radius),
    y: corner.y + ((next.y - corner.y) / 2).clamp(-corner_radius, corner_radius),
  }
}
