// Turns a honeycomb's cells into ragged pieces of pottery. The shapes are made up, and say nothing
// of the real sherds. Each corner is moved by an amount that depends on where it is, so cells that
// touch share the same break.
import ./mosaic { Cell }

pub data Point { x: Int, y: Int }

// Clockwise from the upper left. The first five are the top edge, if the cell has a rim.
const corners = [
  (-46, -27), (-23, -40), (0, -53), (23, -40), (46, -27), (46, 0),
  (46, 27), (23, 40), (0, 53), (-23, 40), (-46, 27), (-46, 0),
]

const top_corners = 5
const rim_height = -40

// These leave room for an arch between the widest numbers, and between a share and the row below.
pub const column_width = 46
pub const row_height = 80

// No part of a sherd is this far to one side of its center, or this far above or below.
pub const sherd_reach = 60

pub fn center_of(cell: Cell) -> Point {
  Point { x: cell.column * column_width, y: cell.row * row_height }
}

// `seed` makes one cluster's breaks differ from another's. With `is_flat`, the top is a level rim.
pub fn outline_of(cell: Cell, seed: Int, is_flat: Bool) -> List<Point> {
  center = center_of(cell)
  List.filled_by(corners.size, i => {
    (across, down) = corners[i]
    (x, y) = (center.x + across, center.y + down)
    reach = if i % 2 == 0 { 9 } else { 6 }
    dx = across + wobble(x, y, seed, reach)
    dy = if is_flat and i < top_corners { rim_height } else { down + wobble(y, x, seed, reach) }

    // Each piece shrinks a little, which opens the cracks that the joins are drawn across.
    Point { x: center.x + dx * 90 / 100, y: center.y + dy * 90 / 100 }
  })
}

pub fn top_edge(outline: [Point]) -> List<Point> { copy outline[..top_corners] }

// A number from -reach to reach, which is always the same for the same arguments.
fn wobble(a: Int, b: Int, seed: Int, reach: Int) -> Int {
  mixed = (a * 7919 + b * 3571 + seed * 613).floor_mod(10_007)
  (mixed * mixed / 97) % (2 * reach + 1) - reach
}

// As an SVG's `points`.
pub fn listed(points: [Point]) -> Text { points.map(point => "{point.x},{point.y}").join(" ") }

test "two cells that touch have the same break between them" {
  upper = outline_of(Cell { column: 0, row: 0 }, 7, false)
  lower = outline_of(Cell { column: 1, row: 1 }, 7, false)
  for (a, b) in [(6, 2), (7, 1), (8, 0)] {
    expect (upper[a].x - lower[b].x).abs() <= 6 and (upper[a].y - lower[b].y).abs() <= 10
  }
}
