// Lays sherds out on a honeycomb, so that linked ones touch wherever they can, and rim sherds line
// up along the top as they would on a vessel.
import ../../share/fit { Pair }
import ../../share/sherd { SherdNumber }

// Cells in a row are two columns apart, and each row is shifted by one. Row 0 is for the rim.
pub data Cell { column: Int, row: Int }

const steps = [(2, 0), (-2, 0), (1, 1), (-1, 1), (1, -1), (-1, -1)]

fn Cell.neighbors(self) -> List<Cell> {
  steps.map(((across, down)) => Cell { column: @column + across, row: @row + down })
}

// In steps from one cell to the next.
pub fn Cell.distance_to(self, other: Cell) -> Int {
  (across, down) = ((@column - other.column).abs(), (@row - other.row).abs())
  down + max(0, (across - down) / 2)
}

// An outlier is only placed once the rest have been, so that it can't come between them.
pub data Spot { number: SherdNumber, has_rim: Bool, is_outlier: Bool = false }

// Gives each sherd a cell of its own.
pub fn arrange(spots: [Spot], links: [Pair]) -> Map<SherdNumber, Cell> {
  var linked = Map<SherdNumber, List<SherdNumber>>()
  for link in links {
    linked.get_or_insert(link.low, []).push(link.high)
    linked.get_or_insert(link.high, []).push(link.low)
  }

  var cells = Map<SherdNumber, Cell>(), taken = Set<Cell>()
  for spot in placing_order(spots, linked) {
    anchors = (linked.get(spot.number) else []).filter_map(number => cells.get(number))
    cell = free_cells_near(anchors, taken).min_by(it => cost(it, spot, anchors, taken))
      else panic("there's always a free cell")
    cells[spot.number] = cell
    taken.add(cell)
  }

  cells
}

// Works outward along the links, from a rim sherd if there is one.
fn placing_order(spots: [Spot], linked: Map<SherdNumber, List<SherdNumber>>) -> List<Spot> {
  inner = spots.filter(spot => not spot.is_outlier).sorted_by(spot => not spot.has_rim)
  var unplaced = Map.of(inner, spot => (spot.number, spot)), order = List<Spot>()
  for start in inner {
    var queue = Deque<SherdNumber>()
    queue.push_back(start.number)
    while queue.pop_front() is some(number) {
      order.push(unplaced.swap_remove(number) else continue)
      for next in linked.get(number) else [] {
        // The rim is followed to its end before the body is filled in.
        if unplaced.get(next)?.has_rim == true {
          queue.push_front(next)
        } else {
          queue.push_back(next)
        }
      }
    }
  }

  order + spots.filter(spot => spot.is_outlier)
}

// The nearest ring of free cells around the anchors, or around the first cell if there are none.
fn free_cells_near(anchors: [Cell], taken: Set<Cell>) -> List<Cell> {
  var ring: List<Cell> = if anchors.is_empty() {
    [Cell { column: 0, row: 0 }]
  } else {
    copy anchors
  }

  var seen = Set.of(ring)
  while ring.all(cell => taken.has(cell)) {
    var wider = List<Cell>()
    for cell in ring.flat_map(it => it.neighbors()) {
      if seen.add(cell) { wider.push(cell) }
    }

    ring = wider
  }

  ring.filter(cell => not taken.has(cell))
}

// Touching every linked sherd matters most, then keeping to the rim or below it, and then not
// seeming to touch a sherd that it isn't linked to.
fn cost(cell: Cell, spot: Spot, anchors: [Cell], taken: Set<Cell>) -> (Int, Int, Int) {
  stretch = anchors.sum(anchor => cell.distance_to(anchor))
  rows_astray = if spot.has_rim { cell.row.abs() } else { max(0, 1 - cell.row) }
  crowding = cell.neighbors().count(it => taken.has(it))
  (stretch, rows_astray, 2 * cell.row + crowding)
}
