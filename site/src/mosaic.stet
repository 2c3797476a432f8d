// Lays sherds out on a honeycomb, so that linked ones touch wherever they can, and rim sherds line
// up along the top as they would on a vessel.
import ../../share/fit { Pair }
import ../../share/sherd { SherdNumber }

// Cells in a row are two columns apart, and each row is shifted by one. Row 0 is for the rim.
pub data Cell { column: Int, row: Int }

const steps = [(2, 0), (-2, 0), (1, 1), (-1, 1), (1, -1), (-1, -1)]

fn Cell.neighbors(self) -> List<Cell> {
  steps.map(((across, down)) => Cell { column: @column + across, row: @row + down })
}

// In steps from one cell to the next.
pub fn Cell.distance_to(self, other: Cell) -> Int {
  (across, down) = ((@column - other.column).abs(), (@row - other.row).abs())
  down + max(0, (across - down) / 2)
}

// An outlier is only placed once the rest have been, so that it can't come between them.
pub data Spot { number: SherdNumber, has_rim: Bool, is_outlier: Bool = false }

type Linked = Map<SherdNumber, List<SherdNumber>>

fn linked_by(links: [Pair]) -> Linked {
  var linked = Linked()
  for link in links {
    linked.get_or_insert(link.low, []).push(link.high)
    linked.get_or_insert(link.high, []).push(link.low)
  }

  linked
}

// A cluster's rim sherds in order, if they join one another in a single chain or ring.
pub fn rim_order(rim: [SherdNumber], joins: [Pair]) -> List<SherdNumber>? {
  on_rim = Set.of(rim)
  linked = linked_by(joins.filter(join => on_rim.has(join.low) and on_rim.has(join.high)))
  if linked.any((_, others) => others.size > 2) { return none }
  var next = rim.min_by(number => linked.get(number)?.size else 0), order = Set<SherdNumber>()
  while next is some(number) {
    order.add(number)
    next = (linked.get(number) else []).first_where(it => not order.has(it))
  }

  if rim.is_empty() or order.size < rim.size { none } else { order.into_list() }
}

// Gives each sherd a cell of its own. `rims` are from `rim_order`, and make up the top row.
pub fn arrange(
  spots: [Spot],
  links: [Pair],
  rims: [List<SherdNumber>] = [],
) -> Map<SherdNumber, Cell> {
  outliers = Set.of(spots.filter(spot => spot.is_outlier).map(spot => spot.number))
  linked = linked_by(links)
  inner =
    linked_by(links.filter(link => not outliers.has(link.low) and not outliers.has(link.high)))
  top_row = side_by_side(rims, inner)
  depths = steps_from(top_row, inner)

  var cells = Map<SherdNumber, Cell>()
  for i, number in top_row { cells[number] = Cell { column: 2 * i, row: 0 } }

  var taken = Set.of(cells.values())
  order = if top_row.is_empty() { placing_order(spots, linked) } else { downward(spots, depths) }
  for spot in order {
    if cells.has(spot.number) { continue }
    others = linked.get(spot.number) else []
    anchors = others.filter_map(number => cells.get(number))
    depth = depths.get(spot.number)

    // Sherds that are linked side by side need a whole row, so they keep to the one for their
    // depth.
    row = if spot.has_rim {
      some(0)
    } else if others.any(it => depths.get(it) == depth) {
      depth
    } else {
      none
    }

    highest: Int? = if top_row.is_empty() { none } else if spot.has_rim { 0 } else { 1 }
    cell = free_cells_near(anchors, taken, highest).min_by(it => cost(it, row, anchors, taken))
      else panic("there's always a free cell")
    cells[spot.number] = cell
    taken.add(cell)
  }

  cells
}

// Two clusters' rims are turned so that the ends which are more closely linked meet.
fn side_by_side(rims: [List<SherdNumber>], linked: Linked) -> List<SherdNumber> {
  [left, right] = rims else return rims.flat_map(rim => copy rim)
  nearer_end_first(left, steps_from(right, linked)).reversed()
    + nearer_end_first(right, steps_from(left, linked))
}

fn nearer_end_first(rim: [SherdNumber], distances: Map<SherdNumber, Int>) -> List<SherdNumber> {
  if distances[rim[rim.size - 1]] < distances[rim[0]] { rim.reversed() } else { copy rim }
}

// How many links away each sherd is, nearest first.
fn steps_from(starts: [SherdNumber], linked: Linked) -> Map<SherdNumber, Int> {
  var distances = Map.of(starts, number => (number, 0)), queue = Deque<SherdNumber>()
  for number in starts { queue.push_back(number) }
  while queue.pop_front() is some(number) {
    for next in linked.get(number) else [] {
      if distances.has(next) { continue }
      distances[next] = distances[number] + 1
      queue.push_back(next)
    }
  }

  distances
}

// Works down from the top row, and along it from the left.
fn downward(spots: [Spot], depths: Map<SherdNumber, Int>) -> List<Spot> {
  by_number = Map.of(spots, spot => (spot.number, spot))
  depths.keys().map(number => by_number[number]) + spots.filter(spot => not depths.has(spot.number))
}

// Works outward along the links, from a rim sherd if there is one.
fn placing_order(spots: [Spot], linked: Linked) -> List<Spot> {
  inner = spots.filter(spot => not spot.is_outlier).sorted_by(spot => not spot.has_rim)
  var unplaced = Map.of(inner, spot => (spot.number, spot)), order = List<Spot>()
  for start in inner {
    var queue = Deque<SherdNumber>()
    queue.push_back(start.number)
    while queue.pop_front() is some(number) {
      order.push(unplaced.swap_remove(number) else continue)
      for next in linked.get(number) else [] {
        // The rim is followed to its end before the body is filled in.
        if unplaced.get(next)?.has_rim == true {
          queue.push_front(next)
        } else {
          queue.push_back(next)
        }
      }
    }
  }

  order + spots.filter(spot => spot.is_outlier)
}

// The nearest ring of free cells around the anchors, or around the first cell if there are none.
// None is above the `highest` row.
fn free_cells_near(anchors: [Cell], taken: Set<Cell>, highest: Int?) -> List<Cell> {
  var ring: List<Cell> = if anchors.is_empty() {
    [Cell { column: 0, row: 0 }]
  } else {
    copy anchors
  }

  var seen = Set.of(ring)
  while not ring.any(cell => is_free(cell, taken, highest)) {
    var wider = List<Cell>()
    for cell in ring.flat_map(it => it.neighbors()) {
      if seen.add(cell) { wider.push(cell) }
    }

    ring = wider
  }

  ring.filter(cell => is_free(cell, taken, highest))
}

fn is_free(cell: Cell, taken: Set<Cell>, highest: Int?) -> Bool {
  not taken.has(cell) and not (highest is some(row) and cell.row < row)
}

// Touching every linked sherd matters most, then keeping to its row or else below the rim, and then
// not seeming to touch a sherd that it isn't linked to. One at the far end of a ring has no pull.
fn cost(cell: Cell, row: Int?, anchors: [Cell], taken: Set<Cell>) -> (Int, Int, Int, Int) {
  apart = anchors.count(anchor => cell.distance_to(anchor) > 1)
  rows_astray = if row is some(wanted) { (cell.row - wanted).abs() } else { max(0, 1 - cell.row) }
  stretch = anchors.sum(anchor => min(cell.distance_to(anchor), 3))
  crowding = cell.neighbors().count(it => taken.has(it))
  (apart, rows_astray, stretch, 2 * cell.row + crowding)
}
