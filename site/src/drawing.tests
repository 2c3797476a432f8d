import random
import ../../share/fit { Pair, Status }
import ../../share/sherd { Rim }
import ../../share/strokes { Dot, dots_along }

type RingSize = Int where 3 <= it <= 30

// A closed ring of rim sherds or of body sherds, with some failed trials across it.
fn ring_of(size: RingSize, has_rim: Bool, trials: [(RingSize, RingSize)]) -> Figure {
  var statuses = Map<Pair, Status>()
  for (a, b) in trials {
    statuses[Pair.between(a % size + 1, b % size + 1) else continue] = :failed
  }

  for number in 1..=size {
    statuses[Pair.between(number, number % size + 1) else continue] = :joined
  }

  Figure {
    tiles: List.filled_by(size, i => Tile {
      piece: Piece { number: i + 1, rim: if has_rim { 3 } else { 0 } },
      tone: :member,
    }),
    links: statuses.map((pair, status) => Fit { pair, status }),
  }
}

fn dot_at(point: Point) -> Dot { Dot { x: F64(point.x), y: F64(point.y) } }

// Half the width, the top and the bottom of what can be written on a sherd, in a font as wide as
// DejaVu Sans: three large digits, six small ones, and a share such as 88.8%.
const writing = [(21, -19, 12), (29, -13, 11), (23, 4, 19)]

fn square_of(dot: Dot) -> (Int, Int) {
  (
    (dot.x / 100.0).floor().to_int_clamped(-999, 999),
    (dot.y / 100.0).floor().to_int_clamped(-999, 999),
  )
}

// The sherds' centers, filed under each square of a grid that their writing comes near.
type Writing { centers: Map<(Int, Int), List<Point>> = Map() }

fn Writing.new(shapes: [Shape]) -> Writing {
  var found = Writing {}
  for Shape { center, .. } in shapes {
    for (dx, dy) in [(-45, -45), (-45, 45), (45, -45), (45, 45)] {
      found.centers.get_or_insert(
        square_of(dot_at(Point { x: center.x + dx, y: center.y + dy })),
        [],
      ).push(copy center)
    }
  }

  found
}

fn Writing.is_clear_of(self, dots: [Dot], half_width: F64) -> Bool {
  for dot in dots {
    for Point { x, y } in @centers.get(square_of(dot)) else [] {
      if (dot.x - F64(x)).abs() > 45.0 or (dot.y - F64(y)).abs() > 45.0 { continue }
      for (side, top, bottom) in writing {
        (low, high) = (Point { x: x - side, y: y + top }, Point { x: x + side, y: y + bottom })
        if dot.distance_to_box(dot_at(low), dot_at(high)) < half_width { return false }
      }
    }
  }

  true
}

fn dots_through(points: [Point]) -> List<Dot> { dots_along("M{listed(points).replace(" ", " L")}") }

// Gives every sherd its mark, and every link first one mark and then both.
fn check_marks(figure: Figure, shapes: [Shape], bridges: [Bridge]) {
  (pairs, written) = (figure.links.map(it => it.pair), Writing(shapes))
  for suspects in [List<Pair>(), copy pairs] {
    marked = Figure {
      ..figure,
      suspects: Set.of(suspects),
      questioned: Set.of(pairs),
      awaiting: Set.of(shapes.map(it => it.number)),
    }

    marks = marks_for(marked, shapes, bridges)
    Frame { left, top, width, height } = frame_for(shapes, bridges, marks)
    expect marks.size == shapes.size + pairs.size + suspects.size
    for Mark { at, .. } in marks {
      expect written.is_clear_of([dot_at(at)], 9.0)
      expect left + 9 <= at.x <= left + width - 9 and top + 9 <= at.y <= top + height - 9
    }
  }
}

// Returns how many arches there are. The half widths are those of the style sheets.
fn check_lines(figure: Figure) -> Int {
  cells = cells_for(figure)
  (shapes, bridges) = (shapes_for(figure, cells), bridges_for(figure, cells))
  check_marks(figure, shapes, bridges)
  Frame { left, top, width, height } = frame_for(shapes, bridges, [])
  (low, high) = (
    dot_at(Point { x: left + 4, y: top + 4 }),
    dot_at(Point { x: left + width - 4, y: top + height - 4 }),
  )
  written = Writing(shapes)
  expect bridges.map(bridge => bridge.fit) == figure.links
  for bridge in bridges {
    dots = dots_along(bridge.path())
    for (end, number) in [
      (dots[0], bridge.fit.pair.low),
      (dots[dots.size - 1], bridge.fit.pair.high),
    ] {
      expect shapes.filter(it => end.distance_to(dot_at(it.center)) < 40.0).map(it => it.number)
        == [number]
    }

    expect written.is_clear_of(dots, 4.5)
    expect written.is_clear_of([dot_at(bridge.middle())], 9.0)  // if it were marked as suspect
    expect dots.all(dot => dot.distance_to_box(low, high) == 0.0)
  }

  for Shape { outline, .. } in shapes {
    expect written.is_clear_of(dots_through(outline + outline[..1]), 1.5)
    expect written.is_clear_of(dots_through(top_edge(outline)), 3.0)
  }

  bridges.count(bridge => not bridge.is_short)
}

test "a long ring of rim sherds closes with one arch, which stays in the picture" {
  expect check_lines(ring_of(each(6, 20, 30), true, [])) == 1
}

test "an arch ends on its own two sherds, and stays in the picture" (
  size: RingSize,
  has_rim: Bool,
  trials: List<(RingSize, RingSize)>,
) {
  _ = check_lines(ring_of(size, has_rim, trials))
}

// Up to twelve sherds of the rim in a chain or a ring, and a body that's joined to them anyhow.
// Returns the rim's numbers in their order, and whether it's closed.
fn add_cluster(edit figure: Figure, tone: Tone, edit rng: random.Rng) -> (List<Int>, Bool) {
  (rim_size, body_size, is_ring) = (rng.below(13), 1 + rng.below(20), rng.below(2) == 0)
  var numbers = List.filled_by(rim_size + body_size, i => figure.tiles.size + i + 1)
  rng.shuffle(edit numbers)
  var joins = List<(Int, Int)>()
  for i in 1..numbers.size {
    joins.push((i, if i < rim_size { i - 1 } else { rng.below(i) }))
    for _ in 0..rng.below(3) {
      if i >= rim_size { joins.push((i, rng.below(i))) }
    }
  }

  if is_ring and rim_size > 2 { joins.push((0, rim_size - 1)) }
  for (a, b) in joins { link(edit figure, numbers[a], numbers[b], :joined) }
  for number in numbers.sorted() {
    rim: Rim = if numbers[..rim_size].has(number) { 7.5 } else { 0 }
    figure.tiles.push(Tile { piece: Piece { number, rim }, tone })
  }

  (numbers[..rim_size], is_ring)
}

fn link(edit figure: Figure, a: Int, b: Int, status: Status) {
  pair = Pair.between(a, b) else return
  if not figure.links.any(it => it.pair == pair) { figure.links.push(Fit { pair, status }) }
}

// A cluster with its neighbors, or the two clusters of a best join. Returns their rims too.
fn drawn_figure(seed: u64) -> (Figure, List<(List<Int>, Bool)>) {
  var rng = random.new(seed), figure = Figure {}
  var rims: List<(List<Int>, Bool)> = [add_cluster(edit figure, :member, edit rng)]
  members = figure.tiles.size
  if rng.below(3) == 0 {
    rims.push(add_cluster(edit figure, :partner, edit rng))
    partner = members + 1 + rng.below(figure.tiles.size - members)
    link(edit figure, 1 + rng.below(members), partner, :doubtful)
    return (figure, rims)
  }

  for _ in 0..rng.below(10) {
    (member, other) = (1 + rng.below(members), 1 + rng.below(2 * members))
    number = min(other, figure.tiles.size + 1)
    if number > figure.tiles.size {
      piece = Piece { number, rim: if rng.below(2) == 0 { 7.5 } else { 0 } }
      figure.tiles.push(Tile { piece, tone: :outlier })
    }

    link(edit figure, member, number, [Status.doubtful, :disputed, :failed][rng.below(3)])
  }

  (figure, rims)
}

test "a rim that's one chain or ring is one row, in order, above the rest of its cluster" (
  seed: u64,
) {
  (figure, rims) = drawn_figure(seed)
  cells = cells_for(figure)
  expect Set.of(cells.values()).size == figure.tiles.size
  for (rim, is_ring) in rims {
    first = rim.first() else continue
    tone = figure.tiles[first - 1].tone
    for tile in figure.tiles.filter(it => it.tone == tone) {
      depth = cells[tile.piece.number].row - cells[first].row
      expect if tile.piece.rim > 0 { depth == 0 } else { depth > 0 }
    }

    places = List.filled_by(rim.size, i => i).sorted_by(i => cells[rim[i]].column)
    for i in 1..places.size {
      step = (places[i] - places[i - 1]).abs()
      expect step == 1 or (is_ring and step == rim.size - 1)
      expect cells[rim[places[i]]].distance_to(cells[rim[places[i - 1]]]) == 1
    }
  }
}

test "no line or mark covers a number or a share, and each link is between its own sherds" (
  seed: u64,
  forks: [(RingSize, RingSize); 2],
) {
  var figure = drawn_figure(seed).0
  _ = check_lines(figure)

  // Wrong joins can leave a rim in no order.
  for (a, b) in forks {
    link(edit figure, a % figure.tiles.size + 1, b % figure.tiles.size + 1, :joined)
  }

  _ = check_lines(figure)
}
