import random
import ../../share/fit { Pair, Status }
import ../../share/sherd { Rim }

type RingSize = Int where 3 <= it <= 30

// A closed ring of rim sherds or of body sherds, with some failed trials across it.
fn ring_of(size: RingSize, has_rim: Bool, trials: [(RingSize, RingSize)]) -> Figure {
  var statuses = Map<Pair, Status>()
  for (a, b) in trials {
    statuses[Pair.between(a % size + 1, b % size + 1) else continue] = :failed
  }

  for number in 1..=size {
    statuses[Pair.between(number, number % size + 1) else continue] = :joined
  }

  Figure {
    tiles: List.filled_by(size, i => Tile {
      piece: Piece { number: i + 1, rim: if has_rim { 3 } else { 0 } },
      tone: :member,
    }),
    links: statuses.map((pair, status) => Fit { pair, status }),
  }
}

// Eleven points along a path such as "M0,26 Q80,46 160,26", worked out as a browser would.
fn points_along(path: Str) -> List<Point> {
  numbers = path.replace("M", "").replace("Q", "").replace(",", " ").words().list()
  [x0, y0, x1, y1, x2, y2] = numbers.filter_map(it => it.to_int()) else panic("it isn't an arch")
  List.filled_by(11, t => {
    (a, b, c) = ((10 - t) * (10 - t), 2 * t * (10 - t), t * t)
    Point { x: (a * x0 + b * x1 + c * x2) / 100, y: (a * y0 + b * y1 + c * y2) / 100 }
  })
}

// Returns how many arches there are.
fn check_arches(figure: Figure) -> Int {
  cells = cells_for(figure)
  (shapes, bridges) = (shapes_for(figure, cells), bridges_for(figure, cells))
  Frame { left, top, width, height } = frame_for(shapes, bridges)
  arches = bridges.filter(bridge => not bridge.is_short)
  for arch in arches {
    points = points_along(arch.path())
    for (end, number) in [(points[0], arch.fit.pair.low), (points[10], arch.fit.pair.high)] {
      nearest = shapes.min_by(it => (it.center.x - end.x).pow(2) + (it.center.y - end.y).pow(2))
      expect nearest?.number == number
    }

    expect points.all(it => left < it.x < left + width and top < it.y < top + height)
  }

  arches.size
}

test "a long ring of rim sherds closes with one arch, which stays in the picture" {
  expect check_arches(ring_of(each(6, 20, 30), true, [])) == 1
}

test "an arch ends on its own two sherds, and stays in the picture" (
  size: RingSize,
  has_rim: Bool,
  trials: List<(RingSize, RingSize)>,
) {
  _ = check_arches(ring_of(size, has_rim, trials))
}

// Up to twelve sherds of the rim in a chain or a ring, and a body that's joined to them anyhow.
// Returns the rim's numbers in their order, and whether it's closed.
fn add_cluster(edit figure: Figure, tone: Tone, edit rng: random.Rng) -> (List<Int>, Bool) {
  (rim_size, body_size, is_ring) = (rng.below(13), 1 + rng.below(20), rng.below(2) == 0)
  var numbers = List.filled_by(rim_size + body_size, i => figure.tiles.size + i + 1)
  rng.shuffle(edit numbers)
  var joins = List<(Int, Int)>()
  for i in 1..numbers.size {
    joins.push((i, if i < rim_size { i - 1 } else { rng.below(i) }))
    for _ in 0..rng.below(3) {
      if i >= rim_size { joins.push((i, rng.below(i))) }
    }
  }

  if is_ring and rim_size > 2 { joins.push((0, rim_size - 1)) }
  for (a, b) in joins { link(edit figure, numbers[a], numbers[b], :joined) }
  for number in numbers.sorted() {
    rim: Rim = if numbers[..rim_size].has(number) { 7.5 } else { 0 }
    figure.tiles.push(Tile { piece: Piece { number, rim }, tone })
  }

  (numbers[..rim_size], is_ring)
}

fn link(edit figure: Figure, a: Int, b: Int, status: Status) {
  pair = Pair.between(a, b) else return
  if not figure.links.any(it => it.pair == pair) { figure.links.push(Fit { pair, status }) }
}

// A cluster with its neighbors, or the two clusters of a best join. Returns their rims too.
fn drawn_figure(seed: u64) -> (Figure, List<(List<Int>, Bool)>) {
  var rng = random.new(seed), figure = Figure {}
  var rims: List<(List<Int>, Bool)> = [add_cluster(edit figure, :member, edit rng)]
  members = figure.tiles.size
  if rng.below(3) == 0 {
    rims.push(add_cluster(edit figure, :partner, edit rng))
    partner = members + 1 + rng.below(figure.tiles.size - members)
    link(edit figure, 1 + rng.below(members), partner, :doubtful)
    return (figure, rims)
  }

  for _ in 0..rng.below(10) {
    (member, other) = (1 + rng.below(members), 1 + rng.below(2 * members))
    number = min(other, figure.tiles.size + 1)
    if number > figure.tiles.size {
      piece = Piece { number, rim: if rng.below(2) == 0 { 7.5 } else { 0 } }
      figure.tiles.push(Tile { piece, tone: :outlier })
    }

    link(edit figure, member, number, [Status.doubtful, :disputed, :failed][rng.below(3)])
  }

  (figure, rims)
}

test "a rim that's one chain or ring is one row, in order, above the rest of its cluster" (
  seed: u64,
) {
  (figure, rims) = drawn_figure(seed)
  cells = cells_for(figure)
  expect Set.of(cells.values()).size == figure.tiles.size
  for (rim, is_ring) in rims {
    first = rim.first() else continue
    tone = figure.tiles[first - 1].tone
    for tile in figure.tiles.filter(it => it.tone == tone) {
      depth = cells[tile.piece.number].row - cells[first].row
      expect if tile.piece.rim > 0 { depth == 0 } else { depth > 0 }
    }

    places = List.filled_by(rim.size, i => i).sorted_by(i => cells[rim[i]].column)
    for i in 1..places.size {
      step = (places[i] - places[i - 1]).abs()
      expect step == 1 or (is_ring and step == rim.size - 1)
      expect cells[rim[places[i]]].distance_to(cells[rim[places[i - 1]]]) == 1
    }
  }
}
