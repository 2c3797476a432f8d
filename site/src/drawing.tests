import ../../share/fit { Pair }

type RingSize = Int where 3 <= it <= 30

// A closed ring of rim sherds or of body sherds, with some failed trials across it.
fn ring_of(size: RingSize, has_rim: Bool, trials: [(RingSize, RingSize)]) -> Figure {
  var statuses = Map<Pair, fit.Status>()
  for (a, b) in trials {
    statuses[Pair.between(a % size + 1, b % size + 1) else continue] = :failed
  }

  for number in 1..=size {
    statuses[Pair.between(number, number % size + 1) else continue] = :joined
  }

  Figure {
    tiles: List.filled_by(size, i => Tile {
      piece: Piece { number: i + 1, rim: if has_rim { 3 } else { 0 } },
      tone: :member,
    }),
    links: statuses.map((pair, status) => Fit { pair, status }),
  }
}

// Eleven points along a path such as "M0,26 Q80,46 160,26", worked out as a browser would.
fn points_along(path: Str) -> List<Point> {
  numbers = path.replace("M", "").replace("Q", "").replace(",", " ").words().list()
  [x0, y0, x1, y1, x2, y2] = numbers.filter_map(it => it.to_int()) else panic("it isn't an arch")
  List.filled_by(11, t => {
    (a, b, c) = ((10 - t) * (10 - t), 2 * t * (10 - t), t * t)
    Point { x: (a * x0 + b * x1 + c * x2) / 100, y: (a * y0 + b * y1 + c * y2) / 100 }
  })
}

// Returns how many arches there are.
fn check_arches(figure: Figure) -> Int {
  cells = cells_for(figure)
  (shapes, bridges) = (shapes_for(figure, cells), bridges_for(figure, cells))
  Frame { left, top, width, height } = frame_for(shapes, bridges)
  arches = bridges.filter(bridge => not bridge.is_short)
  for arch in arches {
    points = points_along(arch.path())
    for (end, number) in [(points[0], arch.fit.pair.low), (points[10], arch.fit.pair.high)] {
      nearest = shapes.min_by(it => (it.center.x - end.x).pow(2) + (it.center.y - end.y).pow(2))
      expect nearest?.number == number
    }

    expect points.all(it => left < it.x < left + width and top < it.y < top + height)
  }

  arches.size
}

test "a long ring of rim sherds closes with one arch, which stays in the picture" {
  expect check_arches(ring_of(each(6, 20, 30), true, [])) == 1
}

test "an arch ends on its own two sherds, and stays in the picture" (
  size: RingSize,
  has_rim: Bool,
  trials: List<(RingSize, RingSize)>,
) {
  _ = check_arches(ring_of(size, has_rim, trials))
}
