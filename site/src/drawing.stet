// Draws sherds as a mosaic, with a bridge across the crack for each join.
import ../../share/fit { Fit, Pair }
import ../../share/sherd { Piece, SherdNumber, percent }
import ../../src/survey { Sketch }
import ./arches
import ./mosaic { Cell, Spot }
import ./outline { Point, center_of, listed, outline_of, sherd_reach, top_edge }

// A `partner` is in a second cluster that would be added, and an `outlier` is only near this one.
pub type Tone = member | partner | outlier

pub data Tile { piece: Piece, tone: Tone }

pub data Figure {
  tiles: List<Tile> = [],
  links: List<Fit> = [],
  suspects: Set<Pair> = Set(),
  questioned: Set<Pair> = Set(),
  awaiting: Set<SherdNumber> = Set(),
}

pub fn figure_of(sketch: Sketch, tone: Tone = :member) -> Figure {
  figure_from(sketch.pieces, sketch.joins, tone: tone)
}

pub fn figure_from(pieces: [Piece], joins: [Pair], tone: Tone = :member) -> Figure {
  Figure {
    tiles: pieces.map(piece => Tile { piece, tone }),
    links: joins.map(pair => Fit { pair, status: :joined }),
  }
}

data Shape { key number: SherdNumber, tile: Tile, center: Point, outline: List<Point> }

// `is_short` says that the two sherds touch. Otherwise the link is an arch, which passes others.
data Bridge { fit: Fit, corners: List<Point>, is_short: Bool }

fn cells_for(figure: Figure) -> Map<SherdNumber, Cell> {
  spots = figure.tiles.map(tile => Spot {
    number: tile.piece.number,
    has_rim: tile.piece.rim > 0,
    is_outlier: tile.tone is :outlier,
  })

  // Only a join may pull two of a cluster's own sherds together.
  members = Set.of(figure.tiles.filter(tile => tile.tone is :member).map(tile => tile.piece.number))
  pulling = figure.links.filter(link => {
    link.status is :joined or not (members.has(link.pair.low) and members.has(link.pair.high))
  })

  joins = figure.links.filter(link => link.status is :joined).map(link => link.pair)
  rims = [Tone.member, :partner].filter_map(tone => {
    on_rim = figure.tiles.filter(tile => tile.tone == tone and tile.piece.rim > 0)
    mosaic.rim_order(on_rim.map(tile => tile.piece.number), joins)
  })

  mosaic.arrange(spots, pulling.map(link => link.pair), rims)
}

fn shapes_for(figure: Figure, cells: Map<SherdNumber, Cell>) -> List<Shape> {
  seed = figure.tiles.first()?.piece.number else 1
  figure.tiles.map(tile => {
    cell = cells[tile.piece.number]
    outline = outline_of(cell, seed, tile.piece.rim > 0 and cell.row == 0)
    Shape { number: tile.piece.number, tile, center: center_of(cell), outline }
  })
}

fn bridges_for(figure: Figure, cells: Map<SherdNumber, Cell>) -> List<Bridge> {
  far = figure.links
    .map(fit => fit.pair)
    .filter(it => cells[it.low].distance_to(cells[it.high]) > 1)
  routes = arches.route(far.map(it => (cells[it.low], cells[it.high])), cells.values())
  positions = Map.of(List.filled_by(far.size, i => i), i => (far[i], i))
  figure.links.map(fit => if positions.get(fit.pair) is some(i) {
    Bridge { fit, corners: routes[i], is_short: false }
  } else {
    // A short bridge covers the middle of the way between two centers.
    (from, to) = (center_of(cells[fit.pair.low]), center_of(cells[fit.pair.high]))
    Bridge { fit, corners: [part_way(from, to, 37), part_way(to, from, 37)], is_short: true }
  })
}

fn part_way(from: Point, to: Point, hundredths: Int) -> Point {
  Point {
    x: from.x + (to.x - from.x) * hundredths / 100,
    y: from.y + (to.y - from.y) * hundredths / 100,
  }
}

// Where a join's mark goes. An arch's corners are clear of the short bridges.
fn Bridge.middle(self) -> Point {
  if @is_short { part_way(@corners[0], @corners[1], 50) } else { @corners[@corners.size / 2] }
}

// A join that has two marks has one on each side, -1 and 1, along its crack or gutter.
fn Bridge.mark_at(self, side: Int) -> Point {
  Point { x, y } = @middle()
  is_within_a_row = @is_short and @corners[0].y == @corners[1].y
  if is_within_a_row { Point { x, y: y + 9 * side } } else { Point { x: x + 9 * side, y } }
}

type MarkKind = suspect | question | awaiting

data Mark { key label: Text, kind: MarkKind, at: Point }

fn marks_for(figure: Figure, shapes: [Shape], bridges: [Bridge]) -> List<Mark> {
  var marks = List<Mark>()
  for Shape { number, center, .. } in shapes {
    if not figure.awaiting.has(number) { continue }
    at = Point { x: center.x - 32, y: center.y - 23 }  // the corner between two bridges
    marks.push(Mark { label: "{number}: awaiting acceptance", kind: :awaiting, at })
  }

  for bridge in bridges {
    pair = bridge.fit.pair
    (is_suspect, is_questioned) = (figure.suspects.has(pair), figure.questioned.has(pair))
    side = if is_suspect and is_questioned { 1 } else { 0 }
    if is_suspect {
      marks.push(Mark {
        label: "{pair.title()}: suspect",
        kind: :suspect,
        at: bridge.mark_at(-side),
      })
    }

    if is_questioned {
      marks.push(Mark {
        label: "{pair.title()}: in question",
        kind: :question,
        at: bridge.mark_at(side),
      })
    }
  }

  marks
}

fn Bridge.path(self) -> Text { arches.path_through(@corners) }

data Frame { left: Int, top: Int, width: Int, height: Int }

// This has room for every shape, arch and mark.
fn frame_for(shapes: [Shape], bridges: [Bridge], marks: [Mark]) -> Frame {
  corners = shapes.flat_map(shape => corners_around(shape.center, sherd_reach))
    + bridges.flat_map(bridge => bridge.corners.flat_map(it => corners_around(it, 12)))
    + marks.flat_map(mark => corners_around(mark.at, 12))
  (xs, ys) = (corners.map(it => it.x), corners.map(it => it.y))
  (left, top) = (xs.min() else 0, ys.min() else 0)
  Frame { left, top, width: (xs.max() else 0) - left, height: (ys.max() else 0) - top }
}

fn corners_around(point: Point, room: Int) -> List<Point> {
  [Point { x: point.x - room, y: point.y - room }, Point { x: point.x + room, y: point.y + room }]
}

// Any smaller, and a share couldn't be read.
const readable_scale = 0.6

// With `has_links`, each sherd leads to its own screen. `scale` is the most that the drawing is
// enlarged by. It shrinks to fit, but unless it `is_zoomable`, only so far, and its tray scrolls.
// One that's `broad` or `very-broad` is given more room by the style sheets.
pub view Drawing(
  figure: Figure,
  label: Str,
  has_links: Bool = false,
  scale: F64 = 1.0,
  is_zoomable: Bool = false,
) {
  live cells = cells_for(figure)
  live shapes = shapes_for(figure, @cells)
  live bridges = bridges_for(figure, @cells)
  live marks = marks_for(figure, @shapes, @bridges)
  live frame = frame_for(@shapes, @bridges, @marks)
  live least_scale = if is_zoomable { 0.0 } else { readable_scale }

  <svg
    class="drawing"
    class.broad={@frame.width > 380}
    class.very-broad={@frame.width > 820}
    style.min-width="{F64(@frame.width) * @least_scale}px"
    style.min-height="{F64(@frame.height) * @least_scale}px"
    viewBox="{@frame.left} {@frame.top} {@frame.width} {@frame.height}"
    width={F64(@frame.width) * scale}
    height={F64(@frame.height) * scale}
    role="group"
    aria-label={label}
  >
    for shape in @shapes {
      if has_links {
        <a href="/sherds/{shape.number}" aria-label="Sherd {shape.number}">
          <SherdShape shape={shape} is_awaiting={figure.awaiting.has(shape.number)}/>
        </a>
      } else {
        <SherdShape shape={shape} is_awaiting={figure.awaiting.has(shape.number)}/>
      }
    }
    // Arches pass under the short bridges.
    for bridge in @bridges.sorted_by(it => it.is_short) key bridge.fit.pair {
      <path
        class="bridge is-{bridge.fit.status.name}"
        class.arch={not bridge.is_short}
        class.suspect={figure.suspects.has(bridge.fit.pair)}
        d={bridge.path()}
        role="img"
        aria-label="{bridge.fit.pair.title()}: {bridge.fit.status.name}"
      />
      if not bridge.is_short {
        for end in [bridge.corners[0], bridge.corners[bridge.corners.size - 1]] key end {
          <circle class="arch-end is-{bridge.fit.status.name}" cx={end.x} cy={end.y} r="4"/>
        }
      }
    }
    for mark in @marks {
      <g role="img" aria-label={mark.label}>
        match mark.kind {
          :suspect => <SuspectMark at={mark.at}/>
          :question => <QuestionMark at={mark.at}/>
          :awaiting => <AwaitingMark at={mark.at}/>
        }
      </g>
    }
  </svg>
}

// An exclamation mark in a ring, for those who can't tell the colors apart.
pub view SuspectMark(at: Point) {
  <g class="suspect-mark" transform="translate({at.x} {at.y})">
    <circle r="8"/>
    <path d="M0,-4.3 V0.6 M0,4.2 V4.3"/>
  </g>
}

pub view QuestionMark(at: Point) {
  <g class="question-mark" transform="translate({at.x} {at.y})">
    <circle r="8"/>
    <path d="M-2.7,-2.4 C-2.7,-5.8 2.7,-5.8 2.7,-2.4 C2.7,-0.5 0,-0.7 0,1.3 M0,4.5 V4.6"/>
  </g>
}

// A plus sign in a square.
pub view AwaitingMark(at: Point) {
  <g class="awaiting-mark" transform="translate({at.x} {at.y})">
    <rect x="-6.5" y="-6.5" width="13" height="13" rx="3"/>
    <path d="M-3.5,0 H3.5 M0,-3.5 V3.5"/>
  </g>
}

view SherdShape(shape: Shape, is_awaiting: Bool) {
  live rim = shape.tile.piece.rim

  <g
    class="sherd tone-{shape.tile.tone.name} shade-{shape.number % 3}"
    class.awaiting={is_awaiting}
  >
    <polygon points={listed(shape.outline)}/>
    if @rim > 0 {
      <polyline class="lip" points={listed(top_edge(shape.outline))}/>
    }
    <text
      class="sherd-number"
      class.long={shape.number > 999}
      x={shape.center.x}
      y={shape.center.y + if @rim > 0 { 0 } else { 7 }}
    >
      "{shape.number}"
    </text>
    if @rim > 0 {
      <text class="sherd-rim" x={shape.center.x} y={shape.center.y + 16}>{percent(@rim)}</text>
    }
  </g>
}
