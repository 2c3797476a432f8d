// Draws sherds as a mosaic, with a bridge across the crack for each join.
import ../../share/fit { Fit }
import ../../share/sherd { Piece, SherdNumber, percent }
import ../../src/survey { Sketch }
import ./mosaic { Cell, Spot }
import ./outline { Point, center_of, listed, outline_of, top_edge }

// A `partner` is in a second cluster that would be added, and an `outlier` is only near this one.
pub type Tone = member | partner | outlier

pub data Tile { piece: Piece, tone: Tone }
pub data Figure { tiles: List<Tile> = [], links: List<Fit> = [] }

pub fn figure_of(sketch: Sketch, tone: Tone = :member) -> Figure {
  Figure {
    tiles: sketch.pieces.map(piece => Tile { piece, tone }),
    links: sketch.joins.map(pair => Fit { pair, status: :joined }),
  }
}

data Shape { key number: SherdNumber, tile: Tile, center: Point, outline: List<Point> }

// `is_short` says that the two sherds touch. Otherwise the link has to arch over others.
data Bridge { fit: Fit, from: Point, to: Point, is_short: Bool }

fn cells_for(figure: Figure) -> Map<SherdNumber, Cell> {
  spots = figure.tiles.map(tile => Spot {
    number: tile.piece.number,
    has_rim: tile.piece.rim > 0,
    is_outlier: tile.tone is :outlier,
  })

  // Only a join may pull two of a cluster's own sherds together.
  members = Set.of(figure.tiles.filter(tile => tile.tone is :member).map(tile => tile.piece.number))
  pulling = figure.links.filter(link => {
    link.status is :joined or not (members.has(link.pair.low) and members.has(link.pair.high))
  })

  mosaic.arrange(spots, pulling.map(link => link.pair))
}

fn shapes_for(figure: Figure, cells: Map<SherdNumber, Cell>) -> List<Shape> {
  seed = figure.tiles.first()?.piece.number else 1
  figure.tiles.map(tile => {
    cell = cells[tile.piece.number]
    outline = outline_of(cell, seed, tile.piece.rim > 0 and cell.row == 0)
    Shape { number: tile.piece.number, tile, center: center_of(cell), outline }
  })
}

fn bridges_for(figure: Figure, cells: Map<SherdNumber, Cell>) -> List<Bridge> {
  figure.links.map(fit => {
    (from, to) = (cells[fit.pair.low], cells[fit.pair.high])
    Bridge { fit, from: center_of(from), to: center_of(to), is_short: from.distance_to(to) == 1 }
  })
}

// An arch ends this far below a sherd's center, clear of its number.
const arch_foot = 26

// A short bridge covers the middle of the way between two centers, and a long one is an arch.
fn Bridge.path(self) -> Text {
  (dx, dy) = (@to.x - @from.x, @to.y - @from.y)
  if @is_short {
    return "M{@from.x + dx * 37 / 100},{@from.y + dy * 37 / 100} l{dx * 26 / 100},{dy * 26 / 100}"
  }

  "M{@from.x},{@from.y + arch_foot} q{dx / 2 - dy / 5},{dy / 2 + dx.abs() / 8} {dx},{dy}"
}

// The smallest and largest of the coordinates, with room for the shapes around them.
fn extent(coordinates: [Int]) -> (Int, Int) {
  ((coordinates.min() else 0) - 54, (coordinates.max() else 0) + 54)
}

// With `has_links`, each sherd leads to its own screen. `scale` is the most that the drawing is
// enlarged by, and it shrinks to fit.
pub view Drawing(figure: Figure, label: Str, has_links: Bool = false, scale: F64 = 1.0) {
  live cells = cells_for(figure)
  live shapes = shapes_for(figure, @cells)
  live bridges = bridges_for(figure, @cells)
  live across = extent(@shapes.map(shape => shape.center.x))
  live down = extent(@shapes.map(shape => shape.center.y))
  live width = @across.1 - @across.0
  live height = @down.1 - @down.0

  <svg
    class="drawing"
    viewBox="{@across.0} {@down.0} {@width} {@height}"
    width={F64(@width) * scale}
    height={F64(@height) * scale}
    role="group"
    aria-label={label}
  >
    for shape in @shapes {
      if has_links {
        <a href="/sherds/{shape.number}" aria-label="Sherd {shape.number}">
          <SherdShape shape={shape}/>
        </a>
      } else {
        <SherdShape shape={shape}/>
      }
    }
    for bridge in @bridges key bridge.fit.pair {
      <path
        class="bridge is-{bridge.fit.status.name}"
        class.arch={not bridge.is_short}
        d={bridge.path()}
        role="img"
        aria-label="{bridge.fit.pair.title()}: {bridge.fit.status.name}"
      />
      if not bridge.is_short {
        for end in [bridge.from, bridge.to] key end {
          <circle
            class="arch-end is-{bridge.fit.status.name}"
            cx={end.x}
            cy={end.y + arch_foot}
            r="5"
          />
        }
      }
    }
  </svg>
}

view SherdShape(shape: Shape) {
  live rim = shape.tile.piece.rim

  <g class="sherd tone-{shape.tile.tone.name} shade-{shape.number % 3}">
    <polygon points={listed(shape.outline)}/>
    if @rim > 0 {
      <polyline class="lip" points={listed(top_edge(shape.outline))}/>
    }
    <text
      class="sherd-number"
      class.long={shape.number > 999}
      x={shape.center.x}
      y={shape.center.y + if @rim > 0 { 0 } else { 7 }}
    >
      "{shape.number}"
    </text>
    if @rim > 0 {
      <text class="sherd-rim" x={shape.center.x} y={shape.center.y + 16}>{percent(@rim)}</text>
    }
  </g>
}
