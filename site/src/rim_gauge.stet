// A cluster's rim seen from above, with an arc for each rim sherd. Whatever is beyond a whole rim
// goes around the outside.
import ../../share/sherd { Percent, Piece, SherdNumber, percent, whole_rim }

data Arc { key number: SherdNumber, start: Percent, length: Percent }

fn arcs_for(pieces: [Piece]) -> List<Arc> {
  var arcs = List<Arc>(), start: Percent = 0
  for piece in pieces {
    if piece.rim == 0 or start >= whole_rim { continue }
    arcs.push(Arc { number: piece.number, start, length: min(piece.rim, whole_rim - start) })
    start += piece.rim
  }

  arcs
}

// The gap shows where one sherd ends and the next begins.
fn Arc.dashes(self) -> Text {
  gap: Percent = if @length > 2 { 1 } else { 0 }
  "0 {@start} {@length - gap} 100"
}

pub view RimGauge(pieces: [Piece], rim: Percent) {
  <svg
    class="gauge"
    class.over={rim > whole_rim}
    viewBox="-50 -50 100 100"
    role="img"
    aria-label="{percent(rim)} of a rim"
  >
    <g transform="rotate(-90)">
      <circle class="track" r="37"/>
      for arc in arcs_for(pieces) {
        <circle class="arc" r="37" pathLength="100" stroke-dasharray={arc.dashes()}/>
      }
      if rim > whole_rim {
        <circle class="excess" r="46.5" pathLength="100" stroke-dasharray="{rim - whole_rim} 100"/>
      }
    </g>
    <text y="6">{percent(rim)}</text>
  </svg>
}
