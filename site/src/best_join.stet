// The doubtful join that would unite the most pieces, drawn as it would look.
import ../../share/fit { Fit }
import ../../share/sherd { percent }
import ../../src/suggestions { Best, Side }
import ./drawing { Drawing, Figure, figure_of }
import ./parts { SherdCard, WithdrawnFailure, report_address }

fn united(best: Best) -> Figure {
  (low, high) = (figure_of(best.low.cluster), figure_of(best.high.cluster, tone: :partner))
  Figure {
    tiles: low.tiles + high.tiles,
    links: low.links + high.links + [Fit { pair: best.prospect.pair, status: :doubtful }],
  }
}

fn origin(side: Side) -> Text {
  size = side.cluster.pieces.size
  if size == 1 {
    "loose sherd {side.sherd.number}"
  } else {
    "the {size} sherds of cluster {side.cluster.number}"
  }
}

pub view BestJoin(best: Best) {
  live pair = best.prospect.pair

  <article class="best">
    <div class="stack">
      <hgroup>
        <p class="eyebrow">"Best join to try next"</p>
        <h2>"{@pair.title()} would unite {best.prospect.pieces} sherds"</h2>
      </hgroup>
      <p class="summary">
        "It would bring together {origin(best.low)} and {origin(best.high)}, with {percent(best.prospect.rim)} of a rim."
      </p>
      <WithdrawnFailure prospect={best.prospect}/>
      <SherdCard sherd={best.low.sherd}/>
      <SherdCard sherd={best.high.sherd}/>
      <div>
        <a class="button primary" href={report_address(@pair)}>"Report how it went"</a>
      </div>
    </div>
    <div class="tray">
      <Drawing figure={united(best)} label="The two clusters, if they joined" has_links={true}/>
    </div>
  </article>
}
