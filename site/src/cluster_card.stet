// A small drawing of a cluster, which leads to its screen.
import ../../share/sherd { whole_rim }
import ../../src/survey { Sketch }
import ./drawing { Drawing, figure_of }
import ./parts { names_of }
import ./rim_gauge { RimGauge }

pub view ClusterCard(sketch: Sketch) {
  <a
    class="cluster-card"
    class.flagged={sketch.is_flagged}
    href="/clusters/{sketch.number}"
    aria-label="Cluster {sketch.number}"
  >
    <div class="tray">
      <Drawing figure={figure_of(sketch)} label="The sherds of cluster {sketch.number}"/>
    </div>
    <div class="caption">
      <div>
        <h3>"Cluster {sketch.number}"</h3>
        if not sketch.vessels.is_empty() { <p class="vessel-name">{names_of(sketch.vessels)}</p> }
        <p class="muted">{sketch.pieces.size.with_noun("sherd", "sherds")}</p>
        if sketch.rim > whole_rim { <span class="badge danger">"More than a whole rim"</span> }
        if sketch.vessels.size > 1 {
          <span class="badge danger">"Holds {sketch.vessels.size} vessels"</span>
        }
      </div>
      <RimGauge pieces={sketch.pieces} rim={sketch.rim}/>
    </div>
  </a>
}
