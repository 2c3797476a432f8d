// A small drawing of a cluster, which leads to its screen.
import ../../src/survey { Sketch }
import ./drawing { Drawing, figure_of }
import ./rim_gauge { RimGauge }

pub view ClusterCard(sketch: Sketch) {
  <a
    class="cluster-card"
    class.flagged={sketch.is_flagged}
    href="/clusters/{sketch.number}"
    aria-label="Cluster {sketch.number}"
  >
    <div class="tray">
      <Drawing figure={figure_of(sketch)} label="The sherds of cluster {sketch.number}"/>
    </div>
    <div class="caption">
      <div>
        <h3>"Cluster {sketch.number}"</h3>
        <p class="muted">{sketch.pieces.size.with_noun("sherd", "sherds")}</p>
        if sketch.is_flagged { <span class="badge danger">"More than a whole rim"</span> }
      </div>
      <RimGauge pieces={sketch.pieces} rim={sketch.rim}/>
    </div>
  </a>
}
