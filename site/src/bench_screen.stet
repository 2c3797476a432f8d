// The first screen, which shows every cluster.
import icons { Icon }
import extra/data_table/pagination { Pagination }
import ../../src/account
import ../../src/clusters { Bench }
import ../../src/survey { Sketch }
import ./best_join { BestJoin }
import ./drawing { Drawing, figure_of }
import ./layout { Shell }
import ./rim_gauge { RimGauge }

view BenchScreen(edit page: Int = 1) at "/" in Shell {
  live bench = await Server.clusters.bench(@page)

  <title>"The bench"</title>
  <header>
    <hgroup>
      <h1>"The bench"</h1><p>"Every possible vessel, as the trial fits stand now."</p>
    </hgroup>
  </header>
  if @bench.sherd_count == 0 {
    <EmptyBench/>
  } else {
    <Totals bench={@bench}/>
    if @bench.best is some(best) { <BestJoin best={best}/> }
    <section>
      <h2>"Clusters"</h2>
      if @bench.clusters.is_empty() {
        <p class="empty">
          "Nothing is joined yet. Report a fit, and the first cluster appears here."
        </p>
      }
      <ul class="gallery">
        for sketch in @bench.clusters { <ClusterCard sketch={sketch}/> }
      </ul>
      if @bench.page_count > 1 {
        <Pagination page={@bench.page} page_count={@bench.page_count} on.change={@page = value}/>
      }
    </section>
    if @bench.loose_count > 0 { <LooseSherds bench={@bench}/> }
  }
}

view EmptyBench() {
  live me = Server.account.me()

  <div class="empty">
    <Icon name={icons.amphora}/>
    <p>"There are no sherds yet. A lead conservator registers them."</p>
    if @me is some(user) and user.may.has(:register) {
      <a class="button primary" href="/sherds">"Register the first sherds"</a>
    }
  </div>
}

view Totals(bench: Bench) {
  <dl class="stats">
    <div><dt>"Sherds"</dt><dd>{bench.sherd_count.with_commas()}</dd></div>
    <div><dt>"Joined clusters"</dt><dd>{bench.cluster_count.with_commas()}</dd></div>
    <div>
      <dt>"Flagged clusters"</dt>
      <dd class.danger={bench.flagged_count > 0}>{bench.flagged_count.with_commas()}</dd>
    </div>
    <div><dt>"Disputed joins"</dt><dd>{bench.disputed_count.with_commas()}</dd></div>
  </dl>
}

view ClusterCard(sketch: Sketch) {
  <li>
    <a
      class="cluster-card"
      class.flagged={sketch.is_flagged}
      href="/clusters/{sketch.number}"
      aria-label="Cluster {sketch.number}"
    >
      <div class="tray">
        <Drawing figure={figure_of(sketch)} label="The sherds of cluster {sketch.number}"/>
      </div>
      <div class="caption">
        <div>
          <h3>"Cluster {sketch.number}"</h3>
          <p class="muted">{sketch.pieces.size.with_noun("sherd", "sherds")}</p>
          if sketch.is_flagged { <span class="badge danger">"More than a whole rim"</span> }
        </div>
        <RimGauge pieces={sketch.pieces} rim={sketch.rim}/>
      </div>
    </a>
  </li>
}

view LooseSherds(bench: Bench) {
  live hidden_count = bench.loose_count - bench.loose.size

  <section>
    <hgroup><h2>"Loose sherds"</h2><p>"Each is a cluster of its own until it's joined."</p></hgroup>
    <p class="row loose">
      for number in bench.loose { <a class="sherd-tag" href="/sherds/{number}">"{number}"</a> }
      if @hidden_count > 0 {
        <a href="/sherds">"and {@hidden_count.with_commas()} more"</a>
      }
    </p>
  </section>
}
