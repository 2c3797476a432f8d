// The first screen, which shows every cluster.
import icons { Icon }
import extra/data_table/pagination { Pagination }
import ../../src/account
import ../../src/clusters { Bench }
import ./best_join { BestJoin }
import ./cluster_card { ClusterCard }
import ./layout { Shell }

view BenchScreen(edit page: Int = 1) at "/" in Shell {
  live bench = await Server.clusters.bench(@page)

  <title>"The bench"</title>
  <header>
    <hgroup>
      <h1>"The bench"</h1><p>"Every possible vessel, as the trial fits stand now."</p>
    </hgroup>
  </header>
  if @bench.sherd_count == 0 {
    <EmptyBench/>
  } else {
    <Totals bench={@bench}/>
    if @bench.best is some(best) { <BestJoin best={best}/> }
    <section>
      <h2>"Clusters"</h2>
      if @bench.clusters.is_empty() {
        <p class="empty">
          "Nothing is joined yet. Report a fit, and the first cluster appears here."
        </p>
      }
      <ul class="gallery">
        for sketch in @bench.clusters { <li><ClusterCard sketch={sketch}/></li> }
      </ul>
      if @bench.page_count > 1 {
        <Pagination page={@bench.page} page_count={@bench.page_count} on.change={@page = value}/>
      }
    </section>
    if @bench.loose_count > 0 { <LooseSherds bench={@bench}/> }
  }
}

view EmptyBench() {
  live me = Server.account.me()

  <div class="empty">
    <Icon name={icons.amphora}/>
    <p>"There are no sherds yet. A lead conservator registers them."</p>
    if @me is some(user) and user.may.has(:register) {
      <a class="button primary" href="/register">"Register the first sherds"</a>
    }
  </div>
}

view Totals(bench: Bench) {
  <dl class="stats">
    <div><dt>"Sherds"</dt><dd>{bench.sherd_count.with_commas()}</dd></div>
    <div><dt>"Joined clusters"</dt><dd>{bench.cluster_count.with_commas()}</dd></div>
    <div>
      <dt>"Flagged clusters"</dt>
      <dd class.danger={bench.flagged_count > 0}>{bench.flagged_count.with_commas()}</dd>
    </div>
    <div><dt>"Disputed joins"</dt><dd>{bench.disputed_count.with_commas()}</dd></div>
  </dl>
}

view LooseSherds(bench: Bench) {
  live hidden_count = bench.loose_count - bench.loose.size

  <section>
    <hgroup><h2>"Loose sherds"</h2><p>"Each is a cluster of its own until it's joined."</p></hgroup>
    <p class="row loose">
      for number in bench.loose { <a class="sherd-tag" href="/sherds/{number}">"{number}"</a> }
      if @hidden_count > 0 {
        <a href="/sherds">"and {@hidden_count.with_commas()} more"</a>
      }
    </p>
  </section>
}
