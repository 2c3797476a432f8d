// One vessel: its drawing while it stands, and its history.
import calls
import locale
import ../../share/sherd { SherdNumber, percent }
import ../../share/vessel { VesselId }
import ../../src/account
import ../../src/saved_vessel { Edition }
import ../../src/vessels { ShownEntry, VesselRecord }
import ./cluster_drawing { LargeDrawing }
import ./drawing { figure_from }
import ./layout { Shell }
import ./parts { SherdTag }
import ./reason_button { ReasonButton }
import ./rim_gauge { RimGauge }

view VesselScreen(id: VesselId) at "/vessels/{id}" in Shell {
  live record = await Server.vessels.one(id)
  live me = await Server.account.me()
  live row = @record.row
  live is_standing = not @row.sherds.is_empty()

  <title>"{@row.name}"</title>
  <header>
    <hgroup>
      <h1 class="vessel-name">{@row.name}</h1>
      <p>
        if @is_standing {
          "A vessel of {@row.sherds.size} sherds, with {percent(@row.rim)} of a rim"
        } else {
          "Reopened. It has no sherds until a lead accepts a cluster under this name."
        }
      </p>
    </hgroup>
    if @is_standing and @me.may.has(:accept) {
      <ReopenButton edition={@record.edition} name={@row.name}/>
    }
  </header>
  if @row.sherds.first() is some(sherd) { <AsItStands record={@record} first_sherd={sherd}/> }
  <section>
    <h2>"History"</h2>
    <ol class="list history">
      for i, entry in @record.history key i { <EntryRow entry={entry}/> }
    </ol>
  </section>
}

view AsItStands(record: VesselRecord, first_sherd: SherdNumber) {
  live row = record.row

  <div class="columns">
    <div class="wide">
      <LargeDrawing figure={figure_from(record.pieces, record.joins)} label={@row.name}>
        "The sherds and joins that were accepted"
      </LargeDrawing>
    </div>
    <div class="stack particulars">
      <RimGauge pieces={record.pieces} rim={@row.rim}/>
      if not @row.places.is_empty() { <p>"Found in {@row.places.join("; ")}"</p> }
      if @row.awaiting_count > 0 {
        <p>"{@row.awaiting_count.with_noun("sherd awaits", "sherds await")} acceptance."</p>
      }
      <p><a href="/clusters/{first_sherd}">"See its cluster and trials"</a></p>
    </div>
  </div>
}

view EntryRow(entry: ShownEntry) {
  <li>
    <div>
      match entry.act {
        :accepted(sherds) => {
          <strong>"Accepted with {sherds.size} sherds"</strong>
          <p class="row sherd-tags">
            for number in sherds { <SherdTag number={number}/> }
          </p>
        }
        :reopened(reason) => {
          <strong>"Reopened"</strong>
          <p>{reason}</p>
        }
      }
      <small>"{entry.lead}, lead · {locale.date_time(entry.at)}"</small>
    </div>
  </li>
}

view ReopenButton(edition: Edition, name: Str) {
  live decision = calls.deciding_on(edition)

  <ReasonButton
    label="Reopen"
    dialog_label="Reopen {name}"
    confirm_label="Reopen it"
    on.confirm={await Server.vessels.reopen(@decision.seen, value.reason)}
  >
    <h2 class="vessel-name">"Reopen {name}"</h2>
    <p>"It will have no sherds and protect nothing. Its rulings and its history stay."</p>
  </ReasonButton>
}
