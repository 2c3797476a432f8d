// What the rules on vessels and their history test.
part of state

fn only_lead_changes_vessels(before: State, after: State, tx: Tx) -> Bool {
  after.vessels.all_changes(before.vessels, (_, _, _) => is_by_lead(tx))
    and after.history.all_changes(before.history, (_, _, _) => is_by_lead(tx))
}

fn vessels_stay(before: State, after: State) -> Bool {
  after.vessels.all_changes(before.vessels, (_, was, now) => was is none or now?.name == was?.name)
}

fn vessels_are_recorded(before: State, after: State) -> Bool {
  after.vessels.all_changes(before.vessels, (id, _, now) => {
    now is some(it)
      and not before.history.has((id, it.revision))
      and after.history.get((id, it.revision))?.act.sherds_after() == it.sherds
  })
}

fn history_stays(before: State, after: State, tx: Tx) -> Bool {
  after.history.all_changes(before.history, (_, was, now) => {
    was is none and now is some(it) and it.lead_id == tx.user_id and it.at == tx.now
  })
}

fn is_ruled_to_join(row: Evidence?) -> Bool { row?.ruling_in_force()?.verdict == :joins }
