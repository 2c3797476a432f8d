// What the rules on names test.
part of state

fn only_lead_names_others(before: State, after: State, tx: Tx) -> Bool {
  after.names.all_changes(before.names, (member_id, _, _) => member_id == tx.user_id)
    or is_by_lead(tx)
}

fn new_names_differ(before: State, after: State) -> Bool {
  after.names.all_new_values(
    before.names,
    name => likeness_of(name),
    likeness => after.names.count_by(it => it.likeness, likeness) <= 1,
  )
}
