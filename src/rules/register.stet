// What the rule on the register tests.
part of state

fn only_lead_registers(before: State, after: State, tx: Tx) -> Bool {
  after.sherds.all_changes(before.sherds, (_, _, _) => is_by_lead(tx))
}
