// These tests break each rule on purpose. The mutations never do, so nothing else would notice if
// a rule were weakened or removed.
import ../share/sherd { Rim }

fn sherd_with(rim: Rim) -> Sherd {
  Sherd { details: Details { rim }, registered_at: Moment.epoch() }
}

fn sample_state() -> State {
  var sample = State {}
  for number in 1..=4 { sample.sherds.insert(number, sherd_with(10)) }
  sample
}

// Returns the name of the rule that this edit of the sample breaks, or "" if it breaks none.
fn broken_rule(user_id: Str, role: Role, make_edit: fn(edit State)) -> Text {
  before = sample_state()
  var after = copy before, tx = saved_state.fake_tx(user_id, Moment.epoch(), role.rank())
  make_edit(edit after)
  saved_state.run_rules(before, after, edit tx)
  if tx.broken_rule is some(broken) { "{broken.text()}" } else { "" }
}

test "only a lead can set someone else's name" {
  expect broken_rule("ann", :waiting, db => db.names.put("ann", "Ann")) == ""
  expect broken_rule("lea", :lead, db => db.names.put("ann", "Ann")) == ""
  expect broken_rule("bo", :conservator, db => db.names.put("ann", "Ann"))
    == "only a lead can set someone else's name"
}

test "only a lead can change the register" {
  role = each(Role.waiting, Role.student, Role.conservator, Role.lead)
  expected = if role is :lead { "" } else { "only a lead can change the register" }
  expect broken_rule("ann", role, db => db.sherds.put(each(4, 5), sherd_with(0))) == expected
  expect broken_rule("ann", role, db => db.sherds.remove(4)) == expected
}
