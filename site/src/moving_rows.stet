// A change to a list can put another row's button under the pointer. So the next press is stopped
// once, on whichever row it lands. This file alone decides when:
// - A press is stopped if the list has changed since the lead opened it, or was last stopped. So is
//   one that comes within half a second of a stop, as the second half of a double click does.
// - Back doesn't open a list afresh. It draws it as it was left, so an update then is a change.
// - A first dispute in an empty list isn't a change, since there was no button to aim at.
// - Nor is the answer to the lead's own press, unless another row has changed too, or they've
//   pointed at one while they waited. Nor is whatever comes with a row that they've added.
import calls
import router
import ../../src/pairs { Docket, History }
import ../../src/people { Person }

// Each list that's guarded, with all that it shows, since a row that grows moves those below it.
pub type Listing = disputes(List<History>) | people(List<Person>)

// What a row's buttons act on. A ruling can change the clusters that the other disputes show, but
// not their dockets.
pub type Row = dispute(Docket) | person(Person)

fn Listing.rows(self) -> List<Row> {
  match self {
    :disputes(cases) => cases.map(it => Row.dispute(it.docket))
    :people(everyone) => everyone.map(it => Row.person(it))
  }
}

fn Listing.rows_besides(self, row: Row) -> List<Row> { @rows().filter(it => it.id() != row.id()) }

fn Row.id(self) -> Text {
  match self {
    :dispute(docket) => docket.pair.title()
    :person(person) => person.id
  }
}

// What the lead knows it by.
fn Row.name(self) -> Text {
  match self {
    :dispute(docket) => docket.pair.title()
    :person(person) => person.email
  }
}

// These aren't the helper's own vars. A screen starts over after Back, and changing one of its vars
// would keep what was typed there from coming back.
var last_disputes: List<History> = []
var last_people: List<Person> = []
var has_unread_change = false
var still_at: Text? = none  // the row that was last pressed, until the pointer goes to another

// A screen makes one of these for its list. It sends each row's presses through `press`, and its
// pointer moves to `point_at`.
pub helper guard(listing: fn() -> Listing) {
  live shown = listing()

  task open {
    if router.arrival is not :back_forward { take_as_read() }
  }

  task notice_changes {
    restart on @shown

    if has_changed(@shown) { @has_unread_change = true }
    remember(@shown)
  }

  // Runs `save`, unless the press has to be stopped.
  pub fn press(row: Row, save: fn() fails calls.CallError) {
    if @has_unread_change or wait_out_double_click.running { stop_press(row) }
    @still_at = row.id()
    others = @shown.rows_besides(row)
    await save() catch e {
      // The server has told them that this row changed, so that needn't stop them again.
      is_listed = @shown.rows().any(it => it.id() == row.id())
      if e.code == "changed_elsewhere" and is_listed { take_answer(row, others) }
      fail e
    }

    take_answer(row, others)
  }

  pub fn point_at(row: Row) {
    if @still_at != row.id() { @still_at = none }
  }

  // Call this once the lead has added a row.
  pub fn take_as_read() {
    @has_unread_change = false
    remember(@shown)
  }

  fn take_answer(row: Row, others: [Row]) {
    @has_unread_change = @shown.rows_besides(row) != others or @still_at != row.id()
    remember(@shown)
  }
}

fn has_changed(listing: Listing) -> Bool {
  match listing {
    :disputes(cases) => not @last_disputes.is_empty() and @last_disputes != cases
    :people(everyone) => @last_people != everyone
  }
}

fn remember(listing: Listing) {
  match listing {
    :disputes(cases) => @last_disputes = cases
    :people(everyone) => @last_people = everyone
  }
}

fn stop_press(row: Row) {
  @has_unread_change = false
  wait_out_double_click()
  fail calls.invalid(
    "This list has changed since you read it, so nothing was saved. You pressed a button for {row.name()}. Press it again if that's the one that you mean."
  )
}

action wait_out_double_click() {
  skip if running

  await sleep(500ms)
}
