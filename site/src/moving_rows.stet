// A change to a list can put another row's button under the pointer. So the next press is stopped
// once, on whichever row it lands. A row goes by the name that the lead knows it by.
import calls
import router

// These aren't a screen's own vars, since changing one of those keeps what was typed there from
// coming back after Back.
var has_unread_change = false
var still_at: Text? = none  // the row that was last pressed, until the pointer goes to another

// After Back, a screen is drawn as it was left, and starts over if its list has changed since. So
// it has to remember what it drew.
pub fn has_come_back() -> Bool { router.arrival is :back_forward }

pub fn notice_change() { @has_unread_change = true }

pub fn forget_changes() { @has_unread_change = false }

pub fn point_at(row: Str) {
  if @still_at != row { @still_at = none }
}

// Call this before a press saves anything.
pub fn check_press(row: Str) {
  if @has_unread_change or wait_out_double_click.running {
    forget_changes()
    wait_out_double_click()
    fail calls.invalid(
      "This list has changed since you read it, so nothing was saved. You pressed a button for {row}. Press it again if that's the one that you mean."
    )
  }

  @still_at = row
}

action wait_out_double_click() {
  skip if running

  await sleep(500ms)
}

// The answer to a press tells the lead what became of its row. That's no reason to stop them,
// unless another row has changed too, or they've aimed at one while they waited.
pub fn take_answer(row: Str, have_others_changed: Bool) {
  @has_unread_change = have_others_changed or @still_at != row
}
