// What the scenes of several screens do in a tab.
import test_tabs { BrowserTab, css }

// Measuring the button moves the test to Chromium, where a click lands on whatever is there by
// then.
pub fn point_at_button(tab: BrowserTab, button: Str) {
  box = tab.bounding_box(button)
  tab.point_at(button, box.width / 2.0, box.height / 2.0)
}

pub fn click_in_place(tab: BrowserTab) {
  tab.pointer_down()
  tab.pointer_up()
}

// Goes to "Only failed trials", and returns each pair there with its status.
pub fn failed_trials(tab: BrowserTab) -> List<Text> {
  tab.visit("/trials")
  tab.click("Only failed trials")
  (titles, statuses) = (tab.texts(css("tbody .pair-link")), tab.texts(css("tbody .fit-status")))
  List.filled_by(titles.size, i => "{titles[i]} {statuses[i]}").sorted()
}
