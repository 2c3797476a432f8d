// Correcting a sherd, which changes only what the lead changed.
import calls { Edit, Seen }
import test_tabs { BrowserTab, css, wait }
import server/scenarios { TestClient }
import ../share/sherd { Details }
import ./account { signed_in }
import ./lab { busy_lab, lab_with }
import ./main { play }
import ./sherds

with scenarios, test_tabs

fn saved_texts(lead: TestClient) -> List<Text> {
  sherd = lead.send(Server.sherds.one(1)).sherd
  [sherd.context, sherd.tray, sherd.description]
}

// Adds to what the field shows, as a person would.
fn add_and_save(tab: BrowserTab, label: Str, more: Str) {
  tab.click("Correct")
  tab.type(label, tab.value(label) + more)
  tab.click("Save")
}

test "correcting a rim clears its cluster's flag" {
  play(() => {
    tab = busy_lab().lead.open_tab("/sherds/17")
    expect not tab.is_visible("Remove")
    tab.click("Correct")
    tab.type("Rim (%)", "4.5")
    tab.click("Save")
    expect tab.texts(css(".caption")) == ["Cluster 14 6 sherds 74.5%"]
  })
}

test "a correction or a removal from a screen that's out of date is refused" {
  play(() => {
    lead = lab_with([10]).lead
    seen = lead.send(Server.sherds.one(1)).sherd
    _ = lead.send(Server.sherds.correct(1, Edit.of(Details { rim: 10 }, Details { rim: 20 })))
    late = Server.sherds.correct(1, Edit.of(Details { rim: 10 }, Details { rim: 30 }))
    expect lead.send(late) fails e and e.code == "changed_elsewhere"
    expect lead.send(Server.sherds.remove(Seen.of(seen))) fails e and e.code == "changed_elsewhere"
  })
}

test "a correction keeps the words of two lines apart" {
  play(() => {
    lead = signed_in("admin")
    _ = lead.send(
      Server.sherds.register_list("1\t10\t\"Pit 4\nlayer 2\"\t\t\"Red slip\nburnished\"")
    )
    tab = lead.open_tab("/sherds/1")
    tab.click("Correct")
    tab.type("Rim (%)", "12")
    tab.click("Save")
    expect lead.send(Server.sherds.one(1)).sherd.rim == 12
    expect saved_texts(lead) == ["Pit 4\nlayer 2", "", "Red slip\nburnished"]

    add_and_save(tab, "Description", ".")
    expect tab.texts(css(".description")) == ["Red slip burnished."]
    expect saved_texts(lead) == ["Pit 4\nlayer 2", "", "Red slip\nburnished."]

    add_and_save(tab, "Found in", "b")
    expect saved_texts(lead) == ["Pit 4\nlayer 2b", "", "Red slip\nburnished."]
  })
}

const labels = ["Found in", "Kept in", "Description"]

test "whatever is between a text's words, a key pressed in one field changes nothing else" {
  between = each("\n", "\r\n", "\r", "\n\n", "\u{b}", "\u{2028}", "\t", "  ", "\u{a0}")
  set_time_limit(5m)
  play(() => {
    lead = signed_in("admin")
    var texts = labels.map(label => Text("{between}{label}{between}more{between}end"))
    details = Details { rim: 10, context: texts[0], tray: texts[1], description: texts[2] }
    _ = lead.send(Server.sherds.register(1, details))
    tab = lead.open_tab("/sherds/1")
    for i, label in labels {
      tab.click("Correct")
      tab.press_in(label, "ctrl+end")
      tab.press("s")
      tab.press("enter")
      wait(1s)

      // A browser has just one way to write a line break.
      texts[i] = texts[i].replace("\r\n", "\n").replace("\r", "\n") + "s"
      expect saved_texts(lead) == texts
    }
  })
}

test "Shift+Enter starts a new line, and saves nothing" {
  play(() => {
    lead = signed_in("admin")
    _ = lead.send(Server.sherds.register(1, Details { rim: 10, tray: "A" }))
    tab = lead.open_tab("/sherds/1")
    tab.click("Correct")
    tab.press_in("Kept in", "ctrl+end")
    for key in ["shift+enter", "b"] { tab.press(key) }
    expect saved_texts(lead) == ["", "A", ""]
    tab.click("Save")
    expect saved_texts(lead) == ["", "A\nb", ""]
  })
}
