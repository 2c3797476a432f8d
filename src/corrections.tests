// A correction changes only what the lead changed, even in a text of several lines.
import test_tabs { BrowserTab, css }
import server/scenarios { TestClient }
import ./account { signed_in }
import ./main { play }
import ./sherds

with scenarios, test_tabs

fn saved_texts(lead: TestClient) -> List<Text> {
  sherd = lead.send(Server.sherds.one(1)).sherd
  [sherd.context, sherd.tray, sherd.description]
}

// Adds to what the field shows, as a person would.
fn add_and_save(tab: BrowserTab, label: Str, more: Str) {
  tab.click("Correct")
  tab.type(label, tab.value(label) + more)
  tab.click("Save")
}

test "a correction keeps the words of two lines apart" {
  play(() => {
    lead = signed_in("admin")
    _ = lead.send(
      Server.sherds.register_list("1\t10\t\"Pit 4\nlayer 2\"\t\t\"Red slip\nburnished\"")
    )
    tab = lead.open_tab("/sherds/1")
    tab.click("Correct")
    tab.type("Rim (%)", "12")
    tab.click("Save")
    expect lead.send(Server.sherds.one(1)).sherd.rim == 12
    expect saved_texts(lead) == ["Pit 4\nlayer 2", "", "Red slip\nburnished"]

    add_and_save(tab, "Description", ".")
    expect tab.texts(css(".description")) == ["Red slip burnished."]
    expect saved_texts(lead) == ["Pit 4\nlayer 2", "", "Red slip\nburnished."]

    add_and_save(tab, "Found in", "b")
    expect saved_texts(lead) == ["Pit 4\nlayer 2b", "", "Red slip\nburnished."]
  })
}
