import test_tabs { css }
import server/scenarios { wait }
import ./lab { Lab, busy_lab, lab_with, reports, rules }
import ./main { play }
import ./pairs

with scenarios, test_tabs

test "the log is newest first, and a later doubt doesn't hide who failed and why" {
  play(() => {
    Lab { lead, cora, sam } = lab_with([0, 0, 0])
    tab = sam.open_tab("/trials")
    expect tab.is_visible("Nobody has reported a trial fit yet.")
    _ = cora.send(Server.pairs.report(2, 1, :no_join, "The edge is crumbling"))
    wait(2h)
    reports(sam, :might_join, [(1, 2), (2, 3)])
    wait(1h)
    rules(lead, 2, 3, :joins)
    tab.reload()
    expect tab.texts(css("tbody tr")) == [
      "2 + 3 Joined Lead conservator Lead now",
      "1 + 2 Failed The edge is crumbling cora Conservator 3 hours ago",
    ]
  })
}

test "the failed trials can be listed alone, and searched by either sherd" {
  play(() => {
    tab = busy_lab().sam.open_tab("/trials")
    tab.click("Only failed trials")
    expect tab.texts(css("tbody .pair-link")).sorted() == ["1 + 29", "21 + 30", "6 + 12"]
    tab.type("Search", "30")
    wait(1s)
    expect tab.texts(css("tbody .pair-link")) == ["21 + 30"]
  })
}

test "a failed trial is found by its pair, typed just as the log shows it" {
  play(() => {
    tab = busy_lab().sam.open_tab("/trials")
    tab.type("Search", "1 + 29")
    wait(1s)
    expect tab.texts(css("tbody .pair-link")) == ["1 + 29"]
  })
}
