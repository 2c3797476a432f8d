// The Trials log, and the marks on a ruling that has been contradicted.
import test_tabs { css }
import server/scenarios { wait }
import ./lab { Lab, busy_lab, lab_with, one_and_two, reports, rules, student_after_a_failure }
import ./main { play }
import ./pairs
import ./sherds
import ./tabs { failed_trials }

with scenarios, test_tabs

test "the log is newest first, and a later doubt doesn't hide who failed and why" {
  play(() => {
    Lab { lead, cora, sam } = lab_with([0, 0, 0])
    tab = sam.open_tab("/trials")
    expect tab.is_visible("Nobody has reported a trial fit yet.")
    _ = cora.send(Server.pairs.report(2, 1, :no_join, "The edge is crumbling"))
    wait(2h)
    reports(sam, :might_join, [(1, 2), (2, 3)])
    wait(1h)
    rules(lead, 2, 3, :joins)
    tab.reload()
    expect tab.texts(css("tbody tr")) == [
      "2 + 3 Joined Lead conservator Lead now",
      "1 + 2 Failed The edge is crumbling cora Conservator 3 hours ago",
    ]
  })
}

test "the failed trials can be listed alone, and searched by either sherd" {
  play(() => {
    tab = busy_lab().sam.open_tab("/trials")
    tab.click("Only failed trials")
    expect tab.texts(css("tbody .pair-link")).sorted() == ["1 + 29", "21 + 30", "6 + 12", "7 + 28"]
    tab.type("Search", "30")
    wait(1s)
    expect tab.texts(css("tbody .pair-link")) == ["21 + 30"]
  })
}

test "a failed trial is found by its pair, typed just as the log shows it" {
  play(() => {
    tab = busy_lab().sam.open_tab("/trials")
    tab.type("Search", "1 + 29")
    wait(1s)
    expect tab.texts(css("tbody .pair-link")) == ["1 + 29"]
  })
}

test "the log finds a pair in either order, however it's written" {
  set_time_limit(2m)
  play(() => {
    tab = student_after_a_failure().open_tab("/trials")
    for (low, high) in [("7", "1234"), ("0007", "1234"), ("000007", "001234"), ("7", "1,234")] {
      for between in [" + ", "+", " "] {
        for typed in ["{low}{between}{high}", "{high}{between}{low}"] {
          tab.type("Search", typed)
          wait(1s)
          expect (typed, tab.texts(css("tbody .pair-link")).join(", ")) == (typed, "7 + 1234")
        }
      }
    }
  })
}

test "the log finds a pair whose two numbers are written in different ways" {
  address = each("/trials", "/trials?filter=only:failed")
  set_time_limit(2m)
  play(() => {
    Lab { lead, cora, sam } = lab_with([])
    _ = lead.send(Server.sherds.register_list("7,0\n12,0\n1234,0\n5678,0"))
    reports(cora, :no_join, [(7, 12), (1234, 5678)])
    tab = sam.open_tab(address)
    searches: [(Str, List<Str>)] = [
      ("7 + 12", ["007+12", "12+007", "000012+7", "07+0012", "007 + 12", "007\u{a0}+\u{a0}12"]),
      ("1234 + 5678", ["001234+5678", "5,678+01234", "001234+5,678"]),
      ("", ["7+13"]),
    ]
    for (found, ways) in searches {
      for typed in ways {
        tab.type("Search", typed)
        wait(1s)
        expect (typed, tab.texts(css("tbody .pair-link")).join(", ")) == (typed, found)
      }
    }
  })
}

// The lead has ruled that 1 and 2 join, and Sam has then tried them without success.
fn lab_with_a_contradicted_join() -> Lab {
  lab = lab_with([10, 10])
  reports(lab.cora, :joins, [(1, 2)])
  rules(lab.lead, 1, 2, :joins)
  _ = lab.sam.send(Server.pairs.report(1, 2, :no_join, "edge flaked"))
  lab
}

// Each screen that lists 1 + 2, and where it says that they're joined.
const screens = [
  ("/trials", "tbody tr:has(.fit-status.is-joined)"),
  ("/sherds/1", ".trials.is-joined"),
  ("/sherds/2", ".trials.is-joined"),
  ("/clusters/1", ".trials.is-joined"),
]

test "a failed trial after a ruling puts the join in question, and the ruling stands" {
  play(() => {
    tab = lab_with_a_contradicted_join().cora.open_tab("/")
    expect tab.texts(css(".caption")) == ["Cluster 1 2 sherds 20%"]
    for (address, joined) in screens {
      tab.visit(address)
      expect tab.texts(css("{joined} .pair-link")) == ["1 + 2"]
      expect tab.texts(css("{joined} .question"))
        == ["In question sam, student, has since reported “Doesn't join”: edge flaked"]
    }

    expect tab.texts(css(".joins")) == ["1 + 2 In question"]
    expect failed_trials(tab) == ["1 + 2 Joined"]
    tab.type("Search", "sam flaked")
    wait(1s)
    expect tab.texts(css("tbody .pair-link")) == ["1 + 2"]
  })
}

test "a new ruling clears the mark but leaves the failure listed, and a withdrawal clears both" {
  is_withdrawn = each(false, true)
  play(() => {
    Lab { lead, cora, sam } = lab_with_a_contradicted_join()
    if is_withdrawn {
      sam.send(Server.pairs.withdraw(one_and_two, 1))
    } else {
      rules(lead, 1, 2, :joins)
    }

    tab = cora.open_tab("/")
    for (address, _) in screens {
      tab.visit(address)
      expect tab.has_text(css("main"), "1 + 2") and not tab.has_text(css("main"), "n question")
    }

    expect failed_trials(tab).join(", ") == if is_withdrawn { "" } else { "1 + 2 Joined" }
    expect not tab.is_visible("Nobody has reported a trial fit yet.")
  })
}

test "the failed trials are listed with their true statuses, and only one is in question" {
  play(() => {
    Lab { lead, cora, sam } = lab_with(List.filled(8, 0))
    reports(sam, :no_join, [(1, 2), (3, 4)])
    reports(cora, :joins, [(3, 4), (5, 6), (7, 8)])
    rules(lead, 5, 6, :no_join)
    reports(sam, :joins, [(5, 6)])
    tab = cora.open_tab("/trials")
    expect tab.texts(css("tbody tr:has(.question) .pair-link")) == ["5 + 6"]
    expect tab.texts(css(".question")) == ["In question sam, student, has since reported “Joins”"]
    expect failed_trials(tab) == ["1 + 2 Failed", "3 + 4 Disputed", "5 + 6 Failed"]
    tab.click("Reset")
    expect tab.count(css("tbody tr")) == 4
  })
}
