// However someone writes a sherd's number, they aren't left to think that a failed pair is untried.
import test_tabs { css, wait }
import server/scenarios { TestClient }
import ./lab { Lab, lab_with, reports }
import ./main { play }
import ./pairs
import ./sherds

with scenarios, test_tabs

// 7 has failed with 1234. The other two are there to be found by mistake.
fn student_after_a_failure() -> TestClient {
  Lab { lead, cora, sam } = lab_with([])
  _ = lead.send(Server.sherds.register_list("7,0\n1234,0\n5,0\n60,0"))
  reports(cora, :no_join, [(7, 1234), (5, 60), (5, 7)])
  sam
}

test "the report form saves a report only on a pair that it has warned of" {
  set_time_limit(2m)
  (typed, must_be_read) = each(
    (" 1234 ", true),
    ("001234", true),
    ("1,234", true),
    ("１２３４", true),
    ("١٢٣٤", true),
    ("+1234", false),
    ("1 234", false),
    ("1.234", false),
    ("12,34", false),
    ("1234.0", false),
  )
  play(() => {
    sam = student_after_a_failure()
    tab = sam.open_tab("/report?first=7")
    tab.type("Second sherd", typed)
    tab.press("escape")
    is_warned = tab.has_text(css(".known"), "Don't test their edges again.")
    is_described = tab.count(css(".sherd-card")) == 2
    tab.click("Might join")
    tab.click("Save report")
    is_saved = sam.send(Server.pairs.history(7, 1234)).reports.size == 2
    expect is_saved == is_warned and is_described == is_warned
    expect is_saved or not must_be_read
  })
}

test "the log finds a pair in either order, however it's written" {
  set_time_limit(2m)
  play(() => {
    tab = student_after_a_failure().open_tab("/trials")
    for (low, high) in [("7", "1234"), ("0007", "1234"), ("000007", "001234"), ("7", "1,234")] {
      for between in [" + ", "+", " "] {
        for typed in ["{low}{between}{high}", "{high}{between}{low}"] {
          tab.type("Search", typed)
          wait(1s)
          expect (typed, tab.texts(css("tbody .pair-link")).join(", ")) == (typed, "7 + 1234")
        }
      }
    }
  })
}

test "the register finds a sherd however its number is written" {
  (typed, number) = each(("007", "7"), ("001234", "1234"), ("1,234", "1234"))
  play(() => {
    tab = student_after_a_failure().open_tab("/sherds")
    tab.type("Search", typed)
    wait(1s)
    expect tab.texts(css("tbody .sherd-tag")) == [number]
  })
}

test "the log finds a pair whose two numbers are written in different ways" {
  address = each("/trials", "/trials?filter=only:failed")
  set_time_limit(2m)
  play(() => {
    Lab { lead, cora, sam } = lab_with([])
    _ = lead.send(Server.sherds.register_list("7,0\n12,0\n1234,0\n5678,0"))
    reports(cora, :no_join, [(7, 12), (1234, 5678)])
    tab = sam.open_tab(address)
    searches: [(Str, List<Str>)] = [
      ("7 + 12", ["007+12", "12+007", "000012+7", "07+0012", "007 + 12", "007\u{a0}+\u{a0}12"]),
      ("1234 + 5678", ["001234+5678", "5,678+01234", "001234+5,678"]),
      ("", ["7+13"]),
    ]
    for (found, ways) in searches {
      for typed in ways {
        tab.type("Search", typed)
        wait(1s)
        expect (typed, tab.texts(css("tbody .pair-link")).join(", ")) == (typed, found)
      }
    }
  })
}
