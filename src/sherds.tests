// Registering, finding and removing sherds.
import csv
import test_tabs { css, wait }
import server/scenarios { anonymous, kill, start }
import ./account { joined, signed_in }
import ./lab { Lab, busy_lab, lab_with, reports, second_lead, student_after_a_failure }
import ./main { play }

with scenarios

test "the lead registers a run of sherds from one bag" with test_tabs {
  play(() => {
    tab = signed_in("admin").open_tab("/sherds")
    expect tab.is_visible("No sherds have been registered yet.")
    tab.click("Register sherds")
    tab.type("Sherd number", "9")
    tab.type("Rim (%)", "12.5")
    tab.type("Found in", "Pit 4")
    tab.type("Description", "Red slip")
    tab.click("Register")
    expect tab.is_visible("Sherd 9 is registered.") and tab.value("Sherd number") == "10"
    tab.type("Rim (%)", "0")
    tab.click("Register")
    tab.click("See the register")
    expect tab.texts(css("tbody tr")) == ["9 12.5% Red slip Pit 4 Loose", "10 Pit 4 Loose"]
  })
}

test "a sherd keeps the number that its form showed, while another lead registers" with test_tabs {
  play(() => {
    (lead, other) = (lab_with([0]).lead, second_lead())
    tab = lead.open_tab("/register")
    tab.type("Rim (%)", "12.5")
    _ = other.send(Server.sherds.register(500, Details { rim: 0 }))
    wait(20s)
    tab.click("Register")
    expect tab.is_visible("Sherd 2 is registered.")
  })
}

test "whatever another lead does, and whenever, only the number shown is saved" with test_tabs {
  (change, has_typed) = (each("higher", "same", "list", "removal"), each(true, false))
  play(() => {
    (lead, other) = (lab_with([0, 0]).lead, second_lead())
    tab = lead.open_tab("/register")
    expect tab.value("Sherd number") == "3"
    if has_typed { tab.type("Rim (%)", "12.5") }
    match change {
      "higher" => _ = other.send(Server.sherds.register(500, Details { rim: 0 }))
      "same" => _ = other.send(Server.sherds.register(3, Details { rim: 0 }))
      "list" => _ = other.send(Server.sherds.register_list("4,0\n5,0"))
      else => other.send(Server.sherds.remove(Seen.of(other.send(Server.sherds.one(2)).sherd)))
    }

    wait(20s)
    if not has_typed { tab.type("Rim (%)", "12.5") }
    tab.click("Register")
    saved = lead.send(Server.sherds.list()).filter(it => it.sherd.rim == 12.5)
    if change == "same" {
      expect saved.is_empty() and tab.is_visible("Sherd 3 is already registered.")
    } else {
      expect saved.map(it => it.sherd.number) == [3]
    }
  })
}

test "a pasted list is registered whole, or not at all" with test_tabs {
  play(() => {
    lead = lab_with([10]).lead
    tab = lead.open_tab("/register")
    tab.type("One sherd to a row", "2, 5\n1, 0")
    tab.click("Register them all")
    expect tab.is_visible("Sherd 1 is already registered. Nothing was registered.")
    expect lead.send(Server.sherds.list()).size == 1
    tab.type("One sherd to a row", "2, 5\n30, 0")
    tab.click("Register them all")
    expect tab.is_visible("Registered 2 sherds.") and tab.value("Sherd number") == "31"
  })
}

test "a typed list may quote its commas, and one with ditto marks registers nothing"
    with test_tabs {
  play(() => {
    lead = signed_in("admin")
    tab = lead.open_tab("/register")
    tab.type("One sherd to a row", `17, 5, "Pit 4, north" , Tray A, "red, burnished"`)
    tab.click("Register them all")
    for second_row in [`19, 5, ", ", grey`, `19, 5, ", Tray B, "`] {
      tab.type("One sherd to a row", "18, 5, Pit 4, Tray A\n{second_row}")
      tab.click("Register them all")
      expect tab.has_text(css("main"), "Row 2: a quotation mark")
    }

    expect lead.send(Server.sherds.list()).map(it => it.sherd) == [
      SherdRow {
        number: 17,
        rim: 5,
        context: "Pit 4, north",
        tray: "Tray A",
        description: "red, burnished",
      },
    ]
  })
}

test "the register downloads with each sherd's cluster, and nothing that would run" with test_tabs {
  play(() => {
    Lab { lead, sam, .. } = lab_with([60, 40.5])
    _ = lead.send(Server.sherds.register(3, Details { rim: 0, tray: "A", description: "=1+1" }))
    reports(sam, :joins, [(1, 2)])
    tab = sam.open_tab("/sherds")
    tab.click("Download")
    expect csv.rows(tab.downloads()[0].text(), ',')[1..].map(row => row.join("|"))
      == ["1|60.0||||1|yes|", "2|40.5||||1|yes|", "3|0.0||A|'=1+1|3|no|"]
  })
}

test "a rim has to be from 0 to 100" with test_tabs {
  play(() => {
    tab = signed_in("admin").open_tab("/register")
    tab.type("Rim (%)", each("100.1", "-1"))
    tab.click("Register")
    expect tab.is_visible("Enter a percentage from 0 to 100.")
  })
}

test "the register gives each sherd's cluster" with test_tabs {
  play(() => {
    tab = busy_lab().sam.open_tab("/sherds")
    rows = tab.texts(css("tbody tr"))
    expect [2, 12, 16, 24].map(i => rows[i])
      == ["3 25% Cluster 1", "13 Cluster 10", "17 45% Flagged Cluster 14", "25 Loose"]
    expect not tab.is_visible("Register sherds")
  })
}

test "the register finds a sherd however its number is written" with test_tabs {
  (typed, number) = each(("007", "7"), ("001234", "1234"), ("1,234", "1234"))
  play(() => {
    tab = student_after_a_failure().open_tab("/sherds")
    tab.type("Search", typed)
    wait(1s)
    expect tab.texts(css("tbody .sherd-tag")) == [number]
  })
}

test "a sherd's screen lists everything that it's been tried with" with test_tabs {
  play(() => {
    tab = busy_lab().sam.open_tab("/sherds/1")
    expect tab.texts(css(".trials h2, .trials .pair-link"))
      == ["Don't try again", "1 + 29", "Joins", "1 + 2", "1 + 4", "Might join", "1 + 20"]
    expect not tab.is_visible("Correct")
    tab.visit("/sherds/28")
    expect tab.texts(css(".trials h2, .trials .pair-link")) == ["In dispute", "7 + 28"]
    expect tab.texts(css(".caption")) == ["Cluster 28 1 sherd 0%"]
  })
}

test "the lead removes a sherd, unless it has been in a trial" with test_tabs {
  play(() => {
    Lab { lead, sam, .. } = lab_with([0, 0, 0])
    seen = lead.send(Server.sherds.one(2)).sherd
    reports(sam, :no_join, [(1, 2)])
    expect lead.send(Server.sherds.remove(Seen.of(seen))) fails e
      and e.message == "Sherd 2 has been in a trial, so it has to stay in the register."
    tab = lead.open_tab("/sherds/3")
    tab.click("Remove")
    tab.click("Remove it")
    expect tab.address() == "/sherds" and tab.texts(css("tbody tr")) == ["1 Loose", "2 Loose"]
  })
}

test "a number is registered only once" {
  play(() => {
    lead = signed_in("admin")
    _ = lead.send(Server.sherds.register(7, Details { rim: 10 }))
    expect lead.send(Server.sherds.register(7, Details { rim: 20 })) fails e
      and e.message == "Sherd 7 is already registered."
    kill()
    start([])
    expect lead.send(Server.sherds.list()).map(row => row.sherd.rim) == [10]
  })
}

test "only the lead registers, corrects or removes a sherd" {
  play(() => {
    Lab { cora, sam, .. } = lab_with([10])
    member = each(cora, sam)
    refusal = "Only a lead conservator can register, correct or remove a sherd."
    (details, seen) = (Details { rim: 10 }, Seen.of(member.send(Server.sherds.one(1)).sherd))
    change = Edit.of(details, Details { rim: 20 })
    expect member.send(Server.sherds.register(7, details)) fails e and e.message == refusal
    expect member.send(Server.sherds.register_list("7,10")) fails e and e.message == refusal
    expect member.send(Server.sherds.correct(1, change)) fails e and e.message == refusal
    expect member.send(Server.sherds.remove(seen)) fails e and e.message == refusal
  })
}

test "a visitor and someone who hasn't been let in can't read the register" {
  play(() => {
    expect anonymous().send(Server.sherds.list()) fails e and e.kind is :signed_out
    expect joined("mal").send(Server.sherds.list()) fails e and e.kind is :forbidden
  })
}
