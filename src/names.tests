// Nobody can make their reports pass for someone else's by taking that person's name.
import calls { Edit }
import tasks
import test_tabs { css, open_tab }
import server/scenarios { TestClient, checkpoint, start }
import ./account { join_by_form, joined, signed_in }
import ./lab { Lab, lab_with, reports }
import ./main { play }
import ./people
import ./trials

with scenarios

const taken = "Someone else has that name, or one just like it. Add a surname or an initial."

fn name_of(member: TestClient) -> Text { member.send(Server.account.me()).name }

fn renames(member: TestClient, name: Str) {
  _ = member.send(Server.account.rename(Edit.of(name_of(member), name)))
}

test "a student can't take a conservator's name, however it's spelled" {
  play(() => {
    sam = lab_with([0, 0]).sam
    reports(sam, :joins, [(1, 2)])
    for name in ["cora", " C0RA", "\u{441}\u{43e}r\u{430}"] {
      expect renames(sam, name) fails e and e.message == taken
    }

    expect renames(sam, "\u{202e}aroc") fails e
      and e.message == "Type the name again, without hidden characters."
    expect sam.send(Server.trials.list()).map(it => it.who) == ["sam"]
  })
}

test "someone can respell their own name, and a name that's given up is free" {
  play(() => {
    Lab { cora, sam, .. } = lab_with([0, 0, 0])
    reports(cora, :joins, [(1, 2)])
    reports(sam, :joins, [(2, 3)])
    renames(cora, "Cora")
    renames(cora, "Dr Okafor")
    renames(sam, "Cora")
    expect sam.send(Server.trials.list()).map(it => it.who) == ["Dr Okafor", "Cora"]
  })
}

test "of two who ask for one name at once, just one gets it" {
  play(() => {
    Lab { cora, sam, .. } = lab_with([])
    replies = simulate(only: [], () => tasks.map_index(2, i => {
      (member, name) = if i == 0 { (copy cora, "cora") } else { (copy sam, "sam") }
      member.post_call(Server.account.rename(Edit.of(name, "Kim")))
    }))

    outcome = (replies[0].status(), name_of(cora), replies[1].status(), name_of(sam))
    expect outcome == (200, "Kim", 400, "sam") or outcome == (400, "cora", 200, "Kim")
  })
}

test "someone who signs up with a name that's taken is told, and picks another" with test_tabs {
  play(() => {
    renames(lab_with([]).cora, "Bo")
    tab = open_tab("/")
    join_by_form(tab, "bo")
    expect tab.is_visible(taken)
    tab.type("Name", "Bo Lind")
    tab.click("Join")
    expect name_of(signed_in("bo")) == "Bo Lind"
  })
}

test "an invitation holds its name until it's deleted, and can be sent again" {
  play(() => {
    lead = signed_in("admin")
    for _ in 0..2 {
      lead.send(Server.people.invite("Ann", "ann@example.com", :student))
    }

    second = Server.people.invite("ann", "amy@example.com", :student)
    expect lead.send(second) fails e and e.message == taken
    invited = lead.send(Server.people.list()).filter(it => it.is_invited)
    expect invited.map(it => it.email) == ["ann@example.com"]
    lead.send(Server.people.withdraw(invited[0].id))
    expect lead.send(second) succeeds
  })
}

test "a lead who's added to recover the server gets a name of their own" {
  play(() => {
    renames(joined("mal"), "Lead conservator 2")
    start(["ADMIN_EMAIL=second@example.com"])
    expect name_of(signed_in("second")) == "Lead conservator 3"
  })
}
