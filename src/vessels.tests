// Accepting and reopening vessels, through the server's exports.
import server/scenarios { TestClient, anonymous, kill, start }
import ./account { joined }
import ./clusters
import ./lab {
  Lab, accepts, corrects, lab_with, lab_with_jar, proposal_for, reopens, reports, rules, status_of,
}
import ./main { play }
import ./pairs

with scenarios

fn standing(member: TestClient) -> List<Text> {
  member.send(Server.vessels.list()).standing
    .map(it => "{it.name}: {it.sherds.map(number => "{number}").join(" ")}, {it.rim}")
}

fn ruling_counts(member: TestClient, numbers: [(Int, Int)]) -> List<Int> {
  numbers.map(
    ((first, second)) => Int(member.send(Server.pairs.history(first, second)).rulings.size)
  )
}

test "a vessel has its cluster's sherds, and each of its joins gets the lead's ruling" {
  play(() => {
    sam = lab_with_jar().sam
    expect standing(sam) == ["Jar A: 11 12 13, 50.0"]
    expect sam.send(Server.vessels.list()).standing[0].places == ["Ditch 2", "Pit 4"]
    for first in [11, 12] {
      expect sam.send(Server.pairs.history(first, first + 1)).rulings
          .map(it => (it.lead, it.verdict, it.reason))
        == [("Lead conservator", :joins, "Accepted as part of Jar A")]
    }
  })
}

expect different_places(["Pit 10", "", "pit 4", "Pit 4", "Ditch"]) == ["Ditch", "pit 4", "Pit 10"]

test "vessels are in order of name" {
  play(() => {
    Lab { lead, sam, .. } = lab_with([0, 0, 0, 0, 0, 0])
    reports(sam, :joins, [(1, 2), (3, 4), (5, 6)])
    for (sherd, name) in [(1, "Jar 10"), (3, " Jar 2 "), (5, "bowl")] { accepts(lead, sherd, name) }
    expect standing(sam) == ["bowl: 5 6, 0.0", "Jar 2: 3 4, 0.0", "Jar 10: 1 2, 0.0"]
  })
}

const nine_joins = [(1, 2), (3, 4), (4, 5), (6, 7)]

// Nine sherds with no rim, of which 1 and 2 are Jar A.
fn lab_of_nine() -> Lab {
  lab = lab_with(List.filled(9, 0))
  reports(lab.cora, :joins, nine_joins + [(3, 5), (7, 9)])
  reports(lab.sam, :no_join, [(3, 5), (7, 9)])
  accepts(lab.lead, 1, "Jar A")
  lab
}

test "an acceptance that's refused gives the reason, and saves no vessel and no ruling" {
  play(() => {
    Lab { lead, cora, sam } = lab_of_nine()
    expect accepts(lead, 3, "Bowl B") fails e
      and e.message == "3 + 5 is disputed. Rule on it first."
    expect accepts(lead, 8, "Bowl B") fails e and e.message == "A loose sherd can't be a vessel."
    for name in [Text(""), " ", "\u{a0}\t", "\u{200b}", "é".repeat(61)] {
      expect accepts(lead, 6, name) fails e and e.message == "Enter a name of up to 60 characters."
    }

    expect accepts(lead, 6, " JAR a ") fails e and e.message == "Another vessel is called Jar A."
    for member in [copy cora, copy sam] {
      expect accepts(member, 6, "Bowl B") fails e
        and e.message == "Only a lead conservator can accept or reopen a vessel."
    }

    expect standing(sam) == ["Jar A: 1 2, 0.0"] and ruling_counts(sam, nine_joins) == [1, 0, 0, 0]
    expect accepts(lead, 6, " {"é".repeat(60)} ") succeeds
  })
}

test "a cluster isn't accepted if its sherds or joins have changed since the lead read them" {
  play(() => {
    Lab { lead, sam, .. } = lab_of_nine()
    for join in [(7, 8), (6, 8)] {
      seen = proposal_for(lead, 6)
      reports(sam, :joins, [join])
      expect lead.send(Server.vessels.accept(seen, "Bowl B")) fails e
        and e.code == "changed_elsewhere"
      expect standing(sam).size == 1 and ruling_counts(sam, [(6, 7), (7, 8)]) == [0, 0]
    }

    // A dispute with a sherd outside the cluster doesn't stop it, and isn't settled by it.
    accepts(lead, 6, "Bowl B")
    expect standing(sam) == ["Bowl B: 6 7 8, 0.0", "Jar A: 1 2, 0.0"]
    expect status_of(sam, 7, 9) == :disputed
  })
}

test "a cluster isn't accepted while it's flagged, or a ruling between its sherds is in question" {
  play(() => {
    Lab { lead, cora, sam } = lab_with([60, 40, 0, 0.1])
    reports(cora, :joins, [(1, 2), (2, 3), (1, 3), (3, 4)])
    expect accepts(lead, 1, "Jar A") fails e and e.message == "A flagged cluster can't be accepted."
    rules(lead, 3, 4, :no_join)
    rules(lead, 1, 3, :no_join)
    reports(sam, :joins, [(1, 3)])
    expect accepts(lead, 1, "Jar A") fails e
      and e.message == "1 + 3 is in question. Rule on it first."
    rules(lead, 1, 3, :no_join)
    rules(lead, 1, 2, :joins)
    accepts(lead, 1, "Jar A")
    expect standing(sam) == ["Jar A: 1 2 3, 100.0"] and status_of(sam, 1, 3) == :failed
    expect ruling_counts(sam, [(1, 2), (2, 3), (1, 3)]) == [1, 1, 2]
  })
}

test "a later failed trial only puts a vessel's join in question, and no ruling can undo it" {
  play(() => {
    Lab { lead, sam, .. } = lab_with_jar()
    reports(sam, :no_join, [(12, 13)])
    expect rules(lead, 12, 13, :no_join) fails e
      and e.message == "12 + 13 is one of the joins of Jar A. Reopen the vessel first."
    record = sam.send(Server.pairs.history(12, 13))
    expect record.status == :joined and record.is_questioned
    expect standing(sam) == ["Jar A: 11 12 13, 50.0"]

    // Later joins aren't the vessel's, even between its own sherds.
    reports(sam, :joins, [(5, 11), (11, 13)])
    expect rules(lead, 5, 11, :no_join) succeeds
    expect rules(lead, 11, 13, :no_join) succeeds
  })
}

test "a correction can't give a vessel's own sherds more than a whole rim" {
  play(() => {
    Lab { lead, sam, .. } = lab_with_jar()
    reports(sam, :joins, [(5, 11)])
    expect corrects(lead, 11, 80.1) fails e
      and e.message == "That would give Jar A 100.1% of a rim. Reopen the vessel first."
    expect standing(sam) == ["Jar A: 11 12 13, 50.0"]
    corrects(lead, 11, 80)
    corrects(lead, 5, 100)
    expect standing(sam) == ["Jar A: 11 12 13, 100.0"]
  })
}

test "later joins await acceptance, until the lead accepts again under the same checks" {
  play(() => {
    Lab { lead, sam, .. } = lab_with_jar()
    id = sam.send(Server.vessels.list()).standing[0].id
    reports(sam, :no_join, [(12, 13)])
    reports(sam, :joins, [(5, 11)])
    record = sam.send(Server.clusters.vessel(11))
    expect (record.sketch.number, record.sketch.pieces.size, record.sketch.rim) == (5, 4, 60)
    expect record.sketch.vessels == [VesselTag { id, name: "Jar A" }] and record.awaiting == [5]
    expect sam.send(Server.vessels.list()).standing[0].awaiting_count == 1
    expect accepts(lead, 5, "Jar A") fails e and e.message.starts_with("12 + 13 is in question")
    expect standing(sam) == ["Jar A: 11 12 13, 50.0"]

    rules(lead, 12, 13, :joins)
    expect accepts(lead, 5, "Bowl B") fails e
      and e.message == "This cluster holds Jar A, which keeps its name."
    accepts(lead, 5, "Jar A")
    expect standing(sam) == ["Jar A: 5 11 12 13, 60.0"]
    expect sam.send(Server.vessels.list()).standing.map(it => (it.id, it.awaiting_count))
      == [(id, 0)]
    expect ruling_counts(sam, [(5, 11), (11, 12), (12, 13)]) == [1, 1, 2]
    expect accepts(lead, 5, "Jar A") fails e
      and e.message == "Nothing is new since Jar A was last accepted."
    expect corrects(lead, 11, 70.1) fails e and e.message.contains("Jar A")
    corrects(lead, 11, 70)
    expect standing(sam) == ["Jar A: 5 11 12 13, 100.0"]
  })
}

test "a new join between a vessel's own sherds is enough to accept it again" {
  play(() => {
    Lab { lead, sam, .. } = lab_with_jar()
    reports(sam, :joins, [(11, 13)])
    accepts(lead, 11, "Jar A")
    expect rules(lead, 11, 13, :no_join) fails e and e.message.contains("Jar A")
  })
}

test "a reopened vessel protects nothing, and stands again under its first name and address" {
  play(() => {
    Lab { lead, sam, .. } = lab_with_jar()
    reports(sam, :no_join, [(12, 13)])
    reports(sam, :joins, [(5, 11)])
    rules(lead, 12, 13, :joins)
    accepts(lead, 5, "Jar A")
    corrects(lead, 11, 70)

    reopens(lead, 1, "13 is another fabric")
    record = sam.send(Server.clusters.vessel(5))
    expect record.sketch.pieces.map(it => it.vessel) == [none, none, none, none]
    expect record.sketch.vessels.is_empty() and record.awaiting.is_empty()
    expect sam.send(Server.vessels.list())
      == Catalog { standing: [], reopened: [VesselTag { id: 1, name: "Jar A" }] }
    expect ruling_counts(sam, [(5, 11), (11, 12), (12, 13)]) == [1, 1, 2]
    corrects(lead, 13, 50)
    rules(lead, 12, 13, :no_join)
    accepts(lead, 5, "jar a")

    (listed, jar) = (sam.send(Server.vessels.list()), sam.send(Server.vessels.one(1)))
    expect standing(sam) == ["Jar A: 5 11 12, 100.0"]
    expect listed == Catalog { standing: [jar.row], reopened: [] }
    expect jar.history.map(it => it.act) == [
      :accepted([11, 12, 13]),
      :accepted([5, 11, 12, 13]),
      :reopened("13 is another fabric"),
      :accepted([5, 11, 12]),
    ]
    kill()
    start([])
    expect sam.send(Server.vessels.list()) == listed and sam.send(Server.vessels.one(1)) == jar
    expect rules(lead, 5, 11, :no_join) fails e and e.message.contains("Jar A")
  })
}

test "only a lead reopens a vessel, with a reason, and only as they read it" {
  play(() => {
    Lab { lead, cora, sam } = lab_of_nine()
    expect reopens(cora, 1, "Another fabric") fails e and e.kind is :forbidden
    for reason in [Text(""), " \n\u{a0}"] {
      expect reopens(lead, 1, reason) fails e and e.message == "Say why you're reopening it."
    }

    seen = Seen.of(lead.send(Server.vessels.one(1)).edition)
    reports(sam, :joins, [(2, 8)])
    accepts(lead, 1, "Jar A")
    expect lead.send(Server.vessels.reopen(seen, "Too small")) fails e
      and e.code == "changed_elsewhere"
    expect standing(sam) == ["Jar A: 1 2 8, 0.0"]

    reopens(lead, 1, "Another fabric")
    expect reopens(lead, 1, "Again") fails e and e.message == "Jar A has already been reopened."
    expect sam.send(Server.vessels.one(1)).history.size == 3
    expect sam.send(Server.vessels.one(2)) fails e and e.kind is :not_found
  })
}

test "a reopened vessel's name can go to other sherds, but not to a cluster that holds a vessel" {
  play(() => {
    Lab { lead, sam, .. } = lab_of_nine()
    reopens(lead, 1, "It's a bowl")
    accepts(lead, 1, "Bowl B")
    reports(sam, :joins, [(2, 8)])
    expect accepts(lead, 1, "Jar A") fails e and e.message.starts_with("This cluster holds Bowl B")
    accepts(lead, 6, "JAR A")
    expect standing(sam) == ["Bowl B: 1 2, 0.0", "Jar A: 6 7, 0.0"]
    expect sam.send(Server.vessels.one(2)).history.map(it => it.act) == [:accepted([1, 2])]
  })
}

test "a stranger sees no vessel" {
  play(() => {
    _ = lab_with_jar()
    (stranger, kind) = each(
      (joined("mal"), calls.CallErrorKind.forbidden),
      (anonymous(), calls.CallErrorKind.signed_out),
    )
    expect stranger.send(Server.vessels.list()) fails e and e.kind == kind
    for id in [1, 99] {
      expect stranger.send(Server.vessels.one(id)) fails e and e.kind == kind
    }
  })
}
