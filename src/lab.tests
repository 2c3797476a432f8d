// What the scenes share: a lab with a lead, a conservator and a student.
import calls { Edit, Seen }
import server/scenarios { TestClient }
import ../share/fit { Finding, Pair, Status, Verdict }
import ../share/sherd { Details, Rim }
import ./account { signed_in }
import ./clusters
import ./pairs { Docket }
import ./people { invited }
import ./saved_vessel { Proposal }
import ./sherds
import ./vessels

pub data Lab { lead: TestClient, cora: TestClient, sam: TestClient }

// Cora is a conservator and Sam is a student. The sherds are numbered from 1, and have these rims.
pub fn lab_with(rims: [Rim]) -> Lab {
  lead = signed_in("admin")
  for i, rim in rims {
    _ = lead.send(Server.sherds.register(i + 1, Details { rim }))
  }

  Lab { lead, cora: invited("cora", :conservator).0, sam: invited("sam", :student).0 }
}

// Invites Lea as a lead, for a scene in which two leads act.
pub fn second_lead() -> TestClient { invited("lea", :lead).0 }

pub const one_and_two = Pair { low: 1, high: 2 }

pub fn reports(member: TestClient, finding: Finding, numbers: [(Int, Int)]) {
  for (first, second) in numbers { _ = member.send(Server.pairs.report(first, second, finding)) }
}

pub fn docket_for(member: TestClient, first: Int, second: Int) -> Seen<Docket> {
  Seen.of(member.send(Server.pairs.history(first, second)).docket)
}

pub fn rules(lead: TestClient, first: Int, second: Int, verdict: Verdict) {
  lead.send(Server.pairs.rule(docket_for(lead, first, second), verdict))
}

pub fn withdraws_ruling(lead: TestClient, first: Int, second: Int, reason: Str = "wrong pair") {
  lead.send(Server.pairs.withdraw_ruling(docket_for(lead, first, second), reason))
}

pub fn status_of(member: TestClient, first: Int, second: Int) -> Status {
  member.send(Server.pairs.history(first, second)).status
}

pub fn corrects(lead: TestClient, number: Int, rim: Rim) {
  row = lead.send(Server.sherds.one(number)).sherd
  was = Details { rim: row.rim, context: row.context, tray: row.tray, description: row.description }
  _ = lead.send(Server.sherds.correct(number, Edit.of(was, Details { ..was, rim })))
}

pub fn proposal_for(member: TestClient, sherd: Int) -> Seen<Proposal> {
  Seen.of(member.send(Server.clusters.vessel(sherd)).proposal)
}

pub fn accepts(lead: TestClient, sherd: Int, name: Str) {
  _ = lead.send(Server.vessels.accept(proposal_for(lead, sherd), name))
}

// Vessels are numbered from 1, as they're first accepted.
pub fn reopens(lead: TestClient, id: Int, reason: Str) {
  lead.send(Server.vessels.reopen(Seen.of(lead.send(Server.vessels.one(id)).edition), reason))
}

// Sherds 11, 12 and 13 are joined in a chain and accepted as Jar A, and sherd 5 is loose.
pub fn lab_with_jar() -> Lab {
  lab = lab_with([])
  _ = lab.lead.send(
    Server.sherds.register_list("5,10,Pit 4\n11,30,Pit 4\n12,20,Pit 4\n13,0,Ditch 2")
  )
  reports(lab.cora, :joins, [(11, 12), (12, 13)])
  accepts(lab.lead, 11, "Jar A")
  lab
}

// 7 has failed with 1234. The other two are there to be found by mistake.
pub fn student_after_a_failure() -> TestClient {
  Lab { lead, cora, sam } = lab_with([])
  _ = lead.send(Server.sherds.register_list("7,0\n1234,0\n5,0\n60,0"))
  reports(cora, :no_join, [(7, 1234), (5, 60), (5, 7)])
  sam
}

// Thirty sherds, of which 25 to 30 are loose.
//
// | Cluster | Sherds   | Rim                     |
// | 1       | 1 to 9   | 20 + 17.5 + 25 = 62.5   |
// | 10      | 10 to 13 | 15 + 10 = 25            |
// | 14      | 14 to 19 | 40 + 30 + 45 = 115      |
// | 20      | 20 to 22 | 55                      |
// | 23      | 23, 24   | 0                       |
pub fn busy_lab() -> Lab {
  var rims = List<Rim>.filled(30, 0)
  rim_sherds: [(Int, Rim)] = [
    (1, 20), (2, 17.5), (3, 25), (10, 15), (11, 10), (14, 40), (15, 30), (17, 45), (20, 55),
    (29, 5),
  ]
  for (number, rim) in rim_sherds { rims[number - 1] = rim }
  lab = lab_with(rims)
  reports(lab.cora, :joins, [(1, 2), (2, 3), (1, 4), (2, 4), (2, 5), (4, 5), (3, 6), (5, 6)])
  reports(lab.sam, :joins, [(4, 7), (5, 7), (5, 8), (7, 9), (10, 11), (10, 12), (11, 12), (11, 13)])
  reports(lab.cora, :joins, [(14, 15), (14, 16), (15, 16), (17, 19), (17, 18), (18, 19), (20, 21)])
  reports(lab.sam, :joins, [(16, 18), (21, 22), (23, 24), (7, 28)])
  reports(lab.sam, :might_join, [(3, 10), (8, 26), (23, 27), (19, 25), (1, 20), (8, 9)])
  reports(lab.cora, :no_join, [(7, 28), (1, 29), (6, 12), (21, 30)])
  lab
}
