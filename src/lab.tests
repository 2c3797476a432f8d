// What the scenes share: a lab with a lead, a conservator and a student.
import calls { Seen }
import server/scenarios { TestClient }
import ../share/fit { Finding, Status, Verdict }
import ../share/sherd { Details, Rim }
import ./account { signed_in }
import ./pairs
import ./people { invited }
import ./sherds

pub data Lab { lead: TestClient, cora: TestClient, sam: TestClient }

// Cora is a conservator and Sam is a student. The sherds are numbered from 1, and have these rims.
pub fn lab_with(rims: [Rim]) -> Lab {
  lead = signed_in("admin")
  for i, rim in rims { lead.send(Server.sherds.register(i + 1, Details { rim })) }
  Lab { lead, cora: invited("cora", :conservator).0, sam: invited("sam", :student).0 }
}

pub fn reports(member: TestClient, finding: Finding, numbers: [(Int, Int)]) {
  for (first, second) in numbers { _ = member.send(Server.pairs.report(first, second, finding)) }
}

pub fn rules(lead: TestClient, first: Int, second: Int, verdict: Verdict) {
  docket = lead.send(Server.pairs.history(first, second)).docket
  lead.send(Server.pairs.rule(Seen.of(docket), verdict))
}

pub fn status_of(member: TestClient, first: Int, second: Int) -> Status {
  member.send(Server.pairs.history(first, second)).status
}
