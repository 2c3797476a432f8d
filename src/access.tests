import calls { Edit, Seen }
import server/access_test { Customer }
import server/scenarios { TestClient, anonymous }
import server/two_worlds
import ../share/fit { Pair }
import ../share/sherd { Details }
import ./account { joined, signed_in }
import ./lab { Lab, accepts, lab_with, proposal_for, reopens, reports, rules, withdraws_ruling }
import ./main { play }
import ./pairs
import ./people { invited }
import ./sherds
import ./vessels

// This finds each export by itself, and fails if someone can use one that their role may not. The
// whole team works on one collection, so its routes are shared.
test "each route keeps users apart" with scenarios {
  set_time_limit(5m)
  access_test.run(play, set_up_users, [
    :shared("/_calls/account/join"),
    :shared("/_calls/reset/*"),
    :shared("/_calls/clusters/*"),
    :shared("/_calls/pairs/*"),
    :shared("/_calls/sherds/*"),
    :shared("/_calls/suggestions/*"),
    :shared("/_calls/trials/*"),
    :shared("/_calls/vessels/*"),
  ])
}

// The test above lets a `:shared` route send anything. This one plays a scene twice, changing only
// a secret, and fails if any route then sends an outsider something different.
test "only a lead can tell what a member's email address is" with scenarios {
  set_time_limit(5m)
  two_worlds.run(play, worlds => {
    Lab { lead: admin, sam, .. } = lab_with([10, 20])
    outsiders = [sam, anonymous()]
    _ = worlds.secretly_either(
      owner: admin,
      outsiders: outsiders,
      () => admin.post_call(Server.people.invite("Ann", "ann@example.com", :student)),
      () => admin.post_call(Server.people.invite("Ann", "amy@example.com", :student)),
    )

    for outsider in outsiders { try_first_two_sherds(outsider) }
    rules(admin, 1, 2, :joins)
    withdraws_ruling(admin, 1, 2)
  })
}

test "someone who hasn't been let in can't tell what's been registered or reported" with scenarios {
  set_time_limit(5m)
  two_worlds.run(play, worlds => {
    Lab { lead, sam, .. } = lab_with([10])
    outsiders = [joined("mal"), anonymous()]
    _ = worlds.secretly(owner: lead, outsiders: outsiders, () => {
      _ = lead.send(Server.sherds.register(2, Details { rim: 95, description: "Unpublished" }))
      sam.post_call(Server.pairs.report(1, 2, :joins))
    })

    for outsider in outsiders { try_first_two_sherds(outsider) }
  })
}

test "someone who hasn't been let in can't tell that a vessel was accepted" with scenarios {
  set_time_limit(5m)
  two_worlds.run(play, worlds => {
    Lab { lead, sam, .. } = lab_with([10, 20])
    reports(sam, :joins, [(1, 2)])
    (outsiders, seen) = ([joined("mal"), anonymous()], proposal_for(lead, 1))
    _ = worlds.secretly(owner: lead, outsiders: outsiders, () => {
      lead.post_call(Server.vessels.accept(seen, "Jar A"))
    })

    removal = Server.sherds.remove(Seen.of(lead.send(Server.sherds.one(1)).sherd))
    for outsider in outsiders {
      _ = outsider.post_call(removal)
      _ = outsider.post_call(Server.vessels.one(1))
      _ = outsider.post_call(Server.vessels.accept(seen, "Jar A"))
      try_first_two_sherds(outsider)
    }
  })
}

fn try_first_two_sherds(outsider: TestClient) {
  docket = pairs.Docket { pair: Pair { low: 1, high: 2 }, revision: 1 }
  _ = outsider.post_call(Server.sherds.register_list("2,5"))
  _ = outsider.post_call(Server.pairs.history(1, 2))
  _ = outsider.post_call(Server.pairs.look_up(1, 2))
  _ = outsider.post_call(Server.pairs.report(1, 2, :joins))
  _ = outsider.post_call(Server.pairs.withdraw(docket.pair, 0))
  _ = outsider.post_call(Server.pairs.rule(Seen.of(docket), :joins))
  _ = outsider.post_call(Server.pairs.withdraw_ruling(Seen.of(docket), "Wrong pair"))
}

// What a lower role may use comes after `except`, so that a route that's added later is refused
// too.
const closed_to_newcomers = """
  /_calls/* except /_calls/account/* /_calls/reset/* /_calls/session /_calls/sign_out
  """

const only_for_leads = """
  /_calls/pairs/rule /_calls/pairs/withdraw_ruling /_calls/sherds/* /_calls/vessels/*
  except /_calls/sherds/list /_calls/sherds/one /_calls/sherds/search /_calls/vessels/list
  /_calls/vessels/one
  """

// This is called for each of two users, on one server.
fn set_up_users(name: Str) -> Customer {
  ((student, _), (conservator, _)) = (invited(name), invited("senior-{name}", :conservator))
  (newcomer, signed_out, lead) = (joined("new-{name}"), joined("old-{name}"), signed_in("admin"))
  expect signed_out.post("/_calls/sign_out", "").status() == 204
  (leaver, leaver_id) = invited("left-{name}", :lead)
  try_some_sherds(lead, student, name.size * 10)
  Customer {
    people: [copy student],
    staff: [copy lead],
    staff_only: ["/_calls/people/*"],
    refused: [
      (signed_out, "/_calls/account/me"),
      (newcomer, closed_to_newcomers),
      (student, only_for_leads),
      (conservator, only_for_leads),
    ],
    leavers: [(leaver, lead.new_call(Server.people.set_disabled(leaver_id, true)))],
  }
}

// The test can't make up a call whose arguments have to agree with what's saved.
fn try_some_sherds(lead: TestClient, student: TestClient, first: Int) {
  _ = lead.send(Server.sherds.register(first, Details { rim: 5 }))
  _ = lead.send(Server.sherds.register_list("{first + 1},5\n{first + 2},5"))

  reports(student, :might_join, [(first, first + 1)])
  rules(lead, first, first + 1, :no_join)
  withdraws_ruling(lead, first, first + 1)
  rules(lead, first, first + 1, :joins)
  student.send(Server.pairs.withdraw(Pair { low: first, high: first + 1 }, 0))
  _ = lead.send(Server.sherds.correct(first, Edit.of(Details { rim: 5 }, Details { rim: 6 })))
  lead.send(Server.sherds.remove(Seen.of(lead.send(Server.sherds.one(first + 2)).sherd)))
  jar = lead.send(Server.vessels.accept(proposal_for(lead, first), "Jar {first}"))
  reopens(lead, jar.id, "A second look")
  accepts(lead, first, jar.name)
}
