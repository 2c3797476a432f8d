import server/access_test { Customer }
import server/scenarios { anonymous }
import server/two_worlds
import ./account { joined, signed_in }
import ./main { play }
import ./people { invited }

// This finds each export by itself, and fails if someone can use one that their role may not. The
// whole team works on one collection, so its routes are shared.
test "each route keeps users apart" with scenarios {
  set_time_limit(5m)
  access_test.run(play, set_up_users, [
    :shared("/_calls/account/join"),
    :shared("/_calls/reset/*"),
    :shared("/_calls/clusters/*"),
    :shared("/_calls/pairs/*"),
    :shared("/_calls/sherds/*"),
    :shared("/_calls/suggestions/*"),
    :shared("/_calls/trials/*"),
  ])
}

// The test above lets a `:shared` route send anything. This one plays a scene twice, changing only
// a secret, and fails if any route then sends an outsider something different.
test "only a lead can tell what a member's email address is" with scenarios {
  set_time_limit(5m)
  two_worlds.run(play, worlds => {
    (admin, (bo, _)) = (signed_in("admin"), invited("bo"))
    _ = worlds.secretly_either(
      owner: admin,
      outsiders: [bo, anonymous()],
      () => admin.post_call(Server.people.invite("Ann", "ann@example.com", :student)),
      () => admin.post_call(Server.people.invite("Ann", "amy@example.com", :student)),
    )
  })
}

// What a lower role may use comes after `except`, so that a route that's added later is refused
// too.
const closed_to_newcomers = """
  /_calls/* except /_calls/account/* /_calls/reset/* /_calls/session /_calls/sign_out
  """

const only_for_leads = """
  /_calls/pairs/rule /_calls/sherds/* except /_calls/sherds/list /_calls/sherds/search
  """

// This is called for each of two users, on one server.
fn set_up_users(name: Str) -> Customer {
  ((student, _), (conservator, _)) = (invited(name), invited("senior-{name}", :conservator))
  (newcomer, signed_out, lead) = (joined("new-{name}"), joined("old-{name}"), signed_in("admin"))
  expect signed_out.post("/_calls/sign_out", "").status() == 204
  (leaver, leaver_id) = invited("left-{name}", :lead)
  Customer {
    people: [copy student],
    staff: [copy lead],
    staff_only: ["/_calls/people/*"],
    refused: [
      (signed_out, "/_calls/account/me"),
      (newcomer, closed_to_newcomers),
      (student, only_for_leads),
      (conservator, only_for_leads),
    ],
    leavers: [(leaver, lead.new_call(Server.people.set_disabled(leaver_id, true)))],
  }
}
