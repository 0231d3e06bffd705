import server/access_test { Customer }
import server/scenarios { anonymous }
import server/two_worlds
import ./account { joined, signed_in }
import ./main { play }
import ./people { invited }

// This fails if a user can see or change what's another's, or use what's only for staff. It finds
// each export by itself. What the app is meant to share is listed here.
test "each route keeps users apart" with scenarios {
  set_time_limit(5m)
  access_test.run(play, set_up_users, [
    :shared("/_calls/account/join"),
    :shared("/_calls/reset/*"),
    :shared("/_calls/features/list"),
    :shared("/_calls/departments/list"),
    :shared("/_calls/departments/choose"),
  ])
}

// The test above lets a `:shared` route send anything. This one plays a scene twice, changing only
// a secret, and fails if any route then sends an outsider something different.
test "only the platform team can tell what an engineer's email address is" with scenarios {
  set_time_limit(5m)
  two_worlds.run(play, worlds => {
    (lead, (bo, _)) = (signed_in("lead"), invited("bo"))
    _ = worlds.secretly_either(
      owner: lead,
      outsiders: [bo, anonymous()],
      () => lead.post_call(Server.people.invite("Ann", "ann@example.com", :engineer)),
      () => lead.post_call(Server.people.invite("Ann", "amy@example.com", :engineer)),
    )
  })
}

// What a lower role may use comes after `except`, so that a route that's added later is refused
// too.
const only_for_the_team: List<Text> = [
  "/_calls/people/*",
  "/_calls/features/* except /_calls/features/list",
  "/_calls/departments/* except /_calls/departments/list /_calls/departments/mine /_calls/departments/choose",
]

const only_for_leads = """
  /_calls/people/* except /_calls/people/list /_calls/people/invite /_calls/people/withdraw
  /_calls/people/set_disabled
  """

// This is called for each of two users, on one server. If the test can't make an export work, it
// prints a line to add here, and a release waits for that.
fn set_up_users(name: Str) -> Customer {
  (user, signed_out, lead) = (joined(name), joined("old-{name}"), signed_in("lead"))
  expect signed_out.post("/_calls/sign_out", "").status() == 204
  ((teammate, _), (leaver, leaver_id)) =
    (invited("teammate-{name}", :team), invited("left-{name}", :team))
  Customer {
    people: [user],
    staff: [copy lead, copy teammate],  // They may see every user's data.
    staff_only: only_for_the_team,
    refused: [(signed_out, "/_calls/account/my_name"), (teammate, only_for_leads)],
    leavers: [(leaver, lead.new_call(Server.people.set_disabled(leaver_id, true)))],
  }
}
