import server/access_test { Customer }
import server/scenarios { anonymous }
import server/two_worlds
import ./account { joined, signed_in }
import ./main { play }
import ./people { invited }

// This fails if a user can see or change what's another's, or use what's only for staff. It finds
// each export by itself, so keep it when you replace the example. If the app is meant to share
// something, list that here.
test "each route keeps users apart" with scenarios {
  set_time_limit(5m)
  access_test.run(play, set_up_users, [
    :shared("/_calls/account/join"),
    :shared("/_calls/reset/*"),
  ])
}

// The test above lets a `:shared` route send anything. This one plays a scene twice, changing only
// a secret, and fails if any route then sends an outsider something different. Copy it for each
// thing that your app hides, such as a private title or a bid.
test "only a supervisor can tell what a member's email address is" with scenarios {
  set_time_limit(5m)
  two_worlds.run(play, worlds => {
    (admin, (bo, _)) = (signed_in("admin"), invited("bo", :instructor))
    _ = worlds.secretly_either(
      owner: admin,
      outsiders: [bo, anonymous()],
      () => admin.post_call(Server.people.invite("Ann", "ann@example.com", :guardian)),
      () => admin.post_call(Server.people.invite("Ann", "amy@example.com", :guardian)),
    )
  })
}

// What an instructor may use comes after `except`, so that a route that's added later is refused.
const only_for_supervisors = """
  /_calls/* except /_calls/account/* /_calls/reset/* /_calls/session /_calls/sign_out
  /_calls/attendance/* /_calls/moments/* /_calls/days/sheet
  """

// This is called for each of two families, on one server.
fn set_up_users(name: Str) -> Customer {
  (guardian, signed_out, supervisor) = (joined(name), joined("old-{name}"), signed_in("admin"))
  expect signed_out.post("/_calls/sign_out", "").status() == 204
  (instructor, _) = invited("instructor-{name}", :instructor)
  (leaver, leaver_id) = invited("left-{name}", :instructor)
  Customer {
    people: [guardian],
    staff: [copy supervisor, copy instructor],  // They may see every family's data.
    staff_only: [
      "/_calls/people/*", "/_calls/groups/*", "/_calls/children/*", "/_calls/attendance/*",
      "/_calls/days/*", "/_calls/releases/*", "/_calls/moments/*",
    ],
    refused: [(signed_out, "/_calls/account/me"), (instructor, only_for_supervisors)],
    leavers: [(leaver, supervisor.new_call(Server.people.set_disabled(leaver_id, true)))],
  }
}
