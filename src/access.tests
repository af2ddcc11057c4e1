import calls { Edit }
import server/access_test { Customer }
import server/scenarios { anonymous }
import server/two_worlds
import ./account { joined, signed_in }
import ./main { play }
import ./meetings { march_schedule }
import ./people { Duties, invited }

// This fails if a user can see or change what's another's, or use what's only for staff. It finds
// each export by itself, so keep it when you replace the example. If the app is meant to share
// something, list that here.
test "each route keeps users apart" with scenarios {
  set_time_limit(5m)
  access_test.run(play, set_up_users, [
    :shared("/_calls/account/join"),
    :shared("/_calls/reset/*"),
    :shared("/_calls/branches/list"),
    :shared("/_calls/meetings/list"),
  ])
}

// The test above lets a `:shared` route send anything. This one plays a scene twice, changing only
// a secret, and fails if any route then sends an outsider something different. Copy it for each
// thing that your app hides, such as a private title or a bid.
test "only a general secretary can tell what a member's email address is" with scenarios {
  set_time_limit(5m)
  two_worlds.run(play, worlds => {
    (office, (bo, _)) = (signed_in("office"), invited("bo"))
    member = Duties { role: :member, branch_id: none }
    _ = worlds.secretly_either(
      owner: office,
      outsiders: [bo, anonymous()],
      () => office.post_call(Server.people.invite("Ann", "ann@example.com", member)),
      () => office.post_call(Server.people.invite("Ann", "amy@example.com", member)),
    )

    // The test can't make up a valid schedule by itself.
    changing = Server.meetings.change("any", Edit.of(march_schedule(), march_schedule(1)))
    for outsider in [bo, anonymous()] { _ = outsider.post_call(changing) }
  })
}

// This is called for each of two users, on one server. If the test can't make an export work, it
// prints a line to add here, and a release waits for that.
fn set_up_users(name: Str) -> Customer {
  (user, signed_out, office) = (joined(name), joined("old-{name}"), signed_in("office"))
  expect signed_out.post("/_calls/sign_out", "").status() == 204
  (leaver, leaver_id) = invited("left-{name}", :general_secretary)
  Customer {
    people: [user],
    staff: [copy office],  // They may see every user's data.
    staff_only: [
      "/_calls/people/*",
      "/_calls/branches/* except /_calls/branches/list",
      "/_calls/meetings/* except /_calls/meetings/list",
    ],
    refused: [(signed_out, "/_calls/account/me")],
    leavers: [(leaver, office.new_call(Server.people.set_disabled(leaver_id, true)))],
  }
}
