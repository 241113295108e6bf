import calls
import server/access_test { Customer }
import server/scenarios { anonymous }
import server/two_worlds
import ./main { play }
import ./people
import ./testing/accounts { invited, invited_with_id, signed_in }
import ./testing/actions { report, survey_of, try_to_publish }
import ./testing/towers { air, apron, published_mock_up }

// Everyone works on the same tower, so this test is for the roles. It finds each export by itself,
// and fails if a visitor, someone who has left or a role that's too low can use it.
test "each route refuses those who may not use it" with scenarios {
  set_time_limit(5m)
  access_test.run(play_with_mock_up, set_up_users, [:shared("/*")])
}

// The test above lets a `:shared` route send anything. This one plays a scene twice, changing only
// a secret, and fails if any route then sends an outsider something different.
test "only a lead can tell what a controller's email address is" with scenarios {
  set_time_limit(5m)
  two_worlds.run(play, worlds => {
    (admin, bo) = (signed_in("admin"), invited("bo"))
    _ = worlds.secretly_either(
      owner: admin,
      outsiders: [bo, anonymous()],
      () => admin.post_call(Server.people.invite("Ann", "ann@example.com", :controller)),
      () => admin.post_call(Server.people.invite("Ann", "amy@example.com", :controller)),
    )

    try_to_publish(bo)
  })
}

// List what a lower role may use after `except`, so that a route that's added later is refused too.
const only_for_admins = """
  /_calls/people/* except /_calls/people/list /_calls/people/invite /_calls/people/withdraw
  /_calls/people/set_disabled
  """

const not_for_controllers = """
  /* except /_calls/account/* /_calls/reset/* /_calls/session /_calls/sign_out /_calls/live
  /_calls/revisions/* /_calls/reports/* /_calls/report_log/* /_calls/testers/by_desk
  """

fn play_with_mock_up(scene: fn()) {
  play(() => {
    _ = published_mock_up()
    scene()
  })
}

// This is called for each of two users, on one server.
fn set_up_users(name: Str) -> Customer {
  (controller, admin) = (invited(name), signed_in("admin"))
  (lead, (leaver, leaver_id)) =
    (invited("lead-{name}", :lead), invited_with_id("left-{name}", :lead))
  admin.send(Server.people.set_disabled(leaver_id, true))
  report(controller, air, apron, :hidden)
  _ = survey_of(controller, 1)
  Customer {
    people: [admin, copy lead, copy controller],
    refused: [
      (lead, only_for_admins),
      (controller, not_for_controllers),
      (
        leaver,
        "/* except /_calls/account/join /_calls/account/sign_in /_calls/reset/* /_calls/session /_calls/sign_out",
      ),
    ],
  }
}
