import server/access_test { Customer }
import server/scenarios { anonymous }
import server/two_worlds
import ./account { joined, signed_in }
import ./main { play }
import ./people { invited }

// The crew shares everything, so this is about roles. It finds each export by itself, and fails if
// a role can use one that isn't listed for it below.
test "each role is kept to its own routes" with scenarios {
  set_time_limit(5m)
  access_test.run(play, set_up_users, [:shared("/*")])
}

// The test above lets a `:shared` route send anything. This one plays a scene twice, changing only
// a secret, and fails if any route then sends an outsider something different.
test "only producers and admins can tell what a member's email address is" with scenarios {
  set_time_limit(5m)
  two_worlds.run(play, worlds => {
    (admin, (bo, _)) = (signed_in("admin"), invited("bo"))
    _ = worlds.secretly_either(
      owner: admin,
      outsiders: [bo, anonymous()],
      () => admin.post_call(Server.people.invite("Ann", "ann@example.com", :animator)),
      () => admin.post_call(Server.people.invite("Ann", "amy@example.com", :animator)),
    )
  })
}

// What a role may use is listed after `except`, so a route that's added later is refused too.
const all_but_signing_in = """
  /_calls/* except /_calls/account/join /_calls/account/sign_in /_calls/reset/* /_calls/session
  /_calls/sign_out
  """

const all_but_looking = """
  /_calls/* except /_calls/account/* /_calls/reset/* /_calls/session /_calls/sign_out
  /_calls/puppets/list /_calls/puppets/one /_calls/parts/of_puppet /_calls/schedule/running_order
  /_calls/schedule/sheet /_calls/puppets/labels /_calls/repairs/of_puppet
  /_calls/call_sheet/current /_calls/finished/list /_calls/finished/disputed
  """

const for_animators = "/_calls/filming/* /_calls/counts/log"
const for_workshop = "/_calls/puppets/* /_calls/parts/* /_calls/repairs/*"

const for_producers = """
  /_calls/people/list /_calls/people/roles_to_invite /_calls/people/invite /_calls/people/withdraw
  /_calls/people/set_disabled /_calls/shots/* /_calls/filming/put_back /_calls/counts/settle
  /_calls/counts/reopen
  """

// This is called for each of two users, on one server.
fn set_up_users(name: Str) -> Customer {
  (animator, signed_out, admin) = (joined(name), joined("old-{name}"), signed_in("admin"))
  expect signed_out.post("/_calls/sign_out", "").status() == 204
  (producer, _) = invited("producer-{name}", :producer)
  (workshop, _) = invited("workshop-{name}", :workshop)
  (leaver, leaver_id) = invited("left-{name}", :producer)
  admin.send(Server.people.set_disabled(leaver_id, true))
  Customer {
    people: [copy animator, copy workshop],
    staff: [copy admin, copy producer],
    staff_only: ["/_calls/people/*"],
    refused: [
      (signed_out, all_but_signing_in),
      (leaver, all_but_signing_in),
      (animator, "{all_but_looking} {for_animators}"),
      (workshop, "{all_but_looking} {for_workshop}"),
      (producer, "{all_but_looking} {for_producers}"),
    ],
  }
}
