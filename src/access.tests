import calls { Edit, Seen }
import server/access_test { Customer }
import server/scenarios { TestClient, anonymous }
import server/two_worlds
import ./helpers/accounts { invited, signed_in }
import ./helpers/crew { Crew, adding, logging, starting }
import ./main { play }
import ./people
import ./rows { ShotPlan }
import ./puppets
import ./shots
import ./repairs
import ./reset

// The crew shares everything, so this is about roles. It finds each export by itself, and fails if
// a role can use one that isn't listed for it below.
test "each role is kept to its own routes" with scenarios {
  set_time_limit(5m)
  access_test.run(play, set_up_users, [:shared("/*")])
}

// The test above lets a `:shared` route send anything. This one plays a scene twice, changing only
// a secret, and fails if any route then sends an outsider something different.
test "only producers and admins can tell what a member's email address is" with scenarios {
  set_time_limit(5m)
  two_worlds.run(play, worlds => {
    (admin, (bo, _)) = (signed_in("admin"), invited("bo"))
    _ = worlds.secretly_either(
      owner: admin,
      outsiders: [copy bo, anonymous()],
      () => admin.post_call(Server.people.invite("Ann", "ann@example.com", :animator)),
      () => admin.post_call(Server.people.invite("Ann", "amy@example.com", :animator)),
    )
    for outsider in [copy bo, anonymous()] { try_guarded_routes(outsider) }
  })
}

test "a visitor can't tell anything about the film" with scenarios {
  set_time_limit(5m)
  two_worlds.run(play, worlds => {
    (admin, _) = invited("ada", :admin)
    _ = worlds.secretly(owner: admin, outsiders: [anonymous()], () => {
      fox = admin.send(Server.puppets.add(puppets.PuppetDetails { name: "Fox", note: "" }, none))
      admin.post_call(Server.shots.add(ShotPlan {
        code: "010",
        title: "The ending",
        cast: [fox],
        frames: 9,
      }))
    })

    try_guarded_routes(anonymous())
  })
}

// These tests can't make up valid arguments for these routes by themselves.
fn try_guarded_routes(outsider: TestClient) {
  plan = ShotPlan { code: "010", title: "", cast: [], frames: 9 }
  expect outsider.send(Server.reset.set_password("a-wrong-code", "a-password")) fails _
  expect outsider.send(Server.repairs.record("1", 0, "")) fails e
    and e.kind is :forbidden | :signed_out
  expect outsider.send(Server.shots.add(plan)) fails e and e.kind is :forbidden | :signed_out
  expect outsider.send(Server.shots.update("1", Edit.of(plan, plan))) fails e
    and e.kind is :forbidden | :signed_out

  correction = shots.Correction { code: "010", title: "", cast: [] }
  correcting = Server.shots.correct("1", Moment.epoch(), Edit.of(correction, correction))
  expect outsider.send(correcting) fails e and e.kind is :forbidden | :signed_out
}

// What a role may use is listed after `except`, so a route that's added later is refused too.
const all_but_signing_in = """
  /_calls/* except /_calls/account/join /_calls/account/sign_in /_calls/reset/* /_calls/session
  /_calls/sign_out
  """

const all_but_looking = """
  /_calls/* except /_calls/account/* /_calls/reset/* /_calls/session /_calls/sign_out
  /_calls/puppets/list /_calls/puppets/one /_calls/parts/of_puppet /_calls/schedule/running_order
  /_calls/schedule/sheet /_calls/puppets/labels /_calls/repairs/of_puppet
  /_calls/call_sheet/current /_calls/finished/list /_calls/finished/disputed
  /_calls/overruns/margin /_calls/visits/sheet /_calls/visits/next /_calls/visits/before_shot
  /_calls/long_shots/flags
  """

const for_animators =
  "/_calls/filming/* /_calls/counts/own_count /_calls/counts/log /_calls/counts/add_frames"

const for_workshop = "/_calls/puppets/* /_calls/parts/* /_calls/repairs/* /_calls/visit_repairs/*"

const for_producers = """
  /_calls/people/list /_calls/people/roles_to_invite /_calls/people/invite /_calls/people/withdraw
  /_calls/people/set_disabled /_calls/shots/* /_calls/filming/put_back /_calls/counts/settle
  /_calls/counts/reopen /_calls/overruns/set_margin
  """

// This is called for each of two users, on one server.
fn set_up_users(name: Str) -> Customer {
  (animator, signed_out, admin) = (invited(name).0, invited("old-{name}").0, signed_in("admin"))
  expect signed_out.post("/_calls/sign_out", "").status() == 204
  (producer, _) = invited("producer-{name}", :producer)
  (workshop, _) = invited("workshop-{name}", :workshop)
  (leaver, leaver_id) = invited("left-{name}", :producer)
  admin.send(Server.people.set_disabled(leaver_id, true))
  work_a_little(Crew { workshop, producer, ann: animator, bo: admin }, name)
  Customer {
    people: [copy animator, copy workshop],
    staff: [copy admin, copy producer],
    staff_only: ["/_calls/people/*"],
    refused: [
      (signed_out, all_but_signing_in),
      (leaver, all_but_signing_in),
      (animator, "{all_but_looking} {for_animators}"),
      (workshop, "{all_but_looking} {for_workshop}"),
      (producer, "{all_but_looking} {for_producers}"),
    ],
  }
}

// Leaves shots at each stage and a repair, so that every route has something to be tried on.
fn work_a_little(crew: Crew, name: Str) {
  puppet = crew.add_puppet(name)
  part = crew.add_part(puppet, name, 500, worn: 10)
  _ = crew.workshop.send(
    Server.puppets.add(puppets.PuppetDetails { name: "{name} B", note: "" }, puppet)
  )
  crew.workshop.send(Server.repairs.record(part, 0, name))
  _ = crew.ann.send(logging(crew.add_shot("{name} 1", [puppet], 10), [puppet], 10))
  disputed = crew.add_shot("{name} 2", [puppet], 10)
  _ = crew.ann.send(logging(disputed, [puppet], 10))
  _ = crew.bo.send(logging(disputed, [puppet], 11))
  _ = crew.bo.send(adding(disputed, [puppet], 1))
  crew.correct(disputed, "{name} 2", [puppet], title: name)
  crew.ann.send(starting(crew.add_shot("{name} 3", [puppet], 10), [puppet]))
  plan = ShotPlan { code: "{name} 4", title: "", cast: [puppet], frames: 490 }
  dropped = shots.PlannedShot { id: crew.producer.send(Server.shots.add(plan)), plan }
  crew.producer.send(Server.shots.remove(Seen.of(dropped)))
  id = crew.producer.send(Server.shots.add(plan))
  _ = crew.producer.send(Server.shots.update(id, Edit.of(plan, ShotPlan { ..plan, title: name })))
}
