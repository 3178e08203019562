import calls { Edit, Seen }
import server/access_test { Customer }
import server/scenarios { Reply, TestClient, anonymous, checkpoint }
import server/two_worlds
import ../share/job_details { Details }
import ../share/job_list { Booking }
import ./account { joined, mailed_code, signed_in }
import ./bookings { Outcome }
import ./farm { Farm, empty_farm, farm_with_jobs, hill_farm, kitchen, loft, scaffolding, walls }
import ./houses { Settings }
import ./jobs
import ./main { play }
import ./people { invited }
import ./preferences { Terms }
import ./answers
import ./family
import ./reset

// This fails if a user can see or change what's another's, or use what's only for staff. It finds
// each export by itself, and lets through only what's listed as shared.
test "each route keeps users apart" with scenarios {
  set_time_limit(5m)
  access_test.run(play, set_up_users, shared_routes())
}

fn shared_routes() -> List<access_test.Exception> {
  [
    :shared("/_calls/account/join"),
    :shared("/_calls/reset/*"),

    // Anyone who has a house's link may read its name, and ask to join, even after being removed.
    :shared_input("/_calls/family/invitation", "house_id"),
    :shared_input("/_calls/family/ask_to_join", "house_id"),
    :outlives_removal("/_calls/family/invitation"),
    :outlives_removal("/_calls/family/ask_to_join"),
  ]
}

// The test above lets a `:shared` route send anything. This one plays a scene twice, changing only
// a secret, and fails if any route then sends an outsider something different.
test "only staff can tell what a member's email address is" with scenarios {
  set_time_limit(5m)
  two_worlds.run(play, worlds => {
    (admin, (bo, _)) = (signed_in("admin"), invited("bo"))
    _ = worlds.secretly_either(
      owner: admin,
      outsiders: [bo, anonymous()],
      () => admin.post_call(Server.people.invite("Ann", "ann@example.com", :member)),
      () => admin.post_call(Server.people.invite("Ann", "amy@example.com", :member)),
    )

    expect bo.send(Server.people.withdraw(people.id_of(admin, "bo"))) fails e
      and e.kind is :forbidden
  })
}

const offer = Booking { reason: "It's on offer" }
const first_kitchen = Terms { title: "Kitchen", cost: 14_000 }

test "nobody outside a house can tell its jobs, money or answers" with scenarios {
  set_time_limit(10m)
  two_worlds.run(play, worlds => {
    farm = farm_with_jobs()
    (ann, lee, rex) = (farm.relative("Ann"), farm.relative("Lee"), farm.relative("Rex"))
    for relative in [copy lee, copy rex] { _ = answer(farm, relative, :left) }
    lee.send(Server.family.leave(farm.id))
    farm.bob.send(Server.family.remove(farm.id, farm.id_of("Rex")))

    // Eve builds another house, where Ann is a relative too.
    mill = empty_farm("Eve")
    let_in(mill.bob, mill.id, ann, farm.id_of("Ann"))
    outsiders = [lee, rex, farm.newcomer("Wes"), mill.bob, signed_in("admin"), anonymous()]
    question = farm.question_for(ann) else panic("she has answered nothing")
    booking = farm.booking(walls, "They're bulging")
    repricing = farm.editing(kitchen, was => Details { ..was, cost: 1 })
    _ = worlds.secretly_either(
      owner: ann,
      outsiders: outsiders,
      () => plan_grandly(farm, ann),
      () => plan_modestly(farm, ann),
    )

    // An old tab sends what it last saw, which is still true in just one of the worlds.
    for outsider in outsiders {
      _ = outsider.post_call(repricing)
      _ = outsider.post_call(Server.houses.update(farm.id, Edit.of(hill_farm, Settings {
        ..hill_farm,
        budget: 1,
      })))

      _ = outsider.post_call(Server.answers.choose(farm.id, Seen.of(question), :left))
      _ = outsider.post_call(Server.answers.keep(farm.id, kitchen, Seen.of(first_kitchen)))
      _ = outsider.post_call(booking)
      _ = outsider.post_call(
        Server.bookings.update(farm.id, scaffolding, Edit.of(Outcome {}, Outcome { is_done: true }))
      )
      _ = outsider.post_call(Server.bookings.cancel(farm.id, scaffolding, Seen.of(offer)))
      _ = outsider.post_call(Server.jobs.add(farm.id, Details { title: "Pool", cost: 1 }))
    }

    reset_a_password(outsiders[0])
  })
}

// two_worlds can't make this call by itself, since it takes a code from a mail.
fn reset_a_password(outsider: TestClient) {
  _ = joined("pat")
  since = checkpoint()
  outsider.send(Server.reset.send_link("pat@example.com"))
  outsider.send(Server.reset.set_password(mailed_code("pat", since), "another-password"))
}

// These two differ in the budget, the contingency, the currency, a cost, which jobs there are and
// how many, which have been removed or booked, and Ann's answers and how many.
fn plan_grandly(farm: Farm, ann: TestClient) -> Reply {
  richer = Settings { ..hill_farm, budget: 90_000, currency: :euros, contingency: 15 }
  _ = farm.bob.send(Server.houses.update(farm.id, Edit.of(hill_farm, richer)))
  farm.reprice(kitchen, 22_222)
  _ = farm.bob.send(Server.jobs.add(farm.id, Details { title: "Pool", cost: 777, needs: [walls] }))
  for id in [scaffolding, walls] { farm.bob.send(farm.booking(id, "It's on offer")) }
  _ = farm.bob.send(farm.recording(walls, Outcome { actual_cost: 4_444 }))
  farm.bob.send(farm.cancelling(walls))
  _ = answer(farm, ann, :left)
  answer(farm, ann, :left)
}

fn plan_modestly(farm: Farm, ann: TestClient) -> Reply {
  farm.bob.send(Server.jobs.remove(farm.id, loft))
  answer(farm, ann, :right)
}

fn answer(farm: Farm, relative: TestClient, side: answers.Side) -> Reply {
  question = farm.question_for(relative) else panic("they haven't finished")
  reply = relative.post_call(Server.answers.choose(farm.id, Seen.of(question), side))
  expect reply.status() == 200
  reply
}

test "a relative can't tell who is waiting to join, or that anyone is" with scenarios {
  set_time_limit(5m)
  two_worlds.run(play, worlds => {
    farm = farm_with_jobs()
    (ann, wes) = (farm.relative("Ann"), joined("Wes"))
    _ = worlds.secretly(
      owner: farm.bob,
      outsiders: [ann],
      () => wes.post_call(Server.family.ask_to_join(farm.id)),
    )

    _ = answer(farm, ann, :left)
    ann.send(Server.answers.keep(farm.id, kitchen, Seen.of(first_kitchen)))
    farm.bob.send(farm.booking(walls, "They're bulging"))
    _ = ann.post_call(farm.recording(walls, Outcome { actual_cost: 1 }))
    _ = ann.post_call(farm.cancelling(walls))
    reset_a_password(ann)
  })
}

// List what a lower role may use after `except`, so that a route that's added later is refused too.
const only_for_admins = """
  /_calls/people/* except /_calls/people/list /_calls/people/invite /_calls/people/withdraw
  /_calls/people/set_disabled
  """

// This is called for each of two users, on one server. If the test can't make an export work, it
// prints a line to add here, and a release waits for that.
fn set_up_users(name: Str) -> Customer {
  (user, signed_out, admin) = (joined(name), joined("old-{name}"), signed_in("admin"))
  expect signed_out.post("/_calls/sign_out", "").status() == 204
  ((clerk, _), (leaver, leaver_id)) =
    (invited("clerk-{name}", :staff), invited("left-{name}", :staff))
  house = set_up_house(user, name)
  let_in(user, house, leaver, leaver_id)
  (aunt, _) = set_up_relative(user, house, "aunt-{name}")
  set_up_booking(user, house, name)
  Customer {
    people: [copy user, aunt],
    staff: [copy admin, copy clerk],  // They may see every account.
    staff_only: ["/_calls/people/*"],
    refused: [(signed_out, "/_calls/account/my_name"), (clerk, only_for_admins)],
    leavers: [(leaver, admin.new_call(Server.people.set_disabled(leaver_id, true)))],
  }
}

// This has no staff, who could disable the builder's account before the builder removes anyone.
test "a relative who has been removed keeps nothing of the house" with scenarios {
  set_time_limit(5m)
  access_test.run(play, set_up_family, shared_routes() + [:untested("/_calls/people/*")])
}

fn set_up_family(name: Str) -> Customer {
  builder = joined(name)
  house = set_up_house(builder, name)
  (cousin, cousin_id) = set_up_relative(builder, house, "cousin-{name}")
  (aunt, _) = set_up_relative(builder, house, "aunt-{name}")
  set_up_booking(builder, house, name)
  Customer {
    people: [copy builder, aunt],
    leavers: [(cousin, builder.new_call(Server.family.remove(house, cousin_id)))],
  }
}

fn set_up_relative(builder: TestClient, house: Str, name: Str) -> (TestClient, Text) {
  (relative, id) = invited(name)
  let_in(builder, house, relative, id)
  for side in answers.Side.all {
    question = relative.send(Server.answers.mine(house)).question else panic("more are needed")
    relative.send(Server.answers.choose(house, Seen.of(question), side))
    project = question.left.project
    relative.send(Server.answers.keep(house, project.id, Seen.of(Terms(project))))
  }

  (relative, id)
}

fn let_in(builder: TestClient, house: Str, relative: TestClient, id: Str) {
  relative.send(Server.family.ask_to_join(house))
  builder.send(Server.family.let_in(house, id))
}

fn set_up_house(builder: TestClient, name: Str) -> Text {
  cottage = builder.send(Server.houses.start(Settings { name: "{name} cottage", budget: 900 }))
  builder.send(Server.jobs.add_typical(cottage))
  house = builder.send(Server.houses.start(Settings { name: "{name} farm", budget: 900 }))
  for title in ["roof", "kitchen", "porch", "well"] {
    was = Details { title: "{name} {title}", cost: 300 }
    id = builder.send(Server.jobs.add(house, was))
    _ = builder.send(Server.jobs.update(house, id, Edit.of(was, Details { ..was, cost: 400 })))
  }

  house
}

// A job can only be booked once, so this comes after everyone has been let in.
fn set_up_booking(builder: TestClient, house: Str, name: Str) {
  farm = Farm { id: house, bob: copy builder }
  _ = farm.confirmation(1)
  barn = builder.send(Server.jobs.add(house, Details { title: "{name} barn", cost: 100 }))
  builder.send(farm.booking(barn, "{name} insists"))
  _ = builder.send(farm.recording(barn, Outcome { actual_cost: 90 }))
  builder.send(farm.cancelling(barn))
  builder.send(farm.booking(barn, "{name} insists again"))
}
