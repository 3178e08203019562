import calls { Edit, Seen }
import server/access_test { Customer }
import server/scenarios { TestClient, anonymous }
import server/two_worlds
import ../share/job_details { Details }
import ../share/money { Money }
import ./account { joined, signed_in }
import ./farm { Farm, empty_farm, farm_with_jobs }
import ./houses { Settings }
import ./jobs
import ./main { play }
import ./people { invited }
import ./answers
import ./family

// This fails if a user can see or change what's another's, or use what's only for staff. It finds
// each export by itself, and lets through only what's listed as shared.
test "each route keeps users apart" with scenarios {
  set_time_limit(5m)
  access_test.run(play, set_up_users, shared_routes())
}

fn shared_routes() -> List<access_test.Exception> {
  [
    :shared("/_calls/account/join"),
    :shared("/_calls/reset/*"),

    // Anyone who has a house's link may read its name, and ask to join, even after being removed.
    :shared_input("/_calls/family/invitation", "house_id"),
    :shared_input("/_calls/family/ask_to_join", "house_id"),
    :outlives_removal("/_calls/family/invitation"),
    :outlives_removal("/_calls/family/ask_to_join"),
  ]
}

// The test above lets a `:shared` route send anything. This one plays a scene twice, changing only
// a secret, and fails if any route then sends an outsider something different.
test "only staff can tell what a member's email address is" with scenarios {
  set_time_limit(5m)
  two_worlds.run(play, worlds => {
    (admin, (bo, _)) = (signed_in("admin"), invited("bo"))
    _ = worlds.secretly_either(
      owner: admin,
      outsiders: [bo, anonymous()],
      () => admin.post_call(Server.people.invite("Ann", "ann@example.com", :member)),
      () => admin.post_call(Server.people.invite("Ann", "amy@example.com", :member)),
    )

    expect bo.send(Server.people.withdraw(people.id_of(admin, "bo"))) fails e
      and e.kind is :forbidden
  })
}

test "nobody outside a house can tell its costs or its answers" with scenarios {
  set_time_limit(5m)
  two_worlds.run(play, worlds => {
    farm = farm_with_jobs()
    ann = farm.relative("Ann")
    _ = worlds.secretly_either(
      owner: ann,
      outsiders: [farm.newcomer("Wes"), empty_farm("Eve").bob, signed_in("admin"), anonymous()],
      () => answer_and_reprice(farm, ann, :left, 11_111),
      () => answer_and_reprice(farm, ann, :right, 22_222),
    )
  })
}

fn answer_and_reprice(
  farm: Farm,
  ann: TestClient,
  side: answers.Side,
  cost: Money,
) -> scenarios.Reply {
  question = farm.question_for(ann) else panic("she has answered nothing")
  ann.send(Server.answers.choose(farm.id, Seen.of(question), side))
  farm.bob.post_call(farm.reprice_kitchen(cost))
}

// List what a lower role may use after `except`, so that a route that's added later is refused too.
const only_for_admins = """
  /_calls/people/* except /_calls/people/list /_calls/people/invite /_calls/people/withdraw
  /_calls/people/set_disabled
  """

// This is called for each of two users, on one server. If the test can't make an export work, it
// prints a line to add here, and a release waits for that.
fn set_up_users(name: Str) -> Customer {
  (user, signed_out, admin) = (joined(name), joined("old-{name}"), signed_in("admin"))
  expect signed_out.post("/_calls/sign_out", "").status() == 204
  ((clerk, _), (leaver, leaver_id)) =
    (invited("clerk-{name}", :staff), invited("left-{name}", :staff))
  house = set_up_house(user, name)
  let_in(user, house, leaver, leaver_id)
  Customer {
    people: [copy user, set_up_relative(user, house, "aunt-{name}").0],
    staff: [copy admin, copy clerk],  // They may see every account.
    staff_only: ["/_calls/people/*"],
    refused: [(signed_out, "/_calls/account/my_name"), (clerk, only_for_admins)],
    leavers: [(leaver, admin.new_call(Server.people.set_disabled(leaver_id, true)))],
  }
}

// This has no staff, who could disable the builder's account before the builder removes anyone.
test "a relative who has been removed keeps nothing of the house" with scenarios {
  set_time_limit(5m)
  access_test.run(play, set_up_family, shared_routes() + [:untested("/_calls/people/*")])
}

fn set_up_family(name: Str) -> Customer {
  builder = joined(name)
  house = set_up_house(builder, name)
  (cousin, cousin_id) = set_up_relative(builder, house, "cousin-{name}")
  Customer {
    people: [copy builder, set_up_relative(builder, house, "aunt-{name}").0],
    leavers: [(cousin, builder.new_call(Server.family.remove(house, cousin_id)))],
  }
}

fn set_up_relative(builder: TestClient, house: Str, name: Str) -> (TestClient, Text) {
  (relative, id) = invited(name)
  let_in(builder, house, relative, id)
  for side in answers.Side.all {
    question = relative.send(Server.answers.mine(house)).question else panic("more are needed")
    relative.send(Server.answers.choose(house, Seen.of(question), side))
  }

  (relative, id)
}

fn let_in(builder: TestClient, house: Str, relative: TestClient, id: Str) {
  relative.send(Server.family.ask_to_join(house))
  builder.send(Server.family.let_in(house, id))
}

fn set_up_house(builder: TestClient, name: Str) -> Text {
  cottage = builder.send(Server.houses.start(Settings { name: "{name} cottage", budget: 900 }))
  builder.send(Server.jobs.add_typical(cottage))
  house = builder.send(Server.houses.start(Settings { name: "{name} farm", budget: 900 }))
  for title in ["roof", "kitchen", "porch", "well"] {
    was = Details { title: "{name} {title}", cost: 300 }
    id = builder.send(Server.jobs.add(house, was))
    _ = builder.send(Server.jobs.update(house, id, Edit.of(was, Details { ..was, cost: 400 })))
  }

  house
}
