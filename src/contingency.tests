// What the server does with a house's contingency.
import calls { Edit }
import tasks
import server/scenarios { kill, start }
import ./account { joined, signed_in }
import ./answers
import ./bookings { Confirmation, Outcome }
import ./farm {
  Farm, answered_farm, booked_farm, empty_farm, farm_and_family, hill_farm, kitchen, loft, roof,
  scaffolding, walls,
}
import ./houses { Settings }
import ./main { play }
import ./plan

with scenarios

// The ids of the jobs in the plan, what's set aside, and the money left.
fn split(farm: Farm) -> (List<Int>, Int, Int) {
  sent = farm.bob.send(Server.plan.show(farm.id)).plan
  (sent.work.map(job => job.id), sent.set_aside, sent.left)
}

test "only the builder changes the contingency, which outlasts a restart and gives no notice" {
  play(() => {
    (farm, [ann, _, _]) = farm_and_family()
    poll = ann.send(Server.plan.show(farm.id)).poll
    interview = ann.send(Server.answers.mine(farm.id))
    for other in [copy ann, farm.newcomer("Wes"), empty_farm("Eve").bob, signed_in("admin")] {
      expect other.send(farm.budgeting(percent: 10)) fails e and e.kind is :forbidden | :not_found
    }

    expect split(farm) == ([scaffolding, roof, walls], 0, 7_000)
    farm.set_contingency(10)
    kill()
    start([])
    expect split(farm) == ([scaffolding, roof, walls], 3_000, 4_000)
    expect ann.send(Server.plan.show(farm.id)).poll == poll
    expect ann.send(Server.answers.mine(farm.id)) == interview
    farm.set_contingency(0)
    expect split(farm) == ([scaffolding, roof, walls], 0, 7_000)
  })
}

test "a house can be started with a contingency" {
  play(() => {
    bob = joined("Bob")
    id = bob.send(Server.houses.start(Settings { ..hill_farm, contingency: 50 }))
    expect split(Farm { id, bob }) == ([], 15_000, 15_000)
  })
}

test "the server refuses anything but a whole percentage from 0 to 50" {
  play(() => {
    farm = answered_farm()
    fields = `"name":"Hill Farm","budget":30000`
    for (typed, status) in [("51", 400), ("-1", 400), ("2.5", 400), ("50", 200)] {
      expect split(farm) == ([scaffolding, roof, walls], 0, 7_000)
      change = "\{\"was\":\{{fields}},\"now\":\{{fields},\"contingency\":{typed}}}"
      body = "\{\"house_id\":\"{farm.id}\",\"change\":{change}}"
      expect farm.bob.post("/_calls/houses/update", body).status() == status
    }

    expect split(farm) == ([kitchen], 15_000, 1_000)
  })
}

test "a form that's out of date can't undo a new contingency" {
  play(() => {
    farm = empty_farm()
    farm.set_contingency(10)
    renamed = Edit.of(hill_farm, Settings { ..hill_farm, name: "High Farm" })
    expect farm.bob.send(Server.houses.update(farm.id, renamed)) fails e
      and e.code == "changed_elsewhere"
  })
}

test "an overrun uses the contingency, then the money left, and then the planned work's" {
  play(() => {
    (farm, _) = booked_farm()
    farm.set_contingency(10)
    _ = farm.bob.send(farm.recording(roof, Outcome { actual_cost: 18_000 }))
    expect split(farm) == ([scaffolding, roof, walls], 0, 4_000)
    _ = farm.bob.send(farm.recording(roof, Outcome { actual_cost: 19_001 }))
    expect split(farm) == ([scaffolding, roof, walls], 0, 2_999)
    _ = farm.bob.send(farm.recording(roof, Outcome { actual_cost: 24_001 }))
    expect split(farm) == ([scaffolding, roof], 0, 2_999)
    _ = farm.bob.send(farm.recording(roof, Outcome { actual_cost: 27_000 }))
    expect split(farm) == ([scaffolding, roof], 0, 0)
    expect farm.bob.send(farm.recording(roof, Outcome { actual_cost: 27_001 })) fails e
      and e.message == "That would put the booked work £1 over the budget."
  })
}

test "booked work stays in the plan under a higher percentage or a lower budget" {
  play(() => {
    (farm, _) = booked_farm()
    farm.set_contingency(50)
    expect split(farm) == ([scaffolding, roof], 12_000, 0)
    farm.set_contingency(10, budget: 18_000)
    expect split(farm) == ([scaffolding, roof], 0, 0)
    expect farm.bob.send(farm.budgeting(percent: 10, budget: 17_999)) fails e
      and e.message == "That's £1 short of the booked work, which costs £18,000."
  })
}

test "an essential booking is refused if it would now take more from the contingency" {
  play(() => {
    (farm, _) = booked_farm()
    farm.set_contingency(10)
    booking = farm.booking(loft, "The joists are rotten")
    shown = farm.confirmation(loft)
    expect shown.pushed_out == ["Walls"] and shown.from_contingency == 0
    farm.set_contingency(11)
    expect farm.confirmation(loft) == Confirmation { ..shown, from_contingency: 300 }
    expect farm.bob.send(booking) fails e and e.code == "changed_elsewhere"
  })
}

test "a booking that races a new contingency never takes a job that has left the plan" {
  set_time_limit(2m)
  play(() => {
    farm = answered_farm()
    (booking, raise) = (farm.booking(roof), farm.budgeting(percent: 50))
    simulate(only: [], () => {
      replies = tasks.map_index(2, i => if i == 0 {
        farm.bob.post_call(booking)
      } else {
        farm.bob.post_call(raise)
      })

      expect replies[1].status() == 200
      expect split(farm)
        == if replies[0].status() == 200 {
          ([scaffolding, roof], 12_000, 0)
        } else {
          ([kitchen], 15_000, 1_000)
        }
    })
  })
}
