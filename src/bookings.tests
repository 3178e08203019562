import calls { Edit }
import tasks
import server/scenarios { kill, start }
import ../share/job_details { Details }
import ./account { signed_in }
import ./family
import ./farm {
  Farm, answered_farm, booked_farm, empty_farm, farm_with_jobs, kitchen, loft, roof, scaffolding,
  walls,
}
import ./jobs
import ./main { play }
import ./plan
import ./answers

with scenarios

fn booked(farm: Farm) -> List<(Int, Booking)> {
  farm.bob.send(Server.jobs.list(farm.id)).jobs.filter_map(job => (job.id, try job.booking))
}

fn quotes(confirmation: Confirmation) -> List<Text> {
  confirmation.jobs.map(quote => "{quote.terms.title} {quote.terms.cost}")
}

test "only the builder books a job, which books what it needs and outlasts a restart" {
  play(() => {
    farm = answered_farm()
    expect quotes(farm.confirmation(roof)) == ["Scaffolding 3000", "Roof 15000"]
    booking = farm.booking(roof, "It's in the plan, so this isn't kept")
    for other in [
      farm.relative("Bea"),
      farm.newcomer("Wes"),
      empty_farm("Eve").bob,
      signed_in("admin"),
    ] {
      expect other.send(booking) fails e and e.kind is :forbidden | :not_found
    }

    expect booked(farm).is_empty()
    farm.bob.send(booking)
    kill()
    start([])
    expect booked(farm) == [(scaffolding, Booking {}), (roof, Booking {})]
    expect farm.funded() == ([scaffolding, roof, walls], 7_000)
    expect quotes(farm.confirmation(walls)) == ["Walls 5000"]
    expect farm.bob.send(booking) fails e and e.message == "“Roof” has already been booked."
  })
}

test "booked work stays in the plan, whoever's answers count" {
  play(() => {
    (farm, [_, cy, _]) = booked_farm()
    for name in ["Ann", "Di"] {
      farm.bob.send(Server.family.remove(farm.id, farm.id_of(name)))
    }

    expect farm.funded() == ([scaffolding, roof, walls], 7_000)
    cy.send(Server.answers.start_over(farm.id))
    expect farm.funded() == ([scaffolding, roof], 12_000)
  })
}

type Meanwhile = reprice | rename | need_more | book_a_part | remove

test "a booking is refused if its list has changed since it was shown" {
  play(() => {
    farm = answered_farm()
    booking = farm.booking(walls)
    match each(Meanwhile.all) {
      :reprice => farm.reprice(scaffolding, 3_001)
      :rename => farm.edit_job(walls, was => Details { ..was, title: "Garden walls" })
      :need_more => farm.edit_job(walls, was => Details { ..was, needs: [roof] })
      :book_a_part => farm.bob.send(farm.booking(scaffolding))
      :remove => farm.bob.send(Server.jobs.remove(farm.id, walls))
    }

    before = booked(farm)
    expect farm.bob.send(booking) fails e
      and (e.code == "changed_elsewhere" or e.kind is :not_found)
    expect booked(farm) == before
  })
}

test "a new description doesn't stop a booking" {
  play(() => {
    farm = answered_farm()
    booking = farm.booking(walls)
    farm.edit_job(walls, was => Details { ..was, note: "Lime mortar" })
    farm.bob.send(booking)
  })
}

test "a job outside the plan is booked only with a visible reason, and within the budget" {
  play(() => {
    (farm, _) = booked_farm()
    dry_rot = farm.bob.send(Server.jobs.add(farm.id, Details {
      title: "Dry rot",
      cost: 8_000,
      kind: :preparation,
    }))

    reasons: List<Reason> = ["", " ", "\u{200b}"]
    for reason in reasons {
      expect farm.bob.send(farm.booking(dry_rot, reason)) fails e
        and e.message == "Give the reason, in up to 300 characters."
    }

    expect farm.confirmation(dry_rot).pushed_out == ["Walls"]
    farm.bob.send(farm.booking(dry_rot, "The purlins are unsafe"))
    expect booked(farm)[2] == (dry_rot, Booking { reason: "The purlins are unsafe" })
    expect farm.funded() == ([scaffolding, roof, dry_rot], 4_000)
    expect farm.confirmation(kitchen).over_budget == 10_000
    expect farm.bob.send(farm.booking(kitchen, "We have to eat")) fails e
      and e.message == "That would put the booked work £10,000 over the budget."
  })
}

test "an essential booking is refused if it would now push out something else" {
  play(() => {
    farm = answered_farm()
    expect farm.confirmation(kitchen).pushed_out == ["Roof"]
    booking = farm.booking(kitchen, "We have to eat")
    farm.reprice(loft, 7_000)
    expect farm.confirmation(kitchen).pushed_out == ["Roof", "Loft"]
    expect farm.bob.send(booking) fails e and e.code == "changed_elsewhere"
  })
}

test "before anybody has answered, work can be booked as essential, and only it has the reason" {
  play(() => {
    farm = farm_with_jobs()
    farm.bob.send(farm.booking(roof, "It leaks"))
    expect booked(farm) == [(scaffolding, Booking {}), (roof, Booking { reason: "It leaks" })]
    expect farm.funded() == ([scaffolding, roof], 12_000)
  })
}

test "a booked job keeps its name, kind, prerequisites and price, and stays on the list" {
  play(() => {
    (farm, _) = booked_farm()
    was = Details { title: "Roof", cost: 15_000, needs: [scaffolding], area: :roof }
    for edited in [
      Details { ..was, title: "roof" },
      Details { ..was, cost: 15_001 },
      Details { ..was, kind: :preparation },
      Details { ..was, needs: [] },
      Details { ..was, needs: [scaffolding, walls] },
    ] {
      expect farm.bob.send(Server.jobs.update(farm.id, roof, Edit.of(was, edited))) fails e
        and e.message.starts_with("“Roof” is booked, so its name")
    }

    expect farm.bob.send(Server.jobs.remove(farm.id, roof)) fails e
      and e.message == "“Roof” is booked, so it can't be removed."

    edited = Details { ..was, note: "Welsh slate", area: :other }
    expect farm.bob.send(Server.jobs.update(farm.id, roof, Edit.of(was, edited))) == edited
    expect booked(farm) == [(scaffolding, Booking {}), (roof, Booking {})]
  })
}

test "the budget can't go below the booked work" {
  play(() => {
    (farm, _) = booked_farm()
    expect farm.bob.send(farm.budgeting(budget: 17_999)) fails e
      and e.message == "That's £1 short of the booked work, which costs £18,000."
    _ = farm.bob.send(farm.budgeting(budget: 18_000))
    expect farm.funded() == ([scaffolding, roof], 0)
  })
}

test "of a booking and a cut in the budget that can't both hold, one is refused" {
  set_time_limit(2m)
  play(() => {
    farm = answered_farm()
    (booking, cut) = (farm.booking(roof), farm.budgeting(budget: 17_999))
    simulate(only: [], () => {
      replies = tasks.map_index(2, i => if i == 0 {
        farm.bob.post_call(booking)
      } else {
        farm.bob.post_call(cut)
      })

      expect replies.count(reply => reply.status() == 200) == 1
      expect farm.funded()
        == if replies[0].status() == 200 {
          ([scaffolding, roof, walls], 7_000)
        } else {
          ([kitchen], 3_999)
        }
    })
  })
}

// ## Following a booking

const done = Outcome { is_done: true }

test "only the builder gives an actual cost, marks a job done or cancels" {
  play(() => {
    (farm, [ann, _, _]) = booked_farm()
    for other in [ann, farm.newcomer("Wes"), empty_farm("Eve").bob, signed_in("admin")] {
      for call in [
        farm.recording(roof, Outcome { actual_cost: 1 }),
        farm.recording(scaffolding, done),
      ] {
        expect other.send(call) fails e and e.kind is :forbidden | :not_found
      }

      expect other.send(farm.cancelling(roof)) fails e and e.kind is :forbidden | :not_found
    }

    expect booked(farm) == [(scaffolding, Booking {}), (roof, Booking {})]
  })
}

test "the plan follows an actual cost, up to the budget, and nobody gets a notice" {
  play(() => {
    (farm, [ann, _, _]) = booked_farm()
    _ = farm.bob.send(farm.recording(roof, Outcome { actual_cost: 23_000 }))
    expect farm.funded() == ([scaffolding, roof], 4_000)
    expect ann.send(Server.answers.mine(farm.id)).changes.is_empty()
    expect ann.send(Server.plan.show(farm.id)).poll.voters.all(voter => voter.changes.is_empty())
    expect farm.bob.send(farm.recording(roof, Outcome { actual_cost: 27_001 })) fails e
      and e.message == "That would put the booked work £1 over the budget."
    _ = farm.bob.send(farm.recording(roof, Outcome { actual_cost: 27_000 }))
    expect farm.funded() == ([scaffolding, roof], 0)
    _ = farm.bob.send(farm.recording(roof, Outcome { actual_cost: 13_000 }))
    expect farm.funded() == ([scaffolding, roof, kitchen], 0)
    _ = farm.bob.send(farm.recording(roof, Outcome {}))
    expect farm.funded() == ([scaffolding, roof, walls], 7_000)
  })
}

test "an actual cost can't be cleared once the saving has been booked for something else" {
  play(() => {
    (farm, _) = booked_farm()
    _ = farm.bob.send(farm.recording(roof, Outcome { actual_cost: 13_000 }))
    farm.bob.send(farm.booking(kitchen))
    expect farm.bob.send(farm.recording(roof, Outcome {})) fails e
      and e.message == "That would put the booked work £2,000 over the budget."
  })
}

test "jobs are done in building order, and are undone and cancelled in the other" {
  play(() => {
    (farm, _) = booked_farm()
    expect farm.bob.send(farm.cancelling(scaffolding)) fails e
      and e.message == "“Roof” is booked and needs “Scaffolding”, so cancel that first."
    expect farm.bob.send(farm.recording(roof, done)) fails e
      and e.message == "“Roof” needs “Scaffolding”, which isn't done yet."
    for id in [scaffolding, roof] { _ = farm.bob.send(farm.recording(id, done)) }
    _ = farm.bob.send(farm.recording(roof, Outcome { ..done, actual_cost: 16_000 }))
    expect farm.bob.send(farm.recording(scaffolding, Outcome {})) fails e
      and e.message == "“Roof” is done and needs “Scaffolding”, so undo that first."
    expect farm.bob.send(farm.cancelling(roof)) fails e
      and e.message == "“Roof” is done, so its booking can't be cancelled."

    _ = farm.bob.send(farm.recording(roof, Outcome { actual_cost: 16_000 }))
    farm.bob.send(farm.cancelling(roof))
    expect booked(farm) == [(scaffolding, Booking { is_done: true })]
    expect farm.funded() == ([scaffolding, roof, walls], 7_000)
  })
}

test "an essential job keeps its reason until it's cancelled" {
  play(() => {
    farm = answered_farm()
    farm.bob.send(farm.booking(kitchen, "We have to eat"))
    _ = farm.bob.send(farm.recording(kitchen, Outcome { actual_cost: 1 }))
    expect booked(farm) == [(kitchen, Booking { reason: "We have to eat", actual_cost: 1 })]
    farm.bob.send(farm.cancelling(kitchen))
    expect booked(farm).is_empty() and farm.funded() == ([scaffolding, roof, walls], 7_000)
  })
}

test "a screen that's out of date can't overwrite or cancel away a new actual cost" {
  play(() => {
    (farm, _) = booked_farm()
    (recording, cancelling) =
      (farm.recording(roof, Outcome { actual_cost: 1 }), farm.cancelling(roof))
    _ = farm.bob.send(farm.recording(roof, Outcome { actual_cost: 16_000 }))
    expect farm.bob.send(recording) fails e and e.code == "changed_elsewhere"
    expect farm.bob.send(cancelling) fails e and e.code == "changed_elsewhere"
  })
}

test "a job isn't booked while what it needs is being cancelled" {
  set_time_limit(2m)
  play(() => {
    farm = answered_farm()
    farm.bob.send(farm.booking(scaffolding))
    both = [farm.booking(roof), farm.cancelling(scaffolding)]
    simulate(only: [], () => {
      replies = tasks.map_index(2, i => farm.bob.post_call(both[i]))
      expect replies.count(reply => reply.status() == 200) == 1
      expect booked(farm).size == if replies[0].status() == 200 { 2 } else { 0 }
    })
  })
}
