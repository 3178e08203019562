import calls { Edit }
import tasks
import server/scenarios { kill, start }
import ../share/job_details { Details }
import ./account { signed_in }
import ./cottage { edit_job }
import ./family
import ./farm {
  Farm, answered_farm, booked_farm, empty_farm, farm_with_jobs, hill_farm, kitchen, loft, roof,
  scaffolding, walls,
}
import ./houses { Settings }
import ./jobs
import ./main { play }
import ./answers
import ../share/money

with scenarios

fn booked(farm: Farm) -> List<(Int, Booking)> {
  farm.bob.send(Server.jobs.list(farm.id)).jobs.filter_map(job => (job.id, try job.booking))
}

fn quotes(confirmation: Confirmation) -> List<Text> {
  confirmation.jobs.map(quote => "{quote.terms.title} {quote.terms.cost}")
}

test "only the builder books a job, which books what it needs and outlasts a restart" {
  play(() => {
    farm = answered_farm()
    expect quotes(farm.confirmation(roof)) == ["Scaffolding 3000", "Roof 15000"]
    booking = farm.booking(roof, "It's in the plan, so this isn't kept")
    for other in [
      farm.relative("Bea"),
      farm.newcomer("Wes"),
      empty_farm("Eve").bob,
      signed_in("admin"),
    ] {
      expect other.send(booking) fails e and e.kind is :forbidden | :not_found
    }

    expect booked(farm).is_empty()
    farm.bob.send(booking)
    kill()
    start([])
    expect booked(farm) == [(scaffolding, Booking {}), (roof, Booking {})]
    expect farm.funded() == ([scaffolding, roof, walls], 7_000)
    expect quotes(farm.confirmation(walls)) == ["Walls 5000"]
    expect farm.bob.send(booking) fails e and e.message == "“Roof” has already been booked."
  })
}

test "booked work stays in the plan, whoever's answers count" {
  play(() => {
    (farm, [_, cy, _]) = booked_farm()
    for name in ["Ann", "Di"] {
      farm.bob.send(Server.family.remove(farm.id, farm.id_of(name)))
    }

    expect farm.funded() == ([scaffolding, roof, walls], 7_000)
    cy.send(Server.answers.start_over(farm.id))
    expect farm.funded() == ([scaffolding, roof], 12_000)
  })
}

type Meanwhile = reprice | rename | need_more | book_a_part | remove

test "a booking is refused if its list has changed since it was shown" {
  play(() => {
    farm = answered_farm()
    booking = farm.booking(walls)
    match each(Meanwhile.all) {
      :reprice => edit_job(farm, scaffolding, was => Details { ..was, cost: 3_001 })
      :rename => edit_job(farm, walls, was => Details { ..was, title: "Garden walls" })
      :need_more => edit_job(farm, walls, was => Details { ..was, needs: [roof] })
      :book_a_part => farm.bob.send(farm.booking(scaffolding))
      :remove => farm.bob.send(Server.jobs.remove(farm.id, walls))
    }

    before = booked(farm)
    expect farm.bob.send(booking) fails e
      and (e.code == "changed_elsewhere" or e.kind is :not_found)
    expect booked(farm) == before
  })
}

test "a new description doesn't stop a booking" {
  play(() => {
    farm = answered_farm()
    booking = farm.booking(walls)
    edit_job(farm, walls, was => Details { ..was, note: "Lime mortar" })
    farm.bob.send(booking)
  })
}

test "a job outside the plan is booked only with a visible reason, and within the budget" {
  play(() => {
    (farm, _) = booked_farm()
    dry_rot = farm.bob.send(Server.jobs.add(farm.id, Details {
      title: "Dry rot",
      cost: 8_000,
      kind: :preparation,
    }))

    reasons: List<Reason> = ["", " ", "\u{200b}"]
    for reason in reasons {
      expect farm.bob.send(farm.booking(dry_rot, reason)) fails e
        and e.message == "Give the reason, in up to 300 characters."
    }

    expect farm.confirmation(dry_rot).pushed_out == ["Walls"]
    farm.bob.send(farm.booking(dry_rot, "The purlins are unsafe"))
    expect booked(farm)[2] == (dry_rot, Booking { reason: "The purlins are unsafe" })
    expect farm.funded() == ([scaffolding, roof, dry_rot], 4_000)
    expect farm.confirmation(kitchen).over_budget == 10_000
    expect farm.bob.send(farm.booking(kitchen, "We have to eat")) fails e
      and e.message == "That would put the booked work £10,000 over the budget."
  })
}

test "an essential booking is refused if it would now push out something else" {
  play(() => {
    farm = answered_farm()
    expect farm.confirmation(kitchen).pushed_out == ["Roof"]
    booking = farm.booking(kitchen, "We have to eat")
    edit_job(farm, loft, was => Details { ..was, cost: 7_000 })
    expect farm.confirmation(kitchen).pushed_out == ["Roof", "Loft"]
    expect farm.bob.send(booking) fails e and e.code == "changed_elsewhere"
  })
}

test "before anybody has answered, work can be booked as essential, and only it has the reason" {
  play(() => {
    farm = farm_with_jobs()
    farm.bob.send(farm.booking(roof, "It leaks"))
    expect booked(farm) == [(scaffolding, Booking {}), (roof, Booking { reason: "It leaks" })]
    expect farm.funded() == ([scaffolding, roof], 12_000)
  })
}

test "a booked job keeps its name, kind, prerequisites and price, and stays on the list" {
  play(() => {
    (farm, _) = booked_farm()
    was = Details { title: "Roof", cost: 15_000, needs: [scaffolding], area: :roof }
    for edited in [
      Details { ..was, title: "roof" },
      Details { ..was, cost: 15_001 },
      Details { ..was, kind: :preparation },
      Details { ..was, needs: [] },
      Details { ..was, needs: [scaffolding, walls] },
    ] {
      expect farm.bob.send(Server.jobs.update(farm.id, roof, Edit.of(was, edited))) fails e
        and e.message.starts_with("“Roof” is booked, so its name")
    }

    expect farm.bob.send(Server.jobs.remove(farm.id, roof)) fails e
      and e.message == "“Roof” is booked, so it can't be removed."

    edited = Details { ..was, note: "Welsh slate", area: :other }
    expect farm.bob.send(Server.jobs.update(farm.id, roof, Edit.of(was, edited))) == edited
    expect booked(farm) == [(scaffolding, Booking {}), (roof, Booking {})]
  })
}

fn set_budget(farm: Farm, budget: money.Money) -> calls.ExportCall<Settings> {
  Server.houses.update(farm.id, Edit.of(hill_farm, Settings { ..hill_farm, budget }))
}

test "the budget can't go below the booked work" {
  play(() => {
    (farm, _) = booked_farm()
    expect farm.bob.send(set_budget(farm, 17_999)) fails e
      and e.message == "That's £1 short of the booked work, which costs £18,000."
    _ = farm.bob.send(set_budget(farm, 18_000))
    expect farm.funded() == ([scaffolding, roof], 0)
  })
}

test "of a booking and a cut in the budget that can't both hold, one is refused" {
  set_time_limit(2m)
  play(() => {
    farm = answered_farm()
    (booking, cut) = (farm.booking(roof), set_budget(farm, 17_999))
    simulate(only: [], () => {
      replies = tasks.map_index(2, i => if i == 0 {
        farm.bob.post_call(booking)
      } else {
        farm.bob.post_call(cut)
      })

      expect replies.count(reply => reply.status() == 200) == 1
      expect farm.funded()
        == if replies[0].status() == 200 {
          ([scaffolding, roof, walls], 7_000)
        } else {
          ([kitchen], 3_999)
        }
    })
  })
}
