import tasks
import server/scenarios
import ./account { signed_in }
import ./farm { Farm, empty_farm, farm_with_jobs, kitchen, loft, roof, scaffolding, walls }
import ./main { play }

with scenarios

fn titles(farm: Farm) -> List<Text> {
  farm.bob.send(Server.jobs.list(farm.id)).jobs.map(job => Text(job.title))
}

test "only the builder changes costs and jobs" {
  play(() => {
    farm = farm_with_jobs()
    farm.bob.send(Server.jobs.remove(farm.id, loft))
    before = farm.bob.send(Server.jobs.list(farm.id))
    ann = farm.relative("Ann")
    repricing = farm.editing(kitchen, was => Details { ..was, cost: 1 })
    expect ann.send(repricing) fails e and e.message == "Only the builder can change that."
    for other in [copy ann, farm.newcomer("Wes"), empty_farm("Eve").bob, signed_in("admin")] {
      expect other.send(repricing) fails e and e.kind is :forbidden | :not_found
      expect other.send(Server.jobs.add(farm.id, Details { title: "Pool", cost: 1 })) fails _
      expect other.send(Server.jobs.remove(farm.id, walls)) fails _
      expect other.send(Server.jobs.put_back(farm.id, loft)) fails _
    }

    expect ann.send(Server.jobs.list(farm.id)) == before
  })
}

test "a job can need one that was entered later, but not itself or an unknown one" {
  play(() => {
    farm = farm_with_jobs()
    expect farm.bob.send(farm.editing(kitchen, was => Details { ..was, needs: [loft, loft] })).needs
      == [loft]
    expect titles(farm) == ["Scaffolding", "Roof", "Walls", "Loft", "Kitchen"]
    for need in [scaffolding, roof, kitchen] {
      expect farm.bob.send(farm.editing(scaffolding, was => Details {
        ..was,
        needs: [need],
      })) fails e and e.message.contains("make a loop")
    }

    expect farm.bob.send(farm.editing(roof, was => Details { ..was, needs: [99] })) fails e
      and e.message.contains("same list")
  })
}

test "a job is never on the list without what it needs" {
  play(() => {
    farm = farm_with_jobs()
    expect farm.bob.send(Server.jobs.remove(farm.id, roof)) fails e
      and e.message.starts_with("“Loft” needs “Roof” first")

    for id in [loft, roof] { farm.bob.send(Server.jobs.remove(farm.id, id)) }
    expect farm.bob.send(Server.jobs.put_back(farm.id, loft)) fails e
      and e.message == "“Loft” needs “Roof”, so put that back first."

    expect farm.bob.send(Server.jobs.add(farm.id, Details { title: "Porch", cost: 0 })) == 6
    for id in [roof, loft] { farm.bob.send(Server.jobs.put_back(farm.id, id)) }
    expect titles(farm) == ["Scaffolding", "Roof", "Kitchen", "Walls", "Loft", "Porch"]
  })
}

test "of two edits at once that would make a loop between them, one is refused" {
  play(() => {
    simulate(only: [], () => {
      farm = farm_with_jobs()
      edits = [
        farm.editing(kitchen, was => Details { ..was, needs: [walls] }),
        farm.editing(walls, was => Details { ..was, needs: [kitchen] }),
      ]
      replies = tasks.map_index(2, i => farm.bob.post_call(edits[i]))
      expect replies.count(reply => reply.status() == 200) == 1
      expect replies.count(reply => reply.contains("make a loop")) == 1
    })
  })
}

test "a form that's out of date can't undo a new price" {
  play(() => {
    farm = farm_with_jobs()
    stale = farm.editing(kitchen, was => Details { ..was, cost: 13_000 })
    farm.reprice(kitchen, 16_000)
    expect farm.bob.send(stale) fails e and e.code == "changed_elsewhere"
  })
}

test "a house has at most 60 jobs" {
  play(() => {
    farm = farm_with_jobs()
    for number in 6..=60 { _ = farm.add_job("Job {number}", 1) }

    one_more = Server.jobs.add(farm.id, Details { title: "Pool", cost: 1 })
    expect farm.bob.send(one_more) fails e and e.message.contains("60 jobs")
    farm.bob.send(Server.jobs.remove(farm.id, loft))
    expect farm.bob.send(one_more) fails e and e.message.contains("60 jobs")
  })
}

test "the typical jobs can start a builder's list, but never replace one" {
  play(() => {
    farm = empty_farm()
    adding = Server.jobs.add_typical(farm.id)
    expect farm.relative("Ann").send(adding) fails e and e.kind is :forbidden
    farm.bob.send(adding)
    expect titles(farm).size == 11
    expect farm.bob.send(Server.jobs.add(farm.id, Details { title: "Porch", cost: 1 })) == 12
    expect farm.bob.send(adding) fails e and e.message.contains("already has jobs")
  })
}

test "the typical jobs can't take the place of a removed one, whose answers they'd inherit" {
  play(() => {
    farm = empty_farm()
    porch = farm.add_job("Porch", 1)
    farm.bob.send(Server.jobs.remove(farm.id, porch))
    expect farm.bob.send(Server.jobs.add_typical(farm.id)) fails e
      and e.message.contains("already has jobs")
  })
}

test "a job comes back whole after a change of budget" {
  play(() => {
    farm = empty_farm()
    skip = Details { title: "Skip", cost: 250, kind: :preparation, area: :outside, note: "8 yards" }
    id = farm.bob.send(Server.jobs.add(farm.id, skip))
    farm.bob.send(Server.jobs.remove(farm.id, id))
    _ = farm.bob.send(farm.budgeting(budget: 5))
    farm.bob.send(Server.jobs.put_back(farm.id, id))
    expect farm.bob.send(Server.jobs.list(farm.id)).jobs
      == [Job { id, title: "Skip", cost: 250, kind: :preparation, area: :outside, note: "8 yards" }]
  })
}
