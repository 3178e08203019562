import tasks
import server/scenarios
import ./family
import ./farm { Farm, farm_tastes, farm_with_jobs, kitchen, loft, roof, scaffolding, walls }
import ./jobs
import ./main { play }

with scenarios

test "everyone is sent the same plan, after answering at the same time" {
  set_time_limit(2m)
  play(() => {
    farm = farm_with_jobs()
    relatives = ["Ann", "Cy", "Di"].map(name => farm.relative(name))
    simulate(only: [], () => {
      _ = tasks.map_index(3, i => farm.answer_all(relatives[i], farm_tastes[i]))
    })

    expect farm.funded() == ([scaffolding, roof, walls], 7_000)
    for relative in relatives {
      report = relative.send(Server.plan.show(farm.id))
      expect report.plan == farm.bob.send(Server.plan.show(farm.id)).plan
      expect report.poll.ranking.map(score => (score.project.id, score.points))
        == [(roof, 14), (kitchen, 10), (walls, 8), (loft, 4)]
    }
  })
}

test "the plan follows the costs, and whose answers count" {
  play(() => {
    farm = farm_with_jobs()
    ann = farm.relative("Ann")
    expect farm.funded() == ([], 30_000)
    farm.answer_all(ann, [kitchen, roof, walls, loft])
    expect farm.funded() == ([scaffolding, kitchen, walls], 8_000)
    farm.reprice(kitchen, 12_000)
    expect farm.funded() == ([scaffolding, roof, kitchen], 0)
    farm.bob.send(Server.family.remove(farm.id, farm.id_of("Ann")))
    ann.send(Server.family.ask_to_join(farm.id))
    expect farm.funded() == ([], 30_000)
  })
}

test "a house's only project is funded with no questions" {
  play(() => {
    farm = farm_with_jobs()
    for id in [loft, kitchen, walls] { farm.bob.send(Server.jobs.remove(farm.id, id)) }
    expect farm.funded() == ([scaffolding, roof], 12_000)
  })
}
