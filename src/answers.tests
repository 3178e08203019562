import tasks
import server/scenarios { TestClient, kill, start }
import ./farm { Farm, empty_farm, farm_with_jobs, kitchen, loft, roof, scaffolding, walls }
import ./main { play }
import ./jobs
import ./family

with scenarios

fn ranking(farm: Farm, relative: TestClient) -> List<Int> {
  relative.send(Server.answers.mine(farm.id)).ranking.map(ranked => ranked.project.id)
}

// An answer about any two jobs, as an old tab or a script might send.
fn preferring(farm: Farm, winner: Int, loser: Int) -> calls.ExportCall<()> {
  listed =
    job_list.JobList.of(farm.bob.send(Server.jobs.list(farm.id)).jobs) else panic("it's in order")
  [left, right] = [winner, loser].map(id => Choice {
    project: listed[id - 1],
    prerequisites: listed.filter(
      job => job.id != id and with_prerequisites(listed, id).has(job.id)
    ),
  }) else never

  Server.answers.choose(farm.id, Seen.of(Question { left, right }), :left)
}

test "each relative's answers make their own ranking, which outlasts a restart" {
  play(() => {
    farm = farm_with_jobs()
    (ann, cy) = (farm.relative("Ann"), farm.relative("Cy"))
    farm.answer_all(ann, [walls, roof, loft, kitchen])
    farm.answer_all(cy, [kitchen, loft, roof, walls])
    cy.send(Server.answers.start_over(farm.id))
    kill()
    start([])
    expect ranking(farm, ann) == [walls, roof, loft, kitchen]
    expect cy.send(Server.answers.mine(farm.id)).answer_count == 0
  })
}

test "only a relative who has been let in can answer" {
  play(() => {
    farm = farm_with_jobs()
    for other in [copy farm.bob, farm.newcomer("Wes"), empty_farm("Eve").bob] {
      expect other.send(Server.answers.mine(farm.id)) fails e and e.kind is :forbidden | :not_found
      expect other.send(preferring(farm, roof, kitchen)) fails e
        and e.kind is :forbidden | :not_found
    }
  })
}

test "an answer that's implied isn't added, and one that contradicts the rest is refused" {
  play(() => {
    farm = farm_with_jobs()
    ann = farm.relative("Ann")
    ann.send(preferring(farm, roof, walls))
    ann.send(preferring(farm, walls, kitchen))
    ann.send(preferring(farm, roof, kitchen))
    expect ann.send(preferring(farm, kitchen, roof)) fails e
      and e.message.contains("the other way round")
    for not_a_rival in [roof, scaffolding] {
      expect ann.send(preferring(farm, roof, not_a_rival)) fails e
        and e.message.contains("no longer applies")
    }

    expect ann.send(Server.answers.mine(farm.id)).answer_count == 2
  })
}

test "of three answers at once that go round in a circle, two are saved" {
  play(() => {
    simulate(only: [], () => {
      farm = farm_with_jobs()
      ann = farm.relative("Ann")
      circle = [
        preferring(farm, roof, walls),
        preferring(farm, walls, loft),
        preferring(farm, loft, roof),
      ]
      replies = tasks.map_index(3, i => ann.post_call(circle[i]))
      expect replies.count(reply => reply.status() == 200) == 2
      expect ann.send(Server.answers.mine(farm.id)).answer_count == 2
    })
  })
}

test "an answer is saved once, even if the server crashes or its disk fails" {
  play(() => {
    farm = farm_with_jobs()
    ann = farm.relative("Ann")
    (same_call, answer) =
      (ann.with_header("idempotency-key", "k1"), preferring(farm, roof, kitchen))
    _ = simulate(() => same_call.post_call(answer))
    same_call.send(answer)
    expect ann.send(Server.answers.mine(farm.id)).answer_count == 1
  })
}

test "an answer is refused if a job's price has changed since it was shown" {
  play(() => {
    farm = farm_with_jobs()
    (ann, stale) = (farm.relative("Ann"), preferring(farm, kitchen, roof))
    farm.reprice(kitchen, 28_000)
    expect ann.send(stale) fails e and e.message.contains("Have another look")
  })
}

test "answers outlast a job's removal and a relative's, but go when they leave" {
  play(() => {
    farm = farm_with_jobs()
    ann = farm.relative("Ann")
    for (winner, loser) in [(roof, walls), (walls, kitchen), (kitchen, loft)] {
      ann.send(preferring(farm, winner, loser))
    }

    farm.bob.send(Server.jobs.remove(farm.id, walls))
    is_leaving = each(false, true)
    if is_leaving {
      ann.send(Server.family.leave(farm.id))
    } else {
      farm.bob.send(Server.family.remove(farm.id, farm.id_of("Ann")))
    }

    ann.send(Server.family.ask_to_join(farm.id))
    farm.bob.send(Server.family.let_in(farm.id, farm.id_of("Ann")))
    expect (farm.question_for(ann) is not none) == is_leaving
  })
}
