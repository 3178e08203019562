import server/scenarios { TestClient, kill, start }
import ../share/job_details { Details }
import ./answers
import ./cottage { add, cottage, edit_job, kitchen, roof, walls }
import ./farm { Farm }
import ./jobs
import ./main { play }

with scenarios

// What a relative's Choose screen is told has changed.
fn notices(farm: Farm, relative: TestClient) -> List<Text> {
  relative.send(Server.answers.mine(farm.id)).changes
    .map(it => "{it.was.title} {it.was.cost} is now {it.now.title} {it.now.cost}")
}

test "a new name or cost is noticed, whether the project won or lost, and after a restart" {
  play(() => {
    (farm, ann) = cottage()
    expect notices(farm, ann).is_empty()
    edit_job(farm, kitchen, was => Details { ..was, title: "Pool" })
    edit_job(farm, walls, was => Details { ..was, cost: 3_999 })
    kill()
    start([])
    expect notices(farm, ann) == ["Kitchen 14000 is now Pool 14000", "Walls 4000 is now Walls 3999"]
  })
}

test "no other change to a project is noticed, not even a new price for what it needs" {
  play(() => {
    (farm, ann) = cottage()
    gazebo = add(farm, "Gazebo", 3_000)
    edit_job(farm, kitchen, was => Details { ..was, note: "Oak", area: :roof, needs: [gazebo] })
    edit_job(farm, gazebo, was => Details { ..was, cost: 9_000 })
    expect notices(farm, ann).is_empty()
  })
}

test "a notice gives the oldest terms that differ, among the answers that still stand" {
  play(() => {
    (farm, ann) = cottage()
    edit_job(farm, roof, was => Details { ..was, cost: 13_000 })
    gazebo = add(farm, "Gazebo", 3_000)
    farm.answer_all(ann, [kitchen, roof, walls, gazebo])  // This starts with Gazebo or Roof.
    expect notices(farm, ann) == ["Roof 12000 is now Roof 13000"]

    edit_job(farm, roof, was => Details { ..was, cost: 12_000 })
    expect notices(farm, ann) == ["Roof 13000 is now Roof 12000"]

    edit_job(farm, roof, was => Details { ..was, cost: 11_000 })
    expect notices(farm, ann) == ["Roof 12000 is now Roof 11000"]
    ann.send(Server.answers.take_back(farm.id, kitchen, roof))
    ann.send(Server.answers.take_back(farm.id, roof, walls))
    expect notices(farm, ann) == ["Roof 13000 is now Roof 11000"]
    ann.send(Server.answers.take_back(farm.id, roof, gazebo))
    expect notices(farm, ann).is_empty()
  })
}

test "a notice waits while its project is off the list" {
  play(() => {
    (farm, ann) = cottage()
    edit_job(farm, kitchen, was => Details { ..was, title: "Pool", kind: :preparation })
    expect notices(farm, ann).is_empty()
    edit_job(farm, kitchen, was => Details { ..was, kind: :project })
    farm.bob.send(Server.jobs.remove(farm.id, kitchen))
    expect notices(farm, ann).is_empty()
    farm.bob.send(Server.jobs.put_back(farm.id, kitchen))
    expect notices(farm, ann) == ["Kitchen 14000 is now Pool 14000"]
  })
}
