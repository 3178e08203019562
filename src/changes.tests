import calls { ExportCall, Seen }
import tasks
import server/backend { fake_user }
import server/scenarios { TestClient, kill, start }
import ../share/job_details { Details }
import ../share/job_list { Title }
import ../share/money { Money }
import ./answers
import ./cottage { cottage, kitchen, roof, walls }
import ./earlier_release { saved_farm }
import ./family
import ./farm { Farm, empty_farm }
import ./jobs
import ./main { play }
import ./plan

with scenarios

// What a relative's Choose screen is told has changed.
fn notices(farm: Farm, relative: TestClient) -> List<Text> {
  relative.send(Server.answers.mine(farm.id)).changes
    .map(it => "{it.was.title} {it.was.cost} is now {it.now.title} {it.now.cost}")
}

test "a new name or cost is noticed, whether the project won or lost, and after a restart" {
  play(() => {
    (farm, ann) = cottage()
    expect notices(farm, ann).is_empty()
    farm.edit_job(kitchen, was => Details { ..was, title: "Pool" })
    farm.reprice(walls, 3_999)
    kill()
    start([])
    expect notices(farm, ann) == ["Kitchen 14000 is now Pool 14000", "Walls 4000 is now Walls 3999"]
  })
}

test "no other change to a project is noticed, not even a new price for what it needs" {
  play(() => {
    (farm, ann) = cottage()
    gazebo = farm.add_job("Gazebo", 3_000)
    farm.edit_job(kitchen, was => Details { ..was, note: "Oak", area: :roof, needs: [gazebo] })
    farm.reprice(gazebo, 9_000)
    expect notices(farm, ann).is_empty()
  })
}

test "a notice gives the oldest terms that differ, among the answers that still stand" {
  play(() => {
    (farm, ann) = cottage()
    farm.reprice(roof, 13_000)
    gazebo = farm.add_job("Gazebo", 3_000)
    farm.answer_all(ann, [kitchen, roof, walls, gazebo])  // This starts with Gazebo or Roof.
    expect notices(farm, ann) == ["Roof 12000 is now Roof 13000"]

    farm.reprice(roof, 12_000)
    expect notices(farm, ann) == ["Roof 13000 is now Roof 12000"]

    farm.reprice(roof, 11_000)
    expect notices(farm, ann) == ["Roof 12000 is now Roof 11000"]
    ann.send(Server.answers.take_back(farm.id, kitchen, roof))
    ann.send(Server.answers.take_back(farm.id, roof, walls))
    expect notices(farm, ann) == ["Roof 13000 is now Roof 11000"]
    ann.send(Server.answers.take_back(farm.id, roof, gazebo))
    expect notices(farm, ann).is_empty()
  })
}

test "a notice waits while its project is off the list" {
  play(() => {
    (farm, ann) = cottage()
    farm.edit_job(kitchen, was => Details { ..was, title: "Pool", kind: :preparation })
    expect notices(farm, ann).is_empty()
    farm.edit_job(kitchen, was => Details { ..was, kind: :project })
    farm.bob.send(Server.jobs.remove(farm.id, kitchen))
    expect notices(farm, ann).is_empty()
    farm.bob.send(Server.jobs.put_back(farm.id, kitchen))
    expect notices(farm, ann) == ["Kitchen 14000 is now Pool 14000"]
  })
}

fn keeping(farm: Farm, project: Int, title: Title, cost: Money) -> ExportCall<()> {
  Server.answers.keep(farm.id, project, Seen.of(Terms { title, cost }))
}

test "keeping accepts one project for one relative, until it changes again" {
  play(() => {
    (farm, ann) = cottage()
    cy = farm.relative("Cy")
    farm.answer_all(cy, [walls, roof, kitchen])
    farm.reprice(roof, 1)
    farm.reprice(walls, 2)
    ann.send(keeping(farm, roof, "Roof", 1))
    expect notices(farm, ann) == ["Walls 4000 is now Walls 2"]
    expect notices(farm, cy) == ["Roof 12000 is now Roof 1", "Walls 4000 is now Walls 2"]
    expect farm.question_for(ann) is none

    farm.reprice(roof, 12_000)
    expect notices(farm, ann) == ["Roof 1 is now Roof 12000", "Walls 4000 is now Walls 2"]
  })
}

test "keeping is refused once the name or cost has changed again, but not the description" {
  play(() => {
    (farm, ann) = cottage()
    farm.edit_job(kitchen, was => Details { ..was, title: "Pool", cost: 15_000 })
    for stale in [keeping(farm, kitchen, "Pond", 15_000), keeping(farm, kitchen, "Pool", 14_000)] {
      expect ann.send(stale) fails e and e.message.contains("changed this project again")
    }

    as_shown = keeping(farm, kitchen, "Pool", 15_000)
    farm.bob.send(Server.jobs.remove(farm.id, kitchen))
    expect ann.send(as_shown) fails e and e.message == "That project is no longer on the list."
    farm.bob.send(Server.jobs.put_back(farm.id, kitchen))
    expect notices(farm, ann).size == 1

    farm.edit_job(kitchen, was => Details { ..was, note: "Heated" })
    ann.send(as_shown)
    expect notices(farm, ann).is_empty()
  })
}

test "nobody else can keep a relative's answers, and nor can they while they're outside" {
  play(() => {
    (farm, ann) = cottage()
    farm.reprice(kitchen, 15_000)
    (keep, ann_id) = (keeping(farm, kitchen, "Kitchen", 15_000), farm.id_of("Ann"))
    farm.relative("Cy").send(keep)
    farm.bob.send(Server.family.remove(farm.id, ann_id))
    for other in [copy farm.bob, copy ann, farm.newcomer("Wes"), empty_farm("Eve").bob] {
      expect other.send(keep) fails e and e.kind is :forbidden | :not_found
    }

    ann.send(Server.family.ask_to_join(farm.id))
    farm.bob.send(Server.family.let_in(farm.id, ann_id))
    expect notices(farm, ann) == ["Kitchen 14000 is now Kitchen 15000"]
  })
}

test "a price that changes just as it's being accepted is never taken as accepted" {
  play(() => {
    simulate(only: [], () => {
      (farm, ann) = cottage()
      farm.reprice(kitchen, 15_000)
      were_saved = tasks.map_index(2, i => if i == 0 {
        ann.post_call(keeping(farm, kitchen, "Kitchen", 15_000)).status() == 200
      } else {
        farm.reprice(kitchen, 16_000)
        true
      })

      accepted = if were_saved[0] { 15_000 } else { 14_000 }
      expect notices(farm, ann) == ["Kitchen {accepted} is now Kitchen 16000"]
    })
  })
}

test "answers that were saved without terms count, and give a notice only once they're kept" {
  (bob, ann) = (fake_user("bob"), fake_user("ann"))
  (cheap, dear) = (Details { title: "Kitchen", cost: 4 }, Details { title: "Kitchen", cost: 5 })
  var db = saved_farm([Details { title: "Roof", cost: 3 }, copy cheap], budget: 5)
  db.save_ballot("farm", "ann", [Answer { winner: kitchen, loser: roof }])
  _ = jobs.update(bob, edit db, "farm", kitchen, calls.Edit.of(cheap, dear))
  expect plan.show(bob, db, "farm").plan.work.map(job => job.id) == [kitchen]
  expect answers.mine(ann, db, "farm").changes.is_empty()

  answers.keep(ann, edit db, "farm", kitchen, Seen.of(Terms { title: "Kitchen", cost: 5 }))
  _ = jobs.update(bob, edit db, "farm", kitchen, calls.Edit.of(dear, cheap))
  expect answers.mine(ann, db, "farm").changes.map(change => change.was.cost) == [5]
}
