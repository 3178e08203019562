// A project whose name or cost has changed since someone answered.
import test_tabs { BrowserTab, css }
import server/scenarios { wait }
import ../../share/job_details { Details }
import ../../share/money { Money }
import ../cottage { add, cottage, edit_job, kitchen, read_plan, roof, walls }
import ../farm { Farm }
import ../jobs
import ../main { play }

with scenarios, test_tabs

fn rewrite_kitchen(farm: Farm) {
  edit_job(farm, kitchen, was => Details { ..was, title: "Swimming pool", cost: 30_000 })
}

fn reprice_kitchen(farm: Farm, cost: Money) {
  edit_job(farm, kitchen, was => Details { ..was, cost })
  wait(1s)
}

// What each notice says that a project was, and then what it is.
fn notices(tab: BrowserTab) -> List<Text> { tab.texts(css(".change dd")) }

test "a relative who has finished is told of a rewritten project, and keeps her answers" {
  play(() => {
    (farm, ann) = cottage()
    rewrite_kitchen(farm)
    (office, home) = (farm.open(farm.bob), farm.open(ann, "/choose"))
    pool_alone: List<Text> = [
      "Swimming pool, 4 points: Funded",
      "Roof, 2 points: Won't fit",
      "Walls, 0 points: Won't fit",
      "£0",
    ]

    expect read_plan(office) == pool_alone
    expect notices(home) == ["Kitchen, £14,000", "Swimming pool, £30,000"]

    home.click("Keep my answers")
    wait(2s)
    expect notices(home).is_empty() and home.is_visible("That's your ranking done")
    expect read_plan(office) == pool_alone
  })
}

test "a relative asks to be asked again, and the rewritten project waits for that" {
  play(() => {
    (farm, ann) = cottage()
    rewrite_kitchen(farm)
    (office, home) = (farm.open(farm.bob), farm.open(ann, "/choose"))
    home.click("Ask me again")
    wait(2s)
    expect notices(home).is_empty() and home.texts(css(".choice strong")).has("Swimming pool")
    expect read_plan(office) == [
      "Roof, 3 points: Funded",
      "Walls, 1 point: Funded",
      "Swimming pool, Not compared yet: Won't fit",
      "£14,000",
    ]
  })
}

test "keeping is refused if another price overtakes it, and the first price needs no notice" {
  play(() => {
    (farm, ann) = cottage()
    home = farm.open(ann, "/choose")
    reprice_kitchen(farm, 15_000)
    expect notices(home) == ["Kitchen, £14,000", "Kitchen, £15,000"]

    home.set_network(:late_request(3s))
    home.click("Keep my answers")
    reprice_kitchen(farm, 16_000)
    home.set_network(:ok)
    wait(4s)
    expect home.screen().contains("The builder has just changed this project again.")
    expect notices(home) == ["Kitchen, £14,000", "Kitchen, £16,000"]

    reprice_kitchen(farm, 14_000)
    expect notices(home).is_empty()
  })
}

test "a relative is told of a change even when there's nothing left to choose between" {
  play(() => {
    (farm, ann) = cottage()
    for id in [roof, walls] { farm.bob.send(Server.jobs.remove(farm.id, id)) }
    rewrite_kitchen(farm)
    home = farm.open(ann, "/choose")
    expect home.is_visible("Nothing to choose between yet")
    expect notices(home) == ["Kitchen, £14,000", "Swimming pool, £30,000"]
  })
}

test "a phone opens at the notices, and a double press there keeps only one project" {
  play(() => {
    (farm, ann) = cottage()
    for id in [roof, kitchen, walls] { edit_job(farm, id, was => Details { ..was, cost: 1 }) }
    if each(false, true) { _ = add(farm, "Gazebo", 3_000) }
    phone = farm.open(ann)
    phone.resize(375, 600)
    phone.click("Choose")
    wait(1s)
    expect phone.bounding_boxes(css(".change"))[0].y > 0.0
    phone.double_click(css(".change:first-child button", text: "Keep my answers"))
    wait(2s)
    expect notices(phone) == ["Kitchen, £14,000", "Kitchen, £1", "Walls, £4,000", "Walls, £1"]
  })
}
