// A project whose name or cost has changed since someone answered.
import test_tabs { BrowserTab, css }
import server/scenarios { kill, start, wait }
import ../../share/job_details { Details }
import ../cottage { cottage, kitchen, roof, walls }
import ../family
import ../farm { Farm }
import ../jobs
import ../main { play }
import ./watching { read_plan }

with scenarios, test_tabs

fn rewrite_kitchen(farm: Farm) {
  farm.edit_job(kitchen, was => Details { ..was, title: "Swimming pool", cost: 30_000 })
}

// What each notice says that a project was, and then what it is.
fn notices(tab: BrowserTab) -> List<Text> { tab.texts(css(".change dd")) }

fn marks(tab: BrowserTab) -> List<Text> { tab.texts(css(".changed")) }

test "a relative who has finished is told of a rewritten project, and keeps her answers" {
  play(() => {
    (farm, ann) = cottage()
    rewrite_kitchen(farm)
    kill()
    start([])
    (office, home) = (farm.open(farm.bob), farm.open(ann))
    for tab in [office, home] {
      expect tab.texts(css(".ranking li:first-child .changed"))
        == ["Changed since Ann answered, when it was Kitchen, £14,000."]
    }

    home.click("Choose")
    pool_alone: List<Text> = [
      "Swimming pool, 4 points: Funded",
      "Roof, 2 points: Won't fit",
      "Walls, 0 points: Won't fit",
      "£0",
    ]

    expect read_plan(office) == pool_alone
    expect notices(home) == ["Kitchen, £14,000", "Swimming pool, £30,000"]

    home.click("Keep my answers")
    wait(2s)
    expect notices(home).is_empty() and home.is_visible("That's your ranking done")
    expect read_plan(office) == pool_alone and marks(office).is_empty()
  })
}

test "a relative asks to be asked again, and the rewritten project waits for that" {
  play(() => {
    (farm, ann) = cottage()
    rewrite_kitchen(farm)
    (office, home) = (farm.open(farm.bob), farm.open(ann, "/choose"))
    home.click("Ask me again")
    wait(2s)
    expect notices(home).is_empty() and home.texts(css(".choice strong")).has("Swimming pool")
    expect marks(office).is_empty()
    expect read_plan(office) == [
      "Roof, 3 points: Funded",
      "Walls, 1 point: Funded",
      "Swimming pool, Not compared yet: Won't fit",
      "£14,000",
    ]
  })
}

test "keeping is refused if another price overtakes it, and the first price needs no notice" {
  play(() => {
    (farm, ann) = cottage()
    home = farm.open(ann, "/choose")
    farm.reprice(kitchen, 15_000)
    wait(1s)
    expect notices(home) == ["Kitchen, £14,000", "Kitchen, £15,000"]

    home.set_network(:late_request(3s))
    home.click("Keep my answers")
    farm.reprice(kitchen, 16_000)
    wait(1s)
    home.set_network(:ok)
    wait(4s)
    expect home.screen().contains("The builder has just changed this project again.")
    expect notices(home) == ["Kitchen, £14,000", "Kitchen, £16,000"]

    office = farm.open(farm.bob)
    expect marks(office) == ["Changed since Ann answered, when it was Kitchen, £14,000."]
    farm.reprice(kitchen, 14_000)
    wait(1s)
    expect notices(home).is_empty() and marks(office).is_empty()
  })
}

test "a relative is told of a change even when there's nothing left to choose between" {
  play(() => {
    (farm, ann) = cottage()
    for id in [roof, walls] { farm.bob.send(Server.jobs.remove(farm.id, id)) }
    rewrite_kitchen(farm)
    home = farm.open(ann, "/choose")
    expect home.is_visible("Nothing to choose between yet")
    expect notices(home) == ["Kitchen, £14,000", "Swimming pool, £30,000"]

    // Her answers settle nothing now, so she isn't counted or named.
    expect marks(farm.open(farm.bob)).is_empty()
  })
}

test "a phone opens at the notices, and a double press there keeps only one project" {
  play(() => {
    (farm, ann) = cottage()
    for id in [roof, kitchen, walls] { farm.reprice(id, 1) }
    if each(false, true) { _ = farm.add_job("Gazebo", 3_000) }
    phone = farm.open(ann)
    phone.resize(375, 600)
    phone.click("Choose")
    wait(1s)
    expect phone.bounding_boxes(css(".change"))[0].y > 0.0
    phone.double_click(css(".change:first-child button", text: "Keep my answers"))
    wait(2s)
    expect notices(phone) == ["Kitchen, £14,000", "Kitchen, £1", "Walls, £4,000", "Walls, £1"]
  })
}

test "the marks name those who answered before the change, for as long as they're counted" {
  play(() => {
    (farm, ann) = cottage()
    farm.reprice(kitchen, 15_000)
    wait(1s)
    (cy, ann_id) = (farm.relative("Cy"), farm.id_of("Ann"))
    farm.answer_all(cy, [roof, kitchen, walls])
    expect notices(farm.open(cy, "/choose")).is_empty()

    (plan, table) = (farm.open(cy), farm.open(farm.bob, "/family"))
    on_plan: List<Text> = ["Changed since Ann answered, when it was Kitchen, £14,000."]
    expect marks(plan) == on_plan
    expect table.texts(css("tbody tr > :has(.changed)")) == ["Kitchen Changed since Ann answered"]

    farm.bob.send(Server.family.remove(farm.id, ann_id))
    wait(2s)
    expect marks(plan).is_empty() and marks(table).is_empty()

    ann.send(Server.family.ask_to_join(farm.id))
    farm.bob.send(Server.family.let_in(farm.id, ann_id))
    wait(2s)
    expect marks(plan) == on_plan and marks(table) == ["Changed since Ann answered"]
  })
}

test "the plan gives each relative's own old price, under a trial budget too" {
  play(() => {
    (farm, _) = cottage()
    farm.answer_all(farm.relative("Di"), [roof, kitchen, walls])
    farm.reprice(kitchen, 15_000)
    wait(1s)
    farm.answer_all(farm.relative("Cy"), [roof, kitchen, walls])
    farm.reprice(kitchen, 16_000)
    wait(1s)
    tab = farm.open(farm.bob)
    tab.click("Try another budget")
    expect marks(tab) == [
      "Changed since Ann and Di answered, when it was Kitchen, £14,000.",
      "Changed since Cy answered, when it was Kitchen, £15,000.",
    ]

    tab.click("Family")
    expect marks(tab) == ["Changed since Ann, Cy, and Di answered"]
  })
}
