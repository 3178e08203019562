// A project that nobody has compared waits behind those that the family chose.
import test_tabs { css }
import server/scenarios { wait }
import ../../share/job_details { Details }
import ../cottage { cottage, kitchen }
import ../farm { empty_farm }
import ../main { play }
import ./watching { read_plan }

with scenarios, test_tabs

const gazebo_waits: List<Text> = [
  "Kitchen, 5 points: Funded",
  "Roof, 3 points: Funded",
  "Walls, 1 point: Funded",
  "Gazebo, Not compared yet: Won't fit",
  "£0",
]

test "a new project comes last, and gets only what's left of a budget or a trial one" {
  play(() => {
    (farm, _) = cottage()
    _ = farm.add_job("Gazebo", 3_000)
    tab = farm.open(farm.bob)
    expect read_plan(tab) == gazebo_waits

    tab.click("Try another budget")
    tab.type("If the budget were", "32999")
    expect read_plan(tab) == gazebo_waits[..4] + ["£2,999"]
    tab.type("If the budget were", "33000")
    expect read_plan(tab) == gazebo_waits[..3] + ["Gazebo, Not compared yet: Funded", "£0"]

    tab.click("Family")
    expect tab.texts(css("tbody td, tbody th")).join(" ").trim()
      == "Kitchen 1–2 5 Roof 2–3 3 Walls 3–4 1 Gazebo ? Not compared yet"
  })
}

test "one answer places a new project by its points, until that's undone" {
  play(() => {
    (farm, ann) = cottage()
    _ = farm.add_job("Gazebo", 3_000)
    (office, home) = (farm.open(farm.bob), farm.open(ann, "/choose"))
    expect home.texts(css(".choice strong")) == ["Gazebo", "Roof"]
    home.click(css(".choice strong", text: "Gazebo"))
    wait(2s)
    expect read_plan(office) == [
      "Gazebo, 5 points: Funded",
      "Kitchen, 5 points: Funded",
      "Roof, 2 points: Funded",
      "Walls, 0 points: Won't fit",
      "£1,000",
    ]

    home.click("Undo")
    wait(2s)
    expect read_plan(office) == gazebo_waits
  })
}

test "a project that nobody has compared is still funded as a prerequisite" {
  play(() => {
    (farm, _) = cottage()
    gazebo = farm.add_job("Gazebo", 3_000)
    farm.edit_job(kitchen, was => Details { ..was, needs: [gazebo] })
    tab = farm.open(farm.bob)
    expect tab.count(css(".changed")) == 0
    expect read_plan(tab) == [
      "Kitchen, 5 points: Funded",
      "Roof, 3 points: Funded",
      "Walls, 1 point: Won't fit",
      "Gazebo, Not compared yet: Funded",
      "£1,000",
    ]
  })
}

test "before anybody has answered, one project is funded and two wait" {
  play(() => {
    farm = empty_farm()
    _ = farm.add_job("Roof", 12_000)
    tab = farm.open(farm.bob)
    expect read_plan(tab) == ["Roof, 0 points: Funded", "£18,000"]
    _ = farm.add_job("Gazebo", 3_000)
    wait(2s)
    expect read_plan(tab) == ["£30,000"] and tab.is_visible("No plan yet")
  })
}
