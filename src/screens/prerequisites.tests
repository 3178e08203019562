// What's typed in "Has to come after" is never dropped by a save.
import test_tabs { BrowserTab, css }
import server/scenarios
import ../farm { Farm, farm_with_jobs, scaffolding }
import ../jobs
import ../main { play }

with scenarios, test_tabs

const box = "Has to come after"
const advice = "Pick a job from the list, or clear this text."

// The cost and the prerequisites of each saved job that has this name.
fn saved(farm: Farm, title: Str) -> List<(Int, List<Int>)> {
  listed = farm.bob.send(Server.jobs.list(farm.id)).jobs
  listed.filter(job => job.title == title).map(job => (Int(job.cost), job.needs))
}

fn is_advising(tab: BrowserTab) -> Bool {
  tab.is_visible(advice) and tab.attribute(box, "aria-invalid") == "true"
}

test "a new job isn't saved until the prerequisite that was typed is picked" {
  play(() => {
    farm = farm_with_jobs()
    tab = farm.open(farm.bob, "/jobs")
    tab.click("Add a job")
    tab.type("Name of the job", "Chimney")
    tab.type("Cost", "2000")
    tab.type(box, "Scaffolding")
    tab.click("Save")
    expect saved(farm, "Chimney") == [] and is_advising(tab)
    expect ["Name of the job", "Cost", box].map(it => tab.value(it))
      == ["Chimney", "2000", "Scaffolding"]

    tab.click(box)
    tab.click(css("[role=option]", text: "Scaffolding"))
    expect not tab.is_visible(advice)
    tab.click("Save")
    expect saved(farm, "Chimney") == [(2_000, [scaffolding])]
  })
}

test "an edit isn't saved until a prerequisite that was only typed is cleared" {
  play(() => {
    farm = farm_with_jobs()
    tab = farm.open(farm.bob, "/jobs")
    tab.click("Edit Kitchen")
    tab.type(box, "Drains")
    tab.type("Cost", "14500")
    tab.click("Save")
    expect saved(farm, "Kitchen") == [(14_000, [])] and is_advising(tab)

    tab.type(box, each("", " "))
    tab.click("Save")
    expect saved(farm, "Kitchen") == [(14_500, [])]
  })
}
