// What's typed in "Has to come after" is never dropped by a save.
import test_tabs { BrowserTab, css }
import server/scenarios
import ../farm { Farm, farm_with_jobs, scaffolding }
import ../jobs
import ../main { play }

with scenarios, test_tabs

const box = "Has to come after"
const advice = "Pick a job from the list, or clear this text."

// The cost and the prerequisites of each saved job that has this name.
fn saved(farm: Farm, title: Str) -> List<(Int, List<Int>)> {
  listed = farm.bob.send(Server.jobs.list(farm.id)).jobs
  listed.filter(job => job.title == title).map(job => (Int(job.cost), job.needs))
}

fn is_advising(tab: BrowserTab) -> Bool {
  description = tab.attribute(box, "aria-describedby") else return false
  tab.texts(css("#{description}")) == [advice] and tab.attribute(box, "aria-invalid") == "true"
}

test "a new job isn't saved until the prerequisite that was typed is picked" {
  play(() => {
    farm = farm_with_jobs()
    tab = farm.open(farm.bob, "/jobs")
    tab.click("Add a job")
    tab.type("Name of the job", "Chimney")
    tab.type("Cost", "2000")
    tab.type(box, "Scaffolding")
    tab.click("Save")
    expect saved(farm, "Chimney") == [] and is_advising(tab)
    expect ["Name of the job", "Cost", box].map(it => tab.value(it))
      == ["Chimney", "2000", "Scaffolding"]

    tab.click(box)
    tab.click(css("[role=option]", text: "Scaffolding"))
    expect not tab.is_visible(advice)
    tab.click("Save")
    expect saved(farm, "Chimney") == [(2_000, [scaffolding])]
  })
}

test "an edit isn't saved until a prerequisite that was only typed is cleared" {
  play(() => {
    farm = farm_with_jobs()
    tab = farm.open(farm.bob, "/jobs")
    tab.click("Edit Kitchen")
    tab.type(box, "Drains")
    tab.type("Cost", "14500")
    tab.click("Save")
    expect saved(farm, "Kitchen") == [(14_000, [])] and is_advising(tab)

    tab.type(box, each("", " "))
    tab.click("Save")
    expect saved(farm, "Kitchen") == [(14_500, [])]
  })
}

// ## Whatever is done in the box

table Entry   | typed: Str {
  nothing     | ""
  spaces      | "  "
  wide_spaces | "\u{a0}\u{3000}"
  whole_name  | "Walls"
  part        | "caf"
  padded      | " Roof "
  unknown     | "Drains"
}

type Move = enter(Entry) | pick | close_the_list | backspace | go_elsewhere | save
type Moves = List<Move> where 4 <= it.size <= 10

const fields = ["Name of the job", "Cost", box]

fn chips(tab: BrowserTab) -> List<Text> {
  ["Scaffolding", "Roof", "Kitchen", "Walls", "Loft"]
    .filter(it => tab.is_visible("Remove: {it}"))
    .map(it => Text(it))
    .sorted()
}

// Returns whether the form has closed.
fn press_save(farm: Farm, tab: BrowserTab) -> Bool {
  (before, entered, picked) =
    (farm.bob.send(Server.jobs.list(farm.id)), fields.map(it => tab.value(it)), chips(tab))
  tab.click("Save")
  after = farm.bob.send(Server.jobs.list(farm.id))
  if not entered[2].is_blank() {
    expect after == before and is_advising(tab)
    expect fields.map(it => tab.value(it)) == entered and chips(tab) == picked
    return false
  }

  job = after.jobs.first_where(it => it.title == entered[0]) else panic("it was saved")
  expect after.jobs.filter(it => job.needs.has(it.id)).map(it => Text(it.title)).sorted() == picked
  expect "{job.cost}" == entered[1] and tab.count(css("dialog")) == 0
  true
}

test "Save takes all that the form shows, or else saves nothing and keeps it all" (
  is_new: Bool,
  moves: Moves,
) {
  set_time_limit(5m)
  play(() => {
    farm = farm_with_jobs()
    tab = farm.open(farm.bob, "/jobs")
    tab.click(if is_new { "Add a job" } else { "Edit Kitchen" })
    tab.type("Name of the job", "Chimney")
    tab.type("Cost", "2000")
    for move in moves + [Move.save] {
      is_listing = tab.is_visible(css("[role=option]"))
      match move {
        :enter(entry) => tab.type(box, entry.typed)
        :pick => if is_listing {
          tab.click(css("[role=option]", text: tab.texts(css("[role=option]"))[0]))
        }
        :close_the_list => if is_listing { tab.press_in(box, "escape") }
        :backspace => tab.press_in(box, "backspace")
        :go_elsewhere => tab.click("Cost")
        :save => if press_save(farm, tab) { return }
      }
    }
  })
}
