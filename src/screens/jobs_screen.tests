import test_tabs { css }
import server/scenarios { wait }
import ../../share/job_details { Details }
import ../../share/job_list
import ../farm {
  Farm, booked_farm, farm_with_jobs, hill_farm, kitchen, loft, roof, scaffolding, walls,
}
import ../houses
import ../jobs
import ../main { play }

with scenarios, test_tabs

test "a relative sees each job's cost and what it comes after" {
  play(() => {
    farm = farm_with_jobs()
    tab = farm.open(farm.relative("Ann"), "/jobs")
    expect tab.texts(css(".stats dd")) == ["£30,000", "£46,000", "4"]
    expect tab.texts(css(".job strong")) == ["Scaffolding", "Roof", "Kitchen", "Walls", "Loft"]
    expect tab.texts(css(".needs")) == ["—", "Scaffolding", "—", "Scaffolding", "Roof"]
    expect tab.texts(css(".price")) == ["£3,000", "£15,000", "£14,000", "£5,000", "£9,000"]
    expect tab.count(css("tbody button")) == 0
  })
}

test "a job is added once, with what it comes after, whatever the network does" {
  play(() => {
    farm = farm_with_jobs()
    tab = farm.open(farm.bob, "/jobs")
    tab.click("Add a job")
    tab.type("Name of the job", "Bat survey")
    tab.type("Cost", "650")
    tab.type("Has to come after", "scaf")
    tab.click(css("[role=option]"))
    tab.click("Preparation, only done if a project needs it")
    tab.set_network(each(:ok, :lost_reply(1)))
    tab.click("Save")
    wait(45s)
    added = job_list.Job {
      id: 6,
      title: "Bat survey",
      cost: 650,
      needs: [scaffolding],
      kind: :preparation,
    }

    expect farm.bob.send(Server.jobs.list(farm.id)).jobs[5..] == [added]
    expect tab.texts(css(".stats dd")) == ["£30,000", "£46,650", "4"]
  })
}

test "the builder edits a job, and isn't offered a prerequisite that would make a loop" {
  play(() => {
    farm = farm_with_jobs()
    tab = farm.open(farm.bob, "/jobs")
    tab.click("Edit Roof")
    tab.press_in("Has to come after", "down")
    expect tab.texts(css("[role=option]")) == ["Kitchen", "Walls"]
    tab.click(css("[role=option]", text: "Walls"))
    tab.type("Cost", "16500")
    tab.click("Save")
    expect tab.texts(css(".job strong")) == ["Scaffolding", "Kitchen", "Walls", "Roof", "Loft"]
    expect tab.texts(css(".needs"))[3] == "Scaffolding, Walls"
      and tab.texts(css(".price"))[3] == "£16,500"
  })
}

test "a job that another needs can't be removed, and a removal can be undone" {
  play(() => {
    farm = farm_with_jobs()
    tab = farm.open(farm.bob, "/jobs")
    tab.click("Remove Roof")
    expect tab.has_text(css("body"), "“Loft” needs “Roof” first")
    tab.click("Remove Kitchen")
    expect tab.is_visible("£32,000")
    for button in each(["Undo"][..], ["1 removed job", "Put back Kitchen"][..]) {
      tab.click(button)
    }

    expect tab.is_visible("£46,000")
  })
}

test "a job has no bin while it's booked" {
  play(() => {
    (farm, _) = booked_farm()
    tab = farm.open(farm.bob, "/jobs")
    expect tab.is_visible("Remove Kitchen")
    expect not tab.is_visible("Remove Roof") and not tab.is_visible("Remove Scaffolding")
    expect tab.bounding_box("Edit Roof").x == tab.bounding_box("Edit Kitchen").x

    farm.bob.send(farm.cancelling(roof))
    wait(2s)
    expect tab.is_visible("Remove Roof") and not tab.is_visible("Remove Scaffolding")
  })
}

test "an edit outlasts its job's removal on another device, and is saved once that's undone" {
  play(() => {
    farm = farm_with_jobs()
    tab = farm.open(farm.bob, "/jobs")
    tab.click("Edit Kitchen")
    tab.type("Cost", "12500")
    farm.bob.send(Server.jobs.remove(farm.id, kitchen))
    wait(2s)
    expect tab.is_visible("Edit a job")
    tab.click("Save")
    expect tab.is_visible("That job has been removed.")

    farm.bob.send(Server.jobs.put_back(farm.id, kitchen))
    wait(2s)
    tab.click("Save")
    expect tab.texts(css(".price"))[2] == "£12,500"
  })
}

table Form | button: Str     | field: Str {
  new_job  | "Add a job"     | "Name of the job"
  edit_job | "Edit Kitchen"  | "What it involves"
  settings | "Change budget" | "Name of the house"
}

type Elsewhere = raise_price(Int) | remove(Int) | put_back(Int) | raise_budget

fn change_elsewhere(farm: Farm, change: Elsewhere) {
  match change {
    :raise_price(id) => farm.edit_job(id, was => Details { ..was, cost: was.cost + 1 })
    :remove(id) => farm.bob.send(Server.jobs.remove(farm.id, id))
    :put_back(id) => farm.bob.send(Server.jobs.put_back(farm.id, id))
    :raise_budget => _ = farm.bob.send(farm.budgeting(budget: 90_000))
  }
}

test "a form keeps its typing until it's closed, whatever is changed elsewhere" {
  set_time_limit(2m)
  var changes: List<Elsewhere> = [:raise_budget]
  for id in [kitchen, walls, loft] { changes.extend([:raise_price(id), :remove(id)]) }
  for id in [kitchen, walls, loft] { changes.push(:put_back(id)) }

  play(() => {
    (farm, form) = (farm_with_jobs(), each(Form.all))
    tab = farm.open(farm.bob, "/jobs")
    tab.click(form.button)
    tab.type(form.field, "Half typed")
    for change in changes {
      change_elsewhere(farm, change)
      wait(1s)
      expect tab.count(css("dialog")) == 1 and tab.value(form.field) == "Half typed"
    }

    tab.click("Cancel")
    expect tab.count(css("dialog")) == 0
  })
}

test "a job or a house that's named only with a direction mark is refused, as a blank one is" {
  (form, message) = each(
    (Form.new_job, "Name the job, in up to 60 characters."),
    (Form.settings, "Enter a name of up to 60 characters."),
  )

  play(() => {
    farm = farm_with_jobs()
    tab = farm.open(farm.bob, "/jobs")
    tab.click(form.button)
    tab.type(form.field, "\u{200e}")
    if form == :new_job { tab.type("Cost", "650") }
    tab.click("Save")
    expect tab.is_visible(message) and tab.attribute(form.field, "aria-invalid") == "true"
    expect farm.bob.send(Server.jobs.list(farm.id)).jobs.size == 5
    expect farm.bob.send(Server.houses.overview(farm.id)).settings == hill_farm
  })
}
