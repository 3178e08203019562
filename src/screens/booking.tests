// The builder's dialogs for booking a job, and for following it.
import test_tabs { BrowserTab, css }
import server/scenarios { wait }
import ../../share/job_details { Details }
import ../farm { booked_farm, farm_and_family, kitchen, loft, roof, scaffolding, walls }
import ../jobs
import ../main { play }

with scenarios, test_tabs

fn quotes(tab: BrowserTab) -> Text { tab.texts(css(".quotes li > *")).join(" ") }

fn ranking(tab: BrowserTab) -> Text {
  tab.texts(css(".ranking strong, .ranking .points")).join(" ")
}

test "the builder books a job once, from the plan or the jobs, after seeing what that books" {
  play(() => {
    (farm, [ann, _, _]) = farm_and_family()
    screen = each("", "/jobs")
    expect not farm.open(ann, screen).is_visible("Book Roof")
    tab = farm.open(farm.bob, screen)
    tab.click("Book Roof")
    expect quotes(tab) == "Scaffolding £3,000 Roof £15,000 Total £18,000"
    expect tab.count(css("textarea")) == 0
    tab.set_network(each(:ok, :lost_reply(1)))
    tab.click("Book it")
    wait(45s)
    expect tab.count(css("dialog, [role=alert]:not(:empty)")) == 0

    home = farm.open(ann, "/jobs")
    expect home.texts(css(".job strong, .job .stage")).join(" ")
      == "Scaffolding Booked Roof Booked Kitchen Walls Loft"
    expect home.texts(css(".stats dd")) == ["£30,000", "£46,000", "3"]
  })
}

test "nothing is offered for booking from a trial budget" {
  play(() => {
    (farm, _) = farm_and_family()
    tab = farm.open(farm.bob)
    tab.click("Try another budget")
    expect not tab.is_visible("Book Roof")
  })
}

test "a booking is refused if its job has left the plan since the confirmation opened" {
  play(() => {
    (farm, _) = booked_farm()
    farm.answer_all(farm.relative("Ed"), [loft, kitchen, walls])
    tab = farm.open(farm.bob)
    tab.click("Book Walls")
    expect quotes(tab) == "Walls £5,000"

    // The page either hears of Flo's answers before the press, or doesn't.
    is_late = each(false, true)
    if is_late {
      tab.set_network(:late_request(10s))
      tab.click("Book it")
    }

    farm.answer_all(farm.relative("Flo"), [loft, kitchen, walls])
    tab.set_network(:ok)
    wait(30s)
    if not is_late { tab.click("Book it") }
    refusal = if is_late {
      "“Walls” has left the plan"
    } else {
      "this has changed since you opened it"
    }

    expect tab.has_text(css("dialog [role=alert]"), refusal)
    expect tab.is_visible(
      "It isn't in the plan, so it can only be booked as essential. It pushes out Loft."
    )
    expect ranking(tab) == "Kitchen 16 points Loft 14 points Walls 10 points"
    expect farm.funded() == ([scaffolding, roof, loft], 3_000)
  })
}

test "a price that changes under an open confirmation stops the next press, and no more" {
  play(() => {
    (farm, _) = booked_farm()
    tab = farm.open(farm.bob)
    tab.click("Book Walls")
    farm.reprice(walls, 6_000)
    wait(2s)
    tab.click("Book it")
    expect quotes(tab) == "Walls £6,000" and tab.count(css(".booked li")) == 2
    wait(2s)
    tab.click("Book it")
    expect tab.texts(css(".booked .charge")) == ["£3,000", "£15,000", "£6,000"]
  })
}

test "an essential booking takes a reason, and says what it pushes out or how far over it is" {
  play(() => {
    (farm, [ann, _, _]) = booked_farm()
    _ = farm.bob.send(Server.jobs.add(farm.id, Details {
      title: "Dry rot",
      cost: 8_000,
      kind: :preparation,
    }))

    tab = farm.open(farm.bob, "/jobs")
    tab.click("Book Dry rot")
    expect tab.has_text(css(".consequence"), "It pushes out Walls.")
    for refused in [Text(""), "x".repeat(301)] {
      tab.type(css("textarea"), refused)
      tab.click("Book it")
      expect tab.is_visible("Give the reason, in up to 300 characters.")
    }

    tab.type(css("textarea"), "The purlins are unsafe")
    tab.click("Book it")
    for screen in ["", "/jobs"] {
      expect farm.open(ann, screen).texts(css(".essential"))
        == ["Essential: The purlins are unsafe"]
    }

    expect farm.funded().1 == 4_000
    tab.click("Book Kitchen")
    expect tab.has_text(
      css(".consequence"),
      "The booked work would then be £10,000 over the budget.",
    )
    tab.type(css("textarea"), "We have to eat")
    tab.click("Book it")
    expect tab.is_visible("That would put the booked work £10,000 over the budget.")
  })
}

test "a confirmation says so if its job is booked on another device" {
  play(() => {
    (farm, _) = booked_farm()
    tab = farm.open(farm.bob)
    tab.click("Book Walls")
    farm.bob.send(farm.booking(walls))
    wait(2s)
    expect tab.is_visible("That job has just been booked or removed.")
  })
}

const actual_cost_field = "Actual cost While this is blank, the plan uses the quote."

fn save_outcome(tab: BrowserTab, job: Str, actual_cost: Str? = none, toggles_done: Bool = false) {
  tab.click("Update {job}")
  if actual_cost is some(typed) { tab.type(actual_cost_field, typed) }
  if toggles_done { tab.click("This job is done") }
  tab.click("Save")
  wait(1s)
}

test "the builder gives, corrects and clears an actual cost, from the plan or the jobs" {
  play(() => {
    (farm, [ann, _, _]) = booked_farm()
    screen = each("", "/jobs")
    (tab, home) = (farm.open(farm.bob, screen), farm.open(ann, "/jobs"))
    expect not farm.open(ann, screen).is_visible("Update Roof")
    save_outcome(tab, "Roof", "27001")
    expect tab.is_visible("That would put the booked work £1 over the budget.")
    tab.type(actual_cost_field, "23000")
    tab.click("Save")
    wait(2s)
    expect home.texts(css(".against-quote"))
      == ["Actual cost £23,000, £8,000 over its quote of £15,000."]
    expect home.texts(css(".price"))[1] == "£23,000"
      and home.texts(css(".stats dd"))[1] == "£54,000"
    save_outcome(tab, "Roof", "")
    expect tab.count(css("dialog, .against-quote")) == 0 and farm.funded().1 == 7_000
  })
}

test "the builder marks work done in order, undoes that, and cancels a booking after a warning" {
  play(() => {
    (farm, _) = booked_farm()
    tab = farm.open(farm.bob, "/jobs")
    save_outcome(tab, "Roof", toggles_done: true)
    expect tab.is_visible("“Roof” needs “Scaffolding”, which isn't done yet.")
    tab.click("Close")
    for job in ["Scaffolding", "Roof"] { save_outcome(tab, job, toggles_done: true) }
    expect tab.texts(css(".stage")) == ["Done", "Done"]
    for press in ["Update Roof", "Cancel booking…", "Cancel the booking"] { tab.click(press) }
    expect tab.is_visible("“Roof” is done, so its booking can't be cancelled.")
    tab.click("Close")

    save_outcome(tab, "Roof", toggles_done: true)
    for press in ["Update Roof", "Cancel booking…", "Keep it"] { tab.click(press) }
    expect tab.texts(css(".stage")) == ["Done", "Booked"]
    for press in ["Cancel booking…", "Cancel the booking"] { tab.click(press) }
    expect tab.texts(css(".stage")) == ["Done"] and tab.count(css("dialog")) == 0
  })
}

test "only a booked job's description can be edited, even if it's booked while the form is open" {
  play(() => {
    (farm, _) = farm_and_family()
    tab = farm.open(farm.bob, "/jobs")
    tab.click("Edit Roof")
    tab.type("Cost", "16000")
    tab.type("What it involves", "Welsh slate")
    farm.bob.send(farm.booking(roof))
    wait(2s)
    expect ["Name of the job", "Cost", "A project for the family to rank"].all(
      it => tab.is_disabled(it)
    )
    expect tab.value("Cost") == "15000" and not tab.is_visible("Has to come after")
    tab.click("Save")
    expect tab.count(css("dialog")) == 0 and tab.is_visible("Welsh slate")
    expect tab.texts(css(".stage")) == ["Booked", "Booked"]
  })
}

test "a budget that's short of the booked work is refused in its form" {
  play(() => {
    (farm, _) = booked_farm()
    tab = farm.open(farm.bob, "/jobs")
    tab.click("Change budget")
    tab.type("Budget", "17999")
    tab.click("Save")
    expect tab.is_visible("That's £1 short of the booked work, which costs £18,000.")
  })
}
