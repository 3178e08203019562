// The builder's dialogs for booking a job, and for following it.
import test_tabs { BrowserTab, css }
import server/scenarios { wait }
import ../../share/job_details { Details }
import ../cottage { edit_job }
import ../farm { booked_farm, farm_and_family, kitchen, loft, roof, scaffolding, walls }
import ../jobs
import ../main { play }

with scenarios, test_tabs

fn quotes(tab: BrowserTab) -> Text { tab.texts(css(".quotes li > *")).join(" ") }

fn ranking(tab: BrowserTab) -> Text {
  tab.texts(css(".ranking strong, .ranking .points")).join(" ")
}

test "the builder books a job once, from the plan or the jobs, after seeing what that books" {
  play(() => {
    (farm, [ann, _, _]) = farm_and_family()
    screen = each("", "/jobs")
    expect not farm.open(ann, screen).is_visible("Book Roof")
    tab = farm.open(farm.bob, screen)
    tab.click("Book Roof")
    expect quotes(tab) == "Scaffolding £3,000 Roof £15,000 Total £18,000"
    expect tab.count(css("textarea")) == 0
    tab.set_network(each(:ok, :lost_reply(1)))
    tab.click("Book it")
    wait(45s)
    expect tab.count(css("dialog, [role=alert]:not(:empty)")) == 0

    home = farm.open(ann, "/jobs")
    expect home.texts(css(".job strong, .job .stage")).join(" ")
      == "Scaffolding Booked Roof Booked Kitchen Walls Loft"
    expect home.texts(css(".stats dd")) == ["£30,000", "£46,000", "3"]
  })
}

test "nothing is offered for booking from a trial budget" {
  play(() => {
    (farm, _) = farm_and_family()
    tab = farm.open(farm.bob)
    tab.click("Try another budget")
    expect not tab.is_visible("Book Roof")
  })
}

test "a booking is refused if its job has left the plan since the confirmation opened" {
  play(() => {
    (farm, _) = booked_farm()
    farm.answer_all(farm.relative("Ed"), [loft, kitchen, walls])
    tab = farm.open(farm.bob)
    tab.click("Book Walls")
    expect quotes(tab) == "Walls £5,000"

    // The page either hears of Flo's answers before the press, or doesn't.
    is_late = each(false, true)
    if is_late {
      tab.set_network(:late_request(10s))
      tab.click("Book it")
    }

    farm.answer_all(farm.relative("Flo"), [loft, kitchen, walls])
    tab.set_network(:ok)
    wait(30s)
    if not is_late { tab.click("Book it") }
    refusal = if is_late {
      "“Walls” has left the plan"
    } else {
      "this has changed since you opened it"
    }

    expect tab.has_text(css("dialog [role=alert]"), refusal)
    expect tab.is_visible(
      "It isn't in the plan, so it can only be booked as essential. It pushes out Loft."
    )
    expect ranking(tab) == "Kitchen 16 points Loft 14 points Walls 10 points"
    expect farm.funded() == ([scaffolding, roof, loft], 3_000)
  })
}

test "a price that changes under an open confirmation stops the next press, and no more" {
  play(() => {
    (farm, _) = booked_farm()
    tab = farm.open(farm.bob)
    tab.click("Book Walls")
    edit_job(farm, walls, was => Details { ..was, cost: 6_000 })
    wait(2s)
    tab.click("Book it")
    expect quotes(tab) == "Walls £6,000" and tab.count(css(".booked li")) == 2
    wait(2s)
    tab.click("Book it")
    expect tab.texts(css(".booked .charge")) == ["£3,000", "£15,000", "£6,000"]
  })
}

test "an essential booking takes a reason, and says what it pushes out or how far over it is" {
  play(() => {
    (farm, [ann, _, _]) = booked_farm()
    _ = farm.bob.send(Server.jobs.add(farm.id, Details {
      title: "Dry rot",
      cost: 8_000,
      kind: :preparation,
    }))

    tab = farm.open(farm.bob, "/jobs")
    tab.click("Book Dry rot")
    expect tab.has_text(css(".consequence"), "It pushes out Walls.")
    for refused in [Text(""), "x".repeat(301)] {
      tab.type(css("textarea"), refused)
      tab.click("Book it")
      expect tab.is_visible("Give the reason, in up to 300 characters.")
    }

    tab.type(css("textarea"), "The purlins are unsafe")
    tab.click("Book it")
    for screen in ["", "/jobs"] {
      expect farm.open(ann, screen).texts(css(".essential"))
        == ["Essential: The purlins are unsafe"]
    }

    expect farm.funded().1 == 4_000
    tab.click("Book Kitchen")
    expect tab.has_text(
      css(".consequence"),
      "The booked work would then be £10,000 over the budget.",
    )
    tab.type(css("textarea"), "We have to eat")
    tab.click("Book it")
    expect tab.is_visible("That would put the booked work £10,000 over the budget.")
  })
}

test "a confirmation says so if its job is booked on another device" {
  play(() => {
    (farm, _) = booked_farm()
    tab = farm.open(farm.bob)
    tab.click("Book Walls")
    farm.bob.send(farm.booking(walls))
    wait(2s)
    expect tab.is_visible("That job has just been booked or removed.")
  })
}
