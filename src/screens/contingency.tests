// Setting a contingency, and what the plan shows of it.
import test_tabs { BrowserTab, css }
import server/scenarios { kill, start, wait }
import ../../share/contingency { Percent }
import ../../share/job_details { Details }
import ../../share/money { max_money }
import ../account { joined }
import ../answers
import ../bookings { Outcome }
import ../farm { Farm, answered_farm, booked_farm, farm_and_family, roof, scaffolding }
import ../houses
import ../jobs
import ../main { play }
import ./watching { record, split }

with scenarios, test_tabs

const field = "Contingency (%)"

fn work(tab: BrowserTab) -> Text { tab.texts(css(".work .title")).join(" ") }

fn reason_for(tab: BrowserTab, project: Str) -> Text {
  at = tab.texts(css(".ranking strong")).find(project) else panic("it's ranked")
  tab.texts(css(".ranking .reason"))[at]
}

fn submit(office: BrowserTab, percent: Str) {
  office.click("Change budget")
  office.type(field, percent)
  office.click("Save")
  wait(2s)
}

test "the builder sets a contingency, which the family sees on the plan until it's back at 0" {
  play(() => {
    (farm, [ann, _, _]) = farm_and_family()
    (office, home) = (farm.open(farm.bob, "/jobs"), farm.open(ann))
    expect work(home) == "Scaffolding Roof Walls" and split(home) == "£30,000 £23,000 £7,000"
    expect not home.screen().contains("Contingency")

    submit(office, "10")
    expect split(home) == "£30,000 £23,000 £3,000 £4,000"
    kill()
    start([])
    home.reload()
    expect home.texts(css(".stats dt"))
      == ["Budget", "The plan costs", "Contingency (10%)", "Money left"]
    expect split(home) == "£30,000 £23,000 £3,000 £4,000"
    expect home.count(css(".changed, .used")) == 0
    expect farm.open(ann, "/choose").count(css(".change")) == 0

    submit(office, "0")
    expect split(home) == "£30,000 £23,000 £7,000"
    expect home.count(css(".contingency")) == 0 and not home.screen().contains("Contingency")
  })
}

test "a new house's contingency starts at 0, and can be set as it's started" {
  play(() => {
    tab = joined("Bob").open_tab("/")
    tab.click("Start a house")
    expect tab.value(field) == "0"
    tab.type("Name of the house", "Hill Farm")
    tab.type("Budget", "30000")
    tab.type(field, "5")
    tab.click("Start planning")
    tab.click("Plan")
    expect split(tab) == "£30,000 £0 £1,500 £28,500"
  })
}

test "the form refuses anything but a whole percentage from 0 to 50" {
  play(() => {
    farm = answered_farm()
    farm.set_contingency(10)
    office = farm.open(farm.bob, "/jobs")
    for typed in ["51", "-1", "2.5", "2,5", "ten", ""] {
      submit(office, typed)
      expect office.attribute(field, "aria-invalid") == "true"
      expect farm.bob.send(Server.houses.overview(farm.id)).settings.contingency == 10
      office.click("Cancel")
    }
  })
}

test "neither the money left nor how short a project was counts the contingency" {
  play(() => {
    farm = answered_farm()
    tab = farm.open(farm.bob)
    farm.set_contingency(23)
    wait(2s)
    expect split(tab) == "£30,000 £23,000 £6,900 £100"
    farm.set_contingency(24)
    wait(2s)
    expect split(tab) == "£30,000 £18,000 £7,200 £4,800"
    expect reason_for(tab, "Walls") == "£200 short when its turn came."

    farm.set_contingency(50)
    wait(2s)
    expect work(tab) == "Kitchen" and split(tab) == "£30,000 £14,000 £15,000 £1,000"
    expect reason_for(tab, "Roof")
      == "Includes Scaffolding (£3,000). £3,000 short when its turn came."
    expect tab.texts(css(".ranking .points")) == ["14 points", "10 points", "8 points", "4 points"]
  })
}

test "the contingency is rounded up to a whole pound" {
  play(() => {
    farm = answered_farm()
    farm.set_contingency(10, budget: 25_555)
    tab = farm.open(farm.bob)
    expect split(tab) == "£25,555 £18,000 £2,556 £4,999"
    expect reason_for(tab, "Walls") == "£1 short when its turn came."
    farm.set_contingency(10, budget: 25_556)
    wait(2s)
    expect work(tab) == "Scaffolding Roof Walls" and split(tab) == "£25,556 £23,000 £2,556 £0"
  })
}

test "a trial sets aside the same percentage, and its slider reaches enough for every job" {
  play(() => {
    (farm, [ann, _, _]) = farm_and_family()
    farm.set_contingency(10)
    tab = farm.open(ann)
    tab.click("Try another budget")
    expect split(tab) == "£30,000 £23,000 £3,000 £4,000"
    tab.type("If the budget were", "35556")
    expect work(tab) == "Scaffolding Roof Kitchen" and split(tab) == "£35,556 £32,000 £3,556 £0"
    tab.type("If the budget were", "35555")
    expect work(tab) == "Scaffolding Roof Walls" and split(tab) == "£35,555 £23,000 £3,556 £8,999"

    expect tab.attribute("Slide the budget", "max") == "51200"
    tab.type("Slide the budget", "51200")
    expect split(tab) == "£51,200 £46,000 £5,120 £80"
  })
}

test "a trial's slider stops at the limit on money" {
  play(() => {
    farm = answered_farm()
    farm.set_contingency(10)
    _ = farm.add_job("Tower", 100_000_000)
    tab = farm.open(farm.bob)
    tab.click("Try another budget")
    expect tab.attribute("Slide the budget", "max") == "100000000"
  })
}

test "the contingency is shown while there's no plan yet" {
  play(() => {
    (farm, relatives) = farm_and_family()
    farm.set_contingency(10)
    for relative in relatives { relative.send(Server.answers.start_over(farm.id)) }
    tab = farm.open(farm.bob)
    expect tab.is_visible("No plan yet") and split(tab) == "£30,000 £0 £3,000 £27,000"
  })
}

test "the contingency has its own part of the budget bar, and prints" {
  play(() => {
    farm = answered_farm()
    farm.set_contingency(10)
    tab = farm.open(farm.bob)
    part = css(".bar .contingency")
    expect tab.attribute(part, "data-tip") == "Contingency (10%): £3,000"
    tab.resize(700, 1000)
    tab.set_printing(true)
    expect tab.is_visible("Contingency (10%)") and split(tab) == "£30,000 £23,000 £3,000 £4,000"
    share = tab.bounding_box(part).width / tab.bounding_box(css(".bar")).width
    expect 0.095 < share <= 0.1
  })
}

test "the plan says how much of the contingency booked work has used, and still adds up" {
  play(() => {
    (farm, [ann, _, _]) = booked_farm()
    farm.set_contingency(10)
    tab = farm.open(ann)
    expect split(tab) == "£30,000 £0 £18,000 £5,000 £3,000 £4,000"

    record(farm, roof, actual_cost: 25_000)
    expect split(tab) == "£30,000 £0 £28,000 £0 £0 £2,000"
    expect tab.texts(css(".used")) == ["Booked work has used £3,000 of the £3,000 contingency."]
    expect reason_for(tab, "Walls") == "£3,000 short when its turn came."

    tab.click("Try another budget")
    tab.type("If the budget were", "28000")
    expect split(tab) == "£28,000 £0 £28,000 £0 £0 £0" and tab.count(css(".contingency")) == 0
    expect tab.texts(css(".used")) == ["Booked work has used £2,800 of the £2,800 contingency."]
    tab.type("If the budget were", "31112")
    expect split(tab) == "£31,112 £0 £28,000 £0 £0 £3,112"
    expect tab.texts(css(".used")) == ["Booked work has used £3,112 of the £3,112 contingency."]
  })
}

test "once booked work has reached the contingency, only a project that's free is funded" {
  play(() => {
    (farm, _) = booked_farm()
    farm.set_contingency(50)
    _ = farm.bob.send(Server.jobs.add(farm.id, Details {
      title: "Gutters",
      cost: 0,
      needs: [roof],
    }))

    _ = farm.add_job("Gate", 1)
    tab = farm.open(farm.bob)
    expect work(tab) == "Scaffolding Roof Gutters"
    expect reason_for(tab, "Gate") == "£1 short when its turn came."
    expect split(tab) == "£30,000 £0 £18,000 £0 £12,000 £0"
  })
}

test "an essential booking says how much it takes from the contingency" {
  play(() => {
    (farm, _) = booked_farm()
    farm.set_contingency(20)
    tab = farm.open(farm.bob)
    tab.click("Book Loft")
    expect tab.has_text(
      css(".consequence"),
      "It pushes out Walls. It takes £3,000 from the contingency.",
    )
    tab.type(css("textarea"), "The joists are rotten")
    tab.click("Book it")
    expect split(tab) == "£30,000 £0 £27,000 £0 £3,000 £0"
  })
}

test "on a phone, the plan's figures stand in two even columns" {
  play(() => {
    (farm, [ann, _, _]) = booked_farm()
    (percent, figures) = each((10, 6), (0, 5))
    farm.set_contingency(Percent(percent))
    phone = farm.open(ann)
    phone.resize(375, 700)
    boxes = phone.bounding_boxes(css(".stats > div"))
    expect boxes.size == figures
    for at, box in boxes {
      expect box.x == boxes[at % 2].x and box.y == boxes[at - at % 2].y
      expect box.width == boxes[0].width
    }

    expect boxes[1].x - (boxes[0].x + boxes[0].width) >= 20.0
    expect not phone.overflows_horizontally(css("html, dt, dd"))
  })
}

test "no amount is broken over two lines, however large it is" {
  play(() => {
    (farm, [ann, _, _]) = booked_farm()
    farm.set_contingency(50, budget: max_money)
    tab = farm.open(ann)
    for width in [375, 700, 1000, 1200] {
      tab.resize(width, 700)
      one_line = tab.bounding_box(css(".stats dd", text: "£0")).height
      expect tab.bounding_boxes(css(".stats dd")).all(amount => amount.height == one_line)
    }
  })
}

// ## Overruns

// The farm at 10%, with its roof booked, and Bob's view of the plan.
fn farm_at_ten_percent() -> (Farm, BrowserTab) {
  (farm, _) = booked_farm()
  farm.set_contingency(10)
  (farm, farm.open(farm.bob))
}

test "an overrun comes out of the contingency first, and goes back when it's cleared" {
  play(() => {
    (farm, tab) = farm_at_ten_percent()
    record(farm, roof, actual_cost: 16_000)
    expect split(tab) == "£30,000 £0 £19,000 £5,000 £2,000 £4,000"
    expect tab.texts(css(".used")) == ["Booked work has used £1,000 of the £3,000 contingency."]
    record(farm, roof, actual_cost: 19_001)
    expect work(tab) == "Scaffolding Roof Walls"
    expect split(tab) == "£30,000 £0 £22,001 £5,000 £0 £2,999"
    expect tab.texts(css(".used")) == ["Booked work has used £3,000 of the £3,000 contingency."]
    record(farm, roof, actual_cost: 22_000)
    expect split(tab) == "£30,000 £0 £25,000 £5,000 £0 £0"
    record(farm, roof, actual_cost: 22_001)
    expect split(tab) == "£30,000 £0 £25,001 £0 £0 £4,999"
    expect reason_for(tab, "Walls") == "£1 short when its turn came."
    expect farm.bob.send(farm.recording(roof, Outcome { actual_cost: 27_001 })) fails e
      and e.message == "That would put the booked work £1 over the budget."
    record(farm, roof, actual_cost: none)
    expect split(tab) == "£30,000 £0 £18,000 £5,000 £3,000 £4,000" and tab.count(css(".used")) == 0
  })
}

test "a saving on one job is set against an excess on another, and never adds to the contingency" {
  play(() => {
    (farm, tab) = farm_at_ten_percent()
    record(farm, scaffolding, actual_cost: 2_500)
    record(farm, roof, actual_cost: 17_000)
    expect split(tab) == "£30,000 £0 £19,500 £5,000 £1,500 £4,000"
    record(farm, roof, actual_cost: 15_400)
    expect split(tab) == "£30,000 £0 £17,900 £5,000 £3,000 £4,100" and tab.count(css(".used")) == 0
  })
}

test "cancelling a booking gives its overrun back" {
  play(() => {
    (farm, tab) = farm_at_ten_percent()
    record(farm, roof, actual_cost: 17_000)
    expect split(tab) == "£30,000 £0 £20,000 £5,000 £1,000 £4,000"
    farm.bob.send(farm.cancelling(roof))
    wait(2s)
    expect split(tab) == "£30,000 £0 £3,000 £20,000 £3,000 £4,000"
  })
}

test "a trial pays an overrun from its own contingency, and an essential job pushes out first" {
  play(() => {
    (farm, tab) = farm_at_ten_percent()
    record(farm, roof, actual_cost: 17_000)
    tab.click("Try another budget")
    tab.type("If the budget were", "35556")
    expect work(tab) == "Scaffolding Roof Kitchen"
    expect split(tab) == "£35,556 £0 £20,000 £14,000 £1,556 £0"
    expect tab.texts(css(".used")) == ["Booked work has used £2,000 of the £3,556 contingency."]
    tab.type("If the budget were", "35555")
    expect work(tab) == "Scaffolding Roof Walls"
    expect split(tab) == "£35,555 £0 £20,000 £5,000 £1,556 £8,999"

    tab.click("Back to £30,000")
    tab.click("Book Loft")
    expect tab.texts(css(".consequence"))
      == ["It isn't in the plan, so it can only be booked as essential. It pushes out Walls."]
    tab.type(css("textarea"), "The joists are rotten")
    tab.click("Book it")
    expect split(tab) == "£30,000 £0 £29,000 £0 £1,000 £0"
  })
}
