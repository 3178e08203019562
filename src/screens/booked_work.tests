// What the plan shows of the booked work.
import calls { Edit }
import test_tabs { BrowserTab, css }
import server/scenarios { kill, start, wait }
import ../bookings { Outcome }
import ../farm { booked_farm, farm_with_jobs, hill_farm, kitchen, roof, scaffolding, walls }
import ../houses { Settings }
import ../main { play }
import ./watching { record, split }

with scenarios, test_tabs

fn booked(tab: BrowserTab) -> Text {
  tab.texts(css(".booked strong, .booked .charge, .booked .stage")).join(" ")
}

test "booked work is listed above the ranking, and the budget is split by how far work has got" {
  play(() => {
    (farm, [ann, _, _]) = booked_farm()
    kill()
    start([])
    tab = farm.open(ann)
    expect tab.texts(css("h2"))[..2] == ["Booked work", "The family's ranking"]
    expect tab.texts(css(".stats dt"))
      == ["Budget", "Done", "Booked, not done", "Planned", "Money left"]
    expect split(tab) == "£30,000 £0 £18,000 £5,000 £7,000"
    expect booked(tab) == "Scaffolding £3,000 Booked Roof £15,000 Booked"
    expect tab.is_visible("Nothing more to pay for Scaffolding.")
      and tab.count(css(".overrun")) == 0

    record(farm, scaffolding, is_done: true)
    expect split(tab) == "£30,000 £3,000 £15,000 £5,000 £7,000"
    expect tab.texts(css(".work .title, .work .stage")).join(" ")
      == "Scaffolding Done Roof Booked Walls"
    record(farm, roof, is_done: true)
    expect split(tab) == "£30,000 £18,000 £0 £5,000 £7,000"

    record(farm, roof)
    farm.bob.send(farm.cancelling(roof))
    wait(2s)
    expect booked(tab) == "Scaffolding £3,000 Done"
      and split(tab) == "£30,000 £3,000 £0 £20,000 £7,000"
    expect tab.texts(css(".ranking li:first-child :is(strong, .points, .price, .badge)"))
      == ["Roof", "14 points", "£15,000", "Funded"]
  })
}

test "an actual cost is shown beside its quote, and the differences are totalled" {
  play(() => {
    (farm, [ann, _, _]) = booked_farm()
    tab = farm.open(ann)
    record(farm, roof, actual_cost: 23_000)
    expect tab.texts(css(".against-quote"))
      == ["Actual cost £23,000, £8,000 over its quote of £15,000."]
    expect tab.texts(css(".ranking .badge")) == ["Won't fit", "Won't fit", "Won't fit"]
    expect split(tab) == "£30,000 £0 £26,000 £0 £4,000"
    expect tab.texts(css(".work .number, .total")) == ["£3,000", "£23,000", "£26,000"]
    expect tab.attribute(css(".bar div", text: "Roof"), "data-tip") == "Roof: £23,000"
    expect tab.is_visible("In all, the actual costs are £8,000 over their quotes.")

    record(farm, roof, actual_cost: 13_000)
    expect tab.texts(css(".against-quote"))
      == ["Actual cost £13,000, £2,000 under its quote of £15,000."]
    expect tab.texts(css(".ranking .badge")) == ["Funded", "Won't fit", "Won't fit"]
    expect split(tab) == "£30,000 £0 £16,000 £14,000 £0"
    record(farm, scaffolding, actual_cost: 3_500, is_done: true)
    expect tab.is_visible("In all, the actual costs are £1,500 under their quotes.")
    expect split(tab) == "£30,000 £3,500 £13,000 £5,000 £8,500"
    record(farm, roof, actual_cost: 14_500)
    expect tab.is_visible("In all, the actual costs are the same as their quotes.")
  })
}

test "a trial budget pays for the booked work first, or else gives the shortfall and no plan" {
  play(() => {
    (farm, [ann, _, _]) = booked_farm()
    tab = farm.open(ann)
    tab.click("Try another budget")
    tab.type("If the budget were", "17999")
    expect tab.is_visible(
      "It's £1 short of the booked work, which costs £18,000, so there's no plan."
    )
    expect tab.count(css(".stats, .bar, .ranking, .work")) == 0
    tab.type("If the budget were", "18000")
    expect split(tab) == "£18,000 £0 £18,000 £0 £0"
    tab.type("If the budget were", "32000")
    expect tab.texts(css(".work .title")) == ["Scaffolding", "Roof", "Kitchen"]
    expect split(tab) == "£32,000 £0 £18,000 £14,000 £0"
  })
}

test "booked work is shown before anybody has answered, with its reason" {
  play(() => {
    farm = farm_with_jobs()
    farm.bob.send(farm.booking(roof, "It leaks"))
    tab = farm.open(farm.relative("Ann"))
    expect split(tab) == "£30,000 £0 £18,000 £0 £12,000"
    expect tab.texts(css(".essential")) == ["Essential: It leaks"]
    expect tab.texts(css(".work .title")) == ["Scaffolding", "Roof"]
    expect tab.is_visible("The rest of the plan will take shape with the family's first answer.")
    expect tab.is_visible("Try another budget") and tab.count(css(".ranking")) == 0
  })
}

test "a booked project keeps its mark of change, but gives no notice until it's cancelled" {
  play(() => {
    (farm, [ann, _, _]) = booked_farm()
    farm.reprice(walls, 6_000)
    (office, home) = (farm.open(farm.bob), farm.open(ann, "/choose"))
    notice: List<Text> = ["Walls, £5,000", "Walls, £6,000"]
    expect home.texts(css(".change dd")) == notice

    farm.bob.send(farm.booking(walls))
    wait(2s)
    expect home.count(css(".change")) == 0 and split(office) == "£30,000 £0 £24,000 £0 £6,000"
    expect office.texts(css(".booked .changed"))
      == ["Changed since Ann, Cy, and Di answered, when it was Walls, £5,000."]

    farm.bob.send(farm.cancelling(walls))
    wait(2s)
    expect home.texts(css(".change dd")) == notice
  })
}

test "a new currency is used for an old cost, and for a refusal" {
  play(() => {
    (farm, [ann, _, _]) = booked_farm()
    farm.reprice(kitchen, 12_000)
    in_dollars = Edit.of(hill_farm, Settings { ..hill_farm, currency: :dollars })
    _ = farm.bob.send(Server.houses.update(farm.id, in_dollars))
    expect farm.open(ann, "/choose").texts(css(".change dd"))
      == ["Kitchen, $14,000", "Kitchen, $12,000"]
    expect farm.bob.send(farm.recording(roof, Outcome { actual_cost: 27_001 })) fails e
      and e.message == "That would put the booked work $1 over the budget."
  })
}
