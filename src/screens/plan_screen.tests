import calls { Seen }
import test_tabs { css }
import server/scenarios { becomes_true }
import ../account { signed_in }
import ../answers
import ../farm { answered_farm, empty_farm, farm_with_jobs, kitchen, loft, roof, walls }
import ../main { play }
import ../people

with scenarios, test_tabs

test "the plan shows what's funded, what was skipped, and the money left" {
  play(() => {
    farm = answered_farm()
    tab = farm.open(farm.bob)
    expect tab.texts(css(".stats dd")) == ["£30,000", "£23,000", "£7,000"]
    expect tab.texts(css(".ranking strong")) == ["Roof", "Kitchen", "Walls", "Loft"]
    expect tab.texts(css(".ranking .points")) == ["14 points", "10 points", "8 points", "4 points"]
    expect tab.texts(css(".ranking .price")) == ["£18,000", "£14,000", "£5,000", "£9,000"]
    expect tab.texts(css(".ranking .badge")) == ["Funded", "Won't fit", "Funded", "Won't fit"]
    expect tab.texts(css(".ranking .reason")) == [
      "Includes Scaffolding (£3,000).",
      "£2,000 short when its turn came.",
      "Nothing more to pay for Scaffolding.",
      "£2,000 short when its turn came.",
    ]

    expect tab.texts(css(".work .title")) == ["Scaffolding", "Roof", "Walls"]
    expect tab.texts(css(".work .number, .total")) == ["£3,000", "£15,000", "£5,000", "£23,000"]
    expect tab.texts(css(".work small")) == ["Paid once, shared by 2 jobs"]
    expect tab.count(css(".colored")) == 1 and tab.attribute(css(".colored"), "data-area") == "roof"
    expect tab.count(css(".bar div")) == 4
    for (part, share) in [
      ("Scaffolding", 3_000), ("Roof", 15_000), ("Walls", 5_000), ("Left", 7_000),
    ] {
      expect tab.attribute(css(".bar div", text: part), "style") is some(style)
        and style.contains("flex-grow: {share};")
    }
  })
}

test "an open plan follows a new price" {
  play(() => {
    farm = answered_farm()
    tab = farm.open(farm.relative("Flo"))
    farm.reprice(kitchen, 12_000)
    expect becomes_true(2s, () => tab.texts(css(".stats dd")) == ["£30,000", "£30,000", "£0"])
    expect tab.texts(css(".work .title")) == ["Scaffolding", "Roof", "Kitchen"]
  })
}

test "a project that a favorite needs is funded, however low it's ranked" {
  play(() => {
    farm = farm_with_jobs()
    ann = farm.relative("Ann")
    farm.answer_all(ann, [loft, kitchen, walls, roof])
    _ = farm.relative("Ed")  // His unanswered questions aren't Ann's.
    tab = farm.open(ann)
    expect tab.texts(css(".ranking .price")) == ["£27,000", "£14,000", "£5,000", "£0"]
    expect tab.is_visible("Already paid for with Loft, which needs it.")
    expect not tab.is_visible("Have your say")
  })
}

test "the plan says who has answered, and prompts someone who hasn't finished" {
  play(() => {
    farm = answered_farm()
    (flo, _) = (farm.relative("Flo"), farm.relative("Ed"))
    question = farm.question_for(flo) else panic("she has answered nothing")
    flo.send(Server.answers.choose(farm.id, Seen.of(question), :left))
    tab = farm.open(flo)
    expect tab.texts(css(".turnout li > div")) == ["Ann", "Cy", "Di", "Flo", "Ed"]
    expect tab.texts(css(".turnout .status"))[2..] == ["Finished", "1 of 6 pairs", "Not started"]
    expect tab.texts(css(".ranking .points")) == ["16 points", "14 points", "11 points", "7 points"]
    tab.click("Have your say")
    expect tab.address().ends_with("/choose")
  })
}

test "a new house leads its builder to the jobs, and then to the family" {
  play(() => {
    farm = empty_farm()
    tab = farm.open(farm.bob)
    tab.click("List the jobs")
    tab.click("Use typical farmhouse jobs")
    tab.click("Plan")
    expect tab.is_visible("No plan yet") and tab.is_visible("Invite the family")
    expect tab.texts(css(".stats dd")) == ["£30,000", "£0", "£30,000"]
  })
}

test "the three widest disagreements are shown, with each relative's place" {
  play(() => {
    farm = answered_farm()
    tab = farm.open(farm.relative("Bea"))
    expect tab.texts(css(".dispute h3")) == ["Kitchen", "Roof", "Walls"]
    expect tab.texts(css(".dispute p")) == ["3 places apart", "2 places apart", "2 places apart"]
    expect tab.texts(css(".dispute:first-child dt")) == ["Ann", "Cy", "Di"]
    expect tab.texts(css(".dispute .place")).join(" ") == "4 1 2 1 3 1 2 2 4"

    // Di's second place, out of four, is a third of the way along.
    expect tab.attribute(css(".dispute:first-child dd:last-child .mark"), "style") is some(style)
      and style.contains("left: 33%")
      and style.contains("right: 66%")
  })
}

test "a family of one mind has no disagreements" {
  play(() => {
    farm = farm_with_jobs()
    for name in ["Ann", "Cy"] {
      farm.answer_all(farm.relative(name), [loft, kitchen, walls, roof])
    }

    tab = farm.open(farm.bob)
    expect tab.is_visible("Nowhere that's certain, so far.") and tab.count(css(".dispute")) == 0
  })
}

test "a relative tries another budget, which changes nothing for anyone else" {
  play(() => {
    farm = answered_farm()
    tab = farm.open(farm.relative("Flo"))
    tab.click("Try another budget")
    tab.type(each("If the budget were", "Slide the budget"), "32500")
    expect tab.texts(css(".stats dd")) == ["£32,500", "£32,000", "£500"]
    expect tab.is_visible("It adds Kitchen.") and tab.is_visible("It drops Walls.")
    expect tab.texts(css(".ranking .badge")) == ["Funded", "Funded", "Won't fit", "Won't fit"]
    for listing in [css(".work .title"), css(".bar span")] {
      expect tab.texts(listing) == ["Scaffolding", "Roof", "Kitchen"]
    }

    expect farm.open(farm.bob).texts(css(".stats dd")) == ["£30,000", "£23,000", "£7,000"]
    tab.click("Back to £30,000")
    expect tab.texts(css(".work .title")) == ["Scaffolding", "Roof", "Walls"]
  })
}

test "a trial that's too small for any project says so, and one more pound buys the cheapest" {
  play(() => {
    farm = answered_farm()
    tab = farm.open(farm.bob)
    tab.click("Try another budget")
    tab.type("If the budget were", "7999")
    expect tab.is_visible("It drops Scaffolding, Roof, Walls.")
    expect tab.is_visible("No project fits this budget.")
    expect tab.texts(css(".stats dd")) == ["£7,999", "£0", "£7,999"]
    tab.type("If the budget were", "8000")
    expect tab.texts(css(".work .title")) == ["Scaffolding", "Walls"]
    expect tab.texts(css(".stats dd")) == ["£8,000", "£8,000", "£0"]
  })
}

test "a relative whose account is disabled is still counted" {
  play(() => {
    farm = answered_farm()
    signed_in("admin").send(Server.people.set_disabled(farm.id_of("Ann"), true))
    tab = farm.open(farm.bob)
    expect tab.texts(css(".turnout li > div, .turnout .status"))[..2] == ["Ann", "Finished"]
    expect tab.texts(css(".ranking .points")) == ["14 points", "10 points", "8 points", "4 points"]
    expect tab.texts(css(".stats dd")) == ["£30,000", "£23,000", "£7,000"]
  })
}
