// A booked project leaves the family's questions and rankings, and reorders nothing.
import calls { Seen }
import test_tabs { css }
import server/scenarios { wait }
import ../answers
import ../farm {
  booked_farm, empty_farm, farm_and_family, farm_with_jobs, kitchen, loft, roof, walls,
}
import ../main { play }
import ../plan

with scenarios, test_tabs

test "the ranking keeps its points, and places are counted among the unbooked projects" {
  play(() => {
    (farm, [ann, _, _]) = booked_farm()
    tab = farm.open(ann)
    expect tab.texts(css(".ranking strong")) == ["Kitchen", "Walls", "Loft"]
    expect tab.texts(css(".ranking .points")) == ["10 points", "8 points", "4 points"]
    expect tab.texts(css(".ranking .price")) == ["£14,000", "£5,000", "£9,000"]
    expect tab.texts(css(".ranking .badge")) == ["Won't fit", "Funded", "Won't fit"]
    expect tab.texts(css(".dispute h3")) == ["Kitchen", "Walls", "Loft"]
    expect tab.texts(css(".dispute p")) == ["2 places apart", "2 places apart", "1 place apart"]
    tab.click("Family")
    expect tab.texts(css("tbody td, tbody th")).join(" ").trim()
      == "Kitchen 3 1 1 10 Walls 1 2 3 8 Loft 2 3 2 4"
    tab.click("Choose")
    expect tab.texts(css(".ranking .place, .ranking .title")).join(" ")
      == "1 Walls 2 Loft 3 Kitchen"
  })
}

test "a newcomer is never asked about booked work, and their points still count it as unsettled" {
  play(() => {
    (farm, _) = booked_farm()
    ed = farm.relative("Ed")
    tab = farm.open(ed, "/choose")
    expect tab.texts(css(".choice strong")) == ["Walls", "Kitchen"]
    expect tab.texts(css(".needs"))
      == ["All that has to come first is booked", "Nothing has to come first"]

    // This taste leaves out the roof, which would lose, and so change the points, if it came up.
    farm.answer_all(ed, [loft, kitchen, walls])
    tab.reload()
    expect tab.texts(css(".so-far"))[0].starts_with("3 of 3 pairs settled")
    expect tab.texts(css(".ranking .place, .ranking .title")).join(" ")
      == "1 Loft 2 Kitchen 3 Walls"
    tab.click("Plan")
    expect tab.texts(css(".ranking strong")) == ["Kitchen", "Walls", "Loft"]
    expect tab.texts(css(".ranking .points")) == ["13 points", "9 points", "9 points"]
    expect tab.texts(css(".turnout .status")) == List.filled(4, Text("Finished"))
  })
}

test "an answer about a project that has just been booked is refused" {
  play(() => {
    (farm, _) = farm_and_family()
    ed = farm.relative("Ed")
    question = farm.question_for(ed) else panic("he has answered nothing")
    expect question.right.project.id == roof
    farm.bob.send(farm.booking(roof))
    expect ed.send(
      Server.answers.choose(farm.id, Seen.of(question), each(answers.Side.all))
    ) fails e and e.message.contains("no longer applies")
  })
}

test "someone who has only answered about a booked project is still counted" {
  play(() => {
    farm = farm_with_jobs()
    ann = farm.relative("Ann")
    question = farm.question_for(ann) else panic("she has answered nothing")
    ann.send(Server.answers.choose(farm.id, Seen.of(question), :right))  // Roof, and not Kitchen
    farm.bob.send(farm.booking(roof))
    _ = farm.relative("Ed")
    tab = farm.open(ann)
    expect tab.texts(css(".turnout .status")) == ["0 of 3 pairs", "Not started"]
    expect tab.texts(css(".ranking strong")) == ["Kitchen", "Walls", "Loft"]
    expect tab.texts(css(".ranking .points"))
      == ["2 points", "Not compared yet", "Not compared yet"]
  })
}

test "before any answer, a project gets a turn only if it's the only unbooked one" {
  play(() => {
    farm = empty_farm()
    [barn, well, gate] = [
      farm.add_job("Barn", 12_000),
      farm.add_job("Well", 3_000),
      farm.add_job("Gate", 500),
    ]
    farm.bob.send(farm.booking(barn, "It's falling down"))
    expect farm.funded() == ([barn], 18_000)
    farm.bob.send(farm.booking(well, "It's dry"))
    expect farm.funded() == ([barn, well, gate], 14_500)
    expect farm.open(farm.relative("Ann"), "/choose").is_visible("Nothing left to choose between")
  })
}
