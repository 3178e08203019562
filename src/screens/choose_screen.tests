import test_tabs { BrowserTab, css }
import server/scenarios { becomes_true, wait }
import ../farm { empty_farm, farm_with_jobs, kitchen, loft, roof, walls }
import ../jobs
import ../main { play }

with scenarios, test_tabs

fn pick(tab: BrowserTab, title: Str) {
  tab.click(css(".choice strong", text: title))
  wait(1s)
}

fn offered(tab: BrowserTab) -> List<Text> { tab.texts(css(".choice strong")) }

test "four answers rank four projects, and the two that follow aren't asked" {
  play(() => {
    farm = farm_with_jobs()
    tab = farm.open(farm.relative("Ann"), "/choose")
    expect offered(tab) == ["Kitchen", "Roof"]
    expect tab.texts(css(".choice .price")) == ["£14,000", "£15,000"]
    pick(tab, "Roof")
    expect tab.texts(css(".ranking .place")) == ["1–3", "2–4", "?", "?"]

    expect offered(tab) == ["Walls", "Kitchen"]
    pick(tab, "Kitchen")
    expect tab.is_visible("3 of 6 pairs settled by 2 answers.")

    expect offered(tab) == ["Loft", "Kitchen"]
    expect tab.texts(css(".choice .needs"))
      == ["After £18,000 of other work: Scaffolding, Roof", "Nothing has to come first"]
    tab.press("left")
    wait(1s)
    expect offered(tab) == ["Loft", "Roof"]
    tab.press("right")

    expect tab.is_visible("That's your ranking done")
      and tab.is_visible("6 of 6 pairs settled by 4 answers.")
    expect tab.texts(css(".ranking .title")) == ["Roof", "Loft", "Kitchen", "Walls"]
    expect tab.texts(css(".ranking .place")) == ["1", "2", "3", "4"]
  })
}

test "a relative undoes an answer, rethinks one project, and starts over" {
  play(() => {
    farm = farm_with_jobs()
    ann = farm.relative("Ann")
    farm.answer_all(ann, [roof, loft, kitchen, walls])
    tab = farm.open(ann, "/choose")
    expect tab.is_visible("You put “Roof” above “Loft”.")
    tab.click("Undo")
    pick(tab, "Loft")

    tab.click("Rethink Walls")
    tab.click("Ask me again")
    while not offered(tab).is_empty() { pick(tab, "Walls") }
    expect tab.texts(css(".ranking .title")) == ["Walls", "Loft", "Roof", "Kitchen"]

    // The roof has both won and lost, and those answers all go.
    tab.click("Rethink Roof")
    tab.click("Ask me again")
    expect tab.is_visible("3 of 6 pairs settled by 3 answers.")

    tab.click("Start over")
    tab.click("Take them back")
    expect tab.is_visible("0 of 6 pairs settled by 0 answers.")
  })
}

test "a double click gives one answer, whatever the network does" {
  play(() => {
    farm = farm_with_jobs()
    tab = farm.open(farm.relative("Ann"), "/choose")
    tab.set_network(each(:ok, :lost_request(1), :lost_reply(1), :repeat(5s)))
    tab.double_click(css(".choice strong", text: "Roof"))
    wait(45s)
    expect tab.is_visible("1 of 6 pairs settled by 1 answer.")
  })
}

test "a question that's answered on one device goes from the other" {
  play(() => {
    farm = farm_with_jobs()
    ann = farm.relative("Ann")
    tab = farm.open(ann, "/choose")
    farm.answer_all(ann, [roof, loft, kitchen, walls])
    expect becomes_true(2s, () => offered(tab).is_empty())
  })
}

test "a relative whose answer is overtaken by a new price is told, and can answer again" {
  play(() => {
    farm = farm_with_jobs()
    tab = farm.open(farm.relative("Ann"), "/choose")
    tab.set_network(:late_request(3s))
    pick(tab, "Kitchen")
    farm.reprice(kitchen, 28_000)
    tab.set_network(:ok)
    wait(4s)
    expect tab.screen().contains("The builder has just changed one of these jobs.")
      and tab.is_visible("£28,000")
    pick(tab, "Roof")
    expect tab.is_visible("You put “Roof” above “Kitchen”.")
  })
}

test "there are no questions before there are jobs, and never any for the builder" {
  play(() => {
    farm = empty_farm()
    expect farm.open(farm.relative("Ann"), "/choose").is_visible("Nothing to choose between yet")
    office = farm.open(farm.bob, "/choose")
    expect office.screen().contains("the builder has no questions")
      and not office.is_visible("Choose")
  })
}

test "an answer about a job that has been removed settles nothing, and can still be undone" {
  play(() => {
    farm = farm_with_jobs()
    tab = farm.open(farm.relative("Ann"), "/choose")
    pick(tab, "Kitchen")
    farm.bob.send(Server.jobs.remove(farm.id, kitchen))
    wait(2s)
    expect tab.is_visible("You put “a removed job” above “Roof”.")
    expect tab.is_visible("0 of 3 pairs settled by 1 answer.")
    tab.click("Undo")
    expect tab.is_visible("0 of 3 pairs settled by 0 answers.")
  })
}
