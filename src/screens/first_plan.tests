// The example in README.md, press by press. Change the two together.
import test_tabs { BrowserTab, css, open_tab }
import server/scenarios { wait }
import ../account { join_by_form }
import ../main { play }

with scenarios, test_tabs

const favorites = [
  "Re-slate the roof", "Farmhouse kitchen", "Upstairs bathroom", "Restore the sash windows",
  "Heat pump", "Attic bedroom", "Open up the inglenook", "Orchard terrace",
]

fn pick_favorites(tab: BrowserTab) {
  while not tab.is_visible("That's your ranking done") {
    offered = tab.texts(css(".choice strong"))
    favorite = favorites.first_where(title => offered.has(title)) else panic("there's a question")
    tab.click(css(".choice strong", text: favorite))
    wait(1s)
  }
}

test "a builder and one relative make a first plan, as README.md shows" {
  set_time_limit(2m)
  play(() => {
    office = open_tab("/")
    join_by_form(office, "bob")
    office.click("Start a house")
    office.type("Name of the house", "Hill Farm")
    office.type("Budget", "60000")
    for button in ["Start planning", "Use typical farmhouse jobs", "Family"] {
      office.click(button)
    }

    link = office.value("Link to join")
    house_id = link.cut_text("/join/").1 else panic("that's the link's form")
    home = open_tab("/join/{house_id}", browser: "private window")
    join_by_form(home, "ann")
    home.click("Ask to join")
    wait(2s)
    office.click("Let ann in")
    wait(2s)
    home.click("Start choosing")
    pick_favorites(home)
    home.click("See the family's plan")

    expect home.texts(css(".stats dd")) == ["£60,000", "£57,000", "£3,000"]
    expect home.texts(css(".work .title")) == [
      "Scaffolding",
      "Rewiring",
      "Septic tank and drains",
      "Re-slate the roof",
      "Farmhouse kitchen",
    ]

    expect home.texts(css(".work .number")) == ["£3,800", "£7,500", "£6,200", "£21,000", "£18,500"]
    expect home.texts(css(".ranking strong")).join(", ") == favorites.join(", ")
    expect home.texts(css(".ranking .reason"))[6] == "£400 short when its turn came."
  })
}
