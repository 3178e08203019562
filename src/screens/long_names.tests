// Every name that's allowed has to wrap or be shortened to fit a phone.
import test_tabs { BrowserTab, css }
import server/scenarios { TestClient, wait }
import ../../share/job_details { Details }
import ../../share/job_list { Title }
import ../../share/money { max_money }
import ../account { joined, joined_as, signed_in }
import ../bookings { Outcome }
import ../family
import ../farm { Farm, hill_farm }
import ../houses { HouseName, Settings }
import ../jobs
import ../main { play }

with scenarios, test_tabs

const phone_width = 375
const paper_width = 700  // A4, inside its margins

test "a house name that's one long word fits the header and the plan's heading" {
  play(() => {
    bob = joined("Bob")
    name: HouseName = "Llanfairpwllgwyngyllgogerychwyrndrobwllllantysiliogogogoch"
    farm = Farm { id: bob.send(Server.houses.start(Settings { ..hill_farm, name })), bob }
    phone = farm.open(bob)
    phone.resize(phone_width, 700)
    for part in [css(".brand"), css("h1"), "Your menu"] {
      box = phone.bounding_box(part)
      expect box.x + box.width <= F64(phone_width)
    }

    expect not phone.overflows_horizontally(css("html, h1"))
  })
}

// ## Every screen, with every name as long as it can be

table Spelling | filler: Str {
  one_word     | "W"
  short_words  | "Wm "
  wide_signs   | "⸻"
}

fn Spelling.name(self, initial: Str, length: Int) -> Text {
  var name = Text(initial)
  for letter in @filler.repeat(length).chars.list()[..length - 2] { name.push_char(letter) }
  name + "W"
}

fn Spelling.title(self, initial: Str) -> Title {
  Title.of(@name(initial, 60)) else panic("it's within the limit")
}

fn Spelling.person(self, initial: Str) -> TestClient {
  joined_as(@name(initial, 100), initial.repeat(60))
}

// The table of places scrolls by itself, but no name may spill out of one of its cells. A heading's
// sort button has no name in it, and overhangs on purpose.
const holders = [
  "html", "dialog", "header", "hgroup", "h1", "h2", "h3", "p", "a", "li", "dd",
  "th:not(:has(button))", "td", "button", "form", ".card", ".prompt", "[role=alert]",
  "[role=listbox]",
]

fn expect_fit(tab: BrowserTab) {
  wait(1s)
  for holder in holders {
    expect not tab.is_visible(css(holder)) or not tab.overflows_horizontally(css(holder))
  }

  for box in tab.bounding_boxes(css("body, dialog, [role=status], [role=alert]")) {
    expect box.x >= -1.0 and box.x + box.width <= F64(phone_width) + 1.0
  }
}

fn on_a_phone(person: TestClient, address: Str) -> BrowserTab {
  tab = person.open_tab(address)
  tab.resize(phone_width, 700)
  expect_fit(tab)
  tab
}

fn press(tab: BrowserTab, target: Str) {
  tab.click(target)
  expect_fit(tab)
}

test "every screen and dialog fits a phone, however long the names are" {
  set_time_limit(5m)
  spelling = each(Spelling.all)
  play(() => {
    [bob, ann, cy, wes] = ["b", "a", "c", "w"].map(it => spelling.person(it)) else never
    name = HouseName.of(spelling.name("H", 60)) else panic("it's within the limit")
    farm = Farm { id: bob.send(Server.houses.start(Settings { name, budget: max_money })), bob }
    (plan, link): (Text, Text) = ("/houses/{farm.id}", "/join/{farm.id}")
    _ = on_a_phone(wes, link)
    for newcomer in [copy ann, copy cy, copy wes] {
      newcomer.send(Server.family.ask_to_join(farm.id))
    }

    for initial in ["a", "c"] {
      farm.bob.send(Server.family.let_in(farm.id, farm.id_of(spelling.name(initial, 100))))
    }

    _ = on_a_phone(ann, "{plan}/choose")

    // These make a prerequisite, a disagreement, a change, a new project and a removed one.
    [first, second, third] =
      ["1", "2", "3"].map(it => farm.add_job(spelling.title(it), 30_000_000)) else never
    farm.answer_all(ann, [first, second, third])
    farm.answer_all(cy, [third, second, first])
    farm.edit_job(second, was => Details { ..was, title: spelling.title("4"), needs: [first] })
    _ = farm.add_job(spelling.title("5"), max_money)
    farm.bob.send(Server.jobs.remove(farm.id, farm.add_job(spelling.title("6"), 1)))

    _ = [on_a_phone(wes, link), on_a_phone(wes, "/"), on_a_phone(signed_in("admin"), "/people")]
    walk_as_relative(on_a_phone(ann, plan), spelling)
    walk_as_builder(on_a_phone(farm.bob, "{plan}/jobs"), spelling)

    // Only a wider screen has the person's own name in its header.
    expect not farm.open(ann).overflows_horizontally(css("html, header, nav"))
  })
}

fn walk_as_relative(tab: BrowserTab, spelling: Spelling) {
  press(tab, "Try another budget")
  tab.type("If the budget were", "1")
  expect_fit(tab)
  for target in [
    "Choose",
    "Rethink {spelling.title("1")}",
    "Cancel",
    "Family",
    "Leave this house",
  ] {
    press(tab, target)
  }
}

fn walk_as_builder(tab: BrowserTab, spelling: Spelling) {
  (needed, needing) = (spelling.title("1"), spelling.title("4"))
  for target in ["1 removed job", "Edit {needing}"] { press(tab, target) }
  tab.type("Name of the job", needed)
  press(tab, "Save")  // This is refused, in words that have the name.
  tab.press_in("Has to come after", "down")
  expect_fit(tab)
  tab.press("escape")
  for target in ["Cancel", "Remove {needed}", "Remove {needing}", "Change budget", "Delete house"] {
    press(tab, target)
  }

  tab.visit(tab.address().replace("/jobs", "/family"))
  press(tab, "Remove {spelling.name("a", 100)}")
}

test "booked work and its dialogs fit a phone and paper, with the longest names and reason" {
  set_time_limit(5m)
  spelling = each(Spelling.all)
  play(() => {
    bob = joined("Bob")
    farm = Farm {
      id: bob.send(Server.houses.start(Settings { ..hill_farm, budget: max_money })),
      bob,
    }

    [first, second, third] =
      ["1", "2", "3"].map(it => farm.add_job(spelling.title(it), 40_000_000)) else never
    farm.answer_all(farm.relative("Ann"), [third, first, second])
    farm.edit_job(second, was => Details { ..was, title: spelling.title("4"), needs: [first] })
    (needed, needing) = (spelling.title("1"), spelling.title("4"))

    // This books two jobs as essential, and pushes out a third.
    tab = on_a_phone(bob, "/houses/{farm.id}")
    press(tab, "Book {needing}")
    tab.type(css("textarea"), spelling.name("R", 300))
    press(tab, "Book it")
    _ = bob.send(farm.recording(first, Outcome { actual_cost: 10_000_000, is_done: true }))
    _ = bob.send(farm.recording(second, Outcome { actual_cost: 90_000_000 }))
    for target in [
      "Update {needed}",
      "Cancel booking…",
      "Cancel the booking",
      "Close",
      "Try another budget",
    ] {
      press(tab, target)
    }

    tab.type("If the budget were", "1")
    expect_fit(tab)
    for screen in ["Jobs", "Plan"] {
      press(tab, screen)
      tab.resize(paper_width, 1000)
      tab.set_printing(true)
      expect not tab.overflows_horizontally(css("html, td, li, dd, p, .card"))
      expect tab.texts(css(".job .stage, .booked .stage")) == ["Done", "Booked"]
      expect tab.is_visible(css(".essential")) and tab.texts(css(".against-quote")).size == 2
      expect not tab.is_visible("Update {needed}")
      tab.set_printing(false)
      tab.resize(phone_width, 700)
    }
  })
}
