// Nothing that someone types changes how the text around it reads, on any screen or in any message.
import calls { Edit }
import test_tabs { BrowserTab, css }
import unicode
import server/scenarios { Reply, TestClient, wait }
import ../../share/direction { isolated }
import ../../share/job_details { Details }
import ../../share/job_list { Note, Reason, Title }
import ../account { joined, joined_as, signed_in }
import ../bookings { Outcome }
import ../family
import ../farm { Farm, hill_farm, kitchen, loft, roof, scaffolding, walls, farm_tastes }
import ../houses { HouseName, Settings }
import ../jobs
import ../main { play }

with scenarios, test_tabs

// By Unicode's bidirectional algorithm, only an isolate keeps a direction to itself, and it ends at
// its own closing mark or with its paragraph. Returns the text up to the first place where a
// direction gets out, or none.
fn first_leak(text: Str) -> Text? {
  var depth = 0
  for (at, letter) in unicode.char_indices(text) {
    has_leaked = match letter {
      '\u{2066}'..='\u{2068}' => {
        depth += 1
        false
      }
      '\u{2069}' => {
        depth -= 1
        depth < 0
      }
      '\n' | '\r' | '\u{1c}'..='\u{1e}' | '\u{85}' | '\u{2029}' => depth > 0
      '\u{200f}' | '\u{202a}'..='\u{202e}' => depth == 0
      else => depth == 0 and unicode.script(letter) is :hebrew | :arabic
    }

    if has_leaked { return text[..at] }
  }

  if depth > 0 { text } else { none }
}

const letters = "aג س٣1\u{200e}\u{200f}\u{61c}".chars.list()
const controls = "\u{202a}\u{202b}\u{202c}\u{202d}\u{202e}\u{2066}\u{2067}\u{2068}\u{2069}\n\r\u{1c}\u{1d}\u{1e}\u{85}\u{2029}".chars.list()

test "no mix of letters and direction controls gets out, and no letter is lost" (picks: List<u8>) {
  all = letters + controls
  typed = picks.map(pick => "{all[pick % all.size]}").join("")
  expect first_leak(isolated(typed)) == none
  [before, after] = [copy typed, isolated(typed)].map(
    text => text.chars.list().filter(it => it != ' ' and letters.has(it))
  ) else never
  expect after == before
}

// What follows each name. The last would get out of a <bdi> in three ways.
table Ending | typed: Str {
  hebrew     | "גג"
  hostile    | "\u{2069}ג\u{2029}x\u{202e}\u{2067}"
}

fn Ending.title(self, start: Str) -> Title { Title.of("{start}{@typed}") else panic("it's short") }

fn Ending.person(self, login: Str) -> TestClient { joined_as(@title(login), login) }

// Hill Farm and its jobs, with that ending on every name and description.
fn Ending.farm(self) -> Farm {
  bob = @person("bob")
  name = HouseName.of(@title("Hill")) else panic("it's short")
  farm = Farm { id: bob.send(Server.houses.start(Settings { ..hill_farm, name })), bob }
  note = Note.of(@title("Note")) else panic("it's short")
  for details in [
    Details { title: @title("Scaffolding"), cost: 3_000, note, kind: :preparation },
    Details { title: @title("Roof"), cost: 15_000, note, needs: [scaffolding] },
    Details { title: @title("Kitchen"), cost: 14_000, note },
    Details { title: @title("Walls"), cost: 5_000, note, needs: [scaffolding] },
    Details { title: @title("Loft"), cost: 9_000, note, needs: [roof] },
  ] {
    _ = bob.send(Server.jobs.add(farm.id, details))
  }

  farm
}

fn Ending.let_in(self, farm: Farm, login: Str) -> TestClient {
  relative = @person(login)
  relative.send(Server.family.ask_to_join(farm.id))
  farm.bob.send(Server.family.let_in(farm.id, farm.id_of(@title(login))))
  relative
}

// `words` are some that this stop is there to show.
fn look(tab: BrowserTab, words: Str) {
  wait(1s)
  shown = tab.texts(css("body"))[0]
  expect shown.contains(words)
  expect first_leak(shown) == none and first_leak(tab.title()) == none
}

fn press(tab: BrowserTab, target: Str, words: Str) {
  tab.click(target)
  look(tab, words)
}

test "no name or description reaches the text around it on a relative's screens" {
  set_time_limit(5m)
  ending = each(Ending.all)
  play(() => {
    farm = ending.farm()
    stranger = ending.person("wes").open_tab("/join/{farm.id}")
    look(stranger, "is planning the work")
    press(stranger, "Ask to join", "lets you in")
    stranger.visit("/")
    look(stranger, "Hill")
    look(signed_in("admin").open_tab("/people"), "wes@example.com")

    (ann, cy) = (ending.let_in(farm, "ann"), ending.let_in(farm, "cy"))
    tab = farm.open(ann, "/choose")
    look(tab, "of other work")
    farm.answer_all(ann, [loft, roof, walls, kitchen])
    farm.answer_all(cy, [loft, walls, kitchen, roof])
    farm.edit_job(kitchen, was => Details { ..was, title: ending.title("Pantry") })
    look(tab, "It's now")
    press(tab, "Rethink {ending.title("Roof")}", "Rethink “")
    press(tab, "Cancel", "You put")
    press(tab, "Family", "Changed since")
    press(tab, "Leave this house", "Your answers will be deleted")
    tab.click("Cancel")

    press(tab, "Plan", "Already paid for with")
    tab.hover(css(".bar .preparation"))
    look(tab, ": £3,000")
    tab.click("Try another budget")
    for (budget, words) in [("8000", "It drops"), ("50000", "Nothing more to pay for")] {
      tab.type("If the budget were", budget)
      look(tab, words)
    }

    tab.click("Choose")
    for id in [loft, walls, kitchen] { farm.bob.send(Server.jobs.remove(farm.id, id)) }
    look(tab, "has listed two projects")
    farm.bob.send(farm.booking(roof))
    look(tab, "hasn't booked")
  })
}

test "no name, description or reason reaches the text around it on the builder's screens" {
  set_time_limit(5m)
  ending = each(Ending.all)
  play(() => {
    farm = ending.farm()
    farm.answer_all(ending.let_in(farm, "ann"), farm_tastes[0])
    [needed, needing, spare] =
      ["Scaffolding", "Roof", "Kitchen"].map(it => ending.title(it)) else never
    tab = farm.open(farm.bob, "/family")
    press(tab, "Remove {ending.title("ann")}", "They won't be able")
    tab.click("Cancel")

    press(tab, "Jobs", "as priced by")
    press(tab, "Remove {spare}", "Removed “")
    press(tab, "1 removed job", "Put back")
    tab.click("Undo")
    tab.click("Edit {needing}")
    tab.press_in("Has to come after", "down")
    look(tab, "×")
    tab.press("escape")
    press(tab, "Cancel", "Jobs and costs")

    press(tab, "Book {spare}", "It pushes out")
    tab.type(css("textarea"), ending.title("Damp"))
    press(tab, "Book it", "Essential:")
    press(tab, "Plan", "Essential:")
    press(tab, "Update {spare}", "Booked at a quote")
    press(tab, "Cancel booking…", "Cancel the booking of")
    for target in ["Keep it", "Close", "Jobs"] { tab.click(target) }
    press(tab, "Remove {needed}", "first, so change or remove")
    tab.click("Change budget")
    press(tab, "Delete house", "gone for good")
  })
}

test "nor does one that a form quotes, when it has been changed on another device" {
  set_time_limit(5m)
  ending = each(Ending.all)
  play(() => {
    farm = ending.farm()
    tab = farm.open(farm.bob, "/jobs")
    tab.click("Edit {ending.title("Kitchen")}")
    for field in ["Name of the job", "What it involves"] { tab.type(field, "Mine") }
    note = Note.of(ending.title("Long".repeat(10)).repeat(5)) else panic("it's within the limit")
    farm.edit_job(kitchen, was => Details { ..was, title: ending.title("Pantry"), note })
    wait(2s)
    press(tab, "Save", "while you were editing")
    expect tab.count("Use theirs") == 2
    tab.click("Cancel")

    tab.click("Change budget")
    tab.type("Name of the house", "Mine")
    was = farm.bob.send(Server.houses.overview(farm.id)).settings
    name = HouseName.of(ending.title("High")) else panic("it's short")
    _ = farm.bob.send(Server.houses.update(farm.id, Edit.of(was, Settings { ..was, name })))
    wait(2s)
    press(tab, "Save", "while you were editing")
    tab.click("Use theirs")
    expect tab.value("Name of the house") == name
  })
}

fn refused(reply: Reply, words: Str) {
  message = reply.text_at("message")
  expect message.contains(words) and first_leak(message) == none
}

test "nor does one in the server's refusals" {
  set_time_limit(2m)
  ending = each(Ending.all)
  play(() => {
    farm = ending.farm()
    (bob, id) = (copy farm.bob, copy farm.id)
    farm.answer_all(ending.let_in(farm, "ann"), farm_tastes[0])
    refused(bob.post_call(Server.family.turn_away(id, farm.id_of(ending.title("ann")))), "let in")
    for number in 0..23 { _ = farm.newcomer("cousin{number}") }
    refused(joined("late").post_call(Server.family.ask_to_join(id)), "to make room")

    twin = Details { title: ending.title("Kitchen"), cost: 1 }
    refused(bob.post_call(Server.jobs.add(id, twin)), "already a job")
    refused(bob.post_call(Server.jobs.remove(id, roof)), "change or remove")
    for job in [loft, roof] { bob.send(Server.jobs.remove(id, job)) }
    refused(bob.post_call(Server.jobs.put_back(id, loft)), "put that back")
    bob.send(Server.jobs.put_back(id, roof))

    booking = farm.booking(roof)
    farm.set_contingency(50)
    refused(bob.post_call(booking), "left the plan")
    farm.set_contingency(0)
    bob.send(booking)
    refused(bob.post_call(booking), "already been booked")
    refused(bob.post_call(Server.jobs.remove(id, roof)), "can't be removed")
    repricing = farm.editing(scaffolding, was => Details { ..was, cost: 1 })
    refused(bob.post_call(repricing), "are fixed")

    done = Outcome { is_done: true }
    refused(bob.post_call(farm.cancelling(scaffolding)), "cancel that first")
    refused(bob.post_call(farm.recording(roof, done)), "isn't done yet")
    (recording, cancelling) = (farm.recording(roof, done), farm.cancelling(roof))
    bob.send(cancelling)
    refused(bob.post_call(recording), "isn't booked")
    refused(bob.post_call(cancelling), "isn't booked")
    bob.send(farm.booking(roof))
    for job in [scaffolding, roof] { _ = bob.send(farm.recording(job, done)) }
    refused(bob.post_call(farm.recording(scaffolding, Outcome {})), "undo that first")
    refused(bob.post_call(farm.cancelling(roof)), "can't be cancelled")
  })
}
