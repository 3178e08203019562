// For scenes that keep the plan's screen open, and read it as the house changes.
import test_tabs { BrowserTab, css }
import server/scenarios { wait }
import ../../share/money { Money }
import ../bookings { Outcome }
import ../farm { Farm }

// The budget, and then the figures that split it.
pub fn split(tab: BrowserTab) -> Text { tab.texts(css(".stats dd")).join(" ") }

// Each line of the family's ranking on the plan's screen, and then the money left.
pub fn read_plan(tab: BrowserTab) -> List<Text> {
  [titles, points, outcomes] = [".ranking strong", ".ranking .points", ".outcome .badge"].map(
    it => tab.texts(css(it))
  ) else never
  List.filled_by(titles.size, at => "{titles[at]}, {points[at]}: {outcomes[at]}")
    + [tab.texts(css(".stats dd"))[2]]
}

// Has Bob update a booked job, and waits for the open screens to show that.
pub fn record(farm: Farm, id: Int, actual_cost: Money? = none, is_done: Bool = false) {
  _ = farm.bob.send(farm.recording(id, Outcome { actual_cost, is_done }))
  wait(2s)
}
