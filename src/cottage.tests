// A house whose Roof, Kitchen and Walls cost just its budget of £30,000. Ann, its only relative,
// has put Kitchen over Roof, and Roof over Walls.
import test_tabs { BrowserTab, css }
import server/scenarios { TestClient }
import ./farm { Farm, empty_farm }

// The ids of its jobs, which aren't those that the same names have on the farm.
pub const roof = 1
pub const kitchen = 2
pub const walls = 3

// Returns the house, and Ann.
pub fn cottage() -> (Farm, TestClient) {
  farm = empty_farm()
  _ = [farm.add_job("Roof", 12_000), farm.add_job("Kitchen", 14_000), farm.add_job("Walls", 4_000)]
  ann = farm.relative("Ann")
  farm.answer_all(ann, [kitchen, roof, walls])
  (farm, ann)
}

// Each line of the family's ranking on the plan's screen, and then the money left.
pub fn read_plan(tab: BrowserTab) -> List<Text> {
  [titles, points, outcomes] = [".ranking strong", ".ranking .points", ".outcome .badge"].map(
    it => tab.texts(css(it))
  ) else never
  List.filled_by(titles.size, at => "{titles[at]}, {points[at]}: {outcomes[at]}")
    + [tab.texts(css(".stats dd"))[2]]
}
