// A house whose Roof, Kitchen and Walls cost just its budget of £30,000. Ann, its only relative,
// has put Kitchen over Roof, and Roof over Walls.
import calls { Edit }
import test_tabs { BrowserTab, css }
import server/scenarios { TestClient }
import ../share/job_details { Details }
import ../share/job_list { Title }
import ../share/money { Money }
import ./farm { Farm, empty_farm }
import ./jobs

// The ids of its jobs.
pub const roof = 1
pub const kitchen = 2
pub const walls = 3

// Returns the house, and Ann.
pub fn cottage() -> (Farm, TestClient) {
  farm = empty_farm()
  _ = [add(farm, "Roof", 12_000), add(farm, "Kitchen", 14_000), add(farm, "Walls", 4_000)]
  ann = farm.relative("Ann")
  farm.answer_all(ann, [kitchen, roof, walls])
  (farm, ann)
}

pub fn add(farm: Farm, title: Title, cost: Money) -> Int {
  farm.bob.send(Server.jobs.add(farm.id, Details { title, cost }))
}

pub fn edit_job(farm: Farm, id: Int, change: fn(Details) -> Details) {
  listed = farm.bob.send(Server.jobs.list(farm.id)).jobs
  was = Details(listed.first_where(job => job.id == id) else panic("it's listed"))
  _ = farm.bob.send(Server.jobs.update(farm.id, id, Edit.of(was, change(was))))
}

// Each line of the family's ranking on the plan's screen, and then the money left.
pub fn read_plan(tab: BrowserTab) -> List<Text> {
  [titles, points, outcomes] = [".ranking strong", ".ranking .points", ".outcome .badge"].map(
    it => tab.texts(css(it))
  ) else never
  List.filled_by(titles.size, at => "{titles[at]}, {points[at]}: {outcomes[at]}")
    + [tab.texts(css(".stats dd"))[2]]
}
