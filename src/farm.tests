// Hill Farm, where most scenes take place. Bob is its builder.
import calls { Edit, ExportCall, Seen }
import test_tabs { BrowserTab }
import server/scenarios { TestClient }
import ../share/contingency { Percent }
import ../share/job_details { Details }
import ../share/job_list { Booking, Job, Reason, Title }
import ../share/money { Money }
import ./account { joined }
import ./answers { Question, Side }
import ./bookings { Confirmation, Outcome }
import ./family
import ./houses { Settings }
import ./jobs
import ./plan

pub const hill_farm = Settings { name: "Hill Farm", budget: 30_000 }

pub data Farm { id: Text, bob: TestClient }

pub fn empty_farm(builder: Str = "Bob") -> Farm {
  bob = joined(builder)
  Farm { id: bob.send(Server.houses.start(hill_farm)), bob }
}

// The ids of its jobs.
pub const scaffolding = 1
pub const roof = 2
pub const kitchen = 3
pub const walls = 4
pub const loft = 5

pub const farm_jobs: List<Details> = [
  Details { title: "Scaffolding", cost: 3_000, kind: :preparation },
  Details { title: "Roof", cost: 15_000, needs: [scaffolding], area: :roof },
  Details { title: "Kitchen", cost: 14_000 },
  Details { title: "Walls", cost: 5_000, needs: [scaffolding] },
  Details { title: "Loft", cost: 9_000, needs: [roof], area: :bedroom },
]

// How Ann, Cy and Di rank the projects. The places are worth 6, 4, 2 and 0 points, so the roof gets
// 14, the kitchen 10, the walls 8 and the loft 4.
pub const farm_tastes = [
  [roof, walls, loft, kitchen],
  [kitchen, walls, roof, loft],
  [roof, kitchen, loft, walls],
]

pub fn farm_with_jobs() -> Farm {
  farm = empty_farm()
  for details in farm_jobs { _ = farm.bob.send(Server.jobs.add(farm.id, details)) }
  farm
}

pub fn answered_farm() -> Farm { farm_and_family().0 }

// Returns Ann, Cy and Di too.
pub fn farm_and_family() -> (Farm, [TestClient; 3]) {
  farm = farm_with_jobs()
  relatives = ["Ann", "Cy", "Di"].map(name => farm.relative(name))
  for i, relative in relatives { farm.answer_all(relative, farm_tastes[i]) }
  [ann, cy, di] = relatives else never
  (farm, [ann, cy, di])
}

// The same, once Bob has booked the roof and its scaffolding.
pub fn booked_farm() -> (Farm, [TestClient; 3]) {
  (farm, relatives) = farm_and_family()
  farm.bob.send(farm.booking(roof))
  (farm, relatives)
}

// ## What Bob and the family do
// These work in any house. One whose name ends in -ing makes a call, and leaves it to be sent.

fn Farm.job(self, id: Int) -> Job {
  listed = @bob.send(Server.jobs.list(@id)).jobs
  listed.first_where(job => job.id == id) else panic("it's listed")
}

pub fn Farm.add_job(self, title: Title, cost: Money) -> Int {
  @bob.send(Server.jobs.add(@id, Details { title, cost }))
}

// Bob's call to edit a job, from a form that shows it as it is now.
pub fn Farm.editing(self, id: Int, change: fn(Details) -> Details) -> ExportCall<Details> {
  was = Details(@job(id))
  Server.jobs.update(@id, id, Edit.of(was, change(was)))
}

pub fn Farm.edit_job(self, id: Int, change: fn(Details) -> Details) {
  _ = @bob.send(@editing(id, change))
}

pub fn Farm.reprice(self, id: Int, cost: Money) { @edit_job(id, was => Details { ..was, cost }) }

pub fn Farm.confirmation(self, job: Int) -> Confirmation {
  @bob.send(Server.bookings.preview(@id, job)) else panic("it's listed, and isn't booked")
}

// Bob's call to book a job, as its confirmation reads now.
pub fn Farm.booking(self, job: Int, reason: Reason = "") -> ExportCall<()> {
  Server.bookings.book(@id, job, Seen.of(@confirmation(job)), reason)
}

// Bob's call to replace a booked job's actual cost and whether it's done.
pub fn Farm.recording(self, job: Int, outcome: Outcome) -> ExportCall<Outcome> {
  Booking { actual_cost, is_done, .. } = @saved_booking(job)
  Server.bookings.update(@id, job, Edit.of(Outcome { actual_cost, is_done }, outcome))
}

pub fn Farm.cancelling(self, job: Int) -> ExportCall<()> {
  Server.bookings.cancel(@id, job, Seen.of(@saved_booking(job)))
}

fn Farm.saved_booking(self, id: Int) -> Booking { @job(id).booking else panic("it's booked") }

// The ids of the jobs in the plan, and the money left.
pub fn Farm.funded(self) -> (List<Int>, Int) {
  report = @bob.send(Server.plan.show(@id))
  (report.plan.work.map(job => job.id), report.plan.left)
}

// Bob's call to replace the budget and the contingency.
pub fn Farm.budgeting(self, percent: Percent = 0, budget: Money = 30_000) -> ExportCall<Settings> {
  was = @bob.send(Server.houses.overview(@id)).settings
  Server.houses.update(@id, Edit.of(was, Settings { ..was, budget, contingency: percent }))
}

pub fn Farm.set_contingency(self, percent: Percent, budget: Money = 30_000) {
  _ = @bob.send(@budgeting(percent: percent, budget: budget))
}

pub fn Farm.newcomer(self, name: Str) -> TestClient {
  newcomer = joined(name)
  newcomer.send(Server.family.ask_to_join(@id))
  newcomer
}

pub fn Farm.relative(self, name: Str) -> TestClient {
  relative = @newcomer(name)
  @bob.send(Server.family.let_in(@id, @id_of(name)))
  relative
}

pub fn Farm.id_of(self, name: Str) -> Text {
  everyone = @bob.send(Server.family.everyone(@id))
  everyone.first_where(person => person.name == name)?.id else panic("{name} isn't listed")
}

pub fn Farm.question_for(self, relative: TestClient) -> Question? {
  relative.send(Server.answers.mine(@id)).question
}

// Has a relative answer all of their questions, liking the projects in the order of `taste`.
pub fn Farm.answer_all(self, relative: TestClient, taste: [Int]) {
  while @question_for(relative) is some(question) {
    (left, right) = (question.left.project.id, question.right.project.id)
    side: Side = if taste.first_where(id => id == left or id == right) == left {
      :left
    } else {
      :right
    }

    relative.send(Server.answers.choose(@id, Seen.of(question), side))
  }
}

pub fn Farm.open(self, person: TestClient, screen: Str = "") -> BrowserTab {
  address: Text = "/houses/{@id}{screen}"
  person.open_tab(address)
}
