// Runs generated steps on the server and on a plain model of NOTES.md, and compares what everyone
// is sent after each. The model shares the server's types, but calls none of its logic.
import calls { Edit, Seen }
import server/scenarios { TestClient, kill, start }
import ../share/contingency { Percent }
import ../share/job_details { Details }
import ../share/job_list { Booking, Kind }
import ../share/money { Money }
import ./answers { Side }
import ./bookings { Outcome }
import ./changes { Change }
import ./family
import ./farm { Farm, empty_farm, hill_farm }
import ./houses { Settings }
import ./jobs
import ./main { play }
import ./plan { Report }
import ./preferences { Terms }

// The numbers are small, so that ties, exact fits and repeated names are common.
type JobId = Int where 1 <= it <= 7
type Cost = Int where 0 <= it <= 4
type Budget = Int where 0 <= it <= 12
type Pick = Int where 0 <= it <= 5  // one of the booked jobs
type Cousin = ann | cy | di

type JobEdit = reprice(Cost) | rename(JobId) | mark(Kind) | need(JobId) | need_nothing

type Step =
  | add_job(Cost)
  | edit_job(JobId, JobEdit)
  | remove_or_put_back(JobId)
  | set_budget(Budget)
  | set_contingency(Percent)
  | book(JobId, has_reason: Bool)
  | set_actual_cost(Pick, Cost?)
  | mark_or_unmark_done(Pick)
  | cancel(Pick)
  | answer(Cousin, List<Side>)
  | undo(Cousin)
  | rethink(Cousin, JobId)
  | keep(Cousin, JobId, is_out_of_date: Bool)
  | leave_or_ask_to_join(Cousin)
  | withdraw(Cousin)
  | turn_away(Cousin)
  | remove_or_let_in(Cousin)
  | restart

type Steps = List<Step> where 15 <= it.size <= 40

data ModelJob { details: Details, is_removed: Bool = false, booking: Booking? = none }
type Seat = outside | waiting | inside
type NameAndCost = (Text, Int)

data ModelCousin {
  client: TestClient,
  name: Text,
  id: Text,
  seat: Seat,
  answers: List<(Int, Int)>,
  shown: Map<(Int, Int), Map<Int, NameAndCost>> = Map(),  // by answer, and then by project
}

// A job's id is one more than its position.
data Model { settings: Settings, jobs: List<ModelJob>, cousins: List<ModelCousin> }

test "the server agrees with a plain model of a house" (steps: Steps) with scenarios {
  set_time_limit(5m)
  opening: List<Step> = [
    :set_budget(7), :add_job(3), :add_job(2), :add_job(2), :add_job(4), :add_job(1), :add_job(1),
    :edit_job(6, :mark(:preparation)), :edit_job(1, :need(6)), :edit_job(3, :need(6)),
    :answer(:ann, List.filled(9, Side.left)), :answer(:cy, List.filled(5, Side.right)),
  ]

  play(() => {
    farm = empty_farm()
    cousins = Cousin.all.map(cousin => {
      client = farm.relative(cousin.name)
      ModelCousin {
        client,
        name: cousin.name,
        id: farm.id_of(cousin.name),
        seat: :inside,
        answers: [],
      }
    })

    var model = Model { settings: hill_farm, jobs: [], cousins }
    for step in opening + steps {
      model.take_step(farm, step)
      model.expect_same_jobs(farm)
      model.expect_same_report(farm.bob.send(Server.plan.show(farm.id)))
      for cousin in model.cousins { model.expect_fair_question(farm, cousin) }
    }
  })
}

// ## Taking a step in both

fn Model.take_step(edit self, farm: Farm, step: Step) {
  match step {
    :add_job(cost) => {
      (id, details) = (@jobs.size + 1, Details { title: title(@jobs.size + 1), cost })
      before = farm.bob.send(Server.plan.show(farm.id)).plan
      @try_job(id, ModelJob { details }, farm.bob.post_call(Server.jobs.add(farm.id, details)))

      // Whatever the ranking's rules are, a new project mustn't push out what the family chose.
      after = farm.bob.send(Server.plan.show(farm.id)).plan
      expect @compared().all(chosen => after.paid.has(chosen) == before.paid.has(chosen))
    }
    :edit_job(id, change) => {
      job = copy @jobs.get(id - 1) else return
      details = edited(job.details, change)
      reply = farm.bob.post_call(Server.jobs.update(farm.id, id, Edit.of(job.details, details)))
      if job.is_removed {
        expect reply.status() == 404
      } else {
        @try_job(id, ModelJob { ..job, details }, reply)
      }
    }
    :remove_or_put_back(id) => {
      job = copy @jobs.get(id - 1) else return
      call = if job.is_removed {
        Server.jobs.put_back(farm.id, id)
      } else {
        Server.jobs.remove(farm.id, id)
      }

      @try_job(id, ModelJob { ..job, is_removed: not job.is_removed }, farm.bob.post_call(call))
    }
    :set_budget(budget) => {
      settings = Settings { ..@settings, budget }
      reply = farm.bob.post_call(Server.houses.update(farm.id, Edit.of(@settings, settings)))
      expect reply.status() == if @cost(@booked()) <= budget { 200 } else { 400 }
      if reply.status() == 200 { @settings = settings }
    }
    :set_contingency(percent) => {
      (settings, before) =
        (Settings { ..@settings, contingency: percent }, farm.bob.send(Server.plan.show(farm.id)))
      @settings = farm.bob.send(Server.houses.update(farm.id, Edit.of(@settings, settings)))
      expect @settings == settings and farm.bob.send(Server.plan.show(farm.id)).poll == before.poll
    }
    :book(id, has_reason) => @book(farm, id, has_reason)
    :set_actual_cost(pick, cost) => {
      (id, booking) = @picked(pick) else return
      @record(farm, id, Booking { ..booking, actual_cost: cost.map(it => Money(it)) })
    }
    :mark_or_unmark_done(pick) => {
      (id, booking) = @picked(pick) else return
      @record(farm, id, Booking { ..booking, is_done: not booking.is_done })
    }
    :cancel(pick) => {
      (id, booking) = @picked(pick) else return
      reply = farm.bob.post_call(farm.cancelling(id))
      is_free = not booking.is_done and not @booked().any(other => @job(other).needs.has(id))
      expect reply.status() == if is_free { 200 } else { 400 }
      if is_free { @jobs[id - 1].booking = none }
    }
    :answer(who, sides) => for side in sides { @cousins[Int(who)].answer(farm, side) }
    :undo(who) => {
      edit cousin = @cousins[Int(who)]
      if cousin.seat != :inside { return }
      (winner, loser) = cousin.answers.pop() else return
      cousin.client.send(Server.answers.take_back(farm.id, winner, loser))
    }
    :rethink(who, id) => {
      edit cousin = @cousins[Int(who)]
      if cousin.seat != :inside { return }
      cousin.answers.retain(((winner, loser)) => winner != id and loser != id)
      cousin.client.send(Server.answers.rethink(farm.id, id))
    }
    :keep(who, id, is_out_of_date) => @keep(farm, who, id, is_out_of_date)
    :leave_or_ask_to_join(who) => @cousins[Int(who)].leave_or_ask_to_join(farm)
    :withdraw(who) => @cousins[Int(who)].withdraw(farm)
    :turn_away(who) => @cousins[Int(who)].turn_away(farm)
    :remove_or_let_in(who) => @cousins[Int(who)].remove_or_let_in(farm)
    :restart => {
      kill()
      start([])
    }
  }
}

fn title(number: Int) -> job_list.Title {
  job_list.Title.of("Job {number}") else panic("it's short")
}

fn edited(take details: Details, change: JobEdit) -> Details {
  match change {
    :reprice(cost) => details.cost = cost
    :rename(number) => details.title = title(number + 3)
    :mark(kind) => details.kind = kind
    :need(id) => if not details.needs.has(id) { details.needs.push(id) }
    :need_nothing => details.needs.clear()
  }

  details
}

// The builder's change is accepted just if it leaves a list that makes sense.
fn Model.try_job(edit self, id: Int, job: ModelJob, reply: scenarios.Reply) {
  before = copy @jobs
  if id > @jobs.size { @jobs.push(job) } else { @jobs[id - 1] = job }
  listed = @listed()
  keeps_its_terms =
    job.booking is none or (not job.is_removed and job.details == before[id - 1].details)
  makes_sense = keeps_its_terms and listed.all(it => {
    listed.count(other => @job(other).title == @job(it).title) == 1
      and @job(it).needs.all(need => listed.has(need))
      and not reachable(@needs(), it).has(it)
  })

  expect reply.status() == if makes_sense { 200 } else { 400 }
  if not makes_sense { @jobs = before }
}

fn Model.book(edit self, farm: Farm, id: Int, has_reason: Bool) {
  shown = farm.bob.send(Server.bookings.preview(farm.id, id))
  expect (shown is not none) == (@listed().has(id) and not @booked().has(id))
  confirmation = shown else return
  (before, planned, sent) = (copy @jobs, @planned(), farm.funded())
  set_aside = @set_aside()
  added = @with_needs(id).filter(it => not @booked().has(it))
  expect confirmation.is_essential == not planned.has(id)
  expect confirmation.jobs.map(it => (it.job, (Text(it.terms.title), Int(it.terms.cost)))).sorted()
    == added.map(it => (it, @name_and_cost(it)))

  for it in added { @jobs[it - 1].booking = Booking {} }
  if not planned.has(id) { @jobs[id - 1].booking = Booking { reason: "It's urgent" } }
  over_budget = max(0, @cost(@booked()) - @settings.budget)
  expect confirmation.over_budget == over_budget
  if over_budget == 0 {
    lost = @projects().filter(it => planned.has(it) and not @planned().has(it))
    expect confirmation.pushed_out.sorted() == lost.map(it => Text(@job(it).title)).sorted()
    expect confirmation.from_contingency == set_aside - @set_aside()
  }

  reply = farm.bob.post_call(farm.booking(id, if has_reason { "It's urgent" } else { "" }))
  is_allowed = over_budget == 0 and (planned.has(id) or has_reason)
  expect reply.status() == if is_allowed { 200 } else { 400 }
  if not is_allowed { @jobs = before }

  // Whatever the funding's rules are, booking what's in the plan mustn't change the plan.
  if planned.has(id) {
    expect farm.funded() == sent and confirmation.from_contingency == 0
  }
}

fn Model.picked(self, pick: Pick) -> (Int, Booking)? {
  booked = @booked()
  id = try booked.get(pick % max(1, booked.size))
  (id, try @jobs[id - 1].booking)
}

// This is accepted just if the booked work still fits, and nothing is done before what it needs.
fn Model.record(edit self, farm: Farm, id: Int, booking: Booking) {
  (before, sent, over_quotes, set_aside) = (copy @jobs, farm.funded(), @over_quotes(), @set_aside())
  @jobs[id - 1].booking = booking
  done = @booked().filter(it => @jobs[it - 1].booking?.is_done == true)
  is_allowed = @cost(@booked()) <= @settings.budget
    and done.all(it => @with_needs(it).all(need => done.has(need)))
  outcome = Outcome { actual_cost: booking.actual_cost, is_done: booking.is_done }
  expect farm.bob.post_call(farm.recording(id, outcome)).status()
    == if is_allowed { 200 } else { 400 }
  if not is_allowed { @jobs = before }

  // Whatever the funding's rules are, an overrun that the contingency covers mustn't change the
  // plan.
  if 0 <= over_quotes <= @over_quotes() <= over_quotes + set_aside { expect farm.funded() == sent }
}

fn Model.keep(edit self, farm: Farm, who: Cousin, id: Int, is_out_of_date: Bool) {
  if id > @jobs.size { return }
  (now, is_listed) = (@name_and_cost(id), @projects().has(id))
  seen = Terms { title: @job(id).title, cost: @job(id).cost + Int(is_out_of_date) }
  edit cousin = @cousins[Int(who)]
  reply = cousin.client.post_call(Server.answers.keep(farm.id, id, Seen.of(seen)))
  expect reply.status() == match cousin.seat {
    :outside => 404
    :waiting => 403
    :inside => if is_listed and not is_out_of_date { 200 } else { 400 }
  }

  if reply.status() != 200 { return }
  for answer in cousin.answers.filter(((winner, loser)) => winner == id or loser == id) {
    cousin.shown.get_or_insert(answer, Map())[id] = now
  }
}

fn ModelCousin.answer(edit self, farm: Farm, side: Side) {
  if @seat != :inside { return }
  question = farm.question_for(@client) else return
  (left, right) = (question.left.project.id, question.right.project.id)
  answer = if side == :left { (left, right) } else { (right, left) }
  @answers.push(answer)
  @shown[answer] = Map.of(
    [question.left.project, question.right.project],
    job => (job.id, (Text(job.title), Int(job.cost))),
  )
  @client.send(Server.answers.choose(farm.id, Seen.of(question), side))
}

fn ModelCousin.leave_or_ask_to_join(edit self, farm: Farm) {
  match @seat {
    :outside => {
      @client.send(Server.family.ask_to_join(farm.id))
      @seat = :waiting
    }
    :waiting => expect @client.post_call(Server.family.leave(farm.id)).status() == 403
    :inside => {
      @client.send(Server.family.leave(farm.id))
      @seat = :outside
      @answers.clear()
    }
  }
}

// Someone who is inside can press this too, on a screen that's out of date.
fn ModelCousin.withdraw(edit self, farm: Farm) {
  reply = @client.post_call(Server.family.withdraw(farm.id))
  expect reply.status() == if @seat == :outside { 404 } else { 200 }
  @seat = :outside
}

fn ModelCousin.turn_away(edit self, farm: Farm) {
  reply = farm.bob.post_call(Server.family.turn_away(farm.id, @id))
  expect reply.status() == if @seat == :inside { 400 } else { 200 }
  if @seat == :waiting { @seat = :outside }
}

fn ModelCousin.remove_or_let_in(edit self, farm: Farm) {
  if @seat == :inside {
    farm.bob.send(Server.family.remove(farm.id, @id))
    @seat = :outside
  } else {
    @client.send(Server.family.ask_to_join(farm.id))
    farm.bob.send(Server.family.let_in(farm.id, @id))
    @seat = :inside
  }
}

// ## What the model works out

fn Model.job(self, id: Int) -> Details { @jobs[id - 1].details }
fn Model.ids(self) -> List<Int> { List.filled_by(@jobs.size, at => at + 1) }
fn Model.listed(self) -> List<Int> { @ids().filter(id => not @jobs[id - 1].is_removed) }
fn Model.projects(self) -> List<Int> { @listed().filter(id => @job(id).kind == :project) }
fn Model.booked(self) -> List<Int> { @ids().filter(id => @jobs[id - 1].booking is not none) }
fn Model.unbooked(self) -> List<Int> { @projects().filter(id => not @booked().has(id)) }

fn Model.cost(self, ids: [Int]) -> Int {
  ids.sum(id => @jobs[id - 1].booking?.actual_cost else @job(id).cost)
}

fn Model.over_quotes(self) -> Int { @cost(@booked()) - @booked().sum(id => @job(id).cost) }

fn Model.with_needs(self, id: Int) -> List<Int> {
  @ids().filter(it => it == id or reachable(@needs(), id).has(it))
}

fn Model.needs(self) -> List<(Int, Int)> {
  @listed().flat_map(id => @job(id).needs.map(need => (id, need)))
}

// Everywhere that one or more of the arrows lead from `first`.
fn reachable(arrows: [(Int, Int)], first: Int) -> List<Int> {
  var found = List<Int>()
  while arrows.first_where(
    ((tail, head)) => (tail == first or found.has(tail)) and not found.has(head)
  ) is some((_, next)) {
    found.push(next)
  }

  found
}

fn ModelCousin.prefers(self, first: Int, second: Int) -> Bool {
  reachable(@answers, first).has(second)
}

fn ModelCousin.is_unsure(self, first: Int, second: Int) -> Bool {
  first != second and not @prefers(first, second) and not @prefers(second, first)
}

fn ModelCousin.points_for(self, id: Int, projects: [Int]) -> Int {
  2 * projects.count(other => @prefers(id, other)) + projects.count(other => @is_unsure(id, other))
}

fn Model.compared(self) -> List<Int> {
  (projects, inside) = (@projects(), @cousins.filter(cousin => cousin.seat == :inside))
  projects.filter(id => inside.any(cousin => {
    projects.any(other => cousin.prefers(id, other) or cousin.prefers(other, id))
  }))
}

fn Model.voters(self) -> List<ModelCousin> {
  projects = @projects()
  @cousins.filter(cousin => {
    cousin.seat == :inside and projects.any(id => projects.any(other => cousin.prefers(id, other)))
  })
}

// Each unbooked project that gets a turn, with its points.
fn Model.ranking(self) -> List<(Int, Int)> {
  (projects, voters, compared) = (@projects(), @voters(), @compared())
  scores = @unbooked().map(id => (id, voters.sum(voter => voter.points_for(id, projects))))
  if voters.is_empty() and scores.size > 1 { return [] }
  var ranking = scores
    .filter(((id, _)) => compared.has(id))
    .sorted_by(((id, points)) => (-points, @job(id).cost, id))
  ranking.extend(
    scores.filter(((id, _)) => not compared.has(id)).sorted_by(((id, _)) => (@job(id).cost, id))
  )
  ranking
}

// The fewest whole pounds that make up the percentage together with the overrun, short of any that
// the booked work needs.
fn Model.set_aside(self) -> Int {
  var pounds = 0
  while (pounds + max(0, @over_quotes())) * 100 < @settings.budget * @settings.contingency
      and @cost(@booked()) + pounds < @settings.budget {
    pounds += 1
  }

  pounds
}

// The jobs in the plan, and the price of each turn.
fn Model.spend(self) -> (List<Int>, List<Int>) {
  var basket = @booked(), prices = List<Int>()
  for (id, _) in @ranking() {
    fuller = @ids().filter(it => it == id or basket.has(it) or reachable(@needs(), id).has(it))
    prices.push(@cost(fuller) - @cost(basket))
    if @cost(fuller) + @set_aside() <= @settings.budget { basket = fuller }
  }

  (basket, prices)
}

fn Model.planned(self) -> List<Int> { @spend().0 }

fn Model.name_and_cost(self, id: Int) -> NameAndCost { (@job(id).title, @job(id).cost) }

// Each project that has changed for this cousin, with what it was and what it is.
fn Model.changes_for(self, cousin: ModelCousin) -> List<(Int, NameAndCost, NameAndCost)> {
  @projects().filter_map(id => {
    shown = cousin.answers.filter_map(answer => copy cousin.shown.get(answer)?.get(id))
    (id, try shown.first_where(was => was != @name_and_cost(id)), @name_and_cost(id))
  })
}

fn gap(voters: [ModelCousin], id: Int, projects: [Int]) -> Int {
  var widest = 0
  for keen in voters {
    for cool in voters {
      may_be_above = projects.count(other => other != id and not keen.prefers(id, other))
      widest = max(widest, projects.count(other => cool.prefers(other, id)) - may_be_above)
    }
  }

  widest
}

// ## Comparing them

fn Model.expect_same_jobs(self, farm: Farm) {
  sheet = farm.bob.send(Server.jobs.list(farm.id))
  all_jobs = (sheet.jobs + sheet.removed).sorted_by(job => job.id)
  expect sheet.jobs.map(job => job.id).sorted() == @listed()
  expect all_jobs.map(job => (job.id, Details(job))) == @ids().map(id => (id, @job(id)))
  expect all_jobs.map(job => job.booking) == @jobs.map(job => job.booking)
}

fn Model.expect_same_report(self, report: Report) {
  voters = @voters()
  expect report.poll.voters.map(voter => voter.name) == voters.map(voter => voter.name)
  for at, voter in voters {
    @expect_same_changes(report.poll.voters[at].changes, voter, @projects())
  }

  expect report.poll.yet_to_start.all(relative => relative.changes.is_empty())
  expect report.poll.yet_to_start.size == @cousins.count(it => it.seat == :inside) - voters.size

  (compared, ranking) = (@compared(), @ranking())
  expect report.poll.ranking.map(score => (score.project.id, score.points)) == ranking
  expect report.poll.ranking.all(score => score.is_compared == compared.has(score.project.id))

  var disputes = ranking.map(((id, _)) => (id, gap(voters, id, @unbooked()))).filter(it => it.1 > 0)
  disputes.sort_by(it => -it.1)
  disputes.truncate(3)
  expect report.poll.disputes.map(dispute => (dispute.score.project.id, dispute.gap)) == disputes

  (basket, prices) = @spend()
  expect report.plan.turns.map(turn => turn.price()) == prices
  expect report.plan.work.map(job => job.id).sorted() == basket
  expect report.plan.set_aside == @set_aside()
  expect report.plan.left == @settings.budget - @set_aside() - @cost(basket)
}

fn Model.expect_same_changes(self, sent: [Change], cousin: ModelCousin, projects: [Int]) {
  expect @changes_for(cousin).filter(it => projects.has(it.0)) == sent.map(
    change => (
      change.project,
      (Text(change.was.title), Int(change.was.cost)),
      (Text(change.now.title), Int(change.now.cost)),
    )
  )
}

fn Model.expect_fair_question(self, farm: Farm, cousin: ModelCousin) {
  asking = Server.answers.mine(farm.id)
  if cousin.seat != :inside {
    expect cousin.client.post_call(asking).status()
      == if cousin.seat == :waiting { 403 } else { 404 }
    return
  }

  (interview, projects) = (cousin.client.send(asking), @unbooked())
  open = projects.flat_map(
    id => projects.filter(other => cousin.is_unsure(id, other)).map(other => (id, other))
  )
  expect interview.progress.pairs - interview.progress.settled == open.size / 2
  expect interview.progress.pairs == projects.size * (projects.size - 1) / 2
  expect interview.ranking.map(ranked => ranked.project.id).sorted() == projects
  expect interview.latest.map(latest => (latest.winner, latest.loser)) == cousin.answers.last()
  @expect_same_changes(interview.changes, cousin, projects)
  match interview.question {
    some(question) => {
      expect open.has((question.left.project.id, question.right.project.id))
      for choice in [question.left, question.right] {
        expect choice.prerequisites.map(job => job.id).sorted()
          == reachable(@needs(), choice.project.id).filter(id => not @booked().has(id)).sorted()
      }
    }
    none => expect open.is_empty()
  }
}
