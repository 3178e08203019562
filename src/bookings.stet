// The builder books jobs, and follows them until they're done.
import calls { Edit, Seen }
import server/backend { User }
import ../share/direction { quoted }
import ../share/funding { booked_cost }
import ../share/job_list { Booking, Job, JobList, Reason, is_required, with_prerequisites }
import ../share/money { Money }
import ./access
import ./names
import ./plan
import ./preferences { Terms }
import ./state { House, State }

// All that the builder's decision depends on, so a booking is refused if any of it has changed.
pub data Confirmation {
  is_essential: Bool,         // whether the job is outside the plan
  jobs: List<Quote>,          // the job and all that it needs, less what's booked already
  pushed_out: List<Text>,     // the names of the projects that would leave the plan
  from_contingency: Int = 0,  // how much less money would be set aside
  over_budget: Int,           // how much more than the budget the booked work would cost, or 0
}

pub data Quote { key job: Int, terms: Terms }

// All of a booking that its builder can change.
pub data Outcome { actual_cost: Money? = none, is_done: Bool = false }

// Returns none if the job is booked already, or isn't on the list.
export query preview(user: User, db: State, house_id: Text, id: Int) -> Confirmation? {
  viewer = access.viewer(db, user, house_id, :manage)
  house = viewer.house(db)
  if house.job(id)?.is_booked() != false { return none }
  confirmation_for(plan.report_for(db, viewer, house), id)
}

// `reason` is only used if the job is outside the plan.
export mutation book(
  user: User,
  edit db: State,
  house_id: Text,
  id: Int,
  seen: Seen<Confirmation>,
  reason: Reason,
) {
  // It books the job and all that that needs, and changes nothing else.
  claim if succeeds and (old db).saved_house(house_id) is some(was) {
    db.saved_house(house_id) is some(saved)
      and saved == House { ..was, jobs: saved.jobs }
      and books_with_needs(was.jobs, saved.jobs, id)
  }

  // Those are just the jobs that the builder was shown, at the prices that they were shown.
  claim if succeeds and (old db).saved_house(house_id) is some(was) {
    seen.value.jobs == quotes_for(was.jobs, id)
  }

  viewer = access.viewer(db, user, house_id, :manage)
  house = viewer.house(db)
  job = house.listed_job(id)
  if job.is_booked() {
    fail calls.invalid("{quoted(job.title)} has already been booked.")
  }

  now = confirmation_for(plan.report_for(db, viewer, house), id)
  message = if now.is_essential and not seen.value.is_essential {
    "{quoted(job.title)} has left the plan, so it wasn't booked."
  } else {
    "This booking has changed since you opened it. Have another look."
  }

  seen.check_unchanged(now, message: message)
  if now.is_essential { names.check_reason(reason) }

  jobs = booked_with_needs(house.jobs, id, if now.is_essential { reason } else { none })
  db.save_house(house_id, House { ..house, jobs })
}

export mutation update(
  user: User,
  edit db: State,
  house_id: Text,
  id: Int,
  change: Edit<Outcome>,
) -> Outcome {
  house = access.viewer(db, user, house_id, :manage).house(db)
  job = house.listed_job(id)
  booking = job.booking else fail calls.invalid("{quoted(job.title)} isn't booked.")
  outcome = change.over(Outcome { actual_cost: booking.actual_cost, is_done: booking.is_done })
  if outcome.is_done {
    if house.jobs.first_where(it => job.needs.has(it.id) and not it.is_done()) is some(needed) {
      fail calls.invalid("{quoted(job.title)} needs {quoted(needed.title)}, which isn't done yet.")
    }
  } else if house.jobs.first_where(it => it.needs.has(id) and it.is_done()) is some(later) {
    fail calls.invalid(
      "{quoted(later.title)} is done and needs {quoted(job.title)}, so undo that first."
    )
  }

  updated = Booking { ..booking, actual_cost: outcome.actual_cost, is_done: outcome.is_done }
  db.save_house(house_id, House { ..house, jobs: with_booking(house.jobs, id, updated) })
  outcome
}

// This takes what was `seen`, since the job's actual cost and reason are lost.
export mutation cancel(user: User, edit db: State, house_id: Text, id: Int, seen: Seen<Booking>) {
  // Only that job loses its booking, and never once it's done.
  claim if succeeds and (old db).saved_house(house_id) is some(was) {
    db.saved_house(house_id) is some(saved)
      and saved.jobs.size == was.jobs.size
      and every at, job in was.jobs {
        if job.id == id {
          not job.is_done() and saved.jobs[at] == Job { ..job, booking: none }
        } else {
          saved.jobs[at] == job
        }
      }
  }

  house = access.viewer(db, user, house_id, :manage).house(db)
  job = house.listed_job(id)
  booking = job.booking else fail calls.invalid("{quoted(job.title)} isn't booked.")
  if booking.is_done {
    fail calls.invalid("{quoted(job.title)} is done, so its booking can't be cancelled.")
  }

  if house.jobs.first_where(it => it.needs.has(id) and it.is_booked()) is some(later) {
    fail calls.invalid(
      "{quoted(later.title)} is booked and needs {quoted(job.title)}, so cancel that first."
    )
  }

  seen.check_unchanged(booking, message: "This booking has just been changed. Have another look.")
  db.save_house(
    house_id,
    House { ..house, jobs: with_booking(house.jobs, id, none) },
    cancelled: id,
  )
}

// A JobList is checked as it's made, so this panics rather than let a job be booked or done before
// what it needs. Its callers look for that first, to say which job is in the way.
fn with_booking(jobs: [Job], id: Int, booking: Booking?) -> JobList {
  // allow(slow-guard): it runs once for each change, on at most 60 jobs.
  jobs.map(job => if job.id == id { Job { ..job, booking } } else { job })
}

fn confirmation_for(report: plan.Report, id: Int) -> Confirmation {
  booked = booked_with_needs(report.jobs, id, none)
  over_budget = max(0, booked_cost(booked) - report.budget)
  var pushed_out = List<Job>(), from_contingency = 0
  if over_budget == 0 {
    after = funding.fund(
      booked,
      report.plan.turns.map(turn => turn.project),
      report.budget,
      report.contingency,
    )
    pushed_out = report.plan.work.filter(job => job.kind == :project and not after.paid.has(job.id))
    from_contingency = report.plan.set_aside - after.set_aside
  }

  Confirmation {
    is_essential: not report.plan.paid.has(id),
    jobs: quotes_for(report.jobs, id),
    pushed_out: pushed_out.map(job => Text(job.title)),
    from_contingency,
    over_budget,
  }
}

fn quotes_for(jobs: JobList, id: Int) -> List<Quote> {
  claim every quote in result {
    any job in jobs {
      is_to_be_booked(jobs, job, id)
        and quote == Quote { job: job.id, terms: Terms { title: job.title, cost: job.cost } }
    }
  }

  claim every job in jobs {
    if is_to_be_booked(jobs, job, id) { result.any(quote => quote.job == job.id) }
  }

  needed = with_prerequisites(jobs, id)
  jobs
    .filter(job => needed.has(job.id) and not job.is_booked())
    .map(job => Quote { job: job.id, terms: Terms(job) })
}

spec fn is_to_be_booked(jobs: [Job], job: Job, id: Int) -> Bool {
  not job.is_booked() and is_required(jobs, job.id, id)
}

// Whether these are the same jobs at the same charges, with no booking lost.
pub spec fn books_more(jobs: [Job], booked: [Job]) -> Bool {
  booked.size == jobs.size and every at, job in jobs {
    booked[at] == Job { ..job, booking: booked[at].booking }
      and booked[at].charge() == job.charge()
      and (booked[at].is_booked() or not job.is_booked())
  }
}

spec fn books_with_needs(jobs: [Job], booked: [Job], id: Int) -> Bool {
  books_more(jobs, booked) and every at, job in jobs {
    if is_to_be_booked(jobs, job, id) {
      booked[at].is_booked() and not booked[at].is_done()
    } else {
      booked[at] == job
    }
  }
}

// Books the job `id`, and whatever it needs that isn't booked yet.
fn booked_with_needs(jobs: JobList, id: Int, reason: Reason?) -> JobList {
  claim books_with_needs(jobs, result, id)

  needed = with_prerequisites(jobs, id)
  jobs.map(job => {
    if job.is_booked() or not needed.has(job.id) { return job }
    Job { ..job, booking: Booking { reason: if job.id == id { reason } else { none } } }
  })
}
