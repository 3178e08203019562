// A house's jobs, and which of them have to come before which.
import ./money { Money }

// src/names.stet has the other rules for a title and a reason.
pub type Title = Text
  where not it.is_blank() and it.char_count() <= 60, "Name the job, in up to 60 characters."

pub type Note = Text where it.char_count() <= 300, "Keep the description to 300 characters."

pub type Reason = Text where it.char_count() <= 300, "Give the reason, in up to 300 characters."

// The family ranks the projects. Preparation is only paid for when a project needs it.
pub type Kind = project | preparation

pub table Area | label: Str {
  other        | "General"
  roof         | "Roof"
  structure    | "Walls and floors"
  windows      | "Windows and doors"
  kitchen      | "Kitchen"
  bathroom     | "Bathroom"
  bedroom      | "Bedrooms"
  living       | "Living space"
  heating      | "Heating"
  electrics    | "Electrics"
  plumbing     | "Water and drains"
  outside      | "Outside"
}

// The builder's commitment to a job. It has a `reason` just if the job was booked as essential.
pub data Booking { reason: Reason? = none, actual_cost: Money? = none, is_done: Bool = false }

pub data Job {
  key id: Int,
  title: Title,
  cost: Money,            // its quote, once it's booked
  needs: List<Int> = [],  // the ids of the jobs that have to come directly before it
  kind: Kind = :project,
  area: Area = :other,
  note: Note = "",
  booking: Booking? = none,
}

pub fn Job.is_booked(self) -> Bool { @booking is not none }
pub fn Job.is_done(self) -> Bool { @booking?.is_done == true }

// What the job takes from the budget.
pub fn Job.charge(self) -> Money {
  // The funding shares this with its claims, so it has its own.
  claim match @booking {
    some(Booking { actual_cost: some(actual), .. }) => result == actual
    else => result == @cost
  }

  @booking?.actual_cost else @cost
}

// Keeping jobs in this order rules out a loop of prerequisites, and one that isn't on the list.
pub type JobList = List<Job> where is_in_building_order(it) and is_booked_in_order(it)

// Whether all that a booked job needs is booked, and all that a done job needs is done.
pub fn is_booked_in_order(jobs: [Job]) -> Bool {
  jobs.all(job => {
    not job.is_booked() or jobs.all(other => {
      not job.needs.has(other.id) or (other.is_booked() and (other.is_done() or not job.is_done()))
    })
  })
}

// Whether each job is listed once, and after everything that it needs.
pub fn is_in_building_order(jobs: [Job]) -> Bool {
  claim result == every at, job in jobs {
    (every earlier in 0..at { jobs[earlier].id != job.id }) and every need in job.needs {
      any earlier in 0..at { jobs[earlier].id == need }
    }
  }

  for at, job in jobs {
    if not can_follow(jobs[..at], job) { return false }
  }

  true
}

fn can_follow(done: [Job], job: Job) -> Bool {
  not has_job(done, job.id) and job.needs.all(need => has_job(done, need))
}

pub fn has_job(jobs: [Job], id: Int) -> Bool { jobs.any(job => job.id == id) }

pub fn unbooked(jobs: [Job]) -> List<Job> {
  // The questions and the rankings share this with their claims, so it has its own.
  claim result == jobs.filter(job => job.booking is none)

  jobs.filter(job => not job.is_booked())
}

// Moves each job after those that it needs. Returns none if there's no such order.
pub fn in_building_order(take jobs: List<Job>) -> JobList? {
  claim if result is some(ordered) { is_permutation(ordered, old jobs) }

  var done = List<Job>()
  while not jobs.is_empty() {
    invariant is_permutation(done + jobs, old jobs)

    next = try jobs.find_where(job => can_follow(done, job))
    done.push(jobs.remove(next))
  }

  JobList.of(done)
}

// The id of a job, and of every job that it needs, however indirectly.
pub fn with_prerequisites(jobs: JobList, wanted: Int) -> Set<Int> {
  claim is_enough_for(jobs, result, wanted)

  // Nothing is included unless something needs it.
  claim every id in result { id == wanted or is_needed(jobs, result, id) }
  claim every other: Set<Int> {
    if is_enough_for(jobs, other, wanted) {
      every id in result { other.has(id) }
    }
  }

  claim every job in jobs { result.has(job.id) == is_required(jobs, job.id, wanted) }

  var ids = Set.of([wanted])
  for job in reverse jobs {
    invariant every id in ids { id == wanted or is_needed(jobs, ids, id) }
    invariant every other: Set<Int> {
      if is_enough_for(jobs, other, wanted) {
        every id in ids { other.has(id) }
      }
    }

    if ids.has(job.id) { ids.extend(job.needs) }
  }

  ids
}

// Whether `ids` has all that its own jobs need.
pub spec fn is_complete(jobs: [Job], ids: Set<Int>) -> Bool {
  every job in jobs {
    if ids.has(job.id) {
      every need in job.needs { ids.has(need) }
    }
  }
}

// Whether `ids` has the job `wanted`, and is enough to get that built.
pub spec fn is_enough_for(jobs: [Job], ids: Set<Int>, wanted: Int) -> Bool {
  ids.has(wanted) and is_complete(jobs, ids)
}

// Whether `wanted` can't be built without the job `id`. So `id` is that job, or one that it needs,
// however indirectly.
pub spec fn is_required(jobs: [Job], id: Int, wanted: Int) -> Bool {
  opaque

  every ids: Set<Int> {
    if is_enough_for(jobs, ids, wanted) { ids.has(id) }
  }
}

// Whether one of the jobs in `ids` directly needs the job `id`.
pub spec fn is_needed(jobs: [Job], ids: Set<Int>, id: Int) -> Bool {
  any job in jobs { ids.has(job.id) and job.needs.has(id) }
}
