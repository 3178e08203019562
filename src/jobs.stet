// The builder's list of jobs.
import calls { Edit }
import server/backend { User }
import ../share/direction { quoted }
import ../share/job_details { Details }
import ../share/job_list { Job, JobList, has_job, in_building_order }
import ./access
import ./names
import ./state { House, State }
import ./typical_jobs { typical_jobs }

pub data JobSheet { jobs: JobList, removed: List<Job> }

// Removed jobs count too, since answers about them are kept, and this limits the work on those.
const max_jobs = 60

const typical_jobs_are_numbered: Bool =
  typical_jobs.size <= max_jobs and typical_jobs.all(job => 1 <= job.id <= typical_jobs.size)

export query list(user: User, db: State, house_id: Text) -> JobSheet {
  house = access.viewer(db, user, house_id, :see).house(db)
  JobSheet { jobs: house.jobs, removed: house.removed_jobs }
}

// Returns the job's id.
export mutation add(user: User, edit db: State, house_id: Text, details: Details) -> Int {
  claim if succeeds and (old db).saved_house(house_id) is some(was) {
    result > was.job_count()
      and db.saved_house(house_id) is some(saved)
      and any added in saved.jobs {
        added.id == result and added.title == details.title and added.cost == details.cost
      }
  }

  var house = access.viewer(db, user, house_id, :manage).house(db)
  names.check_title(details.title)
  id = house.jobs.size + house.removed_jobs.size + 1
  if id > max_jobs {
    fail calls.invalid("A house can have {max_jobs} jobs, counting the removed ones.")
  }

  job = details.as_job(id)
  put_job(edit house, job)
  prove house.jobs.has(job)
  db.save_house(house_id, house)
  id
}

export mutation add_typical(user: User, edit db: State, house_id: Text) {
  claim if succeeds and (old db).saved_house(house_id) is some(was) { was.job_count() == 0 }

  var house = access.viewer(db, user, house_id, :manage).house(db)
  if not house.jobs.is_empty() or not house.removed_jobs.is_empty() {
    fail calls.invalid("This house already has jobs of its own.")
  }

  prove typical_jobs_are_numbered
  set_jobs(edit house, typical_jobs)
  proof are_still_numbered(typical_jobs, house.jobs)
  db.save_house(house_id, house)
}

export mutation update(
  user: User,
  edit db: State,
  house_id: Text,
  id: Int,
  change: Edit<Details>,
) -> Details {
  var house = access.viewer(db, user, house_id, :manage).house(db)
  saved = house.listed_job(id)
  var edited = change.over(Details(saved)).as_job(id)
  if saved.is_booked() {
    // Its name isn't checked, since it couldn't be mended.
    check_same_terms(saved, edited)
    edited = Job { ..saved, area: edited.area, note: edited.note }
  } else {
    names.check_title(edited.title)
  }

  put_job(edit house, edited)
  db.save_house(house_id, house)
  Details(edited)
}

export mutation remove(user: User, edit db: State, house_id: Text, id: Int) {
  var house = access.viewer(db, user, house_id, :manage).house(db)
  job = house.job(id) else return
  if job.is_booked() {
    fail calls.invalid("{quoted(job.title)} is booked, so it can't be removed.")
  }

  if house.jobs.first_where(other => other.needs.has(id)) is some(other) {
    fail calls.invalid(
      "{quoted(other.title)} needs {quoted(job.title)} first, so change or remove that job before this one."
    )
  }

  proof only_one_has_id(house.jobs, id)
  set_jobs(edit house, house.jobs.filter(other => other.id != id))
  house.removed_jobs.push(job)
  db.save_house(house_id, house)
}

// An invisible name isn't refused here, since a job can only be renamed once it's back.
export mutation put_back(user: User, edit db: State, house_id: Text, id: Int) {
  var house = access.viewer(db, user, house_id, :manage).house(db)
  at = house.removed_jobs.find_where(job => job.id == id) else return
  job = house.removed_jobs.remove(at)
  put_job(edit house, job)
  db.save_house(house_id, house)
}

fn check_same_terms(booked: Job, edited: Job) {
  if (edited.title, edited.kind, edited.cost) != (booked.title, booked.kind, booked.cost)
      or Set.of(edited.needs) != Set.of(booked.needs) {
    fail calls.invalid(
      "{quoted(booked.title)} is booked, so its name, kind, prerequisites and price are fixed."
    )
  }
}

// Adds a job to the list, or replaces the one that has its id.
fn put_job(edit house: House, job: Job) {
  claim house == House { ..old house, jobs: house.jobs }
  claim if succeeds {
    is_permutation(house.jobs, (old house.jobs).filter(other => other.id != job.id) + [job])
  }

  claim if succeeds {
    house.jobs.size == (old house.jobs).size + Int(not has_job(old house.jobs, job.id))
  }

  names.check_not_taken(house.jobs, job)
  var jobs = house.jobs.filter(other => other.id != job.id)
  jobs.push(job)
  check_needs_are_listed(job, jobs, house.removed_jobs)
  set_jobs(edit house, jobs)
}

fn check_needs_are_listed(job: Job, listed: [Job], removed_jobs: [Job]) {
  missing = job.needs.first_where(need => not has_job(listed, need)) else return
  removed = removed_jobs.first_where(other => other.id == missing)
    else fail calls.invalid("A job can only need others on the same list.")
  fail calls.invalid("{quoted(job.title)} needs {quoted(removed.title)}, so put that back first.")
}

// Lists the jobs in the order that they were entered, except that each follows what it needs.
fn set_jobs(edit house: House, jobs: [Job]) {
  claim house == House { ..old house, jobs: house.jobs }
  claim if succeeds { is_permutation(house.jobs, jobs) }

  house.jobs = in_building_order(jobs.sorted_by(job => job.id))
    else fail calls.invalid("That would make a loop, in which a job has to come before itself.")
}

proof fn are_still_numbered(jobs: [Job], ordered: [Job]) {
  require is_permutation(ordered, jobs) and jobs.all(job => 1 <= job.id <= jobs.size)
  claim ordered.size == jobs.size and every job in ordered { 1 <= job.id <= ordered.size }
}

proof fn only_one_has_id(jobs: [Job], id: Int) {
  require jobs.all_distinct(job => job.id)
  claim jobs.filter(other => other.id != id).size == jobs.size - Int(jobs.any(job => job.id == id))

  if jobs.size > 0 { only_one_has_id(jobs[..jobs.size - 1], id) }
}
