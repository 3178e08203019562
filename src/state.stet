// What the server saves, and the rules that it follows. Rows are held in memory, and each change is
// synced to a log on disk before the reply is sent.
import calls
import server/members
import server/private_rows { Private }
import server/saved_state
import server/store
import ../share/contingency { Percent }
import ../share/funding { booked_cost }
import ../share/job_list { Job, JobList, has_job }
import ../share/money { Currency, Money }
import ./preferences { Answer, Preferences }
import ./roles { Role }

// A form shows the message that follows each `where`. names.stet has the other rules for a name.
pub type UserName = Text
  where not it.is_blank() and it.char_count() <= 100, "Enter a name of up to 100 characters."

pub type HouseName = Text
  where not it.is_blank() and it.char_count() <= 60, "Enter a name of up to 60 characters."

// The plan isn't saved, but worked out whenever it's asked for, so it can't fall behind the costs.
pub data House {
  name: HouseName,
  budget: Money,
  currency: Currency,
  jobs: JobList = [],
  removed_jobs: List<Job> = [],
  contingency: Percent = 0,  // the percentage, and not the amount
}

pub fn House.job(self, id: Int) -> Job? { @jobs.first_where(job => job.id == id) }

pub fn House.listed_job(self, id: Int) -> Job {
  @job(id) else fail calls.not_found("That job has been removed.")
}

// The jobs that the family ranks, in the order that they were entered.
pub fn House.projects(self) -> List<Job> {
  claim is_permutation(result, @jobs.filter(job => job.kind == :project))
  claim result.all_distinct(job => job.id)

  @jobs.filter(job => job.kind == :project).sorted_by(job => job.id)
}

// Whether its jobs, counting removed ones, are numbered from 1 to at most 60. So the next number
// has never been used.
pub spec fn House.is_numbered(self) -> Bool {
  @job_count() <= 60
    and @removed_jobs.all_distinct(job => job.id)
    and (every job in @removed_jobs { 1 <= job.id <= @job_count() and not has_job(@jobs, job.id) })
    and every job in @jobs { 1 <= job.id <= @job_count() }
}

pub spec fn House.job_count(self) -> Int { @jobs.size + @removed_jobs.size }

// One relative's answers, oldest first. They never contradict each other.
pub type Ballot = List<Answer> where Preferences(it).is_consistent()

// What someone is to one house. Those who ask to join wait until its builder lets them in.
pub type Standing = builder | relative | waiting

// Anyone can choose any name, so the builder is shown a newcomer's confirmed `email` as well.
pub data Seat { standing: Standing, email: Text = "" }

pub data SeatIndexes { person: store.Index<Text> }

pub SeatIndexes is store.Indexes<(Text, Text), Seat> {
  fn add_keys(edit self, key: (Text, Text), _seat: Seat) { @person.add(key.1) }
}

// A private row's owner is its house's id. Only access.stet can look inside one.
pub type State {
  // By user id. Show these to others, and not email addresses.
  pub names: store.Table<Text, UserName> = store.Table(),
  pub houses: store.Table<Text, Private<House>> = store.Table(),  // by id

  // By house id and user id.
  pub seats: store.Table<(Text, Text), Seat, store.InMemory, SeatIndexes> = store.Table(),
  pub ballots: store.Table<(Text, Text), Private<Ballot>> = store.Table(),
}

pub State is store.Tables

pub fn State.standing(self, house_id: Str, user_id: Str) -> Standing? {
  // The rules, the claims and the code all call this, so only this would notice a mistake in it.
  claim result == @seats.row((house_id, user_id))?.standing

  @seats.get((house_id, user_id))?.standing
}

// Claims read the private rows by these two, which code can't call.
pub spec fn State.saved_house(self, id: Str) -> House? {
  stored = try @houses.row(id)
  stored.read(private_rows.read_as(id))
}

pub spec fn State.saved_answers(self, house_id: Str, user_id: Str) -> List<Answer> {
  stored = @ballots.row((house_id, user_id)) else return []
  stored.read(private_rows.read_as(house_id)) else []
}

// `cancelled` is the id of a job whose booking the builder is cancelling.
pub fn State.save_house(edit self, id: Str, take house: House, cancelled: Int? = none) {
  // Answers name jobs by id, so a new job that got an old one's id would inherit its answers.
  proved require match @saved_house(id) {
    none => house.is_numbered()
    some(was) => if was.is_numbered() {
      house.is_numbered() and house.job_count() >= was.job_count()
    }
  }

  // Nothing else unbooks a job, and nothing at all removes a booked one or changes its terms.
  proved require if @saved_house(id) is some(was) and was.is_numbered() {
    every job in was.jobs {
      if job.is_booked() {
        any now in house.jobs {
          has_same_terms(now, job) and (now.is_booked() or cancelled == job.id)
        }
      }
    }
  }

  claim succeeds == (booked_cost(old house.jobs) <= old house.budget)

  over_budget = booked_cost(house.jobs) - house.budget
  if over_budget > 0 {
    fail calls.invalid(
      "That would put the booked work {house.currency.written(over_budget)} over the budget."
    )
  }

  @houses.put(id, Private(id, house))
}

spec fn has_same_terms(now: Job, was: Job) -> Bool {
  now == Job { ..was, area: now.area, note: now.note, booking: now.booking }
}

pub fn State.save_ballot(edit self, house_id: Str, user_id: Str, take ballot: Ballot) {
  @ballots.put((house_id, user_id), Private(house_id, ballot))
}

pub const database = saved_state.Database<State>.new()

// Users sign in with an email address that they've shown is theirs. Their session is in a cookie.
pub const store_options: saved_state.Options = saved_state.Options {
  members: members.Options {
    token_transport: :cookie,
    names: :confirmed_emails,
    // So that an admin who leaves can be removed by another. Any admin can then demote or disable
    // the rest, so say that in your README.
    top_role: Role.admin.rank(),
  },
}

pub State is saved_state.Stored {
  keeps_members = true
  keeps_jobs = true
  staff_role = Role.staff.rank()  // The lowest rank for an export that takes `Staff`.

  // This runs after every change, whichever mutation, job or sign-up made it. If a rule is broken,
  // nothing is saved. state.tests breaks each one on purpose.
  fn rules(before: State, after: State, edit tx: saved_state.Tx) {
    State { names, houses, seats, ballots } = after

    only_own_name = names.all_changes(before.names, (member_id, _, _) => member_id == tx.user_id)
    tx.guard_rule(
      "only staff can set someone else's name",
      only_own_name or tx.role >= Role.staff.rank(),
    )

    by_builder = houses.all_changes(before.houses, (id, old_house, _) => {
      before.standing(id, tx.user_id) == :builder
        or (old_house is none and after.standing(id, tx.user_id) == :builder)
    })

    kept_by_builder =
      tx.keeps_rule("only the builder changes costs, jobs and the budget", by_builder)
    proved require kept_by_builder

    keeps_its_builder = seats.all_changes(
      before.seats,
      ((house_id, user_id), old_seat, new_seat) => {
        match (old_seat?.standing == :builder, new_seat?.standing == :builder) {
          (false, true) => user_id == tx.user_id and not before.houses.has(house_id)
          (true, false) => not houses.has(house_id)
          else => true
        }
      },
    )

    kept_builder = tx.keeps_rule("a house keeps the one builder who started it", keeps_its_builder)
    proved require kept_builder

    let_in_by_builder = seats.all_changes(before.seats, ((house_id, user_id), _, new_seat) => {
      before.standing(house_id, tx.user_id) == :builder
        or (user_id == tx.user_id and new_seat?.standing != :relative)
    })

    kept_door = tx.keeps_rule("only the builder lets people in, or removes them", let_in_by_builder)
    proved require kept_door

    // Nothing changes the answers of someone who is outside, since they count again on a return.
    // Reading a ballot checks it for contradictions, which is slow, so this one pass tests its
    // private row's owner too.
    only_own_answers = ballots.all_changes(before.ballots, ((house_id, user_id), _, new_ballot) => {
      is_own = user_id == tx.user_id and before.standing(house_id, user_id) == :relative
      if new_ballot is none { return is_own or not houses.has(house_id) }
      is_own and new_ballot?.owner == house_id
    })

    kept_answers = tx.keeps_rule("relatives can change only their own answers", only_own_answers)
    proved require kept_answers

    leaves_nothing = houses.all_changes(before.houses, (id, _, new_house) => {
      new_house is not none or (seats.count_under(id) == 0 and ballots.count_under(id) == 0)
    })

    kept_tidy = tx.keeps_rule("a deleted house leaves no people or answers behind", leaves_nothing)
    proved require kept_tidy

    // Otherwise two people could each become the builder of a house that's started later.
    joins_a_house = seats.all_changes(before.seats, ((house_id, _), old_seat, _) => {
      old_seat is not none or houses.has(house_id)
    })

    kept_real = tx.keeps_rule("nobody joins a house that doesn't exist", joins_a_house)
    proved require kept_real

    // Otherwise it would open for another house's people, and not for its own.
    has_right_owner =
      houses.all_changes(before.houses, (id, _, row) => row is none or row?.owner == id)
    kept_owner = tx.keeps_rule("a house's private row belongs to that house", has_right_owner)
    proved require kept_owner
  }
}
