// Proves that what an outsider is told about a house doesn't depend on its jobs, money or answers.
// Nothing calls this code. Each export that takes a house's id needs a case in `Call` or `Knock`.
import calls { CallError, Edit, Seen }
import server/backend { Tx, User }
import server/private_rows { Private }
import ../share/job_details { Details }
import ../share/job_list { Booking, Reason }
import ./access
import ./answers { Question, Side }
import ./bookings { Confirmation }
import ./family { Invitation }
import ./houses { Settings }
import ./jobs
import ./plan
import ./preferences { Terms }
import ./state { Ballot, House, State }

// ## The calls that are only for those inside

pub type Call =
  | overview
  | update_house(Edit<Settings>)
  | delete_house
  | everyone
  | let_in(person_id: Text)
  | turn_away(person_id: Text)
  | remove_person(person_id: Text)
  | leave
  | list_jobs
  | add_job(Details)
  | add_typical_jobs
  | update_job(id: Int, change: Edit<Details>)
  | remove_job(id: Int)
  | put_back_job(id: Int)
  | preview_booking(id: Int)
  | book(id: Int, seen: Seen<Confirmation>, reason: Reason)
  | update_booking(id: Int, change: Edit<bookings.Outcome>)
  | cancel_booking(id: Int, seen: Seen<Booking>)
  | my_answers
  | choose(seen: Seen<Question>, side: Side)
  | keep(project: Int, seen: Seen<Terms>)
  | take_back(winner: Int, loser: Int)
  | rethink(project: Int)
  | start_over
  | show_plan

// An outsider always gets one of two fixed refusals. Someone who has left or been removed has no
// seat, and so gets the same as a stranger.
pub fn outsiders_are_refused(
  edit db: State,
  user: User,
  house_id: Text,
  call: Call,
) -> ProofOnly<Bool> fails nothing {
  claim result

  expected = match db.seats.get((house_id, user.id))?.standing {
    none => access.no_such_house()
    some(:waiting) => calls.forbidden(access.not_let_in_yet)
    some(:builder | :relative) => return proof_only(true)
  }

  send(edit db, user, house_id, call) catch failure {
    return proof_only(failure is CallError(refusal) and identical(refusal, expected))
  }

  proof_only(false)
}

fn send(edit db: State, user: User, house: Text, call: Call) {
  match call {
    :overview => _ = houses.overview(user, db, house)
    :update_house(change) => _ = houses.update(user, edit db, house, change)
    :delete_house => houses.delete(user, edit db, house)
    :everyone => _ = family.everyone(user, db, house)
    :let_in(person_id) => family.let_in(user, edit db, house, person_id)
    :turn_away(person_id) => family.turn_away(user, edit db, house, person_id)
    :remove_person(person_id) => family.remove(user, edit db, house, person_id)
    :leave => family.leave(user, edit db, house)
    :list_jobs => _ = jobs.list(user, db, house)
    :add_job(details) => _ = jobs.add(user, edit db, house, details)
    :add_typical_jobs => jobs.add_typical(user, edit db, house)
    :update_job(id, change) => _ = jobs.update(user, edit db, house, id, change)
    :remove_job(id) => jobs.remove(user, edit db, house, id)
    :put_back_job(id) => jobs.put_back(user, edit db, house, id)
    :preview_booking(id) => _ = bookings.preview(user, db, house, id)
    :book(id, seen, reason) => bookings.book(user, edit db, house, id, seen, reason)
    :update_booking(id, change) => _ = bookings.update(user, edit db, house, id, change)
    :cancel_booking(id, seen) => bookings.cancel(user, edit db, house, id, seen)
    :my_answers => _ = answers.mine(user, db, house)
    :choose(seen, side) => answers.choose(user, edit db, house, seen, side)
    :keep(project, seen) => answers.keep(user, edit db, house, project, seen)
    :take_back(winner, loser) => answers.take_back(user, edit db, house, winner, loser)
    :rethink(project) => answers.rethink(user, edit db, house, project)
    :start_over => answers.start_over(user, edit db, house)
    :show_plan => _ = plan.show(user, db, house)
  }
}

// ## The calls that an outsider may make

pub type Knock = read_invitation | ask_to_join | withdraw

// A house, and one relative's answers, if they have any. Any two versions of a house are a series
// of such changes apart.
pub data Secrets { house: House, relative_id: Text, ballot: Ballot? }

pub fn only_the_name_shows(
  edit db: State,
  edit tx: Tx,
  user: User,
  house_id: Text,
  knock: Knock,
  first: Secrets,
  second: Secrets,
) -> ProofOnly<Bool> fails nothing {
  claim result

  if first.house.name != second.house.name { return proof_only(true) }
  original = copy db
  set_secrets(edit db, house_id, first)
  before = outcome(() => reply_to(edit db, edit tx, user, house_id, knock))
  db = original
  set_secrets(edit db, house_id, second)
  after = outcome(() => reply_to(edit db, edit tx, user, house_id, knock))
  proof_only(identical(before, after))
}

fn set_secrets(edit db: State, house_id: Str, secrets: Secrets) {
  db.houses.put(house_id, Private(house_id, secrets.house))
  if secrets.ballot is some(ballot) {
    db.save_ballot(house_id, secrets.relative_id, ballot)
  } else {
    db.ballots.remove((house_id, secrets.relative_id))
  }
}

fn reply_to(edit db: State, edit tx: Tx, user: User, house_id: Text, knock: Knock) -> Invitation? {
  match knock {
    :read_invitation => return family.invitation(user, db, house_id)
    :ask_to_join => family.ask_to_join(user, edit db, edit tx, house_id)
    :withdraw => family.withdraw(user, edit db, house_id)
  }

  none
}

// A refusal can give a secret away too.
type Outcome<T, E> = replied(T) | refused(E)

fn outcome<T, E>(ask: fn() -> T fails E) -> Outcome<T, E> {
  :replied(ask() catch refusal { return :refused(refusal) })
}
