// Who may see and do what. Queries and mutations get a house's rows through a Viewer, and don't
// test the user themselves.
import calls
import server/backend { User }
import server/private_rows { Private, Reader }
import server/store
import ./account
import ./preferences { Answer, Preferences }
import ./state { House, Seat, SeatIndexes, Standing, State }

pub type Action = see | manage | answer | leave

pub const not_let_in_yet = "The builder hasn't let you in yet."
const builder_stays = "A builder can delete their house, but can't leave it."

// The first row that matches wins.
table refusal(standing: Standing, action: Action) -> Str? {
  :waiting  | _       => not_let_in_yet
  :relative | :manage => "Only the builder can change that."
  :builder  | :answer => "The choosing is for the family, so the builder has no questions."
  :builder  | :leave  => builder_stays
  _         | _       => none
}

// Someone who is in a house. Only `viewer` can make one, so no export can skip its test.
pub check Viewer { reader: Reader, pub readonly id: Text, pub readonly standing: Standing }

// Fails unless `user` may do `action` in this house. A stranger can't tell that the house exists.
pub fn viewer(db: State, user: User, house_id: Str, action: Action) -> Viewer {
  claim if succeeds { result.reader.owner == house_id and result.id == user.id }
  claim if succeeds { db.standing(house_id, user.id) == result.standing }
  claim succeeds == match action {
    :see => db.standing(house_id, user.id) is some(:builder | :relative)
    :manage => db.standing(house_id, user.id) == :builder
    :answer | :leave => db.standing(house_id, user.id) == :relative
  }

  standing = db.standing(house_id, user.id) else fail no_such_house()
  if refusal(standing, action) is some(reason) { fail calls.forbidden(reason) }
  Viewer { reader: private_rows.read_as(house_id), id: user.id, standing }
}

pub fn no_such_house() -> calls.CallError {
  calls.not_found("That house has been deleted, or you aren't part of it.")
}

pub fn Viewer.house_id(self) -> Str { @reader.owner }

pub fn Viewer.may(self, action: Action) -> Bool { refusal(@standing, action) is none }

pub fn Viewer.house(self, db: State) -> House {
  claim if succeeds {
    db.saved_house(@house_id()) == result
  } else {
    db.saved_house(@house_id()) is none
  }

  stored = db.houses.get(@house_id()) else fail no_such_house()
  stored.read(@reader) else fail no_such_house()
}

// Everyone in a house may see how each relative ranks its projects.
pub fn Viewer.answers_of(self, db: State, person_id: Str) -> List<Answer> {
  claim result == db.saved_answers(@house_id(), person_id)
  claim result.is_empty() or Preferences(result).is_consistent()

  stored = db.ballots.get((@house_id(), person_id)) else return []
  stored.read(@reader) else panic("a ballot belongs to the house in its key")
}

// `email` is blank unless the viewer is the builder.
pub data Person { key id: Text, name: Text, standing: Standing, email: Text }

// The people in the house, by name. Only the builder sees those who are waiting.
pub fn Viewer.people(self, db: State) -> List<Person> {
  claim result.all_distinct(person => person.id)
  claim every person in result { db.standing(@house_id(), person.id) == person.standing }
  claim every id: Text {
    if db.standing(@house_id(), id) is some(:builder | :relative) {
      result.any(person => person.id == id)
    }
  }

  claim @standing == :builder
    or every person in result { person.standing != :waiting and person.email.is_empty() }

  is_builder = @standing == :builder
  var people = List<Person>()
  for row in db.seats.all().under(@house_id()) {
    invariant people.all_distinct(person => person.id)
    invariant every person in people {
      db.standing(@house_id(), person.id) == person.standing
        and not _rest.rows_left().has((@house_id(), person.id))
        and (is_builder or (person.standing != :waiting and person.email.is_empty()))
    }

    invariant every id: Text {
      if db.standing(@house_id(), id) is some(:builder | :relative) {
        _rest.rows_left().has((@house_id(), id)) or people.any(person => person.id == id)
      }
    }

    ((_, id), seat) = (row.key(), row.value())
    if seat.standing == :waiting and not is_builder { continue }
    email = if is_builder { seat.email } else { "" }
    people.push(Person { id, name: account.name_of(db, id), standing: seat.standing, email })
  }

  people.sorted_by(person => person.name)
}

pub data Nameplate { house: Text, builder: Text }

// This is all that a house's link shows to someone who hasn't been let in. The link has the house's
// id, which can't be guessed.
pub fn nameplate(db: State, house_id: Str) -> Nameplate {
  stored = db.houses.get(house_id) else fail no_such_house()
  house = stored.read(private_rows.read_as(house_id)) else fail no_such_house()
  Nameplate { house: house.name, builder: account.name_of(db, builder_of(db.seats, house_id)) }
}

// This is given only the seats, so that privacy.stet can prove that it reads nothing else.
fn builder_of(
  seats: store.Table<(Text, Text), Seat, store.InMemory, SeatIndexes>,
  house_id: Str,
) -> Text {
  for row in seats.all().under(house_id) {
    if row.value().standing == :builder { return row.key().1 }
  }

  panic("a house keeps its builder")
}

// The key of the user's own seat, if they may give that up.
pub fn seat_to_give_up(db: State, user: User, house_id: Str) -> (Text, Text) {
  standing = db.standing(house_id, user.id) else fail no_such_house()
  if standing == :builder { fail calls.forbidden(builder_stays) }
  (house_id, user.id)
}
