// Starting a house, and listing the ones that someone is part of.
import calls
import server/backend { Tx, User }
import server/private_rows { Private }
import ../share/money { Currency, Money }
import ./access
import ./state { House, Seat, State }

pub type HouseName = state.HouseName
pub type Standing = state.Standing

pub data Settings { name: HouseName, budget: Money, currency: Currency = :pounds }
pub data ListedHouse { key id: Text, name: Text, standing: Standing }

const max_houses_each = 100

export query mine(user: User, db: State) -> List<ListedHouse> {
  db.seats.all_with_key(it => it.person, user.id).keys().reversed().map(((id, _)) => {
    standing = db.standing(id, user.id) else panic("the index has just found that seat")
    ListedHouse { id, name: access.nameplate(db, id).house, standing }
  })
}

// Makes the user the builder of a new house, and returns its id.
export mutation start(user: User, edit db: State, edit tx: Tx, settings: Settings) -> Text {
  check_room_for_another(db, user)
  Settings { name, budget, currency } = settings
  id = tx.new_id()
  db.houses.insert(id, Private(id, House { name, budget, currency }))
  db.seats.insert((id, user.id), Seat { standing: :builder })
  id
}

pub fn check_room_for_another(db: State, user: User) {
  if db.seats.count_by(it => it.person, user.id) >= max_houses_each {
    fail calls.invalid("You're already in {max_houses_each} houses. Leave or delete one first.")
  }
}
