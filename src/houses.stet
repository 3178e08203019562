// Starting a house, and listing the ones that someone is part of.
import calls { Edit }
import server/backend { Tx, User }
import server/private_rows { Private }
import ../share/contingency { Percent }
import ../share/funding { booked_cost }
import ../share/money { Currency, Money }
import ./access
import ./names
import ./state { House, Seat, State }

pub type HouseName = state.HouseName
pub type Standing = state.Standing

pub data Settings {
  name: HouseName,
  budget: Money,
  currency: Currency = :pounds,
  contingency: Percent = 0,  // the percentage, and not the amount
}

pub data ListedHouse { key id: Text, name: Text, standing: Standing }

pub data Overview {
  settings: Settings,
  builder: Text,
  waiting_count: Int,
  may_manage: Bool,
  may_answer: Bool,
}

const max_houses_each = 100

export query mine(user: User, db: State) -> List<ListedHouse> {
  db.seats.all_with_key(it => it.person, user.id).keys().reversed().map(((id, _)) => {
    standing = db.standing(id, user.id) else panic("the index has just found that seat")
    ListedHouse { id, name: access.nameplate(db, id).house, standing }
  })
}

export query overview(user: User, db: State, house_id: Text) -> Overview {
  viewer = access.viewer(db, user, house_id, :see)
  Overview {
    settings: settings_of(viewer.house(db)),
    builder: access.nameplate(db, house_id).builder,
    waiting_count: viewer.people(db).count(person => person.standing == :waiting),
    may_manage: viewer.may(:manage),
    may_answer: viewer.may(:answer),
  }
}

// Makes the user the builder of a new house, and returns its id.
export mutation start(user: User, edit db: State, edit tx: Tx, settings: Settings) -> Text {
  claim if succeeds {
    db.saved_house(result) is some(started) and started.job_count() == 0
  }

  check_room_for_another(db, user)
  Settings { name, budget, currency, contingency } = settings
  names.check_house_name(name)
  id = tx.new_id()
  db.houses.insert(id, Private(id, House { name, budget, currency, contingency }))
  db.seats.insert((id, user.id), Seat { standing: :builder })
  id
}

export mutation update(
  user: User,
  edit db: State,
  house_id: Text,
  change: Edit<Settings>,
) -> Settings {
  house = access.viewer(db, user, house_id, :manage).house(db)
  settings = change.over(settings_of(house))
  Settings { name, budget, currency, contingency } = settings
  names.check_house_name(name)
  booked = booked_cost(house.jobs)
  if budget < booked {
    (short, cost) = (currency.written(booked - budget), currency.written(booked))
    fail calls.invalid(
      "That's {short} short of the booked work, which costs {cost}.",
      field: "budget",
    )
  }

  db.save_house(house_id, House { ..house, name, budget, currency, contingency })
  settings
}

export mutation delete(user: User, edit db: State, house_id: Text) {
  _ = access.viewer(db, user, house_id, :manage)
  db.houses.remove(house_id)
  _ = db.seats.remove_range(:under(house_id))
  _ = db.ballots.remove_range(:under(house_id))
}

fn settings_of(house: House) -> Settings {
  Settings {
    name: house.name,
    budget: house.budget,
    currency: house.currency,
    contingency: house.contingency,
  }
}

pub fn check_room_for_another(db: State, user: User) {
  if db.seats.count_by(it => it.person, user.id) >= max_houses_each {
    fail calls.invalid("You're already in {max_houses_each} houses. Leave or delete one first.")
  }
}
