// Joining a house, and leaving it.
import calls
import server/backend { Tx, User }
import ../share/direction { isolated }
import ./access { Nameplate, Person }
import ./account
import ./houses
import ./state { Seat, Standing, State }

pub data Invitation { nameplate: Nameplate, standing: Standing? }

const max_people = 25

export query everyone(user: User, db: State, house_id: Text) -> List<Person> {
  // Seats aren't private rows, so nothing else would stop this from showing a relative all of them.
  claim if succeeds and db.standing(house_id, user.id) != :builder {
    every person in result {
      db.standing(house_id, person.id) is some(:builder | :relative) and person.email.is_empty()
    }
  }

  access.viewer(db, user, house_id, :see).people(db)
}

export query invitation(user: User, db: State, house_id: Text) -> Invitation {
  Invitation { nameplate: access.nameplate(db, house_id), standing: db.standing(house_id, user.id) }
}

export mutation ask_to_join(user: User, edit db: State, edit tx: Tx, house_id: Text) {
  nameplate = access.nameplate(db, house_id)
  if db.seats.has((house_id, user.id)) { return }
  houses.check_room_for_another(db, user)
  if db.seats.count_under(house_id) >= max_people {
    fail calls.invalid(
      "This house already has {max_people} people. Ask {isolated(nameplate.builder)} to make room."
    )
  }

  email = tx.members.get(user.id)?.name else ""
  db.seats.insert((house_id, user.id), Seat { standing: :waiting, email })
}

export mutation let_in(user: User, edit db: State, house_id: Text, person_id: Text) {
  _ = access.viewer(db, user, house_id, :manage)
  var seat = db.seats.get((house_id, person_id))
    else fail calls.not_found("They're no longer asking to join.")
  if seat.standing != :waiting { return }
  seat.standing = :relative
  db.seats.put((house_id, person_id), seat)
}

// Unlike removing someone, this comes with no warning, so it mustn't catch a person who has just
// been let in on another device.
export mutation turn_away(user: User, edit db: State, house_id: Text, person_id: Text) {
  spec was = (old db).standing(house_id, person_id)
  claim succeeds
    == ((old db).standing(house_id, user.id) == :builder and was != :builder and was != :relative)
  claim db.standing(house_id, person_id) == if succeeds { none } else { was }

  _ = access.viewer(db, user, house_id, :manage)
  if db.standing(house_id, person_id) == :relative {
    fail calls.invalid("{isolated(account.name_of(db, person_id))} has already been let in.")
  }

  remove(user, edit db, house_id, person_id)
}

// Their answers aren't the builder's to delete, so those stay, but no longer count.
export mutation remove(user: User, edit db: State, house_id: Text, person_id: Text) {
  _ = access.viewer(db, user, house_id, :manage)
  if db.standing(house_id, person_id) == :builder {
    fail calls.forbidden("A house has to keep its builder.")
  }

  db.seats.remove((house_id, person_id))
}

// Takes back a request to join, even if the builder has just granted it. Unlike leaving, this comes
// with no warning, so it keeps any answers from before they were removed.
export mutation withdraw(user: User, edit db: State, house_id: Text) {
  claim db.saved_answers(house_id, user.id) == (old db).saved_answers(house_id, user.id)

  db.seats.remove(access.seat_to_give_up(db, user, house_id))
}

export mutation leave(user: User, edit db: State, house_id: Text) {
  viewer = access.viewer(db, user, house_id, :leave)
  db.seats.remove((house_id, viewer.id))
  db.ballots.remove((house_id, viewer.id))
}
