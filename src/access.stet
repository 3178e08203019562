// Who may see and do what. Queries and mutations get a house's rows through a Viewer, and don't
// test the user themselves.
import calls
import server/backend { User }
import server/private_rows { Private, Reader }
import ./state { House, Standing, State }

pub type Action = see | manage

// The first row that matches wins.
table refusal(standing: Standing, action: Action) -> Str? {
  :waiting  | _       => "The builder hasn't let you in yet."
  :relative | :manage => "Only the builder can change that."
  _         | _       => none
}

// Someone who is in a house. Only `viewer` can make one, so no export can skip its test.
pub check Viewer { reader: Reader, pub readonly id: Text, pub readonly standing: Standing }

// Fails unless `user` may do `action` in this house. A stranger can't tell that the house exists.
pub fn viewer(db: State, user: User, house_id: Str, action: Action) -> Viewer {
  claim if succeeds { result.reader.owner == house_id and result.id == user.id }
  claim succeeds == match action {
    :see => db.standing(house_id, user.id) is some(:builder | :relative)
    :manage => db.standing(house_id, user.id) == :builder
  }

  standing = db.standing(house_id, user.id) else fail no_such_house()
  if refusal(standing, action) is some(reason) { fail calls.forbidden(reason) }
  Viewer { reader: private_rows.read_as(house_id), id: user.id, standing }
}

fn no_such_house() -> calls.CallError {
  calls.not_found("That house has been deleted, or you aren't part of it.")
}

pub fn Viewer.house_id(self) -> Str { @reader.owner }

pub fn Viewer.house(self, db: State) -> House {
  stored = db.houses.get(@house_id()) else fail no_such_house()
  stored.read(@reader) else fail no_such_house()
}
