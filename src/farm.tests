// Hill Farm, where most scenes take place. Bob is its builder.
import server/scenarios { TestClient }
import ./account { joined }
import ./family
import ./houses { Settings }

pub const hill_farm = Settings { name: "Hill Farm", budget: 30_000 }

pub data Farm { id: Text, bob: TestClient }

pub fn empty_farm(builder: Str = "Bob") -> Farm {
  bob = joined(builder)
  Farm { id: bob.send(Server.houses.start(hill_farm)), bob }
}

pub fn Farm.newcomer(self, name: Str) -> TestClient {
  newcomer = joined(name)
  newcomer.send(Server.family.ask_to_join(@id))
  newcomer
}

pub fn Farm.relative(self, name: Str) -> TestClient {
  relative = @newcomer(name)
  @bob.send(Server.family.let_in(@id, @id_of(name)))
  relative
}

pub fn Farm.id_of(self, name: Str) -> Text {
  everyone = @bob.send(Server.family.everyone(@id))
  everyone.first_where(person => person.name == name)?.id else panic("{name} isn't listed")
}
