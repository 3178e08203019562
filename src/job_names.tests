// Two jobs can't have names that a person would read as the same, however they were typed.
import calls { Edit }
import unicode
import server/scenarios { Reply, TestClient }
import ../share/job_details { Details }
import ../share/job_list { Title }
import ./account { joined }
import ./farm { hill_farm }
import ./houses
import ./jobs
import ./main { play }

table Wording | words: Str {
  same        | "Big barn"
  joined_up   | "Bigbarn"
  plural      | "Big barns"
  accented    | "Big bärn"
}

table Gap  | typed: Str {
  plain    | " "
  doubled  | "  "
  tab      | "\t"
  no_break | "\u{a0}"
}

// These come along with a name that's pasted from a quote.
table Unseen     | typed: Str {
  nothing        | ""
  soft_hyphen    | "\u{ad}"
  zero_width     | "\u{200b}"
  direction_mark | "\u{200e}"
}

type Position = Int where 0 <= it <= 9

data Name { wording: Wording, gap: Gap, unseen: Unseen, unseen_at: Position, is_shouted: Bool }
type Names = List<Name> where 10 <= it.size <= 20

fn Name.title(self) -> Title {
  var typed = ""
  for at, letter in " {@wording.words} ".chars.list() {
    if at == @unseen_at { typed.add(@unseen.typed) }
    if letter == ' ' { typed.add(@gap.typed) } else { typed.push_char(letter) }
  }

  Title.of(if @is_shouted { unicode.upper(typed) } else { typed }) else panic("it's short")
}

// The ways in which a name can come to be on a list beside another.
type Way = add | rename | put_back

fn list_beside_big_barn(bob: TestClient, title: Title, way: Way) -> Reply {
  house = bob.send(Server.houses.start(hill_farm))
  barn = bob.send(Server.jobs.add(house, Details { title: "Big barn", cost: 1 }))
  named = Details { title, cost: 1 }
  match way {
    :add => bob.post_call(Server.jobs.add(house, named))
    :rename => {
      shed = Details { title: "Shed", cost: 1 }
      id = bob.send(Server.jobs.add(house, shed))
      bob.post_call(Server.jobs.update(house, id, Edit.of(shed, named)))
    }
    :put_back => {
      bob.send(Server.jobs.remove(house, barn))
      _ = bob.send(Server.jobs.add(house, named))
      bob.post_call(Server.jobs.put_back(house, barn))
    }
  }
}

test "a name is refused just if it reads the same as another's" (names: Names) with scenarios {
  set_time_limit(2m)
  play(() => {
    bob = joined("Bob")
    for name in names {
      for way in Way.all {
        expect list_beside_big_barn(bob, name.title(), way).status()
          == if name.wording == :same { 400 } else { 200 }
      }
    }
  })
}
