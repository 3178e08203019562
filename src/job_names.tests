// Two jobs can't have names that a person would read as the same, however they were typed.
import calls { Edit, Seen }
import unicode
import server/backend { fake_user }
import server/scenarios { Reply, TestClient }
import ../share/job_details { Details }
import ../share/job_list { Title }
import ./account { joined }
import ./bookings
import ./earlier_release { saved_farm }
import ./farm { empty_farm, farm_jobs, hill_farm }
import ./houses
import ./jobs
import ./main { play }
import ./names { Unseen }
import ./plan

table Wording | words: Str {
  same        | "Big barn"
  joined_up   | "Bigbarn"
  plural      | "Big barns"
  accented    | "Big bärn"
}

table Gap  | typed: Str {
  plain    | " "
  doubled  | "  "
  tab      | "\t"
  no_break | "\u{a0}"
  braille  | "\u{2800}"
  hangul   | "\u{3164}"
}

// What comes along with a name that's pasted from a quote, if anything does.
const strays: List<Text> =
  [Text("")] + Unseen.all.filter(it => not it.leaves_gap).map(it => Text(it.typed))

type Stray = Int where 0 <= it < strays.size
type Position = Int where 0 <= it <= 9

data Name { wording: Wording, gap: Gap, stray: Stray, stray_at: Position, is_shouted: Bool }
type Names = List<Name> where 10 <= it.size <= 20

fn Name.title(self) -> Title {
  var typed = ""
  for at, letter in " {@wording.words} ".chars.list() {
    if at == @stray_at { typed.add(strays[@stray]) }
    if letter == ' ' { typed.add(@gap.typed) } else { typed.push_char(letter) }
  }

  Title.of(if @is_shouted { unicode.upper(typed) } else { typed }) else panic("it's short")
}

// The ways in which a name can come to be on a list beside another.
type Way = add | rename | put_back

fn list_beside_big_barn(bob: TestClient, title: Title, way: Way) -> Reply {
  house = bob.send(Server.houses.start(hill_farm))
  barn = bob.send(Server.jobs.add(house, Details { title: "Big barn", cost: 1 }))
  named = Details { title, cost: 1 }
  match way {
    :add => bob.post_call(Server.jobs.add(house, named))
    :rename => {
      shed = Details { title: "Shed", cost: 1 }
      id = bob.send(Server.jobs.add(house, shed))
      bob.post_call(Server.jobs.update(house, id, Edit.of(shed, named)))
    }
    :put_back => {
      bob.send(Server.jobs.remove(house, barn))
      _ = bob.send(Server.jobs.add(house, named))
      bob.post_call(Server.jobs.put_back(house, barn))
    }
  }
}

test "a name is refused just if it reads the same as another's" (drawn: Names) with scenarios {
  set_time_limit(2m)
  play(() => {
    bob = joined("Bob")
    for name in drawn {
      for way in Way.all {
        expect list_beside_big_barn(bob, name.title(), way).status()
          == if name.wording == :same { 400 } else { 200 }
      }
    }
  })
}

test "neither case nor spaces get a second job of the same name onto the list" with scenarios {
  play(() => {
    farm = empty_farm()
    _ = [farm.add_job("Roof", 15_000), farm.add_job("Big barn", 1)]
    for twin in [Details { title: " ROOF", cost: 1 }, Details { title: "Big  barn", cost: 1 }] {
      expect farm.bob.send(Server.jobs.add(farm.id, twin)) fails e
        and e.message.contains("already a job")
    }
  })
}

test "a removed job can't be put back while another has its name" with scenarios {
  play(() => {
    farm = empty_farm()
    details = Details {
      title: "Skip",
      cost: 250,
      kind: :preparation,
      area: :outside,
      note: "8 yards",
    }

    skip = farm.bob.send(Server.jobs.add(farm.id, details))
    farm.bob.send(Server.jobs.remove(farm.id, skip))
    namesake = farm.add_job("skip", 1)
    expect farm.bob.send(Server.jobs.put_back(farm.id, skip)) fails e
      and e.message.contains("already a job")

    farm.bob.send(Server.jobs.remove(farm.id, namesake))
    farm.bob.send(Server.jobs.put_back(farm.id, skip))
    expect farm.bob.send(Server.jobs.list(farm.id)).jobs == [details.as_job(skip)]
  })
}

test "a name is refused beside another if only a blank symbol follows it" with scenarios {
  play(() => {
    bob = joined("Bob")
    for way in Way.all {
      for symbol in ["\u{fffc}", "\u{fff9}", "\u{fffa}", "\u{fffb}", "\u{2800}", "\u{1d159}"] {
        reply =
          list_beside_big_barn(bob, Title.of("Big barn{symbol}") else panic("it's short"), way)
        expect reply.status() == 400
        expect reply.text_at("message").starts_with("There's already a job called “Big barn")
      }

      expect list_beside_big_barn(bob, "Big barns", way).status() == 200
    }
  })
}

test "no character that's too blank to be a name can tell two names apart" {
  set_time_limit(2m)
  bob = fake_user("bob")
  var db = saved_farm([Details { title: "Big barn", cost: 1 }]), tried = 0
  for code in 0..=0x10ffff {
    letter = Char.of(code) else continue
    _ = names.check_title("{letter}") catch _ {
      tried += 1
      for typed in ["{letter}Big barn", "Big {letter}barn", "Big barn{letter}"] {
        twin = Details { title: Title.of(typed) else panic("it's short"), cost: 1 }
        expect jobs.add(bob, edit db, "farm", twin) fails calls.CallError(e)
          and e.message.starts_with("There's already a job called")
      }
    }
  }

  expect tried > 4_000
}

test "a house that was saved with two names that look the same stays usable" {
  (bob, was) = (fake_user("bob"), Details { title: "Roof\u{fffc}", cost: 1 })
  (roof, kitchen) = (Details { title: "Roof", cost: 2 }, Details { title: "Kitchen", cost: 3 })
  var db = saved_farm([copy roof, copy was, copy kitchen])
  expect plan.show(bob, db, "farm").jobs.map(it => it.title) == ["Roof", "Roof\u{fffc}", "Kitchen"]

  _ = jobs.add(bob, edit db, "farm", Details { title: "Porch", cost: 1 })
  _ = jobs.update(bob, edit db, "farm", 3, Edit.of(kitchen, Details { ..kitchen, cost: 4 }))
  shown = bookings.preview(bob, db, "farm", 1) else panic("it's listed")
  bookings.book(bob, edit db, "farm", 1, Seen.of(shown), "It leaks")

  // Either of the pair can be edited under the name that it has.
  twin = Details { ..was, cost: 5 }
  _ = jobs.update(bob, edit db, "farm", 1, Edit.of(roof, Details { ..roof, note: "In slate" }))
  _ = jobs.update(bob, edit db, "farm", 2, Edit.of(was, twin))
  _ = jobs.update(bob, edit db, "farm", 2, Edit.of(twin, Details { ..twin, title: "Barn roof" }))
  expect jobs.list(bob, db, "farm").jobs.map(it => "{it.title} {it.cost} {it.note}")
    == ["Roof 2 In slate", "Barn roof 5 ", "Kitchen 4 ", "Porch 1 "]
}

test "once one of an old pair is removed, it can't be put back until the other is renamed" {
  (bob, twin) = (fake_user("bob"), 6)
  var db =
    saved_farm(farm_jobs + [Details { title: "Roof\u{fffc}", cost: 1 }], budget: hill_farm.budget)
  jobs.remove(bob, edit db, "farm", twin)
  expect jobs.put_back(bob, edit db, "farm", twin) fails calls.CallError(e)
    and e.message.starts_with("There's already a job called")

  was = farm_jobs[1]
  _ = jobs.update(bob, edit db, "farm", 2, Edit.of(was, Details { ..was, title: "House roof" }))
  jobs.put_back(bob, edit db, "farm", twin)
  expect jobs.list(bob, db, "farm").jobs.map(it => it.title)
    == ["Scaffolding", "House roof", "Kitchen", "Walls", "Loft", "Roof\u{fffc}"]
}
