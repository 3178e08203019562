// A name is refused just if there's nothing to see in it, wherever it's given.
import calls { Edit, Seen }
import server/backend { fake_user }
import server/scenarios { Reply, TestClient, anonymous }
import ../share/job_details { Details }
import ../share/job_list { Title }
import ./account { UserName, joined, signed_in }
import ./bookings
import ./earlier_release { saved_farm }
import ./farm { hill_farm }
import ./houses { HouseName, Settings }
import ./jobs
import ./main { play }
import ./people

// job_names.tests uses these too.
pub table Unseen     | typed: Str  | leaves_gap: Bool {
  space              | " "         | true
  wide_space         | "\u{3000}"  | true
  zero_width         | "\u{200b}"  | false
  left_to_right      | "\u{200e}"  | false
  right_to_left      | "\u{200f}"  | false
  direction_override | "\u{202e}"  | false
  soft_hyphen        | "\u{ad}"    | false
  variation_selector | "\u{fe0f}"  | false
  tag                | "\u{e0041}" | false
  hangul_filler      | "\u{3164}"  | true
  control            | "\u{7}"     | false
  later_control      | "\u{9b}"    | false
  blank_braille      | "\u{2800}"  | true
  annotation_anchor  | "\u{fff9}"  | false
  lost_picture       | "\u{fffc}"  | false
  null_notehead      | "\u{1d159}" | true
}

table Visible | typed: Str {
  letter      | "a"
  digit       | "7"
  punctuation | "?"
  hebrew      | "ג"
  chinese     | "家"
  emoji       | "🏠"
  braille     | "⠁"
}

type Padding = List<Unseen> where 1 <= it.size <= 4

table Way      | refusal: Str {
  add_job      | "Name the job, in up to 60 characters."
  rename_job   | "Name the job, in up to 60 characters."
  start_house  | "Enter a name of up to 60 characters."
  rename_house | "Enter a name of up to 60 characters."
  join         | "Enter a name of up to 100 characters."
  invite       | "Enter a name of up to 100 characters."
}

// Returns none if the name's type refuses it, as the page then does without making the call.
fn give_name(bob: TestClient, admin: TestClient, name: Str, way: Way, email: Str) -> Reply? {
  shed = Details { title: "Shed", cost: 1 }
  job = Details { title: try Title.of(name), cost: 1 }
  settings = Settings { ..hill_farm, name: try HouseName.of(name) }
  person = try UserName.of(name)
  house = bob.send(Server.houses.start(hill_farm))
  id = bob.send(Server.jobs.add(house, shed))
  reply = match way {
    :add_job => bob.post_call(Server.jobs.add(house, job))
    :rename_job => bob.post_call(Server.jobs.update(house, id, Edit.of(shed, job)))
    :start_house => bob.post_call(Server.houses.start(settings))
    :rename_house => bob.post_call(Server.houses.update(house, Edit.of(hill_farm, settings)))
    :join => anonymous().post_call(Server.account.join(person, email, "a-password", none))
    :invite => admin.post_call(Server.people.invite(person, email, :member))
  }

  bob.send(Server.houses.delete(house))
  reply
}

// Each name comes with whether there's anything to see in it.
fn try_names(names: [(Text, Bool)], ways: [Way]) {
  play(() => {
    (bob, admin) = (joined("Bob"), signed_in("admin"))
    for way in ways {
      for at, (name, is_visible) in names {
        reply = give_name(bob, admin, name, way, "{way.name}{at}@example.com")
        if is_visible {
          expect reply?.status() == 200
        } else if reply is some(refused) {
          expect refused.status() == 400 and refused.text_at("message") == way.refusal
        }
      }
    }
  })
}

test "no invisible character makes a name, and any visible one does" with scenarios {
  names =
    Unseen.all.map(it => (Text(it.typed), false)) + Visible.all.map(it => (Text(it.typed), true))
  try_names(names, [each(Way.all)])
}

test "a mix of invisible characters is refused, unless something visible is among them" (
  before: Padding,
  visible: Visible,
  after: Padding,
) with scenarios {
  set_time_limit(2m)
  (first, last) = (before.map(it => it.typed).join(""), after.map(it => it.typed).join(""))
  try_names([("{first}{last}", false), ("{first}{visible.typed}{last}", true)], Way.all)
}

test "a house and a job that were saved with invisible names can be read, put back and renamed" {
  bob = fake_user("bob")
  (job, settings) =
    (Details { title: "\u{200e}", cost: 1 }, Settings { name: "\u{200e}", budget: 5 })
  var db = saved_farm([], removed: [copy job], name: settings.name, budget: settings.budget)
  expect houses.overview(bob, db, "farm").settings == settings

  jobs.put_back(bob, edit db, "farm", 1)
  _ = jobs.add(bob, edit db, "farm", Details { title: "Shed", cost: 1 })
  _ = jobs.update(bob, edit db, "farm", 1, Edit.of(job, Details { ..job, title: "Roof" }))
  _ = houses.update(bob, edit db, "farm", Edit.of(settings, hill_farm))
  expect jobs.list(bob, db, "farm").jobs.map(it => it.title) == ["Roof", "Shed"]
  expect houses.overview(bob, db, "farm").settings == hill_farm
}

test "a job that's booked under an invisible name can still be described" {
  (bob, job) = (fake_user("bob"), Details { title: "\u{200e}", cost: 1 })
  var db = saved_farm([copy job])
  shown = bookings.preview(bob, db, "farm", 1) else panic("it's listed")
  bookings.book(bob, edit db, "farm", 1, Seen.of(shown), "")
  expect jobs.update(bob, edit db, "farm", 1, Edit.of(job, Details {
    ..job,
    note: "The roof",
  })).note == "The roof"
}
