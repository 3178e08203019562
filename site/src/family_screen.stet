// The people in a house, and the link by which more can join.
import avatar { Avatar }
import browser
import icons { Icon }
import router
import widgets/dialog
import widgets/toasts
import ../../share/direction { isolated }
import ../../src/access { Person }
import ../../src/family
import ../../src/houses
import ../../src/plan
import ./house_layout { HouseLayout }
import ./places_table { PlacesTable }

view FamilyScreen(house_id: Text) at "/houses/{house_id}/family" in HouseLayout {
  live house = await Server.houses.overview(house_id)
  live people = await Server.family.everyone(house_id)
  live report = await Server.plan.show(house_id)

  fn leave() {
    detail = "Your answers will be deleted, and the plan worked out without them."
    if await dialog.confirm(
      "Leave {isolated(@house.settings.name)}?",
      detail: detail,
      accept: "Leave",
      is_destructive: true,
    ) {
      await Server.family.leave(house_id)
      router.push("/")
    }
  }

  <title>"The family at {isolated(@house.settings.name)}"</title>
  <header>
    <hgroup><h1>"The family"</h1><p>"Every relative has an equal say."</p></hgroup>
    if @house.may_answer {
      <button class="ghost" on.click={await leave()}>"Leave this house"</button>
    }
  </header>
  <div class="columns">
    <section class="wide">
      <h2>"Who's here"</h2>
      <ul class="list people" tabindex="-1">
        for person in @people.sorted_by(it => -Int(it.standing)) {
          <PersonRow house_id={house_id} person={person} may_manage={@house.may_manage}/>
        }
      </ul>
    </section>
    <JoiningLink house_id={house_id}/>
  </div>
  if not @report.poll.voters.is_empty() and not @report.poll.ranking.is_empty() {
    <section>
      <hgroup>
        <h2>"Who put what where"</h2>
        <p>"1 is a relative's favorite. A range means that they're still deciding."</p>
      </hgroup>
      <PlacesTable poll={@report.poll}/>
    </section>
  }
}

view PersonRow(house_id: Text, person: Person, may_manage: Bool) {
  fn remove() {
    detail = "They won't be able to see the house, and their answers will stop counting."
    if await dialog.confirm(
      "Remove {isolated(person.name)}?",
      detail: detail,
      accept: "Remove",
      is_destructive: true,
    ) {
      await Server.family.remove(house_id, person.id)
    }
  }

  <li tabindex="-1">
    <Avatar name={person.name}/>
    <div><span class="name">{isolated(person.name)}</span><small>{person.email}</small></div>
    match person.standing {
      :builder => <span class="badge">"Builder"</span>
      :waiting => <span class="row">
        <button
          class="ghost"
          aria-label="Turn {person.name} away"
          on.click={await Server.family.turn_away(house_id, person.id)}
        >
          "Turn away"
        </button>
        <button
          class="primary"
          aria-label="Let {person.name} in"
          on.click={await Server.family.let_in(house_id, person.id)}
        >
          "Let in"
        </button>
      </span>
      :relative => if may_manage {
        <button class="ghost" aria-label="Remove {person.name}" on.click={await remove()}>
          "Remove…"
        </button>
      }
    }
  </li>
}

view JoiningLink(house_id: Text) {
  var link = ""

  // Only the browser knows the site's address, and the server may draw this view first.
  task find_link { @link = "{window.origin}/join/{house_id}" }

  fn copy_link() {
    if await Clipboard.write(@link) {
      toasts.show("Link copied", kind: :success)
    } else {
      toasts.show(
        "Your browser wouldn't copy it. Select the link and copy it yourself.",
        kind: :warning,
      )
    }
  }

  <section>
    <h2>"Invite a relative"</h2>
    <p class="muted">
      "Send them this link. They make an account and ask to join, and then the builder lets them in."
    </p>
    <input aria-label="Link to join" readonly style.width="100%" value={@link}/>
    <div><button on.click={await copy_link()}><Icon name={icons.link}/>"Copy link"</button></div>
  </section>
}
