// The builder's Family screen may be out of date when one of its buttons is pressed. Whatever has
// happened since, a press does only what its button said, so nobody is removed without a warning.
import test_tabs
import server/scenarios { TestClient, wait }
import ../family
import ../farm { Farm, empty_farm }
import ../main { play }
import ../state { Standing }

with scenarios, test_tabs

table Button | shown_for: Standing | presses: List<Text> {
  let_in     | :waiting            | ["Let Cy in"]
  turn_away  | :waiting            | ["Turn Cy away"]
  remove     | :relative           | ["Remove Cy", "Remove"]
}

// What Cy should be after a press that arrives when they're `now`. None is outside the house.
table after(button: Button, now: Standing?) -> Standing? {
  _          | none            => none
  :let_in    | _               => :relative
  :turn_away | some(:relative) => :relative
  :turn_away | _               => none
  :remove    | _               => none
}

fn move_to(farm: Farm, cy: TestClient, cy_id: Str, standing: Standing?) {
  cy.send(Server.family.withdraw(farm.id))
  if standing is not none { cy.send(Server.family.ask_to_join(farm.id)) }
  if standing == :relative { farm.bob.send(Server.family.let_in(farm.id, cy_id)) }
}

test "a late press does only what its button said, wherever the person is by then" {
  button = each(Button.all)
  now: Standing? = each(none, some(Standing.waiting), some(Standing.relative))
  play(() => {
    farm = empty_farm()
    (cy, cy_id) = (farm.newcomer("Cy"), farm.id_of("Cy"))
    move_to(farm, cy, cy_id, button.shown_for)
    office = farm.open(farm.bob, "/family")
    office.set_network(:late_request(3s))
    for press in button.presses { office.click(press) }
    move_to(farm, cy, cy_id, now)
    office.set_network(:ok)
    wait(4s)
    expect cy.send(Server.family.invitation(farm.id)).standing == after(button, now)
  })
}
