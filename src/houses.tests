import test_tabs { css, open_tab }
import server/scenarios { anonymous, becomes_true, kill }
import ./account { join_by_form, joined }
import ./family
import ./farm { empty_farm, farm_with_jobs, hill_farm }
import ./main { play }

test "a builder starts a house, which only they see listed" with scenarios, test_tabs {
  play(() => {
    tab = open_tab("/")
    join_by_form(tab, "bob")
    expect tab.is_visible("No houses yet")
    tab.click("Start a house")
    tab.type("Name of the house", "Hill Farm")
    tab.type("Budget", "-5")
    tab.click("Start planning")
    expect tab.is_visible("Enter a whole amount from 0 to 100,000,000.")
    tab.type("Budget", "30,000")
    tab.click("Start planning")
    expect tab.is_visible("No jobs yet")
    tab.visit("/")
    expect tab.texts(css(".houses h2")) == ["Hill Farm"]
    expect joined("eve").send(Server.houses.mine()).is_empty()
    expect anonymous().send(Server.houses.mine()) fails e and e.kind is :signed_out
  })
}

test "a house is started once, even if that's sent again after a restart" with scenarios {
  play(() => {
    bob = joined("bob")
    same_call = bob.with_header("idempotency-key", "k1")
    id = same_call.send(Server.houses.start(hill_farm))
    kill()
    scenarios.start([])
    expect same_call.send(Server.houses.start(hill_farm)) == id
    expect bob.send(Server.houses.mine()).size == 1
  })
}

test "nobody is in more than 100 houses" with scenarios {
  play(() => {
    bob = joined("bob")
    for _ in 0..100 { _ = bob.send(Server.houses.start(hill_farm)) }
    expect bob.send(Server.houses.start(hill_farm)) fails e and e.message.contains("100 houses")
    expect bob.send(Server.family.ask_to_join(empty_farm("Eve").id)) fails e
      and e.message.contains("100 houses")
  })
}

test "only the builder changes the budget or deletes the house" with scenarios, test_tabs {
  play(() => {
    farm = farm_with_jobs()
    ann = farm.relative("Ann")
    richer = Edit.of(hill_farm, Settings { ..hill_farm, budget: 90_000 })
    expect ann.send(Server.houses.update(farm.id, richer)) fails e and e.kind is :forbidden
    expect ann.send(Server.houses.delete(farm.id)) fails e and e.kind is :forbidden

    (office, home) = (farm.open(farm.bob, "/jobs"), farm.open(ann, "/jobs"))
    expect not home.is_visible("Change budget")
    office.click("Change budget")
    office.type("Budget", "42000")
    office.type("Currency", "euros")
    office.click("Save")
    expect becomes_true(2s, () => home.is_visible("€42,000"))

    office.click("Change budget")
    office.click("Delete house")
    office.click("Delete it")
    expect office.is_visible("No houses yet") and ann.send(Server.houses.mine()).is_empty()
    expect becomes_true(
      2s,
      () => home.is_visible("That house has been deleted, or you aren't part of it."),
    )
  })
}

test "a form that's out of date can't undo a new budget" with scenarios {
  play(() => {
    farm = empty_farm()
    richer = Edit.of(hill_farm, Settings { ..hill_farm, budget: 90_000 })
    renamed = Edit.of(hill_farm, Settings { ..hill_farm, name: "High Farm" })
    _ = farm.bob.send(Server.houses.update(farm.id, richer))
    expect farm.bob.send(Server.houses.update(farm.id, renamed)) fails e
      and e.code == "changed_elsewhere"
    expect farm.bob.send(Server.houses.overview(farm.id)).settings.budget == 90_000
  })
}
