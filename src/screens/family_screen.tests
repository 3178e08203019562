import test_tabs { css, open_tab }
import server/scenarios { becomes_true, wait }
import ../account { join_by_form, joined }
import ../answers
import ../family
import ../farm { answered_farm, empty_farm, farm_with_jobs, kitchen, loft, roof, walls }
import ../main { play }

with scenarios, test_tabs

test "a relative follows the link, makes an account, and is let in" {
  play(() => {
    farm = empty_farm()
    office = farm.open(farm.bob, "/family")
    expect office.value("Link to join").ends_with("/join/{farm.id}")

    phone = open_tab("/join/{farm.id}", browser: "phone")
    join_by_form(phone, "ann")
    phone.click("Ask to join")
    expect becomes_true(2s, () => office.is_visible("ann@example.com"))
    expect office.texts(css("nav .badge")) == ["1 waiting"]
    wait(1s)
    office.click("Let ann in")
    expect becomes_true(2s, () => phone.is_visible("Start choosing"))
    expect office.count(css("nav .badge")) == 0
  })
}

test "a relative sees no addresses, newcomers or builder's buttons, and can leave" {
  play(() => {
    farm = empty_farm()
    _ = (farm.relative("Cy"), farm.newcomer("Wes"))
    tab = farm.open(farm.relative("Ann"), "/family")
    expect tab.texts(css(".people .name")) == ["Ann", "Cy", "Bob"]
    expect not tab.screen().contains("example.com") and tab.count(css(".people button")) == 0
    tab.click("Leave this house")
    tab.click("Leave")
    expect tab.is_visible("No houses yet")
  })
}

test "the builder removes a relative, whose open screen then closes, and turns another away" {
  play(() => {
    farm = empty_farm()
    _ = farm.newcomer("Wes")
    (home, office) = (farm.open(farm.relative("Ann"), "/family"), farm.open(farm.bob, "/family"))
    office.click("Turn Wes away")
    office.click("Remove Ann")
    office.click("Remove")
    expect office.texts(css(".people .name")) == ["Bob"]
    expect becomes_true(2s, () => home.is_visible("Go to your houses"))
  })
}

test "each place is under the name of the relative who gave it" {
  play(() => {
    farm = answered_farm()
    tab = farm.open(farm.relative("Bea"), "/family")  // She has no column until she answers.
    expect tab.texts(css("thead th")) == ["Project", "Ann", "Cy", "Di", "Points"]
    expect tab.texts(css("tbody td, tbody th")).join(" ").trim()
      == "Roof 1 3 1 14 Kitchen 4 1 2 10 Walls 2 2 4 8 Loft 3 4 3 4"
  })
}

test "someone who was sent the plan's address can ask to join, and withdraw" {
  play(() => {
    farm = empty_farm()
    tab = farm.open(joined("Ann"))
    tab.click("Were you invited? Find the house")
    tab.click("Ask to join")
    tab.visit("/")
    tab.click("Hill Farm")
    tab.click("Withdraw")
    expect tab.is_visible("Ask to join")
  })
}

test "someone who was removed keeps their answers if they ask again and withdraw" {
  play(() => {
    farm = farm_with_jobs()
    (ann, ann_id) = (farm.relative("Ann"), farm.id_of("Ann"))
    farm.answer_all(ann, [roof, loft, kitchen, walls])
    farm.bob.send(Server.family.remove(farm.id, ann_id))

    tab = ann.open_tab("/join/{farm.id}")
    tab.click("Ask to join")
    wait(1s)
    tab.set_network(:late_request(3s))
    tab.click("Withdraw")
    is_let_in_meanwhile = each(false, true)
    if is_let_in_meanwhile { farm.bob.send(Server.family.let_in(farm.id, ann_id)) }
    tab.set_network(:ok)
    wait(5s)

    tab.click("Ask to join")
    farm.bob.send(Server.family.let_in(farm.id, ann_id))
    expect ann.send(Server.answers.mine(farm.id)).answer_count == 4
  })
}

test "a late \"Turn away\" is refused for someone who has been let in, but \"Remove…\" isn't" {
  play(() => {
    farm = empty_farm()
    cy = farm.newcomer("Cy")
    office = farm.open(farm.bob, "/family")
    office.set_network(:late_request(3s))
    office.click("Turn Cy away")
    farm.bob.send(Server.family.let_in(farm.id, farm.id_of("Cy")))
    office.set_network(:ok)
    wait(4s)
    expect cy.send(Server.family.invitation(farm.id)).standing == :relative
    expect office.screen().contains("Cy has already been let in.")

    office.click("Remove Cy")
    office.click("Remove")
    expect cy.send(Server.family.invitation(farm.id)).standing is none
  })
}
