import tasks
import server/scenarios
import ./account { joined, signed_in }
import ./farm { empty_farm }
import ./main { play }

with scenarios

test "the link shows only the names, until the builder lets someone in" {
  play(() => {
    farm = empty_farm()
    ann = farm.newcomer("Ann")
    expect ann.send(Server.family.invitation(farm.id)) == Invitation {
      nameplate: Nameplate { house: "Hill Farm", builder: "Bob" },
      standing: :waiting,
    }

    expect ann.send(Server.family.everyone(farm.id)) fails e
      and e.message == "The builder hasn't let you in yet."

    farm.bob.send(Server.family.let_in(farm.id, farm.id_of("Ann")))
    ann.send(Server.family.ask_to_join(farm.id))  // An old tab mustn't put her back outside.
    expect ann.send(Server.family.everyone(farm.id)).size == 2
  })
}

test "nobody but the builder lets people in or removes them, not even the site's admin" {
  play(() => {
    farm = empty_farm()
    others = [farm.relative("Ann"), farm.newcomer("Wes"), empty_farm("Eve").bob, signed_in("admin")]
    for other in others {
      expect other.send(Server.family.let_in(farm.id, farm.id_of("Wes"))) fails e
        and e.kind is :forbidden | :not_found
      expect other.send(Server.family.turn_away(farm.id, farm.id_of("Wes"))) fails e
        and e.kind is :forbidden | :not_found
      expect other.send(Server.family.remove(farm.id, farm.id_of("Ann"))) fails e
        and e.kind is :forbidden | :not_found
    }
  })
}

test "a builder can't leave, be removed or become a relative" {
  play(() => {
    farm = empty_farm()
    expect farm.bob.send(Server.family.leave(farm.id)) fails e and e.kind is :forbidden
    expect farm.bob.send(Server.family.withdraw(farm.id)) fails e and e.kind is :forbidden
    expect farm.bob.send(Server.family.remove(farm.id, farm.id_of("Bob"))) fails e
      and e.kind is :forbidden
    expect farm.bob.send(Server.family.turn_away(farm.id, farm.id_of("Bob"))) fails e
      and e.kind is :forbidden
    farm.bob.send(Server.family.ask_to_join(farm.id))
    farm.bob.send(Server.family.let_in(farm.id, farm.id_of("Bob")))
    expect farm.bob.send(Server.family.invitation(farm.id)).standing == :builder
  })
}

test "someone who withdraws just as the builder lets them in ends up outside" {
  play(() => {
    simulate(only: [], () => {
      farm = empty_farm()
      (ann, ann_id) = (farm.newcomer("Ann"), farm.id_of("Ann"))
      _ = tasks.map_index(2, i => if i == 0 {
        ann.post_call(Server.family.withdraw(farm.id))
      } else {
        farm.bob.post_call(Server.family.let_in(farm.id, ann_id))
      })

      expect ann.send(Server.houses.mine()).is_empty()
    })
  })
}

test "of letting someone in and turning them away at once, just one is done" {
  play(() => {
    simulate(only: [], () => {
      farm = empty_farm()
      (cy, cy_id) = (farm.newcomer("Cy"), farm.id_of("Cy"))
      presses = [Server.family.let_in(farm.id, cy_id), Server.family.turn_away(farm.id, cy_id)]
      were_done = tasks.map_index(2, i => farm.bob.post_call(presses[i]).status() == 200)
      is_in = cy.send(Server.family.invitation(farm.id)).standing == :relative
      expect were_done == [is_in, not is_in]
    })
  })
}

test "a house has room for 25 people" {
  set_time_limit(2m)
  play(() => {
    farm = empty_farm()
    for number in 1..25 { _ = farm.newcomer("cousin{number}") }
    expect joined("Zed").send(Server.family.ask_to_join(farm.id)) fails e
      and e.message == "This house already has 25 people. Ask Bob to make room."
  })
}
