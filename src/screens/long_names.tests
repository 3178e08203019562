// Every name that's allowed has to wrap or be shortened to fit a phone.
import test_tabs { css }
import server/scenarios
import ../account { joined }
import ../farm { Farm, hill_farm }
import ../houses { Settings }
import ../main { play }

with scenarios, test_tabs

const phone_width = 375

test "a house name that's one long word fits the header and the plan's heading" {
  play(() => {
    bob = joined("Bob")
    name: houses.HouseName = "Llanfairpwllgwyngyllgogerychwyrndrobwllllantysiliogogogoch"
    farm = Farm { id: bob.send(Server.houses.start(Settings { ..hill_farm, name })), bob }
    phone = farm.open(bob)
    phone.resize(phone_width, 700)
    for part in [css(".brand"), css("h1"), "Your menu"] {
      box = phone.bounding_box(part)
      expect box.x + box.width <= F64(phone_width)
    }

    expect not phone.overflows_horizontally(css("html, h1"))
  })
}
