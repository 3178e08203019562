// The houses that someone is part of.
import icons { Icon }
import ../../share/direction { isolated }
import ../../src/houses { Standing }
import ./house_forms { NewHouseDialog }
import ./layout { MemberLayout }

view HomeScreen() at "/" in MemberLayout {
  live mine = await Server.houses.mine()
  var is_starting = false

  <header>
    <h1>"Your houses"</h1>
    <button class="primary" on.click={@is_starting = true}>
      <Icon name={icons.plus}/>"Start a house"
    </button>
  </header>
  if @mine.is_empty() {
    <div class="empty">
      <Icon name={icons.house}/>
      <h2>"No houses yet"</h2>
      <p>"If you're the builder, start a house and list its jobs."</p>
      <p>"If you're one of the family, open the link that your builder sent you."</p>
    </div>
  }
  <div class="houses stack">
    for house in @mine {
      address: Href = if house.standing == :waiting {
        "/join/{house.id}"
      } else {
        "/houses/{house.id}"
      }
      <a class="card row" href={address} aria-label={house.name}>
        <span class="tile"><Icon name={icons.house}/></span>
        <hgroup><h2>{isolated(house.name)}</h2><p>{describe(house.standing)}</p></hgroup>
        <Icon name={icons.chevron_right} class="end"/>
      </a>
    }
  </div>
  if @is_starting { <NewHouseDialog on.close={@is_starting = false}/> }
}

table describe(standing: Standing) -> Str {
  :builder  => "You're the builder"
  :relative => "You're one of the family"
  :waiting  => "Waiting for the builder to let you in"
}
