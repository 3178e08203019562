// Goes around a house's screens.
import icons { Icon }
import router
import ../../share/direction { isolated }
import ../../src/account
import ../../src/houses
import ./layout { AccountMenu, Layout }

pub view HouseLayout(house_id: Text, children: view()) at "/houses/{house_id}" in Layout {
  live name = await Server.account.my_name()
  live house = await Server.houses.overview(house_id)
  live screen = router.segments().get(2) else ""

  <div class="shell">
    <header>
      <a class="brand" href="/">
        <Icon name={icons.house}/><span>{isolated(@house.settings.name)}</span>
      </a>
      <nav>
        <a href="/houses/{house_id}" aria-current={if @screen == "" { "page" }}>
          <Icon name={icons.clipboard_list}/>"Plan"
        </a>
        if @house.may_answer {
          <a href="/houses/{house_id}/choose" aria-current={if @screen == "choose" { "page" }}>
            <Icon name={icons.scale}/>"Choose"
          </a>
        }
        <a href="/houses/{house_id}/jobs" aria-current={if @screen == "jobs" { "page" }}>
          <Icon name={icons.hammer}/>"Jobs"
        </a>
        <a href="/houses/{house_id}/family" aria-current={if @screen == "family" { "page" }}>
          <Icon name={icons.users}/>"Family"
          if @house.waiting_count > 0 {
            <span class="badge primary">
              "{@house.waiting_count}"<span class="sr-only">" waiting"</span>
            </span>
          }
        </a>
      </nav>
      <AccountMenu name={@name}/>
    </header>
    <main class="flow">children()</main>
  </div>
}
