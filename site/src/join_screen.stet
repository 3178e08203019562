// Where the link that a builder shares leads.
import icons { Icon }
import ../../share/direction { isolated }
import ../../src/family
import ./layout { MemberLayout }

view JoinScreen(house_id: Text) at "/join/{house_id}" in MemberLayout {
  live invitation = await Server.family.invitation(house_id)
  live names = @invitation.nameplate

  <title>"Join {isolated(@names.house)}"</title>
  <div class="card notice" tabindex="-1">
    <span class="tile"><Icon name={icons.house}/></span>
    <h1>{isolated(@names.house)}</h1>
    match @invitation.standing {
      none => {
        <p>
          "{isolated(@names.builder)} is planning the work on this house, and would like to know what matters most to you."
        </p>
        <button class="primary" on.click={await Server.family.ask_to_join(house_id)}>
          "Ask to join"
        </button>
        <small class="muted">
          "{isolated(@names.builder)} will see your name and email address."
        </small>
      }
      some(:waiting) => {
        <p role="status">
          "You've knocked. This page will change once {isolated(@names.builder)} lets you in."
        </p>
        <button on.click={await Server.family.withdraw(house_id)}>"Withdraw"</button>
      }
      some(:relative) => {
        <p role="status">"You're in."</p>
        <a class="button primary" href="/houses/{house_id}/choose">"Start choosing"</a>
      }
      some(:builder) => {
        <p>"You're this house's builder. Send this page's link to the family."</p>
        <a class="button" href="/houses/{house_id}/family">"See who has joined"</a>
      }
    }
  </div>
}
