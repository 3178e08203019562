// The page. Each screen is a view with an address. To add one, write it in a file of its own and
// import that file here.
import calls { CallError }
import router
import site
import ./layout { Layout }
import ./account_screen
import ./choose_screen
import ./family_screen
import ./home_screen
import ./jobs_screen
import ./join_screen
import ./people_screen
import ./plan_screen
import ./reset_screens
import ./welcome { Welcome }

// The page's settings, which an ordinary app leaves as they are.
const config = site.Config {}

// This takes a screen's place if there's no such address, or if a query that the screen awaits is
// refused.
view ErrorPage(error: CallError) at else in Layout {
  // If a session has just ended, the layout is already offering a sign-in.
  if error.kind is :signed_out and not Server.session_ended {
    <Welcome/>
  } else {
    <div class="empty">
      <h1>{error.message}</h1>
      <a class="button" href="/">"Go to your houses"</a>

      // People often pass on the address that they're looking at, and not the link for joining.
      if error.kind is :not_found and router.segments() is ["houses", house_id, ..] {
        <a href="/join/{house_id}">"Were you invited? Find the house"</a>
      }
    </div>
  }
}
