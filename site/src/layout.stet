// What the screens share.
import avatar { Avatar }
import icons { Icon }
import widgets/dialog
import widgets/menus
import widgets/toasts
import widgets/tooltips
import ../../share/direction { isolated }
import ../../src/account
import ./sign_in { SignInAgain }

// Goes around every screen.
pub view Layout(children: view()) {
  // Shows what other people have done meanwhile.
  task live { await Server.follow_changes() }

  <title>"Roof or Kitchen First"</title>
  if Server.session_ended { <SignInAgain/> }

  // An invisible screen keeps its typing and its scroll position.
  <div class.signed-out={Server.session_ended}>
    children()
    <dialog.ConfirmDialog/>
    <toasts.ToastList/>
    <tooltips.Tooltips/>
  </div>

  // The last title wins, and the screen's may be private.
  if Server.session_ended { <title>"Sign in again"</title> }
}

// Goes around the screens that a visitor can use.
pub view VisitorLayout(children: view()) in Layout {
  <main class="flow narrow">children()</main>
}

// Goes around the screens that need an account, and aren't about one house.
pub view MemberLayout(children: view()) in Layout {
  live name = await Server.account.my_name()

  <div class="shell">
    <header>
      <a class="brand" href="/"><Icon name={icons.house}/>"Roof or Kitchen First"</a>
      <AccountMenu name={@name}/>
    </header>
    <main class="flow narrow">children()</main>
  </div>
}

pub view AccountMenu(name: Str) {
  <div class="row end">
    <menus.Menu class="ghost" aria-label="Your menu">
      view label() {
        <Avatar name={name}/><span class="wide-only own-name">{isolated(name)}</span>
      }
      <menus.MenuLink href="/">"Your houses"</menus.MenuLink>
      <menus.MenuLink href="/account">"Your account"</menus.MenuLink>
      <menus.MenuItem on.click={Server.sign_out("/")}>"Sign out"</menus.MenuItem>
    </menus.Menu>
  </div>
}
