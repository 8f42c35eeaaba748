// The frames that go around the screens.
import avatar { Avatar }
import icons { Icon }
import router
import widgets/dialog
import widgets/menus
import widgets/toasts
import ../../src/account { Me }
import ./sign_in { SignInAgain }

// Goes around every screen.
pub view Layout(children: view()) {
  <title>"Change for the Checkouts"</title>
  if Server.session_ended { <SignInAgain/> }

  // An invisible screen keeps its typing and its scroll position.
  <div class.signed-out={Server.session_ended}>children()</div>

  // The last title wins, and the screen's may be private.
  if Server.session_ended { <title>"Sign in again"</title> }
}

// Goes around the screens that a visitor can reach.
pub view Doorway(children: view()) in Layout { <Entrance>children()</Entrance> }

pub view Entrance(children: view()) {
  <main class="flow narrow doorway">
    <p class="app-name"><Icon name={icons.coins}/>"Change for the Checkouts"</p>
    children()
  </main>
}

// Goes around the screens that need an account.
pub view Shell(children: view()) in Layout {
  live me = await Server.account.me()

  task live { await Server.follow_changes() }

  <div class="shell">
    <header>
      <a class="brand" href="/"><Icon name={icons.coins}/>"Change"</a>
      <nav>
        <NavLink section="" href="/"><Icon name={icons.scan_barcode}/>"Checkouts"</NavLink>
        if @me.is_in_office {
          <NavLink section="queue" href="/queue">
            <Icon name={icons.package_open}/>
            <span>
              "To pack" if @me.to_pack > 0 { <span class="tally">"{@me.to_pack}"</span> }
            </span>
          </NavLink>
          <NavLink section="stock" href="/stock"><Icon name={icons.vault}/>"Stock"</NavLink>
          <NavLink section="sheets" href="/sheets"><Icon name={icons.scale}/>"Sheets"</NavLink>
        }
        <NavLink section="orders" href="/orders"><Icon name={icons.receipt_text}/>"Orders"</NavLink>
        if @me.is_manager {
          <NavLink section="people" href="/people"><Icon name={icons.users}/>"People"</NavLink>
        }
      </nav>
      <div class="row"><AccountMenu me={@me}/></div>
    </header>
    <main class="flow">children()</main>
  </div>
  <dialog.ConfirmDialog/>
  <toasts.ToastList/>
}

view NavLink(section: Str, children: view(), ...a) {
  live is_current = (router.segments().first() else "") == section

  <a aria-current={if @is_current { "page" }} ...>
    children()
  </a>
}

view AccountMenu(me: Me) {
  <menus.Menu class="ghost" aria-label="Your account">
    view label() { <Avatar name={me.name}/>{me.name} }
    <menus.MenuLink href="/account">"Change your password"</menus.MenuLink>
    <menus.MenuItem on.click={Server.sign_out("/")}>"Sign out"</menus.MenuItem>
  </menus.Menu>
}
