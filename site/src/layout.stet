// What the screens share.
import icons { Icon }
import widgets/dialog
import widgets/menus
import widgets/toasts
import ../../src/account
import ./how_to_play { HowToPlayButton }
import ./name_view { Name, NameAvatar }
import ./sign_in { SignInAgain }

// Goes around every screen.
pub view Layout(children: view()) {
  <title>"Six Tangled Leashes"</title>
  if Server.session_ended { <SignInAgain/> }

  // An invisible screen keeps its typing and its scroll position.
  <div class.signed-out={Server.session_ended}>children()</div>

  // The last title wins, and the screen's may be private.
  if Server.session_ended { <title>"Sign in again"</title> }
}

// Goes around the screens that need an account.
pub view Shell(children: view()) in Layout {
  live name = await Server.account.my_name()

  task live { await Server.follow_changes() }

  <div class="shell">
    <header>
      <a class="brand" href="/"><Icon name={icons.paw_print}/>"Six Tangled Leashes"</a>
      <div class="row end">
        <HowToPlayButton/>
        <menus.Menu class="ghost" aria-label="Your account">
          view label() {
            <NameAvatar name={@name}/>
            <span class="wide-only"><Name name={@name}/></span>
          }
          <menus.MenuLink href="/account">"Change password"</menus.MenuLink>
          <menus.MenuItem on.click={Server.sign_out("/")}>"Sign out"</menus.MenuItem>
        </menus.Menu>
      </div>
    </header>
    children()
  </div>
  <dialog.ConfirmDialog/>
  <toasts.ToastList/>
}

// An input and its label. If what's typed is refused, Stet puts the reason after the label, inside
// the div.
pub view Field(label: Str, ...input) {<div><label>{label} <input .../></label></div>}
