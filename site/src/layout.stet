// What the screens share.
import avatar { Avatar }
import icons { Icon }
import router
import widgets/dialog
import widgets/menus
import widgets/toasts
import ../../src/account { Me }
import ./local_time
import ./sign_in { SignInAgain }

// Goes around every screen.
pub view Layout(children: view()) {
  <title>"Ski Club Diaries"</title>
  if Server.session_ended { <SignInAgain/> }

  // An invisible screen keeps its typing and its scroll position.
  <div class.signed-out={Server.session_ended}>children()</div>
  <dialog.ConfirmDialog/>
  <toasts.ToastList/>

  // The last title wins, and the screen's may be private.
  if Server.session_ended { <title>"Sign in again"</title> }
}

// Goes around the screens that need an account.
pub view Shell(children: view()) in Layout {
  live me = await Server.account.me()

  // Several instructors work on one day, so each screen follows what the others do.
  task live { await Server.follow_changes() }

  <div class="shell">
    <header>
      <a class="brand" href="/"><Icon name={icons.mountain_snow}/>"Ski Club Diaries"</a>
      if @me.role is not :guardian { <StaffNav me={@me}/> }
      <menus.Menu aria-label="Account menu" class="ghost end">
        view label() {
          <Avatar name={@me.name}/>
          <span class="wide-only">{@me.name}</span>
        }
        <menus.MenuLink href="/account">"Your account"</menus.MenuLink>
        <menus.MenuItem on.click={Server.sign_out("/")}>"Sign out"</menus.MenuItem>
      </menus.Menu>
    </header>
    <main class="flow">children()</main>
  </div>
}

view StaffNav(me: Me) {
  <nav>
    <a href="/days/{local_time.today}" aria-current={current("days")}>
      <Icon name={icons.snowflake}/>"Today"
    </a>
    if me.role is :supervisor {
      <a href="/children" aria-current={current("children")}>
        <Icon name={icons.smile}/>"Children"
      </a>
      <a href="/groups" aria-current={current("groups")}><Icon name={icons.flag}/>"Groups"</a>
      <a href="/people" aria-current={current("people")}><Icon name={icons.users}/>"People"</a>
    }
    if me.has_children {
      <a href="/diaries" aria-current={current("diaries")}>
        <Icon name={icons.book_heart}/>"My family"
      </a>
    }
  </nav>
}

fn current(section: Str) -> Literal? {
  if router.segments().first() == section { "page" } else { none }
}

// Goes around the screens that a visitor can open.
pub view Welcome(children: view()) in Layout { <Scenery>children()</Scenery> }

pub view Scenery(children: view()) {
  <main class="scenery">
    <hgroup>
      <p class="brand"><Icon name={icons.mountain_snow}/>"Ski Club Diaries"</p>
      <p>"Your child's day on the snow, from first lift to last run."</p>
    </hgroup>
    <div class="stack">children()</div>
  </main>
}

// An input and its label. If what's typed is refused, Stet puts the reason after the label, inside
// the div.
pub view Field(label: Str, ...input) {<div><label>{label} <input .../></label></div>}

// The end of a form that's in a dialog.
pub view DialogButtons(accept: Str, on.cancel) {
  <footer>
    <button type="button" on.click={on.cancel()}>"Cancel"</button>
    <button class="primary">{accept}</button>
  </footer>
}
