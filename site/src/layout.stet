// What the screens share.
import avatar { Avatar }
import drafts
import icons { Icon }
import router
import widgets/dialog
import widgets/menus
import widgets/toasts
import widgets/tooltips
import ../../src/account { Me }
import ./sign_in { SignInAgain }

// Goes around every screen.
pub view Layout(children: view()) {
  <title>"Survey Rides"</title>
  if Server.session_ended { <SignInAgain/> }

  // An invisible screen keeps its typing and its scroll position.
  <div class.signed-out={Server.session_ended}>children()</div>

  // The last title wins, and the screen's may be private.
  if Server.session_ended { <title>"Sign in again"</title> }
}

// Goes around the screens that need no account.
pub view Porch(children: view()) in Layout { <PorchFrame>children()</PorchFrame> }

pub view PorchFrame(children: view()) {
  <div class="porch">
    <aside>
      <Icon name={icons.bus_front}/>
      <strong>"Survey Rides"</strong>
      <p>"Passenger counts on Delhi's buses. Each ride starts where your last one ends."</p>
    </aside>
    <main class="stack">children()</main>
  </div>
}

// Goes around the screens that need an account.
pub view Shell(children: view()) in Layout {
  live me = await Server.account.me()

  task live { await Server.follow_changes() }

  // A bus leaves without anything being saved, so following changes wouldn't show it.
  task follow_clock {
    loop {
      await sleep(30s)
      Server.refresh()
    }
  }

  <div class="shell">
    <header>
      <a class="brand" href="/"><Icon name={icons.bus_front}/>"Survey Rides"</a>
      <nav>
        if @me.is_planner {
          <NavLink to="/gaps"><Icon name={icons.chart_gantt}/>"Gaps"</NavLink>
          <NavLink to="/trips"><Icon name={icons.list}/>"Trips"</NavLink>
          <NavLink to="/roster"><Icon name={icons.users}/>"Roster"</NavLink>
          <NavLink to="/terminals"><Icon name={icons.map_pin}/>"Terminals"</NavLink>
        } else {
          <NavLink to="/plan"><Icon name={icons.route}/>"Plan a day"</NavLink>
          <NavLink to="/rides"><Icon name={icons.clipboard_list}/>"My rides"</NavLink>
        }
      </nav>
      <AccountMenu me={@me}/>
    </header>
    <main class="flow">children()<drafts.UnsavedDrafts/></main>
  </div>
  <dialog.ConfirmDialog/>
  <toasts.ToastList/>
  <tooltips.Tooltips/>
}

view NavLink(to: Href, children: view()) {
  live is_current = "{to}" == "/{router.segments().first() else ""}"

  <a href={to} aria-current={if @is_current { "page" }}>
    children()
  </a>
}

view AccountMenu(me: Me) {
  <div class="row">
    <menus.Menu class="ghost" aria-label="Account menu">
      view label() {
        <Avatar name={me.name}/>
        <span class="wide-only">{me.name}</span>
      }
      if me.is_planner {
        <menus.MenuLink href="/people">"People"</menus.MenuLink>
        <menus.MenuLink href="/plan">"Plan a day"</menus.MenuLink>
        <menus.MenuLink href="/rides">"My rides"</menus.MenuLink>
      }
      <menus.MenuLink href="/account">"Your account"</menus.MenuLink>
      <menus.MenuItem on.click={Server.sign_out("/")}>"Sign out"</menus.MenuItem>
    </menus.Menu>
  </div>
}

// An input and its label. If what's typed is refused, Stet puts the reason after the label, inside
// the div.
pub view Field(label: Str, ...input) {<div><label>{label} <input .../></label></div>}

pub view FormButtons(label: Str, on.cancel) {
  <footer>
    <button type="button" on.click={on.cancel()}>"Cancel"</button>
    <button class="primary">{label}</button>
  </footer>
}
