// What the screens share.
import avatar { Avatar }
import icons { Icon }
import router
import widgets/dialog
import widgets/menus
import widgets/toasts
import widgets/tooltips
import ../../src/account
import ./sign_in { SignInAgain }

// Goes around every screen.
pub view Layout(children: view()) {
  <title>"Ten Tips"</title>
  if Server.session_ended { <SignInAgain/> }

  // An invisible screen keeps its typing and its scroll position.
  <div class.signed-out={Server.session_ended}>children()</div>
  <toasts.ToastList/>
  <tooltips.Tooltips/>
  <dialog.ConfirmDialog/>

  // The last title wins, and the screen's may be private.
  if Server.session_ended { <title>"Sign in again"</title> }
}

// Goes around the screens that a visitor can reach.
pub view VisitorLayout(children: view()) in Layout {
  <Entrance>children()</Entrance>
}

pub view Entrance(children: view()) {
  <main class="entrance">
    <div class="stack">
      <Brand/>
      children()
    </div>
  </main>
}

// Goes around the screens that need an account.
pub view Shell(children: view()) in Layout {
  live me = await Server.account.me()

  task live { await Server.follow_changes() }

  <div class="shell side">
    <header>
      <Brand/>
      <nav>
        <NavLink section="" href="/"><Icon name={icons.notebook_pen}/>"Day sheet"</NavLink>
        <NavLink section="tickets" href="/tickets"><Icon name={icons.ticket}/>"Tickets"</NavLink>
        <NavLink section="earnings" href="/earnings">
          <Icon name={icons.japanese_yen}/>"Earnings"
        </NavLink>
        if @me.is_owner {
          <NavLink section="review" href="/review">
            <Icon name={icons.stamp}/>"Review"
            if @me.to_review > 0 { <span class="badge primary count">"{@me.to_review}"</span> }
          </NavLink>
          <NavLink section="payroll" href="/payroll"><Icon name={icons.wallet}/>"Payroll"</NavLink>
          <NavLink section="salon" href="/salon"><Icon name={icons.store}/>"Salon"</NavLink>
        }
      </nav>
      <div class="row"><AccountMenu name={@me.name}/></div>
    </header>
    <main class="flow">children()</main>
  </div>
}

view Brand() {
  <a class="brand" href="/">
    <span class="brand-nails" aria-hidden="true">
      for _ in 0..5 { <i></i> }
    </span>
    "Ten Tips"
  </a>
}

view NavLink(section: Str, children: view(), ...a) {
  <a aria-current={if (router.segments().first() else "") == section { "page" }} ...>
    children()
  </a>
}

view AccountMenu(name: Str) {
  <menus.Menu class="ghost" aria-label="Your account">
    view label() {
      <Avatar name={name}/>
      <span class="wide-only">{name}</span>
    }
    <menus.MenuLink href="/account">"Name and password"</menus.MenuLink>
    <menus.MenuItem on.click={Server.sign_out("/")}>"Sign out"</menus.MenuItem>
  </menus.Menu>
}

// An input and its label. If what's typed is refused, Stet puts the reason after the label, inside
// the div.
pub view Field(label: Str, ...input) {<div><label>{label} <input .../></label></div>}
