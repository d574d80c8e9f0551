// What the screens share.
import avatar { Avatar }
import icons { Icon }
import router
import widgets/dialog
import widgets/toasts
import ../../src/account
import ./sign_in { SignInAgain }

// Goes around every screen, including the sign-in form.
pub view Layout(children: view()) {
  <title>"Pay at the Door"</title>
  if Server.session_ended { <SignInAgain/> }

  // An invisible screen keeps its typing and its scroll position.
  <div class.signed-out={Server.session_ended}>children()</div>
  <dialog.ConfirmDialog/>

  // A toast may be as private as the screen, and some stay until they're dismissed.
  if not Server.session_ended { <toasts.ToastList/> }

  // The last title wins, and the screen's may be private.
  if Server.session_ended { <title>"Sign in again"</title> }
}

// Goes around the screens that need no account.
pub view Lobby(children: view()) in Layout { <main class="flow narrow">children()</main> }

// Goes around the screens that need an account.
pub view Shell(children: view()) in Layout {
  live me = await Server.account.me()

  task live { await Server.follow_changes() }

  <div class="shell">
    <header>
      <a class="brand" href="/"><Icon name={icons.door_open}/>"Pay at the Door"</a>
      <nav>
        match @me.role {
          :customer => {
            <NavLink to="shop"><Icon name={icons.store}/>"Shop"</NavLink>
            <NavLink to="orders"><Icon name={icons.package}/>"Orders"</NavLink>
            <NavLink to="limit"><Icon name={icons.trending_up}/>"Your limit"</NavLink>
          }
          :rider => {
            <NavLink to="round"><Icon name={icons.motorbike}/>"Your round"</NavLink>
            <NavLink to="book"><Icon name={icons.wallet}/>"Cash book"</NavLink>
            <NavLink to="account"><Icon name={icons.user}/>"Account"</NavLink>
          }
          :manager => {
            <NavLink to="today"><Icon name={icons.gauge}/>"Today"</NavLink>
            <NavLink to="parcels"><Icon name={icons.package}/>"Parcels"</NavLink>
            <NavLink to="cash"><Icon name={icons.wallet}/>"Cash"</NavLink>
            <NavLink to="customers"><Icon name={icons.users}/>"Customers"</NavLink>
            <NavLink to="products"><Icon name={icons.tag}/>"Products"</NavLink>
            <NavLink to="ladder">
              <Icon name={icons.chart_no_axes_column_increasing}/>"Ladder"
            </NavLink>
            <NavLink to="people"><Icon name={icons.key_round}/>"People"</NavLink>
          }
        }
      </nav>
      <div class="row">
        <a class="me" href="/account" aria-label="Your account"><Avatar name={@me.name}/></a>
        // This waits for unfinished saves itself, and holds even if the tab is closed meanwhile.
        <button class="ghost small" on.click={Server.sign_out("/")}>"Sign out"</button>
      </div>
    </header>
    <main class="flow">children()</main>
  </div>
}

view NavLink(to: Str, children: view()) {
  <a href="/{to}" aria-current={if router.segments().first() == to { "page" }}>
    children()
  </a>
}

// An input and its label. If what's typed is refused, Stet puts the reason after the label, inside
// the div.
pub view Field(label: Str, ...input) {<div><label>{label} <input .../></label></div>}
