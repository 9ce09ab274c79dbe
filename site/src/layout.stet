// What the screens share.
import avatar { Avatar }
import icons { Icon }
import router
import widgets/dialog
import widgets/menus
import widgets/toasts
import ../../src/account
import ./sign_in { SignInAgain }

// Goes around every screen, including the sign-in form.
pub view Layout(children: view()) {
  <title>"Both Halves"</title>
  if Server.session_ended { <SignInAgain/> }

  // An invisible screen keeps its typing and its scroll position.
  <div class.signed-out={Server.session_ended}>children()</div>
  <dialog.ConfirmDialog/>
  <toasts.ToastList/>

  // The last title wins, and the screen's may be private.
  if Server.session_ended { <title>"Sign in again"</title> }
}

// Goes around the screens that need an account.
pub view Shell(children: view()) in Layout {
  live me = await Server.account.me()

  task live { await Server.follow_changes() }

  <div class="shell">
    <header>
      <a class="brand" href="/"><Logo/>"Both Halves"</a>
      <nav>
        <NavLink href="/" section=""><Icon name={icons.gauge}/>"Overview"</NavLink>
        <NavLink href="/addresses" section="addresses">
          <Icon name={icons.house}/>"Addresses"
        </NavLink>
        if @me.employer is some(employer) {
          <NavLink href="/orders" section="orders"><Icon name={icons.shovel}/>"Orders"</NavLink>
          <NavLink href="/contractors/{employer.id}" section="contractors">
            <Icon name={icons.clipboard_list}/>"Our reports"<Count number={@me.lines_to_answer}/>
          </NavLink>
        } else {
          <NavLink href="/work" section="work"><Icon name={icons.shovel}/>"Work left"</NavLink>
          <NavLink href="/review" section="review">
            <Icon name={icons.inbox}/>"Review"<Count number={@me.lines_to_answer}/>
          </NavLink>
          <NavLink href="/contractors" section="contractors">
            <Icon name={icons.hard_hat}/>"Contractors"
          </NavLink>
          <NavLink href="/people" section="people"><Icon name={icons.users}/>"People"</NavLink>
        }
      </nav>
      <menus.Menu aria-label="Your account" class="ghost">
        view label() {
          <Avatar name={@me.name}/> <span class="wide-only">{@me.name}</span>
        }
        <menus.MenuLink href="/account">"Change password"</menus.MenuLink>
        <menus.MenuItem on.click={Server.sign_out("/")}>"Sign out"</menus.MenuItem>
      </menus.Menu>
    </header>
    children()
  </div>
}

// `section` is the first segment of the addresses under which the link is marked as current.
view NavLink(section: Str, children: view(), ...a) {
  <a aria-current={if (router.segments().first() else "") == section { "page" }} ...>
    children()
  </a>
}

view Count(number: Int) {
  if number > 0 {
    <span class="badge count">{number.with_commas()}</span>
  }
}

pub view BackLink(children: view(), ...a) {
  <p><a class="back" ...><Icon name={icons.arrow_left}/>children()</a></p>
}

// Two lengths of pipe that meet at a valve.
pub view Logo() {
  <svg class="logo" viewBox="0 0 32 20" aria-hidden="true">
    <rect x="0" y="7" width="14" height="7" rx="2"/>
    <rect x="18" y="7" width="14" height="7" rx="2"/>
    <path d="M16 3v14M12 3h8"/>
  </svg>
}

// An input and its label. If what's typed is refused, Stet puts the reason after the label, inside
// the div.
pub view Field(label: Str, ...input) {<div><label>{label} <input .../></label></div>}
