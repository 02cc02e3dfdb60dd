// The frames that go around the screens.
import avatar { Avatar }
import icons { Drawing, Icon }
import router
import widgets/dialog
import widgets/toasts
import widgets/tooltips
import ../../src/household
import ./calendar { Calendar }
import ./sign_in { SignInAgain }

// Goes around every screen.
pub view Layout(children: view()) {
  <title>"Jobs for Several Hands"</title>
  if Server.session_ended { <SignInAgain/> }

  // An invisible screen keeps its typing and its scroll position.
  <div class.signed-out={Server.session_ended}>children()</div>
  <dialog.ConfirmDialog/>
  <toasts.ToastList/>
  <tooltips.Tooltips/>

  // The last title wins, and the screen's may be private.
  if Server.session_ended { <title>"Sign in again"</title> }
}

// Goes around the screens that need no account.
pub view Porch(children: view()) in Layout { <main class="flow narrow">children()</main> }

// Goes around the screens for housemates.
pub view Shell(children: view()) in Layout {
  live home = await Server.household.home()
  live calendar = Calendar.parse(@home)
  live section = router.segments().first() else "jobs"

  task live { await Server.follow_changes() }

  <div class="shell">
    <header>
      <a class="brand" href="/"><Icon name={icons.handshake}/><span>{@home.settings.name}</span></a>
      <nav>
        <NavLink href="/" icon={icons.sofa} label="Jobs" is_current={@section == "jobs"}/>
        <NavLink
          href="/times"
          icon={icons.calendar_clock}
          label="My free times"
          is_current={@section == "times"}
        />
        <NavLink
          href="/done"
          icon={icons.circle_check}
          label="Done"
          is_current={@section == "done"}
        />
        if @home.is_organizer {
          <NavLink
            href="/people"
            icon={icons.house}
            label="Household"
            is_current={@section == "people"}
          />
        }
      </nav>
      <div class="row">
        <a class="person" href="/account" aria-label="Your account">
          <Avatar name={@home.me.name}/>
          <span class="wide-only">{@home.me.name}</span>
        </a>
        <button class="ghost small" on.click={Server.sign_out("/")}>"Sign out"</button>
      </div>
    </header>
    <main class="flow">
      if @calendar.is_away() {
        <p class="alert">
          "These are the times at home ({@home.settings.zone.replace("_", " ")})."
        </p>
      }
      children()
    </main>
  </div>
}

view NavLink(icon: Drawing, label: Str, is_current: Bool, ...a) {
  <a aria-current={if is_current { "page" }} ...>
    <Icon name={icon}/>{label}
  </a>
}

// An input and its label. If what's typed is refused, Stet puts the reason after the label, inside
// the div.
pub view Field(label: Str, ...input) {<div><label>{label} <input .../></label></div>}
