// What goes around the screens.
import avatar { Avatar }
import icons { Icon }
import router
import widgets/dialog
import widgets/toasts
import ../../src/account
import ./sign_in { SignInAgain }

// Goes around every screen.
view Frame(children: view()) {
  <title>"What the Tower Can See"</title>
  if Server.session_ended { <SignInAgain/> }

  // An invisible screen keeps its typing and its scroll position.
  <div class.signed-out={Server.session_ended}>children()</div>

  // The last title wins, and the screen's may be private.
  if Server.session_ended { <title>"Sign in again"</title> }
}

// Goes around the screens that a visitor can reach.
pub view Entrance(children: view()) in Frame {
  <main class="flow narrow">children()</main>
}

// Goes around the screens that need an account.
pub view Shell(children: view()) in Frame {
  live me = await Server.account.me()

  task live { await Server.follow_changes() }

  <div class="shell">
    <header>
      <a class="brand" href="/" aria-label="What the Tower Can See">
        <Icon name={icons.tower_control}/><span>"What the Tower Can See"</span>
      </a>
      <nav>
        <NavLink href="/"><Icon name={icons.grid_3x3}/>"Coverage"</NavLink>
        <NavLink href="/report"><Icon name={icons.binoculars}/>"Try a desk"</NavLink>
        <NavLink href="/night"><Icon name={icons.moon}/>"Quiet night"</NavLink>
        <NavLink href="/revisions"><Icon name={icons.history}/>"Revisions"</NavLink>
        if @me.is_lead {
          <NavLink href="/draft"><Icon name={icons.pencil_ruler}/>"Draft"</NavLink>
          <NavLink href="/people"><Icon name={icons.users}/>"People"</NavLink>
        }
      </nav>
      <div class="row">
        <a class="account-link" href="/account" aria-label="Your account">
          <Avatar name={@me.name}/>
        </a>
        <button class="ghost small" on.click={Server.sign_out("/")}>"Sign out"</button>
      </div>
    </header>
    <main class="flow">children()</main>
  </div>
  <dialog.ConfirmDialog/>
  <toasts.ToastList/>
}

// A link stands for each screen whose path has the same first part as its own.
view NavLink(href: Href, children: view()) {
  live section = router.segments().first() else ""

  <a href={href} aria-current={if "{href}" == "/{@section}" { "page" }}>
    children()
  </a>
}

// An input and its label. If what's typed is refused, Stet puts the reason after the label, inside
// the div.
pub view Field(label: Str, ...input) {<div><label>{label} <input .../></label></div>}
