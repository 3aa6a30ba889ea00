// What goes around the screens.
import avatar { Avatar }
import icons { Icon }
import router
import widgets/dialog
import widgets/toasts
import widgets/tooltips
import ../../src/account
import ./controls { IconButton }
import ./sign_in { SignInAgain }

// Goes around every screen.
pub view Layout(children: view()) {
  <title>"Puppet Repair Calls"</title>
  if Server.session_ended { <SignInAgain/> }

  // An invisible screen keeps its typing and its scroll position.
  <div class.signed-out={Server.session_ended}>children()</div>

  // The last title wins, and the screen's may be private.
  if Server.session_ended { <title>"Sign in again"</title> }
}

// Goes around the screens that a visitor can see.
pub view Foyer(children: view()) in Layout { <TitleCard>children()</TitleCard> }

pub view TitleCard(children: view()) {
  <main class="flow narrow foyer">
    <p class="wordmark"><Icon name={icons.drama}/>"Puppet Repair Calls"</p>
    children()
  </main>
}

// Goes around the crew's screens, and keeps them up to date with what the others do.
pub view Studio(children: view()) in Layout {
  live me = await Server.account.me()

  task live { await Server.follow_changes() }

  <div class="shell side">
    <header>
      <a class="brand" href="/"><Icon name={icons.drama}/>"Repair Calls"</a>
      <nav>
        <NavLink href="/" section=""><Icon name={icons.clapperboard}/>"Schedule"</NavLink>
        <NavLink href="/calls" section="calls"><Icon name={icons.wrench}/>"Repairs"</NavLink>
        <NavLink href="/visits" section="visits"><Icon name={icons.toolbox}/>"Visits"</NavLink>
        <NavLink href="/puppets" section="puppets">
          <Icon name={icons.person_standing}/>"Puppets"
        </NavLink>
        <NavLink href="/log" section="log"><Icon name={icons.film}/>"Shot log"</NavLink>
        if @me.may_invite {
          <NavLink href="/people" section="people"><Icon name={icons.users}/>"People"</NavLink>
        }
      </nav>
      <div class="row whoami">
        <Avatar name={@me.name}/>
        <a href="/account">{@me.name}<small>{@me.role.name}</small></a>
        <IconButton label="Sign out" icon={icons.log_out} on.click={Server.sign_out("/")}/>
      </div>
    </header>
    <main class="flow">children()</main>
  </div>
  <dialog.ConfirmDialog/>
  <toasts.ToastList/>
  <tooltips.Tooltips/>
}

view NavLink(section: Str, children: view(), ...a) {
  live is_current = (router.segments().first() else "") == section

  <a aria-current={if @is_current { "page" }} ...>
    children()
  </a>
}
