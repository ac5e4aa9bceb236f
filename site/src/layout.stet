// What the screens share.
import avatar { Avatar }
import icons { Icon }
import router
import widgets/dialog
import widgets/menus
import widgets/toasts
import widgets/tooltips
import ../../src/account { Profile }
import ./sign_in { SignInAgain }

// Goes around every screen, including those for visitors.
pub view Layout(children: view()) {
  <title>"Warranty Time Remaining"</title>
  if Server.session_ended { <SignInAgain/> }

  // An invisible screen keeps its typing and its scroll position.
  <div class.signed-out={Server.session_ended}>children()</div>

  // The last title wins, and the screen's may be private.
  if Server.session_ended { <title>"Sign in again"</title> }
}

// Goes around the screens that need an account.
pub view Shell(children: view()) in Layout {
  live me = await Server.account.profile()

  task live { await Server.follow_changes() }

  <div class="shell">
    <header>
      <a class="brand" href="/"><Icon name={icons.shield_check}/>"Warranty Time"</a>
      <nav>
        if @me.role is not :waiting {
          <a href="/" aria-current={if current_section() == "machines" { "page" }}>
            <Icon name={icons.washing_machine}/>"Machines"
          </a>
          <SectionLink section="faults"><Icon name={icons.flag}/>"Faults"</SectionLink>
          <SectionLink section="workshop"><Icon name={icons.wrench}/>"Workshop"</SectionLink>
          <a
            href={if @me.dealership_id is some(id) { "/statements/{id}" } else { "/statements" }}
            aria-current={if current_section() == "statements" { "page" }}
          >
            <Icon name={icons.receipt_text}/>"Statements"
          </a>
        }
        if @me.role is :admin {
          <SectionLink section="people"><Icon name={icons.users}/>"People"</SectionLink>
          <SectionLink section="dealerships"><Icon name={icons.store}/>"Dealerships"</SectionLink>
        }
      </nav>
      <div class="row"><AccountMenu me={@me}/></div>
    </header>
    children()
  </div>
  <dialog.ConfirmDialog/>
  <toasts.ToastList/>
  <tooltips.Tooltips/>
}

// Goes around the forms that a visitor uses to get in.
pub view Doorway(children: view()) in Layout {
  <main class="flow doorway">
    <Masthead/>
    children()
  </main>
}

pub view Masthead() {
  <div class="masthead">
    <Icon name={icons.shield_check}/>
    <strong>"Warranty Time Remaining"</strong>
    <p class="muted">"Is it still covered, once its days in the workshop are added back?"</p>
  </div>
}

fn current_section() -> Text { router.segments().first() else "machines" }

view SectionLink(section: Str, children: view()) {
  <a href="/{section}" aria-current={if current_section() == section { "page" }}>
    children()
  </a>
}

view AccountMenu(me: Profile) {
  <menus.Menu class="ghost account-button" aria-label="Account menu">
    view label() {
      <Avatar name={me.name}/>
      <span class="wide-only">{me.name} <small>{me.dealership else me.role.label}</small></span>
    }
    <menus.MenuLink href="/account">"Your account"</menus.MenuLink>
    <menus.MenuItem on.click={Server.sign_out("/")}>"Sign out"</menus.MenuItem>
  </menus.Menu>
}

pub view PrintButton() {
  <button class="ghost wide-only" on.click={Window.print()}>
    <Icon name={icons.printer}/>"Print"
  </button>
}
