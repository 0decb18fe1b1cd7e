// What the screens share.
import avatar { Avatar }
import drafts
import icons { Icon }
import router
import widgets/dialog
import widgets/menus
import widgets/toasts
import ../../src/account { Me }
import ./sign_in { SignInAgain, SignInButton }

// Goes around every screen, including the error page, and so can't await a query.
pub view Frame(children: view()) {
  <title>"Keyboard Interest Check"</title>
  if Server.session_ended { <SignInAgain/> }

  // An invisible screen keeps its typing and its scroll position.
  <div class.signed-out={Server.session_ended}>children()</div>
  <dialog.ConfirmDialog/>
  <toasts.ToastList/>

  // The last title wins, and the screen's may be private.
  if Server.session_ended { <title>"Sign in again"</title> }
}

pub view Layout(children: view()) in Frame {
  live me = await Server.account.me()

  // This brings in the results as soon as an interest check closes.
  task live { await Server.follow_changes() }

  <div class="shell">
    <header>
      <Brand/>
      <nav>
        <a href="/" aria-current={if is_in_section("") { "page" }}>
          <Icon name={icons.layout_grid}/>"Browse"
        </a>
        <a href="/answers" aria-current={if is_in_section("answers") { "page" }}>
          <Icon name={icons.list_checks}/>"My answers"
        </a>
        <a href="/designs" aria-current={if is_in_section("designs") { "page" }}>
          <Icon name={icons.keyboard}/>"My designs"
        </a>
      </nav>
      <div class="row">
        if @me is some(me) {
          <AccountMenu me={me}/>
        } else {
          <SignInButton>"Sign in or join"</SignInButton>
        }
      </div>
    </header>
    <main class="flow">
      children()
      <drafts.UnsavedDrafts/>
    </main>
  </div>
}

fn is_in_section(name: Str) -> Bool { (router.segments().first() else "") == name }

view Brand() {
  <a class="brand" href="/"><span class="keycap" aria-hidden="true">"IC"</span>"Interest Check"</a>
}

view AccountMenu(me: Me) {
  <menus.Menu aria-label="Account menu" class="ghost">
    view label() {
      <Avatar name={me.name}/>
      <span class="wide-only">{me.name}</span>
    }
    <menus.MenuLink href="/account">"Your account"</menus.MenuLink>
    if me.is_staff {
      <menus.MenuLink href="/people">"People"</menus.MenuLink>
      <menus.MenuLink href="/hidden">"Hidden interest checks"</menus.MenuLink>
    }
    <menus.MenuItem on.click={Server.sign_out("/")}>"Sign out"</menus.MenuItem>
  </menus.Menu>
}

// An input and its label. If what's typed is refused, Stet puts the reason after the label, inside
// the div.
pub view Field(label: Str, ...input) {<div><label>{label} <input .../></label></div>}
