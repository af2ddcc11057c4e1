// What the screens share.
import avatar { Avatar }
import drafts
import icons { Icon }
import router
import widgets/dialog
import widgets/toasts
import ../../src/account
import ./sign_in { SignInAgain }

// Goes around every screen.
pub view Layout(children: view()) {
  <title>"Carried in the Same Words"</title>
  if Server.session_ended { <SignInAgain/> }

  // An invisible screen keeps its typing and its scroll position.
  <div class.signed-out={Server.session_ended}>children()</div>

  // The last title wins, and the screen's may be private.
  if Server.session_ended { <title>"Sign in again"</title> }
}

// Goes around the screens that need no account.
pub view VisitorLayout(children: view()) in Layout { <main class="flow narrow">children()</main> }

// Goes around a member's screens, and keeps them up to date with what the branches record.
pub view Shell(children: view()) in Layout {
  live me = await Server.account.me()

  task live { await Server.follow_changes() }

  <div class="shell">
    <header>
      <a class="brand" href="/"><Icon name={icons.wheat}/>"Same Words"</a>
      <nav>
        <a href="/" aria-current={if is_in(["", "resolutions", "propose"]) { "page" }}>
          <Icon name={icons.scroll_text}/>"Resolutions"
        </a>
        <a href="/agenda" aria-current={if is_in(["agenda"]) { "page" }}>
          <Icon name={icons.gavel}/>"Agenda"
        </a>
        <a href="/branches" aria-current={if is_in(["branches"]) { "page" }}>
          <Icon name={icons.warehouse}/>"Branches"
        </a>
        <a href="/meetings" aria-current={if is_in(["meetings"]) { "page" }}>
          <Icon name={icons.calendar}/>"Meetings"
        </a>
        if @me.is_general_secretary {
          <a href="/people" aria-current={if is_in(["people"]) { "page" }}>
            <Icon name={icons.users}/>"People"
          </a>
        }
      </nav>
      <div class="row">
        <a class="me" href="/account" aria-label="Your account">
          <Avatar name={@me.name}/>
          <span class="who">{@me.name}<small>{@me.position}</small></span>
        </a>
        <button class="ghost small" on.click={Server.sign_out("/")}>"Sign out"</button>
      </div>
    </header>
    <main class="flow">children() <div class="formless-drafts"><drafts.UnsavedDrafts/></div></main>
  </div>
  <dialog.ConfirmDialog/>
  <toasts.ToastList/>
}

// Whether the address begins with one of these segments. The first screen's is "".
fn is_in(sections: [Str]) -> Bool { sections.has(router.segments().first() else "") }

// An input and its label. If what's typed is refused, Stet puts the reason after the label, inside
// the div.
pub view Field(label: Str, hint: Str = "", ...input) {
  <div>
    <label>
      {label}
      <input .../>
    </label>
    if not hint.is_empty() { <small class="hint">{hint}</small> }
  </div>
}
