// What the screens share.
import avatar { Avatar }
import drafts
import icons { Icon }
import router
import widgets/dialog
import widgets/toasts
import ../../src/account
import ./sign_in { SignInAgain }
import ./sign_out { sign_out }

// Goes around every screen, including the sign-in form.
pub view Layout(children: view()) {
  <title>"Appeal Point by Point"</title>
  if Server.session_ended { <SignInAgain/> }

  // An invisible screen keeps its typing and its scroll position.
  <div class.signed-out={Server.session_ended}>children()</div>
  <dialog.ConfirmDialog/>
  <toasts.ToastList/>

  // The last title wins, and the screen's may be private.
  if Server.session_ended { <title>"Sign in again"</title> }
}

// Goes around the screens that don't need an account.
pub view VisitorLayout(children: view()) in Layout {
  <main class="flow narrow">children()</main>
}

// Goes around the screens that do.
pub view Shell(children: view()) in Layout {
  live me = await Server.account.me()

  task live { await Server.follow_changes() }

  <div class="shell">
    <header>
      <a class="brand" href="/"><Icon name={icons.scale}/>"Point by Point"</a>
      <nav>
        <a href="/" aria-current={current_if("")}><Icon name={icons.house}/>"Home"</a>
        if @me.role != :member {
          <a href="/desk" aria-current={current_if("desk")}><Icon name={icons.inbox}/>"Desk"</a>
        }
        if @me.role is :admin {
          <a href="/people" aria-current={current_if("people")}>
            <Icon name={icons.users}/>"People"
          </a>
        }
      </nav>
      <div class="row">
        <a class="person" href="/account" aria-label="Your account">
          <Avatar name={@me.name}/>
          <span class="wide-only">{@me.name}</span>
        </a>
        <button class="ghost small" on.click={sign_out()}>"Sign out"</button>
      </div>
    </header>
    <main class="flow">
      children()
      <drafts.UnsavedDrafts/>
    </main>
  </div>
}

fn current_if(segment: Str) -> Literal? {
  if (router.segments().first() else "") == segment { "page" } else { none }
}

// An input and its label. If what's typed is refused, Stet puts the reason after the label, inside
// the div.
pub view Field(label: Str, ...input) {<div><label>{label} <input .../></label></div>}

pub view LongField(label: Str, ...textarea) {
  <div><label>{label} <textarea ...></textarea></label></div>
}

pub view RadioCard(title: Str, hint: Str, ...input) {
  <label class="radio-card">
    <input type="radio" required .../>
    <span><strong>{title}</strong><small>{hint}</small></span>
  </label>
}

// One part of the column beside a complaint.
pub view Panel(title: Str, children: view(), ...div) {
  <div class="panel" ...><h2 class="eyebrow">{title}</h2>children()</div>
}
