// What the screens share.
import avatar { Avatar }
import icons { Icon }
import router
import widgets/dialog
import widgets/toasts
import ../../src/account
import ./sign_in { SignInAgain }

// Goes around every screen.
pub view Layout(children: view()) {
  <title>"Two Parts, One Melody"</title>
  if Server.session_ended { <SignInAgain/> }

  // An invisible screen keeps its typing and its scroll position.
  <div class.signed-out={Server.session_ended}>children()</div>
  <dialog.ConfirmDialog/>
  <toasts.ToastList/>

  // The last title wins, and the screen's may be private.
  if Server.session_ended { <title>"Sign in again"</title> }
}

// Goes around the screens that need no account.
pub view Narrow(children: view()) in Layout { <main class="flow narrow">children()</main> }

// Goes around the screens that need an account.
pub view Shell(children: view()) in Layout {
  live name = await Server.account.my_name()
  live is_composer = await Server.account.is_composer()
  live section = router.segments().first() else ""

  // Partners see each other's strikes as they're written.
  task live { await Server.follow_changes() }

  <div class="shell">
    <header>
      <a class="brand" href="/"><Logo/>"Two Parts, One Melody"</a>
      if @is_composer {
        <nav>
          <a href="/" aria-current={if @section != "people" and @section != "account" { "page" }}>
            <Icon name={icons.music}/>
            "Exercises"
          </a>
          <a href="/people" aria-current={if @section == "people" { "page" }}>
            <Icon name={icons.users}/>
            "People"
          </a>
        </nav>
      }
      <div class="row end">
        <a class="account" href="/account" aria-label="Your account">
          <Avatar name={@name}/>
          <span class="wide-only">{@name}</span>
        </a>
        <button
          class="ghost icon"
          aria-label="Sign out"
          title="Sign out"
          on.click={Server.sign_out("/")}
        >
          <Icon name={icons.log_out}/>
        </button>
      </div>
    </header>
    children()
  </div>
}

// Two halves of one note.
view Logo() {
  <svg viewBox="0 0 24 24" aria-hidden="true">
    <path d="M11 1a10 10 0 0 0 0 20z" fill="var(--polos)"/>
    <path d="M13 3a10 10 0 0 1 0 20z" fill="var(--sangsih)"/>
  </svg>
}

// An input and its label. If what's typed is refused, Stet puts the reason after the label, inside
// the div.
pub view Field(label: Str, ...input) {<div><label>{label} <input .../></label></div>}

pub view BackLink(href: Href, label: Str) {
  <p><a class="back" href={href}><Icon name={icons.chevron_left}/>{label}</a></p>
}

// Takes the place of a screen that this person can't have.
pub view Refusal(message: Str) {
  <main class="flow narrow">
    <h1>{message}</h1>
    <a href="/">"Go to your exercises"</a>
  </main>
}
