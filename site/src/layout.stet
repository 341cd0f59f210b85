// What the screens share.
import avatar { Avatar }
import icons { Icon }
import ../../src/account
import ./sign_in { SignInAgain }

// Goes around every screen.
pub view Layout(children: view()) {
  <title>"Every Vote a Chance"</title>
  if Server.session_ended { <SignInAgain/> }

  // An invisible screen keeps its typing and its scroll position.
  <div class.signed-out={Server.session_ended}>children()</div>

  // The last title wins, and the screen's may be private.
  if Server.session_ended { <title>"Sign in again"</title> }
}

// Goes around the screens that need no account.
pub view PlainLayout(children: view()) in Layout { <main class="flow narrow">children()</main> }

// Goes around the screens that need an account, and aren't about one group.
pub view AccountLayout(children: view()) in Layout {
  live name = await Server.account.my_name()

  task live { await Server.follow_changes() }

  <div class="shell">
    <header>
      <a class="brand" href="/"><Logo/>"Every Vote a Chance"</a>
      <AccountButtons name={@name}/>
    </header>
    <main class="flow narrow">children()</main>
  </div>
}

pub view Logo() { <img src="/hat.svg" alt="" width="30" height="30"/> }

pub view AccountButtons(name: Str) {
  <div class="row end account-buttons">
    <a href="/account" aria-label="Your account" title="Your account"><Avatar name={name}/></a>
    <button class="ghost small" aria-label="Sign out" on.click={Server.sign_out("/")}>
      <Icon name={icons.log_out}/>
      <span class="wide-only">"Sign out"</span>
    </button>
  </div>
}

// An input and its label. If what's typed is refused, Stet puts the reason after the label, inside
// the div.
pub view Field(label: Str, ...input) {<div><label>{label} <input .../></label></div>}
