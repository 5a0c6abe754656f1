// What the screens share, whether or not someone is signed in.
import icons { Icon }
import widgets/dialog
import widgets/toasts
import ./sign_in { SignInAgain }

// Goes around every screen.
pub view Layout(children: view()) {
  <title>"Sayso"</title>
  if Server.session_ended { <SignInAgain/> }

  // An invisible screen keeps its typing and its scroll position.
  <div class.signed-out={Server.session_ended}>children()</div>
  <dialog.ConfirmDialog/>
  <toasts.ToastList/>

  // The last title wins, and the screen's may be private.
  if Server.session_ended { <title>"Sign in again"</title> }
}

// Goes around the screens that need no account.
pub view Doorway(children: view()) in Layout { <Welcome>children()</Welcome> }

// Says what the app is, beside a form for getting in.
pub view Welcome(children: view()) {
  <main class="welcome">
    <section>
      <p class="brand"><Icon name={icons.signpost}/>"Sayso"</p>
      <p class="welcome-pitch">"Every hill and hamlet, said the way its people say it."</p>
      <p>
        "From the roadside to the recording booth, so that a name sounds the same all through the book."
      </p>
    </section>
    <section class="stack">children()</section>
  </main>
}

// An input and its label. If what's typed is refused, Stet puts the reason after the label, inside
// the div.
pub view Field(label: Str, ...input) {<div><label>{label} <input .../></label></div>}
