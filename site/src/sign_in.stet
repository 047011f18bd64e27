// Signing in, which loads the page afresh at the same address.
import icons { Icon }
import ../../src/account
import ./layout { Field }
import ./visit

pub view Welcome() {
  task note_address { visit.note_sign_in() }

  <main class="welcome">
    <div class="stack">
      <p class="eyebrow"><Icon name={icons.clipboard_check}/>"Field Forms"</p>
      <h1>"Ask families only what you need, and only once they've said yes."</h1>
      <ul>
        <li><Icon name={icons.shield_check}/>"Every branch is checked for consent."</li>
        <li><Icon name={icons.timer}/>"Every team sees how long an interview could run."</li>
        <li><Icon name={icons.lock}/>"A released form never changes."</li>
      </ul>
    </div>
    <SignInForm/>
  </main>
}

view SignInForm() {
  <div class="card stack sign-in">
    <h2>"Welcome"</h2>
    <form on.submit={await Server.account.sign_in(form)}>
      <Field label="Email" name="email" type="email" required autocomplete="username"/>
      <Field
        label="Password"
        name="password"
        type="password"
        required
        autocomplete="current-password"
      />
      <button class="primary">"Sign in"</button>
      // This loads a new page, so that SignInAgain doesn't stay over it.
      <a href="/forgot-password" rel="external">"Forgot your password?"</a>
    </form>
    <p class="muted">"No account yet? Ask your coordinator to invite you."</p>
  </div>
}

// For a session that ends while a screen is open. The same member signs in with no reload.
pub view SignInAgain() {
  // Escape does nothing, since there's no screen to go back to.
  <dialog aria-label="Sign in again" class="sign-in-again" on.cancel={}>
    <SignInForm/>

    // This follows the form so that it doesn't get the focus, where a typed space would press it.
    <div class="row">
      <p>"Your session has ended."</p>
      <button class="end" on.click={Nav.reload()}>"Leave this screen"</button>
    </div>
  </dialog>
}
