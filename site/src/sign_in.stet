// Signing in, which loads the page afresh at the same address.
import ../../src/account
import ./layout { Field }
import ../../src/household

pub view Welcome() {
  live is_empty = Server.household.is_empty()

  <main class="welcome">
    <div class="stack">
      <img src="/sofa.svg" alt="Two people carrying a sofa" width="360" height="180"/>
      <h1>"Jobs for Several Hands"</h1>
      <p class="muted">
        "List the jobs that nobody can do alone, and say when you're free. We'll find the next time that enough of the right people are."
      </p>
    </div>
    <div class="stack">
      <SignInForm/>
      if @is_empty is some(true) {
        <p class="alert warning sign-in">
          "Nobody lives here yet. To add the organizer, start the server with the settings ADMIN_EMAIL and ADMIN_PASSWORD."
        </p>
      }
    </div>
  </main>
}

view SignInForm() {
  <form class="card sign-in" on.submit={await Server.account.sign_in(form)}>
    <h2>"Welcome home"</h2>
    <Field label="Email" name="email" type="email" required autocomplete="username"/>
    <Field
      label="Password"
      name="password"
      type="password"
      required
      autocomplete="current-password"
    />
    <button class="primary">"Sign in"</button>
    // This loads a new page, so that SignInAgain doesn't stay over it.
    <a href="/forgot-password" rel="external">"Forgot your password?"</a>
    <small>"New here? Ask your household's organizer to invite you."</small>
  </form>
}

// For a session that ends while a screen is open. The same member signs in with no reload.
pub view SignInAgain() {
  // Escape does nothing, since there's no screen to go back to.
  <dialog aria-label="Sign in again" class="sign-in-again" on.cancel={}>
    <SignInForm/>

    // This follows the form so that it doesn't get the focus, where a typed space would press it.
    <div class="row">
      <p>"Your session has ended."</p>
      <button class="end" on.click={Nav.reload()}>"Continue as a visitor"</button>
    </div>
  </dialog>
}
