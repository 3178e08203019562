// What a visitor sees, at whichever address they came to.
import router
import ../../share/job_list { Area }
import ./farmhouse { Farmhouse }
import ./sign_in { SignInForm }

pub view Welcome() {
  <main class="welcome">
    <div class="pitch">
      <Farmhouse colored={Area.all} aria-label="A farmhouse, cut open to show its rooms"/>
      <h1>"Roof or kitchen first?"</h1>
      <p class="muted">
        "Your builder lists the jobs, and each of you chooses between pairs of them. Your answers make one plan that the family can afford."
      </p>
    </div>
    <div class="stack sign-in">
      if router.segments().first() == "join" {
        <p class="prompt">
          "You've been invited to a house. Sign in, or create an account, to see it."
        </p>
      }
      <SignInForm/>
    </div>
  </main>
}
