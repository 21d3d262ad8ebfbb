// What a visitor sees, beside the form to sign in or join.
import icons { Icon }
import ./parts { Listing }
import ./sign_in { SignInForm }

const example: List<Text> = ["wake up", "while hungry:", "make toast", "eat it", "end while"]

pub view Welcome() {
  <main class="welcome">
    <div class="stack pitch">
      <p class="name"><Icon name={icons.puzzle}/>"Scrambled Program Practice"</p>
      <h1>"The lines are all here. Can you put them in order?"</h1>
      <p class="muted">
        "Learn how programs fit together, with nothing to type. Every order that works is accepted, and there's help if you get stuck."
      </p>
      <div class="example wide-only" aria-hidden="true"><Listing lines={example}/></div>
    </div>
    <SignInForm/>
  </main>
}
