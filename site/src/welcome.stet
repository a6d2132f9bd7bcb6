// What a visitor sees, at any address that needs an account.
import router
import ./how_to_play { Rules }
import ./scenery { Sky }
import ./sign_in { SignInForm }
import ./tardigrade { Tardigrade }

pub view Welcome() {
  <main class="welcome">
    <div class="picture">
      <Sky weather={:wet}>
        <h1>"Wake Me When It Rains"</h1>
        <p>"Race your friends through the moss, by sleeping at just the right time."</p>
      </Sky>
      <div class="meadow">
        <Tardigrade seat={1} pose={:curled}/>
        <Tardigrade seat={2}/>
        <Tardigrade seat={3} pose={:curled}/>
        <Tardigrade seat={0}/>
      </div>
    </div>
    <div class="stack">
      if router.segments().first() == "races" {
        <p class="alert primary">
          "Sign in or create an account, and you'll go straight to this race."
        </p>
      }
      <SignInForm/>
    </div>
    <div class="how"><Rules/></div>
  </main>
}
