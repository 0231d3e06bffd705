// What a visitor sees at any address: what this is for, and the way in.
import icons { Icon }
import ./layout { app_name }
import ./reading_views { PairGrid }
import ./sign_in { SignInForm }

pub view Welcome() {
  <main class="welcome">
    <div class="stack pitch">
      <p class="name"><Icon name={icons.puzzle}/>{app_name}</p>
      <h1>"Which of your tools would you really miss?"</h1>
      <p class="lede">
        "Say how you'd feel with each feature, and then without it. The pair tells the platform team a necessity from a pleasant extra."
      </p>
    </div>
    <div class="door"><SignInForm/></div>
    <div class="pairs"><PairGrid/></div>
  </main>
}
