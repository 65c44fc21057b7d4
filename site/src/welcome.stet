// What a visitor sees: the idea of the game, and the form to sign in.
import icons { Icon }
import ./sign_in { SignInForm }
import ./verdicts { PointsGuide }

pub view Welcome() {
  <main class="welcome">
    <div class="stack">
      <p class="name"><Icon name={icons.target}/>"Sweet Spot"</p>
      <p class="pitch">"The quiz that your class writes."</p>
      <ol>
        <li><strong>"Write "</strong>"questions for your classmates."</li>
        <li><strong>"Answer "</strong>"the ones that they wrote."</li>
        <li><strong>"Score "</strong>"the most when yours are neither obvious nor impossible."</li>
      </ol>
      <PointsGuide/>
    </div>
    <SignInForm/>
  </main>
}
