// What a visitor sees: what the app is for, and a way in.
import icons { Icon }
import ./sign_in { SignInForm }

pub view Welcome() {
  <main class="welcome">
    <div class="stack">
      <Icon name={icons.moon_star}/>
      <h1>"Has it happened again?"</h1>
      <p>
        "A rare glitch can stay quiet for weeks without being fixed. We wait until the quiet means something."
      </p>
      <ol>
        <li><strong>"Tell us how often it strikes."</strong>" Say, 4 times in 200 hours."</li>
        <li><strong>"An engineer announces a fix."</strong>" Keep using your laptop as usual."</li>
        <li><strong>"Answer again."</strong>" 150 quiet hours would have held 3 failures."</li>
      </ol>
    </div>
    <SignInForm/>
  </main>
}
