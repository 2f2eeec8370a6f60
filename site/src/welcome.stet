// What a visitor sees.
import ./layout { Brand }
import ./sign_in { SignInForm }

pub view Welcome() {
  <main class="welcome">
    <div class="stack">
      <Brand/>
      <p class="headline">"For work that bounces between people."</p>
      <p class="muted">
        "Every task has one holder. See what you hold, what you're waiting to get back, and where the days went."
      </p>
      <div class="picture" aria-hidden="true">
        <span class="color-2">"Draft"</span>
        <span class="color-1">"Answer"</span>
        <span class="color-1 over"></span>
        <span class="color-3">"Signature"</span>
        <span class="color-0">"Your move"</span>
      </div>
    </div>
    <SignInForm/>
  </main>
}
