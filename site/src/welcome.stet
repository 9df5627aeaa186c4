// What a visitor sees in place of any screen that needs an account.
import icons { Icon }
import ./sign_in { SignInForm }

pub view Welcome() {
  <main class="welcome">
    <section class="pitch">
      <p class="name"><Icon name={icons.mountain}/>"Quarry Clock"</p>
      <h1>"The season's stone, sold round by round."</h1>
      <p>
        "Say how many tons you'd take at each price. As your rivals drop back you secure tons, and they stay yours at that price."
      </p>
      <svg viewBox="0 0 600 200" preserveAspectRatio="none" aria-hidden="true">
        <path d="M0 200V130H110L125 100H250L265 68H390L405 34H520L535 0H600V200Z"/>
        <path d="M0 200V165H190L205 135H330L345 103H470L485 70H600V200Z"/>
        <path d="M270 200L285 170H410L425 138H550L565 106H600V200Z"/>
      </svg>
    </section>
    <SignInForm/>
  </main>
}
