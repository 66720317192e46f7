// What a visitor sees: how a film swap works, and a way in.
import ./layout { Brand }
import ./sign_in { SignInForm }

pub view Welcome() {
  <main class="flow welcome">
    <Brand/>
    <div class="hero">
      <div class="stack">
        <h1>"Shoot a roll with someone you've never met."</h1>
        <p class="lead">
          "You expose it once, and they expose it again. Neither of you knows what the other saw until we develop it."
        </p>
        <div
          class="film samples"
          role="img"
          aria-label="Mountains and a moon, exposed on one frame"
        >
          <svg viewBox="0 0 150 100"><Mountains/></svg>
          <svg viewBox="0 0 150 100"><MoonOverWater/></svg>
          <svg viewBox="0 0 150 100"><Mountains/><MoonOverWater/></svg>
        </div>
      </div>
      <SignInForm/>
    </div>
    <ol class="steps">
      <li class="first">
        <h2>"Get paired"</h2>
        <p>
          "List your cameras and choose a turn. We find a stranger whose camera takes the same film."
        </p>
      </li>
      <li class="second">
        <h2>"Shoot and post"</h2>
        <p>
          "One of you shoots the roll and mails it on. You each keep secret notes, frame by frame."
        </p>
      </li>
      <li>
        <h2>"See what you made"</h2>
        <p>"We develop the roll, and your notes open side by side."</p>
      </li>
    </ol>
  </main>
}

view Mountains() {
  <g class="exposure" fill="#f59e2b">
    <path d="M0 70 28 38 44 54 76 16 108 56 124 42 150 68V100H0Z" opacity="0.5"/>
    <path d="M0 84 22 66 52 82 92 52 122 78 150 72V100H0Z" opacity="0.6"/>
  </g>
}

view MoonOverWater() {
  <g class="exposure" fill="#2bb8c9" opacity="0.85">
    <circle cx="88" cy="40" r="26"/>
    <path d="M62 73h52v3H62ZM70 80h38v3H70ZM77 87h22v2H77ZM83 93h11v2H83Z"/>
    <circle cx="22" cy="18" r="1.2"/>
    <circle cx="42" cy="29" r="0.9"/>
    <circle cx="132" cy="15" r="1.2"/>
  </g>
}
