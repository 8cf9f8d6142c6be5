// What a visitor sees: what the app is for, and the form to sign in or join.
import ./sign_in { SignInForm }

pub view Welcome() {
  <main class="welcome">
    <div class="pitch">
      <Clothesline/>
      <h1>"Hand-Me-Down Partners"</h1>
      <p class="lead">
        "Find a family whose child is about a size ahead of yours, so that outgrown clothes arrive in the right season."
      </p>
    </div>
    <div class="door"><SignInForm/></div>
    <ol class="how">
      <li>
        <strong>"List the next few sizes"</strong>
        "Say what each child wears now, and when you expect them to move up."
      </li>
      <li>
        <strong>"Ask a match to be partners"</strong>
        "We find older children to get clothes from, and younger ones to pass yours on to."
      </li>
      <li>
        <strong>"Pass the bundles on"</strong>
        "Promise each outgrown size to one family, and tick it off when it's handed over."
      </li>
    </ol>
  </main>
}

// Four shirts, each a size up from the last, in the colors of the seasons.
view Clothesline() {
  <svg class="clothesline" viewBox="0 0 520 170" aria-hidden="true">
    <path class="line" d="M0 12 Q260 56 520 12"/>
    <g class="spring" transform="translate(56 20) rotate(6) scale(0.8)"><Shirt/></g>
    <g class="summer" transform="translate(160 30) rotate(3)"><Shirt/></g>
    <g class="autumn" transform="translate(285 33) rotate(-1) scale(1.2)"><Shirt/></g>
    <g class="winter" transform="translate(432 24) rotate(-6) scale(1.45)"><Shirt/></g>
  </svg>
}

view Shirt() {
  <path
    class="shirt"
    d="M-13 0 Q0 14 13 0 L28 1 L47 24 L35 35 L27 27 L27 78 L-27 78 L-27 27 L-35 35 L-47 24 L-28 1 Z"
  />
  <path class="stripes" d="M-27 42 H27 M-27 53 H27 M-27 64 H27"/>
  <path class="pegs" d="M-22 -6 V7 M22 -6 V7"/>
}
