// What a visitor sees in place of any screen.
import ./sign_in { SignInForm }

pub view Welcome() {
  <main class="welcome">
    <div class="front">
      <div>
        <h1>"Carried in the Same Words"</h1>
        <p>
          "A resolution reaches the annual meeting once enough branches have carried the very "
          "same wording. Sign in to record your branch's votes, and to see where every wording "
          "stands."
        </p>
        <p class="muted">"If you have no account, ask the general secretary for an invitation."</p>
      </div>
      <SignInForm/>
    </div>
    <Prairie/>
  </main>
}

// Three elevators and a train of hopper cars, behind a field.
view Prairie() {
  <svg viewBox="0 0 1200 220" preserveAspectRatio="xMinYMax slice" aria-hidden="true">
    <circle class="sun" cx="930" cy="160" r="56"/>
    <g class="skyline">
      <path d="M110 162V70l16-18V26l16-14 16 14v26l16 18v52l28 14v26z"/>
      <path d="M222 162V92l12-14V58l12-10 12 10v20l12 14v40l20 10v20z"/>
      <path d="M308 162v-50l9-10V88l9-8 9 8v14l9 10v50z"/>
      for car in 0..7 { <path d="M{380 + car * 52} 143h48v11l-7 8h-34l-7-8z"/> }
    </g>
    <rect class="crop" y="160" width="1200" height="60"/>
  </svg>
}
