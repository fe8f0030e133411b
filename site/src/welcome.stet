// What a visitor sees: what the app is for, beside the form to sign in.
import icons { Icon }
import ./sign_in { SignInForm }

pub view Welcome() {
  <main class="welcome">
    <div class="pitch dark">
      <Icon name={icons.satellite}/>
      <h1>"Ruling Out the Causes"</h1>
      <p>
        "When the probe misbehaves, draw every explanation, weigh the evidence, and see which ones survive."
      </p>
      <Sketch/>
    </div>
    <div class="entry"><SignInForm/></div>
  </main>
}

// A small tree, in which one cause has been ruled out and has taken an explanation with it.
view Sketch() {
  <svg class="sketch" viewBox="0 0 420 170" aria-hidden="true">
    <path
      class="live"
      d="M 24 85 C 100 85 90 40 170 40 C 240 40 240 16 300 16 M 170 40 C 240 40 240 62 300 62"
    />
    <path
      class="fallen"
      d="M 24 85 C 100 85 90 130 170 130 C 240 130 240 108 300 108 M 170 130 C 240 130 240 154 300 154"
    />
    for (x, y) in [(24, 85), (170, 40), (300, 16), (300, 62)] key (x, y) {
      <circle class="live" cx={x} cy={y} r="8"/>
    }
    for (x, y) in [(170, 130), (300, 108), (300, 154)] key (x, y) {
      <circle class="fallen" cx={x} cy={y} r="8"/>
    }
    <text class="live" x="316" y="20">"Open"</text>
    <text class="live" x="316" y="66">"Open"</text>
    <text x="316" y="112">"Ruled out"</text>
    <text x="316" y="158">"No longer matters"</text>
  </svg>
}
