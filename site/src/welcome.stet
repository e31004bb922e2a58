// What a visitor sees in place of any screen.
import ./parts { Pot }
import ./sign_in { SignInForm }

pub view Welcome() {
  <main class="welcome">
    <div class="stack">
      <div class="still-life">
        <Pot shape={:deep_bowl} glaze={:celadon}/>
        <Pot shape={:plate} glaze={:oat}/>
        <Pot shape={:cup} glaze={:tenmoku}/>
        <Pot shape={:bowl} glaze={:cobalt}/>
        <Pot shape={:stand} glaze={:rust}/>
      </div>
      <h1>"Enough Bowls for Service"</h1>
      <p class="lead">
        "The chef, the dining room manager and the ceramicist plan one tasting menu, and see how many of each handmade piece its busiest minute will need."
      </p>
      <a href="/example">"See an example evening"</a>
    </div>
    <div class="stack">
      <SignInForm/>
      <p class="muted sign-in">"No account? Ask your restaurant's admin to invite you."</p>
    </div>
  </main>
}
