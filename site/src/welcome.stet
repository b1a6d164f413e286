// What a visitor sees: how the procedure works, and the way in.
import icons { Icon }
import ./sign_in { SignInForm }

pub view Welcome() {
  <main class="welcome">
    <div class="stack">
      <p class="eyebrow"><Icon name={icons.scale}/>"The complaints desk"</p>
      <h1>"Appeal Point by Point"</h1>
      <p class="lead">
        "Keep what's settled. Take only what's still in dispute to someone who hasn't ruled on it before."
      </p>
      <HowItWorks/>
    </div>
    <SignInForm/>
  </main>
}

pub view HowItWorks() {
  <ol class="steps">
    <Step number={1} title="Set out your points">
      "Say what went wrong, and what would put it right. Nobody you name can open your complaint."
    </Step>
    <Step number={2} title="Get a finding on each">
      "A handler upholds or rejects every point, and tells you why."
    </Step>
    <Step number={3} title="Accept some, appeal others">
      "What you accept is settled. What you appeal goes to someone new, up to a third and final stage."
    </Step>
  </ol>
}

view Step(number: Int, title: Str, children: view()) {
  <li>
    <span class="numeral" aria-hidden="true">"{number}"</span>
    <div><strong>{title}</strong><p class="muted">children()</p></div>
  </li>
}
