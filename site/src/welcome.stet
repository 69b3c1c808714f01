// What a visitor sees in place of a screen that needs an account.
import icons { Icon }
import ./sign_in { SignInForm }

pub view Welcome() {
  <div class="welcome">
    <div class="stack">
      <h1>"Your data, one purpose at a time"</h1>
      <ul>
        <li>
          <Icon name={icons.list_checks}/>
          "Agree to each use of your data by itself, and withdraw whenever you like."
        </li>
        <li>
          <Icon name={icons.receipt_text}/>
          "Get a numbered receipt for every answer, with the exact words that you saw."
        </li>
        <li>
          <Icon name={icons.shield_check}/>
          "When the notice changes, answer only what's new or asks for more."
        </li>
      </ul>
      <a href="/notice">"Read the privacy notice first"</a>
    </div>
    <SignInForm/>
  </div>
}
