// What a visitor sees in place of any screen that needs an account.
import ./rules_sheet { RulesButton, Steps }
import ./sign_in { SignInForm }

pub view Welcome() {
  <main class="welcome">
    <hgroup>
      <h1>"Will It Turn " <em>"Blue"</em></h1>
      <p>"A trading game for two to six friends, about mushrooms that keep you waiting."</p>
    </hgroup>
    <div class="entrance"><SignInForm/></div>
    <div class="stack"><Steps/><RulesButton/></div>
  </main>
}
