// What a visitor sees, at whatever address they came to.
import icons { Icon }
import ./how_it_works { HowItWorks }
import ./sign_in { SignInForm }

pub view Welcome() {
  <main class="welcome">
    <div class="stack pitch">
      <div class="chairs">
        <Icon name={icons.armchair}/>
        <Icon name={icons.armchair}/>
        <Icon name={icons.armchair}/>
      </div>
      <h1>"Three Chairs"</h1>
      <p class="tagline">"A forum where the members take turns deciding what stays up."</p>
    </div>
    <div class="door"><SignInForm/></div>
    <HowItWorks/>
  </main>
}
