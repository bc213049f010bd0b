// What a visitor sees, whichever address they came to.
import ./dinosaur { Dinosaur }
import ./how_to_play { HowToPlay }
import ./sign_in { SignInForm }

pub view Welcome() {
  <main class="flow">
    <div class="hero">
      <div class="pitch">
        <div class="herd">
          for color in 0..3 { <Dinosaur color={color}/> }
        </div>
        <h1>"Three Claws Full"</h1>
        <p>
          "A word game for one to four hungry dinosaurs. Strip letters from three branches at once, and whatever you can't spell with stays in your stomach."
        </p>
      </div>
      <SignInForm/>
    </div>
    <HowToPlay/>
  </main>
}
