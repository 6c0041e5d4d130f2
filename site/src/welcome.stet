// What a visitor sees: the idea in a line, beside the form to sign in.
import icons { Icon }
import ./sign_in { SignInForm }

pub view Welcome() {
  <main class="welcome">
    <div class="pitch dark">
      <Icon name={icons.ship}/>
      <p class="name">"Did You Mean Boxes"</p>
      <p>
        "Order from the ship's store in pieces, boxes or cartons. If an amount isn't like what your department usually takes, you'll hear about it before it's picked."
      </p>
    </div>
    <div class="entrance"><SignInForm/></div>
  </main>
}
