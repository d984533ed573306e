// What a visitor sees.
import ./crops { CropMark }
import ./sign_in { SignInForm }

pub view Welcome() {
  <div class="welcome">
    <div class="stack">
      <div class="row" aria-hidden="true">
        for crop in ["Bean", "Tomato", "Lettuce", "Corn", "Sunflower"] { <CropMark crop={crop}/> }
      </div>
      <h1>"Seed Pool"</h1>
      <p class="lead">"Many gardens, one jar, and every parent plant counts about the same."</p>
      <ol>
        <li>"Say how many seeds you saved, and from how many plants."</li>
        <li>"The librarian blends everyone's returns into the next batch."</li>
        <li>"Hand over your share, and keep the rest."</li>
      </ol>
    </div>
    <SignInForm/>
  </div>
}
