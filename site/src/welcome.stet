// What a visitor sees in place of any screen that needs an account.
import router
import ../../share/braid { Braid, Crossing }
import ./how_to_play { HowToPlay }
import ./park { Park }
import ./sign_in { SignInForm }

const opening: List<Crossing> = [
  Crossing { gap: 1, way: :over },
  Crossing { gap: 3, way: :under },
  Crossing { gap: 2, way: :over },
  Crossing { gap: 2, way: :over },
]

pub view Welcome() {
  <main class="flow">
    <hgroup>
      <h1>"Six Tangled Leashes"</h1>
      <p>
        if router.segments().first() == "join" {
          "You've been invited on a walk. Sign in, or create an account, to join it."
        } else {
          "Six dogs, one walker, and friends who each have a secret plan for the leashes."
        }
      </p>
    </hgroup>
    <div class="board">
      <div class="board-top"><SignInForm/></div>
      <div class="board-park"><Park braid={Braid.after(opening)}/></div>
      <div class="board-rest"><HowToPlay/></div>
    </div>
  </main>
}
