// What a visitor sees before they sign in.
import router
import ../../src/board { Plot }
import ./how_to_play { HowToPlay }
import ./layout { Brand }
import ./season/scene { Scene, bare_plot }
import ./sign_in { SignInForm }

// The picture is of a season that has just ended.
const rainfall: List<Int> = [2, 5, 1, 6]

const plots: List<Plot> = [
  Plot { ..bare_plot(0), stilts: 16, rooms: 5 },
  Plot { ..bare_plot(1), stilts: 20, rooms: 3 },
  Plot { ..bare_plot(2), stilts: 12, rooms: 7 },
  Plot { ..bare_plot(3), stilts: 18, rooms: 4 },
]

pub view Welcome() {
  <div class="shell">
    <header><Brand/></header>
    <main class="flow">
      <div class="welcome">
        <Poster/>
        <div class="stack">
          if router.segments().first() == "join" {
            <p class="alert primary">
              "You've been invited to a village. Sign in or create an account to move in."
            </p>
          }
          <SignInForm/>
        </div>
      </div>
      <HowToPlay class="card"/>
    </main>
  </div>
}

view Poster() {
  <div class="stack">
    <hgroup>
      <h1>"Everyone knows part of the flood"</h1>
      <p>"A game of stilts and bluffing, for two to six neighbors."</p>
    </hgroup>
    <div class="riverside" aria-hidden="true">
      <Scene plots={plots} water={rainfall.sum()}>
        view cloud(plot) { "{rainfall[plot.seat]} ft" }
      </Scene>
    </div>
  </div>
}
