// What a visitor sees: the shop's offer, beside the form that signs them in.
import icons { Icon }
import ../../share/naira { naira }
import ../../src/limits
import ./limit_parts { LadderChart, LadderRules }
import ./sign_in { SignInForm }

pub view Welcome() {
  live ladder = Server.limits.current()

  <main class="welcome">
    <div class="pitch stack">
      <p class="wordmark"><Icon name={icons.door_open}/>"Pay at the Door"</p>
      <h1>"Order today. Pay when it's in your hands."</h1>
      if @ladder is some(ladder) {
        <p class="muted">
          "Start with up to {naira(ladder.limit_at(1))} on order, and climb to {naira(ladder.limit_at(ladder.top()))}."
        </p>
      }
    </div>
    <SignInForm/>
    if @ladder is some(ladder) {
      <div class="offer stack">
        <LadderChart ladder={ladder} current={1}>
          view remark(rung) {
            if rung == 1 {
              "You start here"
            } else {
              "After {(rung - 1).with_noun("parcel", "parcels")}"
            }
          }
        </LadderChart>
        <LadderRules/>
      </div>
    }
  </main>
}
