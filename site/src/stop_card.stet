// A parcel that a rider is carrying, with the buttons that they press at the door.
import calls
import icons { Icon }
import widgets/dialog
import widgets/toasts
import ../../share/ladder { Outcome }
import ../../share/naira { naira }
import ../../share/parcel { Note }
import ../../src/parcels
import ../../src/rounds { Stop }
import ./note_dialog { NoteDialog }
import ./order_parts { Doorstep, contents_of }

// The ways for a visit to fail, each of which needs a reason.
type Setback = refused | shop_fault | try_again

pub view StopCard(stop: Stop) {
  live decision = calls.deciding_on(stop.parcel.version)
  var setback: Setback? = none

  fn record(outcome: Outcome, note: Note) {
    number = stop.number
    await Server.parcels.record(@decision.seen, outcome, note)
    toasts.show("Order {number} is recorded as “{outcome.label}”.")
  }

  fn accept() {
    // The amount comes first, since a customer's text can reverse whatever follows it.
    question = "Have you collected {naira(stop.parcel.total)} from {stop.name}?"
    detail = "It's for order {stop.number}. Only the manager can change this afterward."
    if await dialog.confirm(question, detail: detail, accept: "Yes, it's paid") {
      await record(:accepted, "")
    }
  }

  <li class="card stack stop" aria-label="Order {stop.number}">
    <div class="total">
      <h2>"Order {stop.number}"</h2>
      <strong class="number">"Collect {naira(stop.parcel.total)}"</strong>
    </div>
    <p class="muted">{contents_of(stop.parcel.lines)}</p>
    <Doorstep name={stop.name} address={stop.address}/>
    <div class="door-buttons">
      <button class="primary" on.click={await accept()}>
        <Icon name={icons.check}/>"Accepted and paid"
      </button>
      <button on.click={@setback = :refused}>"Refused"</button>
      <button on.click={@setback = :shop_fault}>"Shop's fault"</button>
      <button class="ghost" on.click={@setback = :try_again}>
        "Bring it back for another try"
      </button>
    </div>
    match @setback {
      some(:refused) => <NoteDialog
        title="{stop.name} refused it"
        label="What happened?"
        accept="Record the refusal"
        suggestions={["Changed their mind", "Didn't have the money", "Said they never ordered it"]}
        on.send={await record(:refused, value.note)}
        on.close={@setback = none}
      >
        <p>
          "This ends order {stop.number}, and moves the customer down two rungs. If the goods were wrong or damaged, go back and choose “Shop's fault”."
        </p>
      </NoteDialog>
      some(:shop_fault) => <NoteDialog
        title="It was the shop's fault"
        label="What went wrong?"
        accept="Record the fault"
        suggestions={["Wrong item", "Damaged on the way", "We came too late"]}
        on.send={await record(:shop_fault, value.note)}
        on.close={@setback = none}
      >
        <p>"This ends order {stop.number}, and the customer's limit stays as it is."</p>
      </NoteDialog>
      some(:try_again) => <NoteDialog
        title="Bring it back"
        label="Why is it coming back?"
        accept="Put it back"
        suggestions={["Nobody at home", "Asked for another day", "Picked up by mistake"]}
        on.send={await Server.parcels.bring_back(@decision.seen, value.note)}
        on.close={@setback = none}
      >
        <p>
          "Order {stop.number} will wait at the shop again, and the customer's limit stays as it is."
        </p>
      </NoteDialog>
      none => {}
    }
  </li>
}
