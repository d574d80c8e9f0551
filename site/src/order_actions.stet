// The buttons on an order's screen, and the dialog that each one opens.
import calls
import ../../share/cash { cash_change }
import ../../share/ladder { Outcome }
import ../../share/naira { naira }
import ../../share/parcel { Action }
import ../../src/orders { OrderDetails }
import ../../src/parcels
import ./note_dialog { NoteDialog, Remark }

// A rider's own steps are on their round, and not here.
table button_for(action: Action) -> Str? {
  :cancel             => "Cancel order"
  :bring_back         => "Take back from the rider"
  :correct            => "Correct the outcome"
  :dispute            => "Dispute this refusal"
  :uphold             => "Let the refusal stand"
  :pick_up or :record => none
}

pub view OrderActions(order: OrderDetails) {
  live decision = calls.deciding_on(order.version)
  var asking: Action? = none

  <div class="row">
    for action in order.actions {
      label = button_for(action) else continue
      <button on.click={@asking = action}>{label}</button>
    }
  </div>
  match @asking {
    some(:cancel) => <NoteDialog
      title="Cancel this order?"
      label="Reason"
      accept="Cancel it"
      on.send={await Server.parcels.cancel(@decision.seen, value.note)}
      on.close={@asking = none}
    >
      if not order.is_own
          and order.summary.status is :on_the_way
          and order.rider_name is some(rider) {
        <p class="alert warning">
          <span>
            <bdi>{rider}</bdi>
            " is carrying this parcel. If you cancel it, any payment that they've taken can't be recorded afterward."
          </span>
        </p>
      }
      <p>"Canceling frees its part of the limit, and doesn't count on the ladder."</p>
    </NoteDialog>
    some(:bring_back) => <NoteDialog
      title="Take this parcel back?"
      label="Reason"
      accept="Take it back"
      on.send={await Server.parcels.bring_back(@decision.seen, value.note)}
      on.close={@asking = none}
    >
      <p>"It will wait for any rider to pick it up, unless it's then on hold."</p>
    </NoteDialog>
    some(:dispute) => <NoteDialog
      title="Dispute this refusal"
      label="What happened?"
      accept="Send to the manager"
      on.send={await Server.parcels.dispute(@decision.seen, value.note)}
      on.close={@asking = none}
    >
      <p>"The manager will look at it again. Until then, the refusal still counts."</p>
    </NoteDialog>
    some(:uphold) => <NoteDialog
      title="Let the refusal stand?"
      label="Your answer to the customer"
      accept="Send the answer"
      on.send={await Server.parcels.uphold(@decision.seen, value.note)}
      on.close={@asking = none}
    >
      <p>"The customer can't dispute it again."</p>
    </NoteDialog>
    some(:correct) => <CorrectionDialog
      order={order}
      on.correct={await Server.parcels.correct(@decision.seen, value.outcome, value.remark.note)}
      on.close={@asking = none}
    />
    else => {}
  }
}

data Correction { outcome: Outcome, remark: Remark }

view CorrectionDialog(order: OrderDetails, on.correct: Correction, on.close) {
  var chosen: Outcome? = none

  <NoteDialog
    title="Correct the outcome"
    label="Reason, which the customer will see"
    accept="Save the correction"
    on.send={
      outcome = @chosen else fail calls.invalid("Choose what really happened.")
      await on.correct(Correction { outcome, remark: value })
    }
    on.close={on.close()}
  >
    <p>"The customer's rung is worked out again, as if this had been recorded at the time."</p>
    <fieldset>
      <legend>"What really happened?"</legend>
      for outcome in order.corrections {
        <label>
          <input
            type="radio"
            name="outcome"
            checked={@chosen == outcome}
            on.change={@chosen = outcome}
          />
          {outcome.label}
        </label>
      }
    </fieldset>
    if order.needs_another_manager_to_accept {
      <p class="muted">"You recorded this parcel, so only another manager can make it accepted."</p>
    }
    if @chosen is some(outcome) { <CashWarning order={order} outcome={outcome}/> }
  </NoteDialog>
}

view CashWarning(order: OrderDetails, outcome: Outcome) {
  change = cash_change(order.summary.total, order.summary.status, outcome)

  if change != 0 and order.rider_name is some(rider) {
    <p class="alert warning" role="status">
      <span>
        "{naira(change.abs())} {if change > 0 { "goes on" } else { "comes off" }} "
        <bdi>{rider}</bdi>
        "'s cash book."
      </span>
    </p>
  }
}
