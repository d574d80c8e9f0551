// What a customer is told to do about their limit. A held parcel can't be paid for or accepted, so
// a hold takes the place of any advice to do either. No screen tests for a hold itself.
import ../../share/allowance { Allowance }
import ../../share/naira { naira }
import ../../share/parcel { Hold }

pub data Advice { allowance: Allowance, hold: Hold? }

const hold_advice = "Cancel an order or ask the manager"

fn more_parcels(count: Int) -> Text { count.with_noun("more parcel", "more parcels") }

pub view HoldNotice(advice: Advice) {
  if advice.hold is some(Hold { excess, .. }) {
    <p class="alert warning hold" role="status">
      <span>
        "Your waiting parcels are on hold, because you're {naira(excess)} over your limit. {hold_advice}. "
        <a href="/orders">"See your orders"</a>
      </span>
    </p>
  }
}

// ## An amount that's out of reach

// What has to happen first, in the words for a product's card and for a whole basket.
pub data Obstacle { for_a_product: Text, for_a_basket: Text }

// This is none if an order of this much can be placed now.
pub fn Advice.obstacle_to(self, amount: Int) -> Obstacle? {
  match @allowance.reach(amount) {
    :now => none
    :beyond_the_ladder => Obstacle {
      for_a_product: "Above our highest limit",
      for_a_basket: "Even our highest limit doesn't cover it, so take something out.",
    }
    _ if @hold is not none => Obstacle {
      for_a_product: hold_advice,
      for_a_basket: "{hold_advice}.",
    }
    :after_open_orders => Obstacle {
      for_a_product: "Pay for your open orders first",
      for_a_basket: "Take something out, or pay for your open orders first.",
    }
    :after_accepting(parcels) => Obstacle {
      for_a_product: "Accept {more_parcels(parcels)} first",
      for_a_basket: "Take something out, or accept {more_parcels(parcels)} first.",
    }
    :after_accepting_and_paying(parcels) => Obstacle {
      for_a_product: "Accept {more_parcels(parcels)}, and leave nothing unpaid",
      for_a_basket: "Take something out, or accept {more_parcels(parcels)} and leave nothing unpaid.",
    }
  }
}

// ## Climbing the ladder

// Each piece of advice below starts from this, and so is none during a hold.
fn Advice.allowance_unless_held(self) -> read Allowance? {
  if @hold is none { @allowance } else { none }
}

pub fn Advice.what_would_raise(self) -> Text? {
  allowance = try @allowance_unless_held()
  if allowance.rung == allowance.ladder.top() { return "You're on the top rung. Thank you!" }
  "Accept your next parcel, and your limit rises to {naira(allowance.limit_if(:accepted))}."
}

// This is also none for a rung that they've reached.
pub fn Advice.way_up_to(self, rung: Int) -> Text? {
  allowance = try @allowance_unless_held()
  if rung > allowance.rung { "Accept {more_parcels(rung - allowance.rung)}" } else { none }
}

// Nobody should learn what a refusal costs only after they've made one.
pub fn Advice.stakes(self) -> Text? {
  allowance = try @allowance_unless_held()
  (limit, higher, lower) =
    (allowance.limit(), allowance.limit_if(:accepted), allowance.limit_if(:refused))
  gain = if higher > limit { "rises to" } else { "stays at" }
  loss = if lower < limit { "falls to" } else { "stays at" }
  "Accept this parcel, and your limit {gain} {naira(higher)}. Refuse it, and it {loss} {naira(lower)}."
}
