// The ladder of limits, and how a customer's history moves them on it. Rungs count from 1.
import json { Json }

pub type Limit = Int where 1 <= it <= 1_000_000_000, "Enter a limit from ₦1 to ₦1,000,000,000."

pub const min_rungs = 2
pub const max_rungs = 12

// What happened at the door.
pub table Outcome | label: Str {
  accepted        | "Accepted"
  refused         | "Refused"
  shop_fault      | "Shop's fault"
}

// How much a customer may have on order unpaid at each rung, from the bottom up.
pub data Ladder { limits: List<Limit> }
  where min_rungs <= limits.size <= max_rungs, "A ladder has from 2 to 12 rungs.",
    is_rising(limits), "Each rung has to allow more than the one below it."

pub Ladder is Json

fn is_rising(limits: [Limit]) -> Bool {
  claim result == every i in 1..limits.size { limits[i - 1] < limits[i] }

  for i in 1..limits.size {
    if limits[i - 1] >= limits[i] { return false }
  }

  true
}

pub fn Ladder.top(self) -> Int { @limits.size }

pub fn Ladder.limit_at(self, rung: Int) -> Limit {
  require 1 <= rung <= @top()

  @limits[rung - 1]
}

// Where one outcome takes a customer who is on `rung`.
pub fn Ladder.step(self, rung: Int, outcome: Outcome) -> Int {
  require 1 <= rung <= @top()
  claim 1 <= result <= @top()
  claim if outcome is :accepted {
    result == if rung == @top() { rung } else { rung + 1 }
  }

  claim if outcome is :refused {
    result == if rung <= 2 { 1 } else { rung - 2 }
  }

  claim if outcome is :shop_fault { result == rung }

  // Paying never costs a customer anything, and refusing never pays.
  claim if outcome is :accepted { @limit_at(result) >= @limit_at(rung) }
  claim if outcome is :refused { @limit_at(result) <= @limit_at(rung) }

  change = match outcome {
    :accepted => 1
    :refused => -2
    :shop_fault => 0
  }

  (rung + change).clamp(1, @top())
}

// The rung that a customer has reached, given their outcomes with the oldest first.
pub fn Ladder.rung_after(self, history: [Outcome]) -> Int {
  claim result == climbed(@top(), history)
  claim 1 <= result <= @top()

  var rung = 1
  for done, outcome in history {
    invariant 1 <= rung <= @top() and rung == climbed(@top(), history[..done])

    rung = @step(rung, outcome)
  }

  rung
}

// How many more parcels a customer on `rung` has to accept before their limit covers `amount`. It's
// none if even the top rung doesn't.
pub fn Ladder.parcels_to_reach(self, rung: Int, amount: Int) -> Int? {
  require 1 <= rung <= @top()
  claim (result is none) == every higher in rung..=@top() { @limit_at(higher) < amount }
  claim if result is some(parcels) {
    0 <= parcels <= @top() - rung
      and @limit_at(rung + parcels) >= amount
      and every lower in rung..rung + parcels { @limit_at(lower) < amount }
  }

  for higher in rung..=@top() {
    if @limit_at(higher) >= amount { return higher - rung }
  }

  none
}

// ## What's proved about whole histories

// The brief's rule, for a ladder of `top` rungs.
spec fn climbed(top: Int, history: [Outcome]) -> Int {
  claim if top >= 1 { 1 <= result <= top }

  latest = history.last() else return 1
  before = climbed(top, history[..history.size - 1])
  match latest {
    :accepted => min(before + 1, top)
    :refused => max(before - 2, 1)
    :shop_fault => before
  }
}

// However many of the shop's failures a history has, the customer ends up where they would have
// without them.
pub proof fn shop_faults_change_nothing(ladder: Ladder, history: [Outcome]) {
  claim climbed(ladder.top(), history)
    == climbed(ladder.top(), history.filter(outcome => outcome != :shop_fault))

  if history.size > 0 {
    shop_faults_change_nothing(ladder, history[..history.size - 1])
  }
}

// Correcting any number of refusals, however old, never leaves a customer on a lower rung.
pub proof fn lifting_refusals_never_hurts(
  ladder: Ladder,
  history: [Outcome],
  corrected: [Outcome],
) {
  require corrected.size == history.size
  require every i in 0..history.size { corrected[i] == history[i] or history[i] == :refused }
  claim climbed(ladder.top(), corrected) >= climbed(ladder.top(), history)

  if history.size > 0 {
    lifting_refusals_never_hurts(ladder, history[..history.size - 1], corrected[..history.size - 1])
  }
}
