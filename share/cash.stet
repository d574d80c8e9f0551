// What both the page and the server know about a rider's cash. A form shows the message that
// follows each `where`.
import ./ladder { Outcome }
import ./parcel { Note, Status }

pub type Amount = Int where 1 <= it, "Enter a whole number of naira, from ₦1."

pub type SmallBalancesReason = Note where not it.is_blank(), "Say why they're being written off."

// Why a line is in a book. A correction's reason stays in its order's log, which no rider can read.
pub type Kind =
  | accepted(order: Int)
  | correction(order: Int)
  | hand_in
  | write_off(reason: Note)
  | pay_back
  | reversal(line: Int, reason: Note)

// The number of the order that brought the line, if one did.
pub fn Kind.order(self) -> Int? {
  if self is :accepted(order) | :correction(order) { order } else { none }
}

// Only these can be reversed.
pub fn Kind.is_settlement(self) -> Bool { self is :hand_in | :write_off(_) | :pay_back }

// A book as someone saw it. Lines are only ever added, so `lines` tells whether it has changed.
pub data BookVersion { rider_id: Text, lines: Int }

// What a rider's book gains or loses when a parcel of theirs goes from `status` to `outcome`.
pub fn cash_change(total: Int, status: Status, outcome: Outcome) -> Int {
  match (status is :accepted, outcome is :accepted) {
    (false, true) => total
    (true, false) => -total
    else => 0
  }
}

// What a rider has of the shop's, in cash and in parcels, and the most that they may set off with.
pub data Purse { balance: Int, carrying: Int, ceiling: Amount? }

// How far past the ceiling a parcel would take its rider, or none if they may pick it up.
pub fn Purse.excess_with(self, total: Int) -> Int? {
  claim if result is some(excess) {
    excess > 0 and @ceiling is some(most) and most + excess == max(0, @balance) + @carrying + total
  }

  // A dear parcel is never stuck.
  claim if @balance <= 0 and @carrying == 0 { result is none }

  ceiling = try @ceiling
  if @balance <= 0 and @carrying == 0 { return none }
  at_stake = max(0, @balance) + @carrying + total
  if at_stake > ceiling { at_stake - ceiling } else { none }
}
