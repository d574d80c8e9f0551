// What both the page and the server know about a rider's cash. A form shows the message that
// follows each `where`.
import ./ladder { Outcome }
import ./parcel { Status }

// Why a line is in a book. A correction's reason stays in its order's log, which no rider can read.
pub type Kind = accepted(order: Int) | correction(order: Int)

// The number of the order that brought the line, if one did.
pub fn Kind.order(self) -> Int? {
  match self {
    :accepted(order) | :correction(order) => order
  }
}

// A book as someone saw it. Lines are only ever added, so `lines` tells whether it has changed.
pub data BookVersion { rider_id: Text, lines: Int }

// What a rider's book gains or loses when a parcel of theirs goes from `status` to `outcome`.
pub fn cash_change(total: Int, status: Status, outcome: Outcome) -> Int {
  match (status is :accepted, outcome is :accepted) {
    (false, true) => total
    (true, false) => -total
    else => 0
  }
}
