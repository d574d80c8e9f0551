# Notes

## Open questions
The brief leaves these open. Each says what the app does today.

- **Where does a new customer start?** On the bottom rung, so that nobody gains by leaving a bad record for a new account. A refusal there costs nothing, since there's nowhere to fall.
- **Does a cheap parcel count as much as a dear one?** Yes, as the brief says. So a customer can climb quickly by ordering small things one at a time.
- **What happens to open orders when a limit falls below them?** They stand, and the customer can't order more until they're back under it. The manager sees who is over, and can cancel an order.
- **What if nobody is at home?** That's none of the three outcomes. The rider brings the parcel back for another try, which moves nobody.

## Rules that must always hold

### The ladder
- An accepted parcel moves a customer up one rung, a refusal moves them down two, and the shop's own failures change nothing. Nobody goes past the top or the bottom.
- A rung comes from the customer's history alone. Nobody can set one, not even the manager.
- Each rung allows more than the one below it.
- No order takes a customer past their limit, even if two are placed at once.
- What a customer has on order is the sum of their parcels that are waiting or on the way.

### Orders
- Only a customer orders, and only in their own name.
- An order is charged at the prices on the product list when it's placed, and those never change afterward.
- A customer can't dodge a refusal by canceling once a rider has the parcel.
- One rider carries a parcel at a time, and only that rider records what happened at the door.
- Only the manager can correct a recorded outcome. It keeps its place in the history.
- Nobody records or corrects the outcome of their own order.
- A finished order is never opened again, and no order is ever removed.
- Every step of an order is logged with who took it, and the log is never rewritten.
- Only the manager changes the products and the ladder.

### Who sees and does what
| | Sees | Does |
|-|-|-|
| A visitor | The ladder | Joins as a customer, or signs in |
| A customer | What's on sale, and their own orders, rung and history | Orders, cancels an order that's still waiting, and disputes a refusal |
| A rider | The area and contents of waiting parcels, and the outcomes that they recorded. A customer's name, address and phone number only while carrying their parcel | Picks up a parcel, brings it back, or records its outcome |
| The manager | Everything | Keeps the products and the ladder, corrects outcomes, answers disputes, cancels open orders, takes a parcel back from a rider, and gives out roles |
