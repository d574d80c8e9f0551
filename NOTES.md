# Notes

## Open questions
Each says what the app does today, and what it could do instead.

- **Should the shop's advice mention a hold?** It doesn't, so a customer who is over their limit may read "Pay for your open orders first" while those orders can't be delivered. Each order's own screen explains the hold. Instead, the shop could tell them to cancel something or ask the manager.

## Rules that must always hold

### The ladder
- An accepted parcel moves a customer up one rung, a refusal moves them down two, and the shop's own failures change nothing. Nobody goes past the top or the bottom.
- A rung comes from the customer's history alone. Nobody can set one, not even the manager.
- Each rung allows more than the one below it.
- No order takes a customer past their limit, even if two are placed at once.
- What a customer has on order is the sum of their parcels that are waiting or on the way.

### Orders
- Only a customer orders, and only in their own name.
- Nobody places more than 100 orders in a day, counting canceled ones.
- An order is charged at the prices on the product list when it's placed, and those never change afterward.
- Every order has the address that its customer gave when placing it, and that never changes.
- A customer never cancels a parcel that has left the shop. Once any rider has picked it up, only the manager can, however it came back.
- One rider carries a parcel at a time, and only that rider records what happened at the door.
- Only the manager can correct a recorded outcome. It keeps its place in the history.
- Nobody records or corrects the outcome of their own order.
- A finished order is never opened again, and no order is ever removed.
- Only a refusal can be disputed, by its customer, and only once. Correcting it answers the dispute.
- Every step of an order is logged with what it was, who took it and when, and the log is never rewritten.
- Staff have to give a reason for anything but picking up a parcel or recording it as accepted. So does a customer who disputes a refusal.
- Only the manager changes the products and the ladder.

### Holds
- A waiting parcel is on hold while its customer has more on order than their limit, or is disabled. Exactly at the limit is fine.
- No parcel is picked up while it's on hold, even by a rider whose screen is out of date. It isn't offered to riders, and one who tries anyway is told that it's on hold, and not why.
- A hold starts and ends by itself, whatever the cause. It never changes an order, a history or a rung.
- A held parcel still counts as on order, and can be canceled like any waiting parcel.
- A parcel that's already on the way isn't held. Its rider can still record it or bring it back.

### Who sees and does what
| | Sees | Does |
|-|-|-|
| A visitor | The ladder | Joins as a customer, or signs in |
| A customer | What's on sale, and their own orders, rung and history | Orders, cancels an order that has never left the shop, and disputes a refusal |
| A rider | The area and contents of waiting parcels that aren't on hold, and the outcomes that they recorded, but not whether one is disputed. A customer's name, address and phone number only while carrying their parcel | Picks up a parcel, brings it back, or records its outcome |
| The manager | Everything | Keeps the products and the ladder, corrects outcomes, answers disputes, cancels open orders, takes a parcel back from a rider, and gives out roles |

## Other rules that a user would notice
- Money is in whole naira, and days and times are those of Lagos.
- A ladder has 2 to 12 rungs. A new shop's has six, from ₦15,000 to ₦200,000.
- A new customer starts on the bottom rung, and a refusal there takes them no lower.
- A cheap parcel earns a whole rung, as a dear one does.
- A phone number may have several accounts.
- A new ladder applies to everyone at once. Each history is replayed on it, so adding or removing a rung can move customers who have been at the top.
- A history is in the order that its outcomes were first recorded. Parcels accepted at the top aren't saved up, and refusals at the bottom aren't owed.
- Canceling moves nobody, and neither does bringing a parcel back.
- An order that has left the shop offers its customer no Cancel button, and says why.
- A rider may pick up any waiting parcel that isn't on hold. The manager doesn't hand them out.
- The manager may cancel a parcel that a rider has, and any payment that the rider has taken can't be recorded afterward. The question before it names the rider, and warns of that.
- Wherever the customer or the manager sees a held order, it says "On hold". Its own screen says why, and how many naira over the limit the customer is, if they are.
- The manager's first screen counts held parcels apart from those waiting for a rider, and leads to a list of them. The table of parcels filters them apart too.
- A refusal or a shop's fault ends the order. To try again, the customer places a new one.
- A customer can read their order's log, with each reason and the name of whoever took each step.
- A refusal can be disputed at any time, and counts until it's corrected.
- A day's cash and figures go by the day of the visit, and follow later corrections. A rider's cash is shown only until midnight.
- An order has up to 50 products, and up to 99 of each. Stock isn't counted.
- A product is taken off sale, and never deleted.
- A basket, and the address that's typed for it, stay in one browser until they're ordered or the customer signs out.
- A basket that's the same as an open order gets a warning, and can still be ordered.
- A sign-in lasts 30 days.
- Orders are numbered in one sequence, so a customer can tell how busy the shop is.
- A customer who joins the staff can't order any more, and is still only the customer of their earlier orders. Those are at /orders, which their menu leaves out.
- A screen that isn't for someone's role gives them the no-permission page. So only the manager opens /ladder, and only a customer opens /shop, /basket and /limit.
- A parcel whose rider has left stays on the way until the manager takes it back or cancels it.
