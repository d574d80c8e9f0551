# Notes

## Open questions
Each says what the app does today, and what it could do instead.

- **Should the update itself withdraw invitations whose sender isn't known?** One of them may be from a manager who was removed before senders were recorded. It works until it expires, a week after it was sent, or until it's withdrawn or another manager is removed. Instead, they could all go at the update, and be sent again.

## Rules that must always hold

### The ladder
- An accepted parcel moves a customer up one rung, a refusal moves them down two, and the shop's own failures change nothing. Nobody goes past the top or the bottom.
- A rung comes from the customer's history alone. Nobody can set one, not even the manager.
- Each rung allows more than the one below it.
- No order takes a customer past their limit, even if two are placed at once.
- What a customer has on order is the sum of their parcels that are waiting or on the way.

### Orders
- Only a customer orders, and only in their own name.
- Nobody places more than 100 orders in a day, counting canceled ones.
- An order is charged at the prices on the product list when it's placed, and those never change afterward.
- Every order has the address that its customer gave when placing it, and that never changes.
- While the basket's screen is open, its street, area and phone number change only when the customer changes them there. It opens with the latest order's address, or with what was typed.
- A customer never cancels a parcel that has left the shop. Once any rider has picked it up, only the manager can, however it came back.
- Each step on a rider's round asks first, and the question names its order. It stays about that parcel however the list changes.
- One rider carries a parcel at a time, and only that rider records what happened at the door.
- Only the manager can correct a recorded outcome. It keeps its place in the history.
- Nobody records or corrects the outcome of their own order.
- A finished order is never opened again, and no order is ever removed.
- Only a refusal can be disputed, by its customer, and only once. Correcting it answers the dispute.
- Every step of an order is logged with what it was, who took it and when, and the log is never rewritten.
- Staff have to give a reason for anything but picking up a parcel or recording it as accepted. So does a customer who disputes a refusal.
- Only the manager changes the products and the ladder.

### Holds
- A waiting parcel is on hold while its customer has more on order than their limit, or is disabled. Exactly at the limit is fine.
- No parcel is picked up while it's on hold, even by a rider whose screen is out of date. It isn't offered to riders, and one who tries anyway is told that it's on hold, and not why.
- A hold starts and ends by itself, whatever the cause. It never changes an order, a history or a rung.
- A held parcel still counts as on order, and can be canceled like any waiting parcel.
- A parcel that's already on the way isn't held. Its rider can still record it or bring it back.

### Cash books
- A balance is what the rider owes. It's the sum of their book's lines, and no line is ever changed or removed.
- Each line says truly when it was made, by whom, and what the balance was after it.
- Whenever a parcel becomes or stops being accepted, exactly one line for its total goes in the book of the rider who recorded it. Nothing else that happens to a parcel makes a line.
- Only a manager settles cash. A hand-in or a write-off is from ₦1 up to what the rider owes, and a pay-back from ₦1 up to what the shop owes them.
- Only those three can be reversed, each once, whatever the balance. A reversal adds the opposite line.
- A write-off and a reversal each need a reason.
- No book is settled, and none of its lines reversed, if it has changed since the manager saw it.
- No manager makes a line in their own book, even by a correction or by writing off small balances.
- Nobody but a manager sees another person's book.

### Small balances
- Only a manager sees which books an amount covers, or writes them off.
- Only books that the manager was shown are written off, each once, and for exactly the amount that was shown.
- A book that owes more than the amount, owes nothing, or is owed by the shop gets no line.

### The cash ceiling
- Only the manager sets, changes or removes the ceiling. It's one for all riders, from ₦1.
- No pick-up takes a rider past it, even two at once. That counts what they owe, what they're carrying and the parcel. Exactly at the ceiling is fine, and a balance below zero counts as ₦0.
- A rider who owes nothing and carries nothing may take any one parcel that isn't on hold.
- The ceiling stops nothing but pick-ups.

### Invitations
- Nobody gets in by an invitation once its sender has been removed as a manager. Disabling a manager, or giving them another role, withdraws each of theirs that hasn't been accepted, whatever its role.
- An invitation belongs to whoever sent it last, and changing its role doesn't move it. One whose sender isn't known goes when any manager is removed.
- Other invitations stay, and so do accounts that were already accepted.

### The screens
- What's saved is what the person saw and chose, or they're told how it differs.
- No screen says that there's nothing where there is something. To a rider, a parcel on hold isn't waiting.

### Who sees and does what
| | Sees | Does |
|-|-|-|
| A visitor | The ladder | Joins as a customer, or signs in |
| A customer | What's on sale, and their own orders, rung and history | Orders, cancels an order that has never left the shop, and disputes a refusal |
| A rider | The area and contents of waiting parcels that aren't on hold, and the outcomes that they recorded, but not whether one is disputed. A customer's name, address and phone number only while carrying their parcel. The ceiling, and their own cash book, with who made each line and the reasons for write-offs and reversals, but never a correction's reason or who the customer was | Picks up a parcel, brings it back, or records its outcome |
| The manager | Everything | Keeps the products and the ladder, corrects outcomes, answers disputes, cancels open orders, takes a parcel back from a rider, settles other people's cash, keeps the ceiling, and gives out roles |

## Other rules that a user would notice
- Money is in whole naira, and days and times are those of Lagos.
- A ladder has 2 to 12 rungs. A new shop's has six, from ₦15,000 to ₦200,000.
- A new customer starts on the bottom rung, and a refusal there takes them no lower.
- A cheap parcel earns a whole rung, as a dear one does.
- A phone number may have several accounts.
- A new ladder applies to everyone at once. Each history is replayed on it, so adding or removing a rung can move customers who have been at the top.
- A history is in the order that its outcomes were first recorded. Parcels accepted at the top aren't saved up, and refusals at the bottom aren't owed.
- Canceling moves nobody, and neither does bringing a parcel back.
- An order that has left the shop offers its customer no Cancel button, and says why.
- A rider may pick up any waiting parcel that isn't on hold and that the ceiling allows. The manager doesn't hand them out.
- The question before a pick-up gives the order's number, total and area. After a yes, a message says that the rider has that order, or that they didn't get it and why. A parcel that has been out and back since they tapped it is refused too.
- A parcel that would take a rider past the ceiling stays on their list, and says by how much.
- The manager may cancel a parcel that a rider has, and any payment that the rider has taken can't be recorded afterward. The question before it names the rider, and warns of that.
- Wherever the customer or the manager sees a held order, it says "On hold". Its own screen says why, and how many naira over the limit the customer is, if they are.
- While a customer has a parcel on hold, the shop, the basket and the limit's screen say so, and how far over the limit they are. They lead to their orders, and tell them to cancel one or ask the manager, in place of any advice to pay for or accept parcels. Someone who is over their limit with nothing waiting gets the usual advice.
- The manager's first screen counts held parcels apart from those waiting for a rider, and leads to a list of them. The table of parcels filters them apart too.
- A refusal or a shop's fault ends the order. To try again, the customer places a new one.
- A customer can read their order's log, with each reason and the name of whoever took each step.
- A refusal can be disputed at any time, and counts until it's corrected.
- A day's cash and figures go by the day of the visit, and follow later corrections. A cash book's balance carries over from day to day, and a correction's line is dated at the correction.
- A balance below zero is shown as what the shop owes the rider.
- A shop starts with empty books and no ceiling, and so does one that was saved before there were books. Correcting a parcel from before then still makes its line.
- Before saving a correction that makes a line, the manager is told the rider and the amount. A manager isn't offered one that would make a line in their own book.
- The manager's list of books has every rider and anyone else with a book, disabled or not, with the most owed first, and by name among equals. A book has its newest line first, and is read a page at a time.
- A book's lines are numbered from 1. A reversal names the line that it undoes, and that line is marked as reversed.
- A hand-in and a pay-back take no reason.
- "Write off small balances" takes an amount from ₦1, and one reason. It covers each book that owes from ₦1 up to and including that amount, whatever its owner's role, and disabled or not. A manager is told if their own is left out, and another manager can write it off.
- Before that's saved, the manager sees each name and amount, in the same order as the list of books, and the total. Going back keeps what they typed. If no book is covered, there's nothing to confirm.
- Each of those books gets an ordinary write-off of its whole balance, which can be reversed by itself. One that has gained a line since it was shown is skipped, even if it owes the same again, and the rest go through. One that has only since become small enough isn't added.
- The manager is then told how many books were written off, their total, and whose were skipped. That's on whichever screen they've reached, and it stays until they dismiss it.
- A former rider who is now a customer doesn't see their book, even if they still owe or are owed. The manager still sees and settles it.
- The manager's first screen shows the total that riders owe, which isn't reduced by what the shop owes others.
- The manager's first screen lists each rider who is carrying a parcel or has recorded an outcome today. With none, it says only "Nothing has been collected today, and no parcel is on the way."
- A rider's round shows their balance and any ceiling, and leads to their book.
- An order has up to 50 products, and up to 99 of each. Stock isn't counted.
- A product is taken off sale, and never deleted.
- A basket, and the address that's typed for it, stay in one browser until they're ordered or the customer signs out.
- A basket that's the same as an open order gets a warning, and can still be ordered.
- A sign-in lasts 30 days.
- A manager's dialog under People says that removing them withdraws their invitations. Restoring them brings none back, but each address can be invited again.
- Someone who is invited as a manager doesn't count as one until they accept, so disabling or demoting them withdraws nothing.
- Orders are numbered in one sequence, so a customer can tell how busy the shop is.
- A customer who joins the staff can't order any more, and is still only the customer of their earlier orders. Those are at /orders, which their menu leaves out.
- A screen that isn't for someone's role gives them the no-permission page. So only the manager opens /ladder and /cash, only a rider opens /book, and only a customer opens /shop, /basket and /limit.
- A parcel whose rider has left stays on the way until the manager takes it back or cancels it.
