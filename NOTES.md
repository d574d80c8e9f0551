# Notes

## Rules that must always hold

### Who sees and does what
Nobody sees or does what their row doesn't give them. The sections below say when each thing may be done.

| | Sees | Does |
|-|-|-|
| A visitor | The ladder | Joins as a customer, or signs in |
| A customer | What's on sale, and their own rung, history and orders. An order has its log, with each reason and the name of whoever took each step | Orders in their own name. Cancels their own order if no rider has ever picked it up, and disputes their own refusal |
| A rider | The area and contents of waiting parcels that aren't on hold, and the outcomes that they recorded, but not whether one is disputed. A customer's name, address and phone number only while carrying their parcel. The ceiling, and their own cash book, with who made each line and the reasons for write-offs and reversals, but never a correction's reason or who the customer was | Picks up any waiting parcel that isn't on hold and that the ceiling allows. Brings back a parcel that they're carrying, or records its outcome |
| The manager | Everything | Keeps the products, the ladder and the ceiling. Corrects outcomes, answers disputes, cancels open orders and takes a parcel back from a rider. Settles cash, reverses lines and writes off small balances. Invites and disables people, and gives out roles |

- Someone who joins the staff is still only the customer of their earlier orders. So nobody delivers or corrects their own order, or answers their own dispute.
- No manager makes a line in their own book, even by a correction or by writing off small balances.

### The ladder
- An accepted parcel moves a customer up one rung, a refusal moves them down two, and the shop's own failures change nothing. Nobody goes past the top or the bottom.
- A rung comes from the customer's history alone. Nobody can set one, not even the manager.
- A history is in the order that its outcomes were first recorded, so a corrected outcome keeps its place.
- Each rung allows more than the one below it.
- No order takes a customer past their limit, even if two are placed at once.
- What a customer has on order is the sum of their parcels that are waiting, on hold or not, or on the way.

### Orders
- Nobody places more than 100 orders in a day, counting canceled ones.
- An order is charged at the prices on the product list when it's placed, and those never change afterward.
- Every order has the address that its customer gave when placing it, and that never changes.
- One rider carries a parcel at a time.
- Any outcome finishes an order, and so does canceling it. A finished order is never opened again, and no order is ever removed.
- Only a refusal can be disputed, and only once. Correcting it answers the dispute.
- Every step of an order is logged with what it was, who took it and when, and the log is never rewritten.
- Staff have to give a reason for any step but picking up a parcel or recording it as accepted. So does a customer who disputes a refusal.

### Holds
- A waiting parcel is on hold while its customer has more on order than their limit, or is disabled. Exactly at the limit is fine, and a parcel that's on the way is never held.
- No parcel is picked up while it's on hold, even by a rider whose screen is out of date. One who tries is told that it's on hold, and not why.
- A hold starts and ends by itself, whatever the cause. It never changes an order, a history or a rung.

### Cash books
- A balance is what the rider owes. It's the sum of their book's lines, and no line is ever changed or removed.
- Each line says truly when it was made, by whom, and what the balance was after it.
- Whenever a parcel becomes or stops being accepted, exactly one line for its total goes in the book of the rider who recorded it. Nothing else that happens to a parcel makes a line.
- A hand-in or a write-off is from ₦1 up to what the rider owes, and a pay-back from ₦1 up to what the shop owes them.
- Only those three can be reversed, each once, whatever the balance. A reversal adds the opposite line.
- A write-off and a reversal each need a reason. A hand-in and a pay-back take none.
- No book is settled, and none of its lines reversed, if it has changed since the manager saw it.

### Small balances
- "Write off small balances" takes an amount from ₦1, and one reason. It covers each book that owes from ₦1 up to and including that amount, whatever its owner's role, and disabled or not. No other book gets a line.
- The manager first sees each name and amount, in the order of the list of books, and the total. They're told if their own book is left out. Going back keeps what they typed, and with no book there's nothing to confirm.
- Only the books that were shown are written off, each once, and for exactly the amount that was shown. Each gets an ordinary write-off, which can be reversed by itself. One that has gained a line since is skipped, even if it owes the same again, and the rest go through.
- The manager is then told how many books were written off, their total, and whose were skipped. That's on whichever screen they've reached, and it stays until they dismiss it.

### The cash ceiling
- There's at most one ceiling, for all riders, and it's from ₦1. It limits only pick-ups.
- No pick-up takes a rider past it, even two at once. That counts what they owe, what they're carrying and the parcel. Exactly at the ceiling is fine, and a balance below zero counts as ₦0.
- A rider who owes nothing and carries nothing may take any one parcel that isn't on hold.

### Invitations
- Nobody gets in by an invitation once its sender has been removed as a manager. Disabling a manager, or giving them another role, withdraws just those of theirs that haven't been accepted, whatever their role, and any whose sender isn't known. Their dialog under People says so.
- An invitation belongs to whoever sent it last, and changing its role doesn't move it.
- Restoring a manager brings no invitation back, but each address can be invited again.
- Someone who is invited as a manager doesn't count as one until they accept, so disabling or demoting them withdraws nothing.

### The screens
- What's saved is what the person saw and chose, or they're told how it differs.
- While the basket's screen is open, its street, area and phone number change only when the customer changes them there. It opens with the latest order's address, or with what was typed.
- Each step on a rider's round asks first, and the question names its order. It stays about that parcel however the list changes.
- No screen says that there's nothing where there is something. To a rider, a parcel on hold isn't waiting.

## Other rules that a user would notice

### Accounts and screens
- Money is in whole naira, and days and times are those of Lagos.
- A sign-in lasts 30 days, however much it's used, and an invitation's link lasts a week.
- A phone number may have several accounts.
- A screen that isn't for someone's role gives them the no-permission page. So only the manager opens /ladder and /cash, only a rider opens /book and /round, and only a customer opens /shop, /basket and /limit.
- A customer who joins the staff finds their earlier orders at /orders, which their menu leaves out.

### Limits and shopping
- A ladder has 2 to 12 rungs. A new shop's has six, from ₦15,000 to ₦200,000.
- A new customer starts on the bottom rung, and a cheap parcel earns a whole rung. Parcels accepted at the top aren't saved up, and refusals at the bottom aren't owed.
- Canceling moves nobody, and neither does bringing a parcel back.
- A refusal can be disputed at any time, and counts until it's corrected.
- A new ladder applies to everyone at once. Each history is replayed on it, so adding or removing a rung can move customers who have been at the top.
- An order has up to 50 products, and up to 99 of each. Stock isn't counted.
- A product is taken off sale, and never deleted.
- A basket, and the address that's typed for it, stay in one browser until they're ordered or the customer signs out.
- A basket that's the same as an open order gets a warning, and can still be ordered.
- Orders are numbered in one sequence, so a customer can tell how busy the shop is.

### Parcels
- An order that has left the shop offers its customer no Cancel button, and says why.
- The question before a pick-up gives the order's number, total and area. After a yes, a message says that the rider has that order, or that they didn't get it and why. A parcel that has been out and back since they tapped it is refused too.
- A parcel that would take a rider past the ceiling stays on their list, and says by how much.
- If the manager cancels a parcel that a rider has, any payment that the rider has taken can't be recorded afterward. The question before it names the rider, and warns of that.
- A parcel whose rider has left stays on the way until the manager takes it back or cancels it.
- Wherever the customer or the manager sees a held order, it says "On hold". Its own screen says why, and how many naira over the limit the customer is, if they are.
- While a customer has a parcel on hold, the shop, the basket and the limit's screen say so, and how far over the limit they are. They lead to their orders, and tell them to cancel one or ask the manager, in place of any advice to pay for or accept parcels.
- The manager's first screen counts held parcels apart from those waiting for a rider, and leads to a list of them. The table of parcels filters them apart too.

### Cash
- A shop starts with empty books and no ceiling, and so does one that was saved before there were books. Correcting a parcel from before then still makes its line.
- A day's cash and figures go by the day of the visit, and follow later corrections. A cash book's balance carries over from day to day, and a correction's line is dated at the correction.
- A balance below zero is shown as what the shop owes the rider.
- Before saving a correction that makes a line, the manager is told the rider and the amount. They aren't offered one that would make a line in their own book.
- The manager's list of books has every rider and anyone else with a book, disabled or not, with the most owed first, and by name among equals. A former rider who is now a customer can't see their book, though the manager still settles it.
- A book has its newest line first, and is read a page at a time. Its lines are numbered from 1. A reversal names the line that it undoes, and that line is marked as reversed.
- A rider's round shows their balance and any ceiling, and leads to their book.
- The manager's first screen shows the total that riders owe, which isn't reduced by what the shop owes others.
- That screen also lists each rider who is carrying a parcel or has recorded an outcome today. With none, it says only "Nothing has been collected today, and no parcel is on the way."
