# Reviews

## 2027-01-09, at a17b601

One small bug. I found no way to order past a limit, change an outcome without being a manager, see what's someone else's, or make a book add up wrong.

### What I tried
- **Many callers and crashes,** on the built server: 13 at once placed, canceled, delivered, corrected, settled and wrote off about 2,000 orders, while it was killed five times. No confirmed order was lost, and every rung, unpaid total and book matched a separate count. A second server on the same data waits, and one whose file was cut short refuses to start.
- **Strangers and odd input:** the manager's queries from every other role, forged quantities and prices, extreme numbers and pages, 15 ways to type an amount, and markup, right-to-left marks and the longest text in names and addresses.
- **The page,** in scenes and in Chromium at desk and phone sizes: double clicks, Back, Escape, reloads, lost replies, an outage with a restart, a change under an open dialog, a change of role under an open screen, another time zone, and 900 random steps.
- **Size:** with 30,000 orders and 10,000 accounts, no query that I timed took over 90 ms.

### Bugs
1. **Going Back while small balances are being saved loses the report of whose were skipped.**
   - **Input:** Rex owes ₦50 and Tim ₦200. The manager goes from Today to Cash, and is shown both for ₦200. Tim then delivers a Shea butter. The manager presses "Write off ₦250" on a slow connection (in a scene, `set_network(:late_request(5s), only: "write_off")`), and then the browser's Back.
   - **Right answer:** they're told of one book and ₦50, and that Tim's was skipped. NOTES.md says that they're told, and what was saved isn't what they confirmed.
   - **What it did:** it wrote off Rex's, skipped Tim's and said nothing, either on Today or after Forward to Cash. On the built server, with every request delayed by 1.5 s, the report showed for about that long and was then gone. The books themselves are right.

### For the owner to decide
I saw each of these, and none breaks a rule in NOTES.md. The first six aren't mentioned there.
1. **The shop can owe a rider money that they never handed in.** Rex's ₦2,500 parcel is recorded as accepted, written off, and then corrected to refused. His book says "The shop owes them ₦2,500", and offers a pay-back. The manager has to think of reversing the write-off.
2. **Two riders with the same name look the same under Cash.** The list reads "Musa ₦3,800" and "Musa ₦2,500", and a book shows no email address. So a hand-in can go in the wrong one, and no screen changes a name.
3. **A rider with a script can use up the disk,** since an order's log has no limit. In a shop of 30,000 orders, picking up one parcel and bringing it back 1,700 times, with a 300-letter reason, took 23 s. The data folder grew from 19 MB to 3.5 GB, and was still that size a minute later. In an empty shop it stayed near 10 MB.
4. **On a phone, a second tap on "Show the books" can confirm the write-off.** With four to six books, at 390 by 800, "Write off" appears under the finger. Taps about half a second apart saved it, while quicker ones, and double clicks, didn't.
5. **The advice can ask for more than it takes.** With six Black soaps on order, a new customer is told "Pay for your open orders first" for a seventh, when paying for one is enough. README.md had called it proved that this never happens.
6. **A rider who is made a manager can answer a dispute over a refusal that they recorded,** and the customer can't dispute it again.
7. **A paid parcel that the manager cancels never reaches a book.** It can't be recorded or corrected afterward. The question before it does warn of that.
8. **A rider can read any offered parcel's address and phone number,** by picking it up and bringing it back. That's logged, and it also ends the customer's right to cancel.
9. **Refusals at the bottom are free, and the top is cheap.** After refusing ten parcels of ₦12,500, a customer still had ₦15,000. Five soaps, ₦12,500 in all, then took them to ₦200,000.

The People screen's headings still have the stray digits that were dropped from the list of cash books.
