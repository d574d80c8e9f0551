# Reviews

## 2027-01-09, at a17b601

One small bug. I found no way to order past a limit, change an outcome without being a manager, see what's someone else's, or make a book add up wrong.

### What I tried
- **Many callers and crashes,** on the built server: 13 at once placed, canceled, delivered, corrected, settled and wrote off about 2,000 orders, while it was killed five times. No confirmed order was lost, and every rung, unpaid total and book matched a separate count. A second server on the same data waits, and one whose file was cut short refuses to start.
- **Strangers and odd input:** the manager's queries from every other role, forged quantities and prices, extreme numbers and pages, 15 ways to type an amount, and markup, right-to-left marks and the longest text in names and addresses.
- **The page,** in scenes and in Chromium at desk and phone sizes: double clicks, Back, Escape, reloads, lost replies, an outage with a restart, a change under an open dialog, a change of role under an open screen, another time zone, and 900 random steps.
- **Size:** with 30,000 orders and 10,000 accounts, no query that I timed took over 90 ms.

### Bugs
1. **Going Back while small balances are being saved loses the report of whose were skipped.**
   - **Input:** Rex owes ₦50 and Tim ₦200. The manager goes from Today to Cash, and is shown both for ₦200. Tim then delivers a Shea butter. The manager presses "Write off ₦250" on a slow connection (in a scene, `set_network(:late_request(5s), only: "write_off")`), and then the browser's Back.
   - **Right answer:** they're told of one book and ₦50, and that Tim's was skipped. NOTES.md says that they're told, and what was saved isn't what they confirmed.
   - **What it did:** it wrote off Rex's, skipped Tim's and said nothing, either on Today or after Forward to Cash. On the built server, with every request delayed by 1.5 s, the report showed for about that long and was then gone. The books themselves are right.

### For the owner to decide
I saw each of these, and none breaks a rule in NOTES.md. The first six aren't mentioned there.
1. **The shop can owe a rider money that they never handed in.** Rex's ₦2,500 parcel is recorded as accepted, written off, and then corrected to refused. His book says "The shop owes them ₦2,500", and offers a pay-back. The manager has to think of reversing the write-off.
2. **Two riders with the same name look the same under Cash.** The list reads "Musa ₦3,800" and "Musa ₦2,500", and a book shows no email address. So a hand-in can go in the wrong one, and no screen changes a name.
3. **A rider with a script can use up the disk,** since an order's log has no limit. In a shop of 30,000 orders, picking up one parcel and bringing it back 1,700 times, with a 300-letter reason, took 23 s. The data folder grew from 19 MB to 3.5 GB, and was still that size a minute later. In an empty shop it stayed near 10 MB.
4. **On a phone, a second tap on "Show the books" can confirm the write-off.** With four to six books, at 390 by 800, "Write off" appears under the finger. Taps about half a second apart saved it, while quicker ones, and double clicks, didn't.
5. **The advice can ask for more than it takes.** With six Black soaps on order, a new customer is told "Pay for your open orders first" for a seventh, when paying for one is enough. README.md had called it proved that this never happens.
6. **A rider who is made a manager can answer a dispute over a refusal that they recorded,** and the customer can't dispute it again.
7. **A paid parcel that the manager cancels never reaches a book.** It can't be recorded or corrected afterward. The question before it does warn of that.
8. **A rider can read any offered parcel's address and phone number,** by picking it up and bringing it back. That's logged, and it also ends the customer's right to cancel.
9. **Refusals at the bottom are free, and the top is cheap.** After refusing ten parcels of ₦12,500, a customer still had ₦15,000. Five soaps, ₦12,500 in all, then took them to ₦200,000.

The People screen's headings still have the stray digits that were dropped from the list of cash books.

## 2027-01-09, at 8a0fb2d

A second look at the same code, where the review above didn't go. Two small bugs, both in the page. No money, limit or outcome came out wrong.

### What I tried
- **A release and its settings:** DATA_THERE, missing mail settings, a second ADMIN_EMAIL, and a restart after the first manager was disabled. `stet deploy docker` and the verifying of a release need tools that I didn't have, so the Dockerfile and out/backup are still untried.
- **Mail,** through a stand-in relay without TLS or a login. Addresses that it refused, deferred or hung on held up nobody else's mail. Deferred mail came five minutes later, even after a kill.
- **Accounts:** inviting an address that's taken, joining with one that's invited, the link of a withdrawn or disabled invitee, a session that ends at the checkout, and the next person to sign in there.
- **The checkout,** from two tabs and two devices, and with Back, a reload, a sign-out or typing while the order is being sent. I also lost the replies to an order, a hand-in and a write-off for three minutes, and pressed again.
- **The manager's editors:** two people on one ladder, product or correction, and 11 ways to type a ceiling.
- **Lists,** mostly in Chromium: rows that move under a finger, a search on a slow line, a last page that empties, Yoruba and Hausa letters, and a round left open past midnight. With the CPU slowed four times, 2,000 waiting parcels or 1,000 products took under 2 s to show.

### Bugs
1. **The checkout's address can change without a word, and the order goes to the new one.**
   - **Input:** Ada's last order went to 4 Allen Avenue, Ikeja, so her phone's basket opens with that. She leaves the fields alone. On a laptop with the same account, someone orders to 9 Mum Road, Ibadan. She then presses "Place order" on the phone.
   - **Right answer:** the order goes to Allen Avenue, or the press is stopped and she's told, as she is when a price changes. NOTES.md says that an order has the address that its customer gave when placing it, and it can't be changed afterward.
   - **What it did:** the phone's street, area and phone number all changed to the laptop's, with no notice. The first press placed the order to Ibadan, even when it came just after the change. That's in a scene and in Chromium. If she has typed in the form, it keeps her address.
2. **Today can say that no rider has been out, when one has.**
   - **Input:** the day's only trip is Rex's. He picks up a parcel, and brings it back with "Nobody at home".
   - **Right answer:** Rex is listed with ₦0, or the screen says that nothing has been collected. The order's log shows his trip.
   - **What it did:** it dropped him from the list, and said "No rider has been out today. You can add riders under People."

### For the owner to decide
I saw each of these, and none breaks a rule in NOTES.md or is listed above.
1. **A manager who has been removed can come back by an invitation that they sent.** Mo invites a second address of his own as a manager, under the name "Rex". Uche disables Mo. The link still works, so Mo signs in as a manager and disables Uche. People lists the invitation, but not who sent it.
2. **A rider can pick up a parcel that they didn't aim at,** since the next one's button moves into the same place. With six waiting, at 390 by 800, Tim took 1001 just before Rex tapped it, and Rex got 1002 with no warning. Far down the list a pick-up shows no message, and a second tap 450 ms later took a second parcel. After "Picked up by mistake", its customer still can't cancel it.
3. **A rider who is paid can record "Shop's fault", and the customer can't dispute that.** The ₦12,500 reaches no book, the customer gains no rung, and nothing appears under "For you to look at". Today only counts it as "our fault".
4. **A disabled customer can start again from the same mailbox.** After a refusal, Ada was disabled. She joined as ada+1@, ada+2@ and ada+3@, and had ₦37,500 offered to riders for the same street and phone. NOTES.md allows several accounts for a phone, and no screen points them out.
5. **A disabled rider's parcel isn't flagged.** Four days later, Today still had nothing to look at, and listed him as "Carrying 1". It takes up its customer's limit, and if it was paid for, the manager can only cancel it or take it back.
6. **A customer on hold can be told to cancel when they can't.** If their only order has been brought back, and the ladder is then lowered, they read "Cancel an order or ask the manager". That order has no Cancel button, and the app gives no way to reach the manager.
7. **A second tap under People undoes the first,** if it comes 450 ms or more later, since the opposite button takes its place. "Disable" twice left the account enabled, and "Make them a rider" twice left a manager a manager. The dialog does show the result.
8. **A rider's search that matches nothing says "No parcels are waiting.",** though 48 were. It also missed "ile ife" for Ilé-Ifẹ̀, which the manager's search finds.
9. **A phone number that looks right can be refused,** if it's pasted with no-break spaces or invisible direction marks. The message only says to enter a phone number.
