# Pay at the Door

A cash-on-delivery shop in which trust is earned one parcel at a time. Each customer stands on a ladder of limits on how much they may have on order unpaid. An accepted parcel is one rung up, a refusal is two down, and the shop's own failures change nothing. A waiting parcel is on hold while its customer is over their limit or disabled. Each rider has a cash book, and the manager may set a ceiling on how much of the shop's money they set off with.

- **Customers** order within their limit, see what would raise it, and can dispute a refusal.
- **Riders** pick up parcels, record what happened at the door, and read their own cash book.
- **The manager** keeps the products and the ladder, sees what a new ladder would do before saving it, corrects outcomes, and settles the riders' cash under Cash, where small balances can be written off in one go.

NOTES.md has the rules, and any questions that are still open.

## Starting it

    ADMIN_EMAIL=you@example.com ADMIN_PASSWORD=a-long-password stet run --watch

Open http://127.0.0.1:8081 and sign in with those, as the manager. Add products, or the samples, under Products, and invite a rider under People. Customers join by themselves. `stet run` prints the mail that it would send, with its codes and links. It needs Node 22.15 or later.

    stet prove              # proves the claims
    stet test --scripts     # runs the tests, and tries the built server with Chromium and Python

## What's proved

The proofs cover the server, and the arithmetic that it shares with the page. It's only tested that the page shows their answers rightly, and sends just what a person saw and chose.

For every change that's saved, even by code that's added later (src/state.stet and src/order_rules.stet):
- No order takes a customer past the limit that their history gives, and nobody orders while they're over it. What they have on order is the sum of their open orders. The store makes one change at a time, so that covers two orders at once.
- Only a customer orders, in their own name and at the listed prices. Orders are numbered in one sequence. None is removed, and its lines and total never change.
- Nobody places more than 100 orders in a day, counting canceled ones.
- Every order has an address, which its customer gave and which never changes.
- No parcel is picked up while its customer is over their limit or disabled.
- A customer can cancel only their own order, and only while it's waiting and no rider has ever picked it up. A finished order is never opened again.
- Only the rider who carries a parcel records its outcome, and only a manager changes that. Neither can do so for their own order.
- Only a refusal is disputed, by its customer, and only once. Only a manager answers, and a correction never leaves a dispute open.
- Each change to an order adds one entry to its log, and leaves the earlier ones alone. The entry says truly what was done, by whom and when, and has a reason wherever NOTES.md asks for one.
- Only a manager changes the products, the ladder, the ceiling or someone else's name. A manager can record only themselves as an invitation's sender.

For every change too, about cash (src/state.stet and src/cash_rules.stet):
- A balance is the sum of its book's lines, and no line is ever changed or removed. A new line comes last, and says truly who made it, when, and what the balance then was.
- Whenever a parcel becomes or stops being accepted, exactly one line for its total goes in the book of the rider who recorded it. A parcel gets no other line.
- Every line but a rider's own delivery is made by a manager, and never in their own book.
- A hand-in or a write-off is for ₦1 up to what the rider owes, and a pay-back for ₦1 up to what the shop owes them. A reversal is the opposite of one of those that hasn't been reversed before. A write-off or a reversal has a reason.
- No pick-up takes a rider past the ceiling, unless they owed nothing and carried nothing. What they carry is the sum of their parcels that are on the way. As with orders, that covers two at once.

From the door to the limit (src/standing.stet, src/history_changes.stet and share/ladder.stet):
- A customer's history has the outcome of each of their parcels, once, and no others. A new outcome comes last, a correction keeps its place, and nothing else changes it.
- Their limit follows from that history: one rung up for each accepted parcel and two down for each refusal, never past the top or the bottom. The shop's failures never affect it, and correcting a refusal never lowers it.

Holds (src/holds.stet, src/access.stet, src/people.stet and src/limits.stet):
- A parcel is on hold exactly when it's waiting and its customer is over their limit or disabled. The hold says truly which of those it is, and by how many naira they're over.
- A rider's list of waiting parcels has none that's on hold, and misses no other but their own orders. That their round passes that list on unchanged is only tested.
- Disabling or enabling someone changes no order, history or rung, and changing the ladder changes no order or history. Nothing is saved for a hold.

What a customer is told (share/allowance.stet):
- A customer who follows the advice for an amount that's out of reach then has room for it. If it says to accept a number of parcels, no fewer would do. But it may say to pay for all their open orders when paying for one would be enough.

That the right requests are taken (src/checkout.stet, src/parcels.stet and src/settling.stet):
- An order is refused exactly when it isn't a customer's, is over the limit, would be their 101st of the day, or has a basket that's empty, has over 50 products, is out of date or lists a product twice. Otherwise it's saved with the lines and the address that were sent.
- Canceling, picking up, bringing back, recording, correcting, disputing and upholding are each taken exactly when NOTES.md allows it and the order hasn't changed since it was seen. Each is saved as it was asked for, and changes no other order. So the ceiling stops none of them but a pick-up.
- A hand-in, a write-off, a pay-back and a reversal are each taken exactly when NOTES.md allows it and the book hasn't changed since it was seen. Each is saved as it was asked for, and adds no other line.

Writing off small balances (src/small_balances.stet):
- The preview has every book that owes from ₦1 up to the amount, apart from the manager's own, and no other. Each has its true balance, the most owed comes first, and the total is their sum. Their names, and that none is listed twice, are only tested.
- Only a manager can confirm. Each book that they confirm gets one write-off, for exactly the balance that they confirmed and with their reason, and then owes nothing. It's skipped if it has changed or isn't covered. No other line is made.
- Whichever books are confirmed, one that owes nothing, is owed by the shop or owes more than the amount stays as it is. That amount is the one sent with the confirmation, since the server keeps no preview.
- The reply has the true count and total, and says just which books were skipped.

Who sees what (src/main.stet, src/access.stet, src/books.stet and src/privacy.stet):
- An order's street and phone number are given only to its customer, a manager, or the rider who is carrying it. Its area isn't private, since riders choose parcels by it.
- A customer's orders are given in full only to them or a manager. That's proved of the two functions that fetch them, and that no query goes round those is only tested.
- A cash book is given only to its rider or a manager, with its true balance and only its own lines. That no line is left out, and that no other query shows someone another's cash, are only tested.
- A person's name is given only to themselves, a manager, a rider who is carrying their parcel or in whose book they've made a line, or a customer whose order they've handled. That's proved of the account, an order, a round and a cash book. It's also proved that only seven other queries can read a name, but that those seven answer only a manager is only tested.

A day starts at midnight in Lagos, to the microsecond (src/shop_day.stet).

### Where the proofs stop
- They take Stet's store and sign-in on trust, including who is calling, what their role is, who is disabled, and that `Staff` refuses anyone but a manager.
- They say nothing of a call that panics, runs out of time or meets a full disk. That a valid request gets through the real server is only tested.
- The rules about changes don't vouch for data that an earlier release saved. A new release checks six things of that data, and won't start if one is false: the totals, the order numbers, that each order has an address, that no history has a gap or a repeat, and each book's balance and count of lines.
- The proofs about names and addresses don't cover one that somebody types into a reason, or what can be guessed from how long a reply takes.

## What's checked at run time

- Each ladder, product, name, address, amount and reason is checked against its type as it comes in. That's what makes each rung allow more than the one below it.

## What's only tested

- Limits, orders, holds, each rider's round and cash book, the ceiling, and the manager's overview are compared with a plain model (src/shop_model.tests). Its generated runs have every step of an order, settling and reversing, writing off small balances, attempts by the wrong person, changes of role, disabled accounts, new ladders and ceilings, passing days and restarts.
- No route shows a customer's orders to another customer, an outcome to a rider who didn't record it, a dispute or a correction's reason to any rider, a cash book to another rider or a customer, or a member's email address to anyone but a manager (src/access.tests). A rider can tell that a parcel is on hold, though, and may guess why. They may also guess at a dispute from a correction in their book.
- Each screen in a role's menu, and the basket, opens only for that role, apart from one's own account and orders (src/roles.tests).
- That the manager's changes to products, the ladder, the ceiling and people are taken, and that only a manager gives out roles.
- That removing a manager withdraws their invitations, and no others. Drawn runs of inviting, accepting, changing roles, disabling and restarting are compared with a plain model (src/invitations.tests). src/main.stet lets no other code invite, disable or demote anyone.
- That a shop saved before there were cash books opens, with empty books and no ceiling, and that an invitation whose sender isn't known goes when any manager is removed (test/upgrade.py).
- That an open basket keeps its address (src/shopping.tests), that a rider is asked about one parcel and told whether they got it (src/rounds.tests), and that the report on small balances reaches any screen (src/small_balances.tests).
- That no screen says there's nothing where there is something, for each fate of one parcel and for a search that matches nothing (src/denials.tests).
- The manager's tables, the total that riders owe, the preview of a new ladder, and all that the page shows.
- Races, lost replies and crashes.

## The code

src/ is the server. Start at state.stet for the data and its rules, and access.stet for who may do what. site/src/ is the page, and share/ has what both use.

The page uses Stet's look, data table, dialogs, toasts, tooltips, drafts, icons and avatar. It leaves out `uploads`, since a product's picture is an emoji, which costs no mobile data. It leaves out `tabs`, since the shop's categories filter one list and don't switch panels. The preview of small balances is a plain list and not a data table, so that no search or paging can hide a book that's about to be written off. The question before a pick-up is a plain dialog, since `dialog.confirm` drops its question when that parcel's row leaves the list. Stet has no part for charts here, so the ladder and the daily chart are plain markup.

## Putting it online
Stet's pages are experimental, and have been tried mostly in Chromium.

For a hosting service, run `stet release --verify --target x86_64-linux-gnu` and then `stet deploy docker`, which adds a Dockerfile and out/backup. Ship everything in out/, and give it these settings. `stet doc DEPLOY BACKUPS` has the rest.
- HOST=0.0.0.0 serves other machines, and PORT is 8080 by default. HOSTS lists the names that people call it by, separated by commas, such as notes.example.com or a router's nas.lan or nas.fritz.box. The server refuses any other, apart from an address or a local name such as localhost.
- STET_BEHIND_PROXY=https says that a proxy in front of it handles TLS. With no proxy, as on a local network, set it to `none`. Passwords and cookies then travel unencrypted.
- DATA is the folder that it saves in, which has to be on a disk that lasts. After the first start, set DATA_THERE=1, so that it won't start empty if that disk is missing. Back it up with `out/backup --from FOLDER --to NEW_FOLDER`, and never with cp. A release from before the cash books won't start on data that has a line or a ceiling, and nor will one from before invitations had senders on data that has one, so back up before those updates.
- ADMIN_EMAIL and ADMIN_PASSWORD add a manager. Use an address that's yours, since its mail can reset the password. If no manager can sign in, a new address adds another. Any manager can demote or disable the others.
- Removing a manager withdraws their invitations that haven't been accepted. **An account that was already accepted stays,** even if it's a second one of their own, so look through People afterward. Do that after the update that began recording senders too, since it doesn't withdraw the invitations of a manager who was removed before it.
- SMTP is the mail relay's HOST:PORT, and SMTP_LOGIN is user:password@HOST if it needs a login. MAIL_FROM is the sender's address, and SITE_URL is where a mail's links lead.
