# Pay at the Door

This is a web app for a cash-on-delivery shop, which loses a rider's trip whenever a parcel is refused. It limits how much each customer may have on order unpaid, by their place on a ladder. An accepted parcel moves them up one rung, a refusal moves them down two, and the shop's own failures change nothing.

Customers order within their limit, and see what would raise it. Riders pick up parcels, record what happened at the door, and each have a cash book of what they owe the shop. The manager keeps the products and the ladder, corrects outcomes, and settles the riders' cash. NOTES.md has all the rules.

## Trying it

You need Stet, and Node 22.15 or later. Start a new shop from this folder:

    ADMIN_EMAIL=you@example.com ADMIN_PASSWORD=a-long-password stet run --watch

It saves the shop in data/, and prints each mail in the terminal in place of sending it. Once it says "Open http://127.0.0.1:8081", open that address and play each part in turn.

1. **Stock the shop.** Sign in as you@example.com, with a-long-password. Under Products, press "Add sample products".
2. **Invite a rider.** Under People, press "Invite someone". Enter Rex and rex@example.com, press "Invite", and sign out.
3. **Join as a customer.** Press "Create an account". Enter ada@example.com, Ada and a-long-password, and press "Join". Enter the code from the terminal, and press "Join" again. The shop says "You can order ₦15,000 now, and pay at the door."
4. **Order.** Add Ofada rice to the basket, and press "Check out". Enter 4 Allen Avenue, Ikeja and 0803 123 4567, press "Place order", and sign out.
5. **Become the rider.** Open the link that the terminal printed for rex@example.com. Enter a-long-password, press "Set password" and then "Sign in with it", and sign in as rex@example.com.
6. **Deliver.** Press "Pick up", "Yes, pick it up", "Accepted and paid" and "Yes, it's paid". Rex now owes the shop ₦12,500. Sign out.
7. **See the new limit.** Sign in as ada@example.com. She has climbed a rung, so the shop says "You can order ₦25,000 now, and pay at the door."

## What's proved

`stet prove` proves these of the server, and of the arithmetic that it shares with the page. The first four hold for every change that's saved, even by code that's added later, or when two people act at once.

- **Limits.** No order takes a customer past their limit, or is their 101st of the day in Lagos. No parcel is picked up while its customer is over their limit or disabled.
- **Orders.** An order is its customer's own, at the listed prices. It's never removed, and its lines and address never change. Only the right person takes each step, and the log says truly what was done, by whom, when, and with any reason that's needed.
- **Cash.** A balance is the sum of its book's lines, which never change. A parcel gets one line whenever it becomes or stops being accepted. Only a manager settles or reverses, never in their own book, and never settles more than is owed. No pick-up takes a rider past the ceiling, unless they owed nothing and carried nothing.
- **Settings.** Only a manager changes the products, the ladder, the ceiling or someone else's name, and they invite only in their own name.
- **The ladder.** A limit follows from the customer's outcomes, each counted once and in order. Correcting a refusal never lowers it. A customer who follows the advice for an amount then has room for it.
- **Holds.** A parcel is on hold exactly when NOTES.md says, and the hold gives the true reason. A rider's list has no held parcel, and every other waiting one but their own orders.
- **Requests.** An order, each of its steps, a settlement and a reversal are taken exactly when NOTES.md allows and what the person saw hasn't changed. A basket also has to list some product, and none twice. Each is saved as it was asked for.
- **Small balances.** The preview has just the books that are covered. Only those that are confirmed, covered and unchanged are written off, and the report is true.
- **Privacy.** A street and a phone number reach only their customer, a manager or the rider who is carrying that parcel. A whole order or a cash book is fetched only for its owner or a manager. An account, an order, a round and a cash book give someone else's name only as the table in NOTES.md allows.

### Where the proofs stop
- They take Stet's store and sign-in on trust, including who is calling, what their role is, who is disabled, and that `Staff` refuses anyone but a manager.
- They say nothing of a call that panics, runs out of time or meets a full disk.
- The rules about changes don't vouch for data that an earlier release saved. A new release checks six things of that data, and won't start if one is false: the totals, the order numbers, that each order has an address, that no history has a gap or a repeat, and each book's balance and count of lines.
- The proofs about names and addresses don't cover one that somebody types into a reason, or what can be guessed from how long a reply takes. An order's area isn't private, since riders choose parcels by it.
- The advice never asks for more accepted parcels than it takes, but it may say to pay for all open orders when one would be enough.
- A small balance is measured against the amount that's sent with the confirmation, since the server keeps no preview.
- Each ladder, product, name, address, amount and reason is checked against its type as it comes in. That's what makes each rung allow more than the one below it.

## What's only tested

`stet test --scripts` runs the tests, and tries the built server with Chromium and Python. Among them are two plain models, which generated runs are compared with: one of the whole shop (src/shop_model.tests), and one of invitations (src/invitations.tests). These things are tested and not proved:

- The page shows the server's answers rightly, sends just what a person saw and chose, and opens each screen only for its role.
- A valid request gets through the real server, and races, lost replies and crashes do no harm.
- No query goes round the functions that guard orders and cash books. Only seven queries besides the four above can read a name, and it's tested that they answer only a manager.
- No route shows an outcome to a rider who didn't record it, a dispute or a correction's reason to any rider, or a member's email address to anyone but a manager. A rider can still tell that a parcel is on hold, and may guess why. They may also guess at a dispute from a correction in their book.
- A rider's round passes on the list of waiting parcels unchanged, and a cash book leaves out no line.
- The preview of small balances has the right names, and lists no book twice.
- The manager's tables and figures, and the preview of a new ladder, are right.
- The manager's changes to products, the ladder, the ceiling and people are taken, and only a manager gives out roles.
- Removing a manager withdraws the invitations that NOTES.md says, and no others. Sign-ins and invitations expire on time.
- Shops that were saved before there were cash books, or before invitations had senders, still open (test/upgrade.py).

## The code

The server is in src/, the page is in site/src/, and share/ has what both use. Start at src/state.stet for the data and the list of its rules, and at src/access.stet for who may do what.

The page uses Stet's look, data table, dialogs, toasts, tooltips, drafts, icons and avatar. It leaves out `uploads`, since a product's picture is an emoji, which costs no mobile data. It leaves out `tabs`, since the shop's categories filter one list and don't switch panels. The preview of small balances is a plain list and not a data table, so that no search or paging can hide a book that's about to be written off. The question before a pick-up is a plain dialog, since `dialog.confirm` drops its question when that parcel's row leaves the list. Stet has no part for charts here, so the ladder and the daily chart are plain markup.

## Putting it online
Stet's pages are experimental, and have been tried mostly in Chromium.

For a hosting service, run `stet release --verify --target x86_64-linux-gnu` and then `stet deploy docker`, which adds a Dockerfile and out/backup. Ship everything in out/, and give it these settings. `stet doc DEPLOY BACKUPS` has the rest.
- HOST=0.0.0.0 serves other machines, and PORT is 8080 by default. HOSTS lists the names that people call it by, separated by commas, such as notes.example.com or a router's nas.lan or nas.fritz.box. The server refuses any other, apart from an address or a local name such as localhost.
- STET_BEHIND_PROXY=https says that a proxy in front of it handles TLS. With no proxy, as on a local network, set it to `none`. Passwords and cookies then travel unencrypted.
- DATA is the folder that it saves in, which has to be on a disk that lasts. After the first start, set DATA_THERE=1, so that it won't start empty if that disk is missing. Back it up with `out/backup --from FOLDER --to NEW_FOLDER`, and never with cp. A release from before the cash books won't start on data that has a line or a ceiling, and nor will one from before invitations had senders on data that has one, so back up before those updates.
- ADMIN_EMAIL and ADMIN_PASSWORD add a manager. Use an address that's yours, since its mail can reset the password. If no manager can sign in, a new address adds another. Any manager can demote or disable the others.
- Removing a manager withdraws their invitations that haven't been accepted. **An account that was already accepted stays,** even if it's a second one of their own, so look through People afterward. Do that after the update that began recording senders too, since that update itself withdraws no invitation. One from a manager who was removed before it works until it expires, a week after it was sent, or until it's withdrawn or another manager is removed.
- SMTP is the mail relay's HOST:PORT, and SMTP_LOGIN is user:password@HOST if it needs a login. MAIL_FROM is the sender's address, and SITE_URL is where a mail's links lead.
