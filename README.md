# Pay at the Door

A cash-on-delivery shop in which trust is earned one parcel at a time. Each customer stands on a ladder of limits on how much they may have on order unpaid. An accepted parcel is one rung up, a refusal is two down, and the shop's own failures change nothing.

- **Customers** order within their limit, see what would raise it, and can dispute a refusal.
- **Riders** pick up parcels, record what happened at the door, and see the cash that they've collected.
- **The manager** keeps the products and the ladder, sees what a new ladder would do before saving it, and corrects outcomes.

NOTES.md has the rules, and the questions that the brief leaves open.

## Starting it

    ADMIN_EMAIL=you@example.com ADMIN_PASSWORD=a-long-password stet run --watch

Open http://127.0.0.1:8081 and sign in with those, as the manager. Add products, or the samples, under Products, and invite a rider under People. Customers join by themselves. `stet run` prints the mail that it would send, with its codes and links. It needs Node 22.15 or later.

    stet prove              # proves the claims
    stet test --scripts     # runs the tests, and tries the built server with Chromium and Python

## What's proved

For every mutation, including any that's added later (src/state.stet and src/order_rules.stet):
- No order takes a customer past the limit that their history gives, and what they have on order is the sum of their open orders. The store makes one change at a time, so that covers two orders at once. Gathering the history from the orders is only tested.
- Only a customer orders, in their own name and at the listed prices. No order is removed, and its lines and total never change.
- A customer can cancel only their own order, and only while it's waiting. A finished order is never opened again.
- Only the rider who carries a parcel records its outcome, and only a manager changes that. Neither can do so for their own order.
- Each change to an order adds one entry to its log, in the name of whoever made it, and leaves the earlier ones alone. That the entry names the right step is only tested.
- Only a manager changes the products or the ladder.

For single functions:
- Given a history, the rung is the one that the brief describes. The shop's failures never affect it, and correcting a refusal never lowers it (share/ladder.stet).
- The checkout's test of the limit lets through every order that fits. That the order is then saved is only tested.
- A saved address can be read only through one function, which gives it only to the order's customer, a manager, or the rider who is carrying it (src/access.stet).

These take Stet's store and sign-in on trust.

## What's only tested

- Every limit and total is compared with a plain model, over generated runs of orders, outcomes, corrections, new ladders and restarts (src/standing.tests).
- No route shows a customer's orders to another customer, or an outcome to a rider who didn't record it (src/access.tests).
- Races, lost replies, crashes and screens that are out of date.
- All that the page shows, including the manager's totals.

## The code

src/ is the server. Start at state.stet for the data and its rules, and access.stet for who may do what. site/src/ is the page, and share/ has what both use.

The page uses Stet's look, data table, dialogs, toasts, icons and avatar. It leaves out `uploads`, since a product's picture is an emoji, which costs no mobile data. It leaves out `tabs`, since the shop's categories filter one list and don't switch panels. Stet has no part for charts here, so the ladder and the daily chart are plain markup.

## Putting it online
Stet's pages are experimental, and have been tried mostly in Chromium.

For a hosting service, run `stet release --verify --target x86_64-linux-gnu` and then `stet deploy docker`, which adds a Dockerfile and out/backup. Ship everything in out/, and give it these settings. `stet doc DEPLOY BACKUPS` has the rest.
- HOST=0.0.0.0 serves other machines, and PORT is 8080 by default. HOSTS lists the names that people call it by, separated by commas, such as notes.example.com or a router's nas.lan or nas.fritz.box. The server refuses any other, apart from an address or a local name such as localhost.
- STET_BEHIND_PROXY=https says that a proxy in front of it handles TLS. With no proxy, as on a local network, set it to `none`. Passwords and cookies then travel unencrypted.
- DATA is the folder that it saves in, which has to be on a disk that lasts. After the first start, set DATA_THERE=1, so that it won't start empty if that disk is missing. Back it up with `out/backup --from FOLDER --to NEW_FOLDER`, and never with cp.
- ADMIN_EMAIL and ADMIN_PASSWORD add a manager. Use an address that's yours, since its mail can reset the password. If no manager can sign in, a new address adds another. Any manager can demote or disable the others.
- SMTP is the mail relay's HOST:PORT, and SMTP_LOGIN is user:password@HOST if it needs a login. MAIL_FROM is the sender's address, and SITE_URL is where a mail's links lead.
