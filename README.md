# Change for the Checkouts

Self-checkout attendants order coin rolls and bundles of bills from a supermarket's cash office, and flag machines that have stopped. The office packs those first. When a kind runs out, the app proposes smaller coins of exactly the same value. Someone else then counts the bag, and both figures are kept. NOTES.md says who may do what.

## Starting it
    ADMIN_EMAIL=you@example.com ADMIN_PASSWORD=… stet run --watch    # http://127.0.0.1:8081

That account is the first manager. Sign in, add the machines under Checkouts, list the rolls and enter a delivery under Stock, and invite the others under People. With no mail settings, invitations are printed in the terminal. This and the tests need Node 22.15 or later, and the tests need Chromium.

    stet prove --thorough && stet test --thorough --scripts

## What's proved, and what's tested
**Proved**
- Any substitution that the search returns has exactly the missing value, and only kinds of smaller coin that it was told are in stock. It gives up if its total isn't exact, so that it finds one is only tested.
- No mutation lets the account that packed a bag confirm it, or lets its packer or its counter sign off a difference.
- No mutation deletes an order, or changes what was ordered, packed or counted.
- No mutation saves an order's step or a machine's flag in someone else's name.
- Only a manager adds, moves or removes a machine. Only the cash office changes the list of kinds or writes to the stock's log.
- Sorting the queue or the machines puts the stopped ones first, and loses none. Finding which have stopped is only tested.

**Checked on every change, and tested, but not proved**
- A line that isn't marked short is worth exactly what it asks for. Its type checks the substitutes whenever a line is made.
- Only the cash office packs. Packing takes just the bag's contents out of the stock, and canceling puts them back.
- The stock is never negative, and is the sum of its log, which is only added to.

The compiler checks that a query can read the stock or its log only through the test for the cash office. Attendants do see each bag, so they can tell when a kind has run out.

**Only tested**
- That a substitution is found whenever a line has one, which is compared with trying every choice, and how an order's lines share the spare coins.
- That the figures which are saved are the ones that were entered, and that allowed steps are accepted.
- Who may cancel, which roles may sign off, accounts, people acting at once, lost replies, crashes, and all that the page shows.

The two-person rule goes by account. A manager could invite a second address of their own, and any manager can demote or disable another.

## Reading the code
- share/ has rolls, lots and a bag's lines, which the server and the page both use.
- src/substitution.stet finds exact change, and src/bag_plan.stet plans a whole bag.
- src/state.stet has the tables and their rules, and src/access.stet says who may do what. An order goes through src/orders.stet, src/packing.stet and src/receiving.stet.
- site/src/ is the page. It uses Stet's look, data tables, dialogs, menus and toasts. The lists of rolls in its forms are the look's plain lists, since they have no columns to name, sort or filter.

## Putting it online
Stet's pages are experimental, and `stet doc KNOWN.pages` lists their known bugs.

For a hosting service, run `stet release --verify --target x86_64-linux-gnu` and then `stet deploy docker`, which adds a Dockerfile and out/backup. Ship everything in out/, and give it these settings. `stet doc DEPLOY BACKUPS` has the rest.
- HOST=0.0.0.0 serves other machines, and PORT is 8080 by default. HOSTS lists the names that people call it by, separated by commas, such as notes.example.com or a router's nas.lan or nas.fritz.box. The server refuses any other, apart from an address or a local name such as localhost.
- STET_BEHIND_PROXY=https says that a proxy in front of it handles TLS. With no proxy, as on a local network, set it to `none`. Passwords and cookies then travel unencrypted.
- DATA is the folder that it saves in, which has to be on a disk that lasts. After the first start, set DATA_THERE=1, so that it won't start empty if that disk is missing. Back it up with `out/backup --from FOLDER --to NEW_FOLDER`, and never with cp.
- ADMIN_EMAIL and ADMIN_PASSWORD add a manager. Use an address that's yours, since its mail can reset the password. If no manager can sign in, a new address adds another.
- SMTP is the mail relay's HOST:PORT, and SMTP_LOGIN is user:password@HOST if it needs a login. MAIL_FROM is the sender's address, and SITE_URL is where a mail's links lead.
