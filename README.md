# Change for the Checkouts

Self-checkout attendants order coin rolls and bundles of bills from a supermarket's cash office, and flag machines that have stopped. The office packs those first. When a kind runs out, the app proposes smaller coins of exactly the same value. Someone else then counts the bag, and both figures are kept. They can correct their count once, until it's signed off. Each night a clerk counts the safe and closes a balance sheet, which shows where the cash went and what each machine was given. NOTES.md says who may do what.

If the figures change while someone is packing, recounting, signing off or ordering, their next press saves nothing and says so. A tab remembers a clerk's "Mark short instead", and the list that she last saw, through Back, a reload or a link, until she signs out. **Another tab starts afresh,** so pack a bag in the tab where you began it.

## Starting it
    ADMIN_EMAIL=you@example.com ADMIN_PASSWORD=… stet run --watch    # http://127.0.0.1:8081

That account is the first manager. Sign in, add the machines under Checkouts, list the rolls and enter a delivery under Stock, and invite the others under People. The balance sheets are under Sheets. With no mail settings, invitations are printed in the terminal. This and the tests need Node 22.15 or later, and the tests need Chromium.

    stet prove --thorough && stet test --thorough --scripts

## What's proved, and what's tested
The proofs are about the server, and take Stet's store and sign-in on trust. A call that panics saves nothing. They have two gaps throughout:
- **The page is only tested.** Where a rule goes by what someone entered or saw, the proof goes by what their page sent. That it sends the figures that they worked from is only tested.
- **Most of them say what's never saved.** That a proper request goes through is only tested, unless a line below says otherwise.

**Proved of every change,** including any kind that's added later
- The account that packed a bag can't confirm it or cancel it. Only the cash office packs or signs off, and nobody signs off a bag that they packed or counted.
- An attendant cancels only their own order, and only before it's packed.
- A packed order is only canceled with a saved reason that isn't blank.
- An order takes its steps one at a time and in sequence. A counted bag is never canceled, and nothing more is done with a canceled order.
- A new order gets the next number. No order is deleted, and what was ordered, packed or counted never changes.
- Only whoever counted a bag corrects its count, at most once, with a saved reason that isn't blank, and never after a sign-off. A correction changes neither the stock, its log, what was packed nor the first count.
- A bag has just the lines that its order asked for.
- Packing takes just the bag's contents out of the stock, and canceling puts them back. No other step of an order changes the stock.
- The stock's log is only added to, and the stock changes by just what the log says. A kind that's in stock stays listed.
- A recount that changes the stock has a saved reason that isn't blank. Every other change to the stock is a delivery, which only adds, or comes with a step of an order.
- No step, flag or entry in the log is saved in someone else's name.
- No account is given a name that another has. Which spellings count as one name is only tested.
- Only a manager adds, moves or removes a machine. Only the cash office changes the list of kinds or the stock.
- A closed sheet's saved figures and lists never change. Only the open sheet is closed, by the cash office and in the closer's own name.
- A sheet opens with just what the one before closed with, for each kind and each machine, and sheet 1 with nothing. Each of its kinds closes with the stock at that moment, and each listed kind has a row.
- A closed sheet records which corrections were made before it closed. That its figures include the right ones is only tested.
- A sheet is only checked once it's closed, at most once, and by someone in the cash office other than its closer, in their own name.

These say nothing of records that an older release saved. Two rules are checked on those too, at the first start after such a check has changed: a bag has the lines that were ordered, and the stock is the sum of its log.

**Proved of what the server does today.** A new feature would need proofs of its own.
- A substitution has exactly the missing value, and only smaller coins. It isn't proved that one is found whenever there is one, or that it uses the largest coins.
- A bag's plan fits the stock, with all its lines and substitutes together. Each line gets all that there is of its own kind first, and a declined kind gets no substitutes.
- A bag is saved just as the clerk's page listed it, or not at all.
- An order, a count, a correction, a delivery and a recount are saved with the figures that were entered. A correction, a recount and a cancellation keep the reason that was given.
- A correction is only saved if it differs from the first count in some kind.
- A sign-off is refused if the count has been corrected and the signer's page didn't have the correction.
- A recount is refused if its kind has come in, gone out or been recounted since the figure that the clerk's page sent with it. That this is the figure from when they began counting is only tested.
- An order is only "received" if its count, or the correction if there is one, matches the bag in every kind. That a matching count is never called a difference is only tested.
- An order's page is sent what was ordered, packed, counted and corrected, as they were saved. The status, difference, names and times that it's sent are only tested.
- The clerk's queue has each waiting order once, and no others. Those for stopped machines come first, and within each group the oldest does. The list of machines has them all, with the stopped ones first.
- Nobody is denied permission for a step of an order that NOTES.md allows them.
- A close is refused unless it's for the open sheet, every listed kind has a figure, and the stock hasn't moved since the books that the clerk's page sent with it. The stock is then just what was entered, and the log gains only recounts that change a figure. That each recount gets its own kind's reason is only tested.
- The page is sent a closed sheet's rows, lists of orders, and recounts' figures and reasons as they were saved. The open sheet that it's sent opens as the last one closed, and closes with the stock as it is now.
- A check of a sheet goes through just when NOTES.md allows it, and its note is saved as it was entered.
- Nothing that an attendant can look up, even a refusal, depends on the stock, its log or the sheets. That leaves out only the managers' list of people. Attendants do see each bag, so they can tell when a kind has run out.

**Checked as it runs**
- Whenever a line is made or read, its type checks that any substitutes are smaller coins that are worth exactly what's missing. It's proved from this that a line is marked short just when it isn't worth what was ordered, and that it's never worth more.
- That a sheet balances is checked on every call: whenever a kind's row, a machine's row or a total is made or read, its type checks the sum. One that failed would be neither shown nor saved. That none ever fails is only tested.
- A plan is only made if neither the order nor the stock has a kind twice.
- The stock of a kind stays between 0 and 9,999, and only a manager sets someone else's name.

The compiler also checks that only the rules, and the test for the cash office, can open a row of the stock, its log or the sheets.

**Only tested**
- That a substitution is found whenever a line has one, and is the one with the most in the largest coins. Both are compared with trying every choice. How an order's lines share the spare coins is tested too.
- That a bag, recount, sign-off, order or cancellation is stopped once if its figures have changed, and otherwise never, on drawn waits, sign-ins, stalls, outages and other buttons.
- That the same goes for a bag through drawn choices, reloads and links, which is compared with a plain model of the clerk. That includes the server's check that the stock she began with gives the same bag.
- That the whole server accepts, refuses and shows what a plain model does, on drawn steps by four people. That includes corrections, a change of role, "running again", closing, checking and every sheet.
- That a count or a correction has just the kinds that it may.
- That each entry, bag and correction is on the right sheet and in the right column, what a sheet's lists and totals have, the list of sheets, and which kinds a refused close names.
- That after a year of 365 sheets and 12,000 orders, the server sends the list and any sheet within a second, even once every count has been corrected (test/a_year.mjs). Drawing them was timed by hand in Chromium. It took under 0.2 seconds with 600 differences unsigned, and 0.7 with all 12,000.
- That a free name is accepted, that a refused invitation sends no mail, and how start-up managers are numbered.
- That an attendant's writes give nothing away about the stock or the sheets, and that only a manager can tell someone's email address. Timing isn't tested.
- That no request panics. The two searches for one never get a close or a new password saved. The model tries the first on drawn steps, and only scenes try the second.
- The limit on an order's value, the rest of the log's entries, such as their balances, the history, accounts, people acting at once, lost replies, crashes, and all that the page shows.

**Limits of the two-person check.** Every rule about who took a step goes by account.
- A manager can still invite a second address of their own under a new name, and any manager can demote or disable another.
- Names that merely look alike aren't caught, such as "Ann" and "Ann.", or one with a Cyrillic "А" or an invisible character. Capitals follow Unicode's default rules, so the Turkish "Aydın" and "AYDIN" are two names.
- Accounts that shared a name before names had to differ still share it.

## Other limits
- The money is US dollars.
- One clerk can recount alone, and so write off any amount for a reason that they type.
- In an office of two, where one packs a bag and the other counts it, a difference waits for a third person.
- A printout from a device that's offline has the current time on old figures.
- A disabled manager's invitations still work.
- A correction can't keep a kind that wasn't packed and has since been taken off the list.
- A mistyped delivery can only be put right by a recount, which the sheet shows as a loss or a gain.

## Reading the code
- share/ has rolls, lots and a bag's lines, which the server and the page both use.
- src/substitution.stet finds exact change, and src/bag_plan.stet plans a whole bag.
- src/naming.stet says when two names are the same, and gives them out.
- src/state.stet has the tables and their rules, and src/access.stet says who may do what. An order goes through src/orders.stet, src/packing.stet and src/receiving.stet.
- src/balancing.stet works out the open sheet from the last closed one, and src/closing.stet saves it whole. src/sheet.stet has its types, and src/sheets.stet its queries.
- site/src/ is the page. It uses Stet's look, data tables, dialogs, menus and toasts. The lists of rolls in its forms, and of recounts and orders on a sheet, are the look's plain lists, since they have no columns to name, sort or filter.
- site/src/deciding.stet holds the figures that a form began with, and site/src/filling.stet does that for a bag. The compiler keeps `calls.deciding_on` out of the page, since it forgives some changes.

## Putting it online
Stet's pages are experimental, and `stet doc KNOWN.pages` lists their known bugs.

For a hosting service, run `stet release --verify --target x86_64-linux-gnu` and then `stet deploy docker`, which adds a Dockerfile and out/backup. Ship everything in out/, and give it these settings. `stet doc DEPLOY BACKUPS` has the rest.
- HOST=0.0.0.0 serves other machines, and PORT is 8080 by default. HOSTS lists the names that people call it by, separated by commas, such as notes.example.com or a router's nas.lan or nas.fritz.box. The server refuses any other, apart from an address or a local name such as localhost.
- STET_BEHIND_PROXY=https says that a proxy in front of it handles TLS. With no proxy, as on a local network, set it to `none`. Passwords and cookies then travel unencrypted.
- DATA is the folder that it saves in, which has to be on a disk that lasts. After the first start, set DATA_THERE=1, so that it won't start empty if that disk is missing. Back it up with `out/backup --from FOLDER --to NEW_FOLDER`, and never with cp. Once a sheet has been closed, a release from before there were sheets won't start on it, and likewise once a count has been corrected.
- ADMIN_EMAIL and ADMIN_PASSWORD add a manager. Use an address that's yours, since its mail can reset the password. If no manager can sign in, a new address adds another.
- SMTP is the mail relay's HOST:PORT, and SMTP_LOGIN is user:password@HOST if it needs a login. MAIL_FROM is the sender's address, and SITE_URL is where a mail's links lead.
