# Change for the Checkouts

This is a web app for a supermarket whose self-checkout machines need change. Attendants order rolls of coins and bundles of bills from the cash office, and flag any machine that has stopped, so that its bag is packed first. When a kind of roll runs out, the app proposes smaller coins of exactly the same value. A clerk packs the bag, someone else counts it, and both figures are kept. Each night a clerk counts the safe and closes a balance sheet, which shows where the cash went and what each machine was given.

SPEC.md is the owner's brief. NOTES.md says who may do what, and has the other rules.

## Your first bag
You need Stet, and Node 22.15 or later. Run this in the project's folder, and leave it running. It saves everything in the folder data/, which it creates.

    ADMIN_EMAIL=manager@example.com ADMIN_PASSWORD=rolls-and-bundles stet run

1. **Sign in.** Open http://127.0.0.1:8080, and sign in with that address and password. You're the first manager, and a manager can also do a clerk's work.
2. **Add a machine.** Under Checkouts, press "Add a machine", enter the number 1, and press "Add".
3. **Stock the office.** Under Stock, press "List the usual kinds", and then "Enter a delivery". Enter 20 for the dimes and 4 for the quarters, and press "Add to the stock". The office now holds $140.00.
4. **Invite an attendant.** Under People, enter Ann and ann@example.com, leave her role as attendant, and press "Invite". No mail is set up, so her link is printed in the terminal.
5. **Be Ann.** Open that link in a private window, so that you stay signed in as the manager in the first one. Enter the password `count-every-roll`, press "Set password" and "Sign in with it", and sign in as ann@example.com.
6. **Order change.** As Ann, press "Order change" on machine 1. Enter 6 for the quarters, which comes to $60.00, and press "Send the order".
7. **Pack the bag.** As the manager, open To pack, where the order says "Needs smaller coins". Open it. The office is two rolls short, so the page proposes "4 rolls of dimes in place of 2 rolls of quarters". The bag has 4 rolls of dimes and 4 of quarters, and is still worth $60.00. Press "The bag is packed". That leaves 16 rolls of dimes in stock, worth $80.00.
8. **Count it.** The manager packed the bag, and so can't confirm it. As Ann, open order 1 from the machine's card. Enter 4 for the dimes and 4 for the quarters, and press "Confirm my count". The order is now "Received", with $60.00 packed, $60.00 counted and a difference of $0.00.

If Ann's count had differed, she could have corrected it once, until a third person signed it off. The day's figures so far are under Sheets.

## What's proved, and what's only tested
The proofs are about the server, and take Stet's store and sign-in on trust. A call that panics saves nothing. There are four levels of assurance below.
- What's **proved of every change** holds for any feature that's added later, too.
- What's **proved of today's server** would need new proofs for a new feature.
- What's **checked on every call** is tested as the server runs, and nothing that fails is saved or shown.
- What's **only tested** has been tried on examples, many of them drawn at random.

The page is only tested. So where a rule goes by what someone entered or saw, the proof goes by what their page sent. Most proofs say what's never saved, and that a proper request goes through is only tested, unless a sentence says otherwise.

### The brief's promises
1. **A substitution has exactly the missing value, and only smaller coins that are in stock, or else the line is marked short.** It's proved of today's server that any substitution it finds is such a one, and that a bag's plan fits the stock, with all its lines together. The value and the smaller coins are also checked on every call that makes or reads a line. From that it's proved that a line is marked short just when it isn't worth what was ordered, and that it's never worth more. That a substitution is found whenever there is one, and has the most in the largest coins, is only tested, against trying every choice.
2. **Stopped machines come first.** It's proved of today's server that the clerk's queue has each waiting order once and no others, with those for stopped machines first, and the oldest first in each group. The list of machines is proved to have them all, with the stopped ones first.
3. **The person who packed a bag can't confirm it.** That's proved of every change, and goes by their account. See "Limits" for how one person could have two.
4. **The receiver's count is saved beside the packed amount, without replacing it.** It's proved of every change that what was ordered, packed or counted never changes. It's proved of today's server that the count is saved as it was entered, and that the order's page is sent each of those as it was saved.

### Orders and bags
**Proved of every change.** A new order gets the next number, and none is deleted. An order takes its steps one at a time and in sequence, so a counted bag is never canceled, and nothing more is done with a canceled order. A bag has just the lines that were ordered. Only the cash office packs or signs off, and nobody signs off a bag that they packed or counted. A bag's packer can't cancel it, and anyone else needs a reason that isn't blank. An attendant cancels only their own order, and only before it's packed. Only whoever counted a bag corrects its count, at most once, with a reason that isn't blank, and never after a sign-off. A correction changes neither the stock nor its log.

**Proved of today's server.** Each line of a bag gets all that there is of its own kind first, and a declined kind gets no substitutes. An order and a correction are saved with the figures that were entered, and a correction and a cancellation keep the reason that was given. A correction is only saved if it differs from the first count in some kind, and the order's page is sent it as it was saved. An order is only "received" if its count, or the correction if there is one, matches the bag in every kind. Nobody is denied permission for a step of an order that NOTES.md allows them.

**Checked on every call.** A bag is only planned if neither the order nor the stock has a kind twice.

**Only tested.** Tests alone cover how an order's lines share the spare coins, the limit on an order's value, which kinds a count or a correction may have, and that a matching count is never called a difference. They also cover the history, and the status, difference, names and times that an order's page is sent.

### The stock
**Proved of every change.** Only the cash office changes the stock or the list of kinds, and a kind that's in stock stays listed. The log is only added to, and the stock changes by just what it says. Packing takes just the bag's contents out, canceling puts them back, and no other step of an order changes the stock. A recount that changes it has a reason that isn't blank. Every other change is a delivery, which only adds, or comes with a step of an order.

**Proved of today's server.** A delivery and a recount are saved with the figures that were entered, and a recount keeps the reason that was given.

**Checked on every call.** The stock of a kind stays between 0 and 9,999.

**Only tested.** Tests alone cover the rest of the log's entries, such as their balances.

### Figures that change while someone is working
**Proved of today's server.** A bag is saved just as the clerk's page listed it, or not at all. A sign-off is refused if the count has been corrected and the signer's page didn't have the correction. A recount is refused if its kind has come in, gone out or been recounted since the figure that the page sent with it. A close is refused if any kind has done so since the books that the page sent.

**Only tested.** Tests alone show that the page sends the figures that the person worked from. A bag, recount, sign-off, order or cancellation is tested to be stopped once if its figures have changed, and otherwise never, through drawn waits, sign-ins, stalls, outages and other buttons. A bag is also compared with a plain model of the clerk, through drawn choices, reloads and links. That includes the server's check that the stock she began with gives the same bag.

### Balance sheets
**Proved of every change.** Only the open sheet is closed, by the cash office, and its saved figures and lists then never change. It opens with just what the one before closed with, for each kind and each machine, and sheet 1 with nothing. Each of its kinds closes with the stock at that moment, and each listed kind has a row. It records which corrections were made before it closed. A sheet is only checked once it's closed, at most once, and by someone in the cash office other than its closer.

**Proved of today's server.** A close is refused unless it's for the open sheet and every listed kind has a figure. The stock is then just what was entered, and the log gains only recounts that change a figure. The page is sent a closed sheet's rows, lists of orders, and recounts' figures and reasons as they were saved. The open sheet that it's sent opens as the last one closed, and closes with the stock as it is now. A check goes through just when NOTES.md allows it, and its note is saved as it was entered.

**Checked on every call.** Whenever a kind's row, a machine's row or a total is made or read, it's checked to balance. That none ever fails is only tested.

**Only tested.** Tests alone show that each entry, bag and correction is on the right sheet and in the right column, and that each of a close's recounts gets its own kind's reason. They also cover a sheet's lists and totals, the list of sheets, and which kinds a refused close names.

### People and privacy
**Proved of every change.** No step, flag, entry in the log, close or check is saved in someone else's name. Only a manager adds, moves or removes a machine. No account is given a name that another has.

**Proved of today's server.** Nothing that an attendant can look up, even a refusal, depends on the stock, its log or the sheets. That proof leaves out only the managers' list of people. Attendants do see each bag, so they can tell when a kind has run out. The compiler also checks that only the rules, and the test for the cash office, can open a row of the stock, its log or the sheets.

**Checked on every call.** Only a manager sets someone else's name.

**Only tested.** Tests alone cover accounts, which spellings count as one name, that a free name is accepted, that a refused invitation sends no mail, and how start-up managers are numbered. They also show that an attendant's writes give nothing away about the stock or the sheets, and that only a manager can tell someone's email address. Timing isn't tested.

### The whole app
The proofs say nothing of records that an older release saved. Two rules are checked on those too, at the first start after such a check has changed: a bag has the lines that were ordered, and the stock is the sum of its log. The rest of this section is only tested.
- The server accepts, refuses and shows what a plain model does, on drawn steps by four people. Other tests have people acting at once, lost replies and crashes.
- No request panics. The two searches for one never get a close saved, so only the model and the scenes try that. Which other calls they get saved depends on luck.
- After a year of 365 sheets and 12,000 orders, the server sends the list and any sheet within a second, even once every count has been corrected (test/a_year.mjs). Drawing them was timed by hand in Chromium. It took under 0.2 seconds with 600 differences unsigned, and 0.7 with all 12,000.

## Limits
- The money is US dollars.
- A tab remembers a clerk's "Mark short instead", and the list that she last saw, through Back, a reload or a link, until she signs out. **Another tab starts afresh,** so pack a bag in the tab where you began it.
- A printout from a device that's offline has the current time on old figures.
- A correction can't keep a kind that wasn't packed and has since been taken off the list.
- A mistyped delivery can only be put right by a recount, which the sheet shows as a loss or a gain.
- One clerk can recount alone, and so can write off any amount by giving a reason.
- In an office of two, where one packs a bag and the other counts it, a difference waits for a third person.
- Every rule about who took a step goes by account. A manager can invite a second address of their own under a new name, with no other manager's consent, and any manager can demote or disable another.
- A disabled manager's invitations still work.
- Names that merely look alike aren't caught, such as "Ann" and "Ann.", or one with a Cyrillic "А" or an invisible character. Capitals follow Unicode's default rules, so the Turkish "Aydın" and "AYDIN" are two names. Accounts that shared a name before names had to differ still share it.

## Working on it
With `stet run --watch`, the app is at http://127.0.0.1:8081 and follows your edits. This runs the proofs and the tests, which need Chromium and take a quarter of an hour or so.

    stet prove --thorough && stet test --thorough --scripts

- share/ has rolls, lots and a bag's lines, which the server and the page both use.
- src/state.stet has the tables, and lists their rules, which are in src/*_rules.stet by subject. src/access.stet says who may do what, and src/naming.stet says when two names are the same.
- An order goes through src/orders.stet, src/packing.stet and src/receiving.stet. src/bag_plan.stet plans its bag, and src/substitution.stet finds exact change.
- src/balancing.stet works out the open sheet from the last closed one, and src/closing.stet saves it whole. src/sheet.stet has its types, and src/sheets.stet its queries.
- site/src/ is the page. It uses Stet's look, data tables, dialogs, menus and toasts. The lists of rolls in its forms, and of recounts and orders on a sheet, are the look's plain lists, since they have no columns to name, sort or filter.
- site/src/deciding.stet says how a form holds on to the figures that it began with. The compiler keeps `calls.deciding_on` out of the page, since it forgives some changes.
- src/helpers/ has what the tests share, and src/example.tests plays "Your first bag" through the page.

## Putting it online
Stet's pages are experimental, and `stet doc KNOWN.pages` lists their known bugs.

For a hosting service, run `stet release --verify --target x86_64-linux-gnu` and then `stet deploy docker`, which adds a Dockerfile and out/backup. Ship everything in out/, and give it these settings. `stet doc DEPLOY BACKUPS` has the rest.
- HOST=0.0.0.0 serves other machines, and PORT is 8080 by default. HOSTS lists the names that people call it by, separated by commas, such as notes.example.com or a router's nas.lan or nas.fritz.box. The server refuses any other, apart from an address or a local name such as localhost.
- STET_BEHIND_PROXY=https says that a proxy in front of it handles TLS. With no proxy, as on a local network, set it to `none`. Passwords and cookies then travel unencrypted.
- DATA is the folder that it saves in, which has to be on a disk that lasts. After the first start, set DATA_THERE=1, so that it won't start empty if that disk is missing. Back it up with `out/backup --from FOLDER --to NEW_FOLDER`, and never with cp. Once a sheet has been closed, a release from before there were sheets won't start on it, and likewise once a count has been corrected.
- ADMIN_EMAIL and ADMIN_PASSWORD add a manager. Use an address that's yours, since its mail can reset the password. If no manager can sign in, a new address adds another.
- SMTP is the mail relay's HOST:PORT, and SMTP_LOGIN is user:password@HOST if it needs a login. MAIL_FROM is the sender's address, and SITE_URL is where a mail's links lead.
