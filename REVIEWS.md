# Reviews

Each review describes the commit that it names. Bugs 1, 2, 3, 5 and 6 have since been fixed, and so
has the gap about a bag's changed list. What bug 4 describes is now a rule in NOTES.md.

## 2027-01-09, of 335e1a2 (issue 20)

All of this was seen on the built server, with the page in Chromium. Unless a case says otherwise, it
begins as TICKET.md's do: order 1 is packed with 5 quarters, and 20 dimes and 4 quarters are left.

### Bugs, worst first

**1. After signing in again, a stale recount, sign-off, bag or order is saved with no warning.**
Di has a form open when her session ends, as it does if she changes her password on another device,
or a manager disables and enables her. The page is hidden behind "Your session has ended". Someone
else makes a change, and she signs in there and presses the form's button once. The page then has the
new figures beside her old typing, and doesn't say that anything changed.

| Di has begun | Meanwhile | The right answer | What the program did |
|-|-|-|-|
| A recount of the dimes: 19, "one lost" | Cal packs 5 dimes, leaving 15 on the books | Refuse it. NOTES.md: "A recount is refused if any of its kind has come in, gone out or been recounted since it began" | Saved 19, and logged **+4**, "one lost". The safe has 14, so the books are $25 over |
| To sign off Ann's count of 4: "Ten dollars short" | Ann corrects it to 3 | Refuse it. TICKET.md: "Refuse a sign-off if the count has been corrected since the signer saw it, and say so" | Signed off −$20 in Di's name, with that note |
| To pack another order for 5 quarters, listed as 4 quarters and 2 dimes | 10 quarters are delivered | Refuse it. NOTES.md: a bag can't be packed if its "proposal has changed since the clerk saw it" | Saved the bag as 5 quarters, and left the dimes on the books |
| An order of 2 dimes for machine 2 | Ann orders the same | Refuse it. NOTES.md: "An order is refused unless its machine's open orders are the ones that the person saw" | Placed a second order |

Each is refused if the session doesn't end. So is the sign-off if the correction comes before the
session ends. Closing a sheet is refused either way, as it should be.

**2. "Mark short instead" lets a change to another line of the bag through.** List nickels, with
none in stock. Ann orders 2 nickels and 5 quarters, and Di opens the order, which says to pack 4
quarters and 2 dimes. While she fills the bag, 2 nickels are delivered. She presses "Mark short
instead" for the quarters, takes the dimes out, and presses "The bag is packed".
- The right answer is to stop her once, since the nickels' line has changed since she saw it, and not
  by her choice. That's what happens if she doesn't decline the dimes.
- The program saved a $44 bag with the 2 nickels, where she had packed $40. The list on the screen had
  gained their row, but nothing pointed it out.

**3. A substitution doesn't always use the largest coins, if a coin comes in two sizes of roll.**
Start afresh with the usual kinds, and add $1 coins in a $20 roll. Deliver 19 of the $25 rolls, 5 of
the $20 rolls and 10 dimes. Order one $500 bundle of $5 bills.
- The right answer is all $1 coins, as 16 × $25 + 5 × $20. NOTES.md: "A substitution uses the largest
  coins that it can."
- The program proposed 19 × $25, 1 × $20 and a roll of dimes. The value is right. Its summary also
  doesn't tell the sizes apart: "19 rolls of $1 coins + 1 roll of $1 coins + 1 roll of dimes".

**4. A count of the safe comes back after a reload, though the list of kinds has changed.** On the
closing form, type 20 and 4. Someone adds nickels to the list. Reload.
- The right answer is a blank form. NOTES.md has a count come back only "if the books haven't changed
  since it began", and a close's refusal calls a new kind a change to the books.
- The 20 and the 4 came back. This does little harm, since the nickels' box is blank and required.

### Gaps that could hurt, for the owner to decide
- **A correction can leave a sheet with a loss that it doesn't explain.** Ann counts 5, sheet 1 is
  closed, she corrects to 4, and Di signs off. Sheet 2 has machine 1 with $0 packed, −$10 counted and a
  difference of −$10, and names no order. This is NOTES.md's open question.
- **A true correction can be impossible.** Ann counts 4 quarters and 1 roll of nickels, which wasn't
  packed. A clerk takes nickels off the list. Her correction to 5 quarters and the same roll is
  refused, so she has to drop a roll that she has, or get the kind listed again.
- **One person can get round the two-person check.** A manager packed a bag, and confirmed it from a
  second account that they had invited. "Ａｎｎ", and "Ann" with an invisible space, were both
  accepted as names beside "Ann".
- **One clerk can write off any amount.** A recount took $5,000 of $1 bills to 0, for the reason "x".
- **Bills never stand in.** A $500 bundle of $5 bills was marked short with $5,000 of $1 bills in
  stock.

### Tried, with nothing wrong
- Eight callers at once, through three kills of the server, made 1,988 orders, 50 corrections and 788
  closes. No step of an order that was answered was lost, no closed sheet changed, and the sheets
  added up to the orders.
- 29,250 proposals from the usual kinds were compared with trying every split. None had a short line
  that the spare coins could make up, or was short where another split covers the whole order.
- A delivery, an order, a correction and a close each lost its reply in a 40-second outage, and was
  saved once. A recount was still refused after a restart and a bag.
- A double click or a second Enter on a refused close, Back to a sign-off after a correction, two
  people counting one bag, and counts such as 2.0, 1e1, 2,0 and 9,999.
- Calls by a visitor and an attendant, numbers and pages out of range, inviting or withdrawing an
  account that's in use, and two managers disabling each other at once.
- A queue of 200 orders of $10,000 took 20 ms, and 0.4 s with single pennies listed as a kind.
- A corrected order on a phone, and the time on a second printout of the open sheet.

## 2027-01-09, of aca61da (issue 23)

This looked where the review above didn't. The code is the same, so its four bugs still stand, and
weren't tried again. All of this was seen on the built server, with the page in Chromium, and each
case begins as those above do, with a machine 2 as well.

### Bugs, worst first

**5. "Mark short instead" is forgotten after Back or a reload, and the declined coins are saved as
packed.** Ann orders 6 quarters for machine 2. Di opens the order, presses "Mark short instead", and
fills the bag with the 4 quarters that are listed. She looks at Stock and goes Back, or the page
reloads. She presses "The bag is packed". Nobody else has done anything.
- The right answer is a $40 bag that's marked short, or else to tell her that her choice was dropped.
  NOTES.md: "The clerk may decline a substitution. The line is then marked short." A count that's typed
  on this page comes back after the same steps.
- The program saved a $60 bag with 4 rolls of dimes, and took them off the books, leaving 16 where the
  safe has 20. Ann's true count then differed by −$20. The list on the screen had gone back to $60,
  but nothing pointed that out. Following "Pack its bag first" and going Back does the same.

**6. Pressing "Running again" on the same page lets a stale sign-off, bag or order through.** Machine 1
is flagged as stopped, and Ann counts 4 quarters. Di opens order 1, and types "Ten dollars short". Ann
corrects the count to 3. Ten and a half minutes later Di comes back to the page, presses "Running
again", and presses "Sign off" once.
- The right answer is to refuse it. TICKET.md: "Refuse a sign-off if the count has been corrected since
  the signer saw it, and say so." That's what happens after the same wait if she doesn't press "Running
  again".
- The program signed off −$20 in her name, with that note, and didn't say that anything had changed.
- Packing goes the same way. A stopped machine's order for 5 quarters was listed as 4 quarters and 2
  dimes, and 10 quarters were delivered. After the wait and "Running again", it was saved as 5 quarters.
- No wait is needed if the page's live updates have stalled, which was tried with a proxy that held back
  the replies to `/_calls/live`. The sign-off and the bag then went through, and so did a second order
  for 2 dimes that Bo had begun before Ann placed hers. Without "Running again", all three were refused.

### Gaps that could hurt, for the owner to decide
- **A bag's changed list isn't pointed out after Back or a reload.** Di fills the bag with 4 quarters
  and 2 dimes, and looks at Stock. 10 quarters are delivered, and she goes Back. The page lists 5
  quarters, and one press saves that. She's stopped once if she stays on the page. This is a bug if
  "since the clerk saw it" in NOTES.md means the list that she packed from.
- **A printout can put a new time on old figures.** With the open sheet on a device that had been
  offline for two minutes, the printout had the current time and a closing value of $140, where the
  books had $645. The screen said that the page couldn't be brought up to date, but the printout didn't.
- **Disabling a manager leaves their invitations working.** Mo invited a second address as a manager,
  and was then disabled. That link still set a password, and the new manager signed in.
- **A mistyped delivery can only be put right as a loss.** After 200 dimes were entered for 20, and the
  stock was recounted, sheet 1 had $900 too much delivered and −$900 under Recounts.
- **A recount doesn't say which size it's for.** With $1 bills in both $20 and $100 bundles, the dialog
  says only "Recount the $1 bills" and "There should be 30 bundles of $1 bills".
- **An early order is hard to find by its number.** Among 12,000 orders, a search for 12 gives 439,
  with the newest first.

### Tried, with nothing wrong
- Data from three earlier releases (c758529, 4e96f87 and 077e068) was upgraded, corrected and closed,
  and its sheets added up. A sign-off from a page of the old release was refused, and each old release
  then refused to start on the new data.
- Each data file was cut short, altered, emptied and removed. The server either refused to start or
  had the right stock. A second server on the same folder was refused.
- A recount and a sign-off that were pressed in an outage, while someone else made a change, were still
  stopped once. So were they, a bag and an order after a double click or a held Enter, and so was a
  recount in a frozen tab, or after the same clerk had packed a bag in another.
- A shared device: signing out, Back, and someone else signing in brought back no figures or typing.
  A clerk who was demoted lost the stock screen at once.
- Invitations that were sent again, withdrawn or disabled, a reset link after a change of password,
  an ADMIN_EMAIL that's in use, and a mail relay that was down through a restart or refused an address.
- Plain HTTP under a local name, eight tabs in one browser, typing before the script had loaded, and a
  dialog whose card or row moved while it was open.
- Amounts such as 0,50, $10, 2,000 and 08, and a close with ten kinds, two of them $1 bills. Screens
  from 320 to 900 pixels wide with a million dollars in stock and the longest notes lost no figure,
  though two of them scrolled sideways on a phone.
- With 12,000 differences unsigned, To pack opened in about 2 seconds, and Orders and Stock in under 1.
