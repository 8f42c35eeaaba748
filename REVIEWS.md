# Reviews

## 2027-01-09, of 335e1a2 (issue 20)

All of this was seen on the built server, with the page in Chromium. Unless a case says otherwise, it
begins as TICKET.md's do: order 1 is packed with 5 quarters, and 20 dimes and 4 quarters are left.

### Bugs, worst first

**1. After signing in again, a stale recount, sign-off, bag or order is saved with no warning.**
Di has a form open when her session ends, as it does if she changes her password on another device,
or a manager disables and enables her. The page is hidden behind "Your session has ended". Someone
else makes a change, and she signs in there and presses the form's button once. The page then has the
new figures beside her old typing, and doesn't say that anything changed.

| Di has begun | Meanwhile | The right answer | What the program did |
|-|-|-|-|
| A recount of the dimes: 19, "one lost" | Cal packs 5 dimes, leaving 15 on the books | Refuse it. NOTES.md: "A recount is refused if any of its kind has come in, gone out or been recounted since it began" | Saved 19, and logged **+4**, "one lost". The safe has 14, so the books are $25 over |
| To sign off Ann's count of 4: "Ten dollars short" | Ann corrects it to 3 | Refuse it. TICKET.md: "Refuse a sign-off if the count has been corrected since the signer saw it, and say so" | Signed off −$20 in Di's name, with that note |
| To pack another order for 5 quarters, listed as 4 quarters and 2 dimes | 10 quarters are delivered | Refuse it. NOTES.md: a bag can't be packed if its "proposal has changed since the clerk saw it" | Saved the bag as 5 quarters, and left the dimes on the books |
| An order of 2 dimes for machine 2 | Ann orders the same | Refuse it. NOTES.md: "An order is refused unless its machine's open orders are the ones that the person saw" | Placed a second order |

Each is refused if the session doesn't end. So is the sign-off if the correction comes before the
session ends. Closing a sheet is refused either way, as it should be.

**2. "Mark short instead" lets a change to another line of the bag through.** List nickels, with
none in stock. Ann orders 2 nickels and 5 quarters, and Di opens the order, which says to pack 4
quarters and 2 dimes. While she fills the bag, 2 nickels are delivered. She presses "Mark short
instead" for the quarters, takes the dimes out, and presses "The bag is packed".
- The right answer is to stop her once, since the nickels' line has changed since she saw it, and not
  by her choice. That's what happens if she doesn't decline the dimes.
- The program saved a $44 bag with the 2 nickels, where she had packed $40. The list on the screen had
  gained their row, but nothing pointed it out.

**3. A substitution doesn't always use the largest coins, if a coin comes in two sizes of roll.**
Start afresh with the usual kinds, and add $1 coins in a $20 roll. Deliver 19 of the $25 rolls, 5 of
the $20 rolls and 10 dimes. Order one $500 bundle of $5 bills.
- The right answer is all $1 coins, as 16 × $25 + 5 × $20. NOTES.md: "A substitution uses the largest
  coins that it can."
- The program proposed 19 × $25, 1 × $20 and a roll of dimes. The value is right. Its summary also
  doesn't tell the sizes apart: "19 rolls of $1 coins + 1 roll of $1 coins + 1 roll of dimes".

**4. A count of the safe comes back after a reload, though the list of kinds has changed.** On the
closing form, type 20 and 4. Someone adds nickels to the list. Reload.
- The right answer is a blank form. NOTES.md has a count come back only "if the books haven't changed
  since it began", and a close's refusal calls a new kind a change to the books.
- The 20 and the 4 came back. This does little harm, since the nickels' box is blank and required.

### Gaps that could hurt, for the owner to decide
- **A correction can leave a sheet with a loss that it doesn't explain.** Ann counts 5, sheet 1 is
  closed, she corrects to 4, and Di signs off. Sheet 2 has machine 1 with $0 packed, −$10 counted and a
  difference of −$10, and names no order. This is NOTES.md's open question.
- **A true correction can be impossible.** Ann counts 4 quarters and 1 roll of nickels, which wasn't
  packed. A clerk takes nickels off the list. Her correction to 5 quarters and the same roll is
  refused, so she has to drop a roll that she has, or get the kind listed again.
- **One person can get round the two-person check.** A manager packed a bag, and confirmed it from a
  second account that they had invited. "Ａｎｎ", and "Ann" with an invisible space, were both
  accepted as names beside "Ann".
- **One clerk can write off any amount.** A recount took $5,000 of $1 bills to 0, for the reason "x".
- **Bills never stand in.** A $500 bundle of $5 bills was marked short with $5,000 of $1 bills in
  stock.

### Tried, with nothing wrong
- Eight callers at once, through three kills of the server, made 1,988 orders, 50 corrections and 788
  closes. No step of an order that was answered was lost, no closed sheet changed, and the sheets
  added up to the orders.
- 29,250 proposals from the usual kinds were compared with trying every split. None had a short line
  that the spare coins could make up, or was short where another split covers the whole order.
- A delivery, an order, a correction and a close each lost its reply in a 40-second outage, and was
  saved once. A recount was still refused after a restart and a bag.
- A double click or a second Enter on a refused close, Back to a sign-off after a correction, two
  people counting one bag, and counts such as 2.0, 1e1, 2,0 and 9,999.
- Calls by a visitor and an attendant, numbers and pages out of range, inviting or withdrawing an
  account that's in use, and two managers disabling each other at once.
- A queue of 200 orders of $10,000 took 20 ms, and 0.4 s with single pennies listed as a kind.
- A corrected order on a phone, and the time on a second printout of the open sheet.
