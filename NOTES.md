# Notes

## Open questions
None.

## Rules that always hold
| Who | May see | May do |
|-|-|-|
| A visitor | Nothing | Sign in, once a manager has invited them |
| An attendant | The machines, the kinds of rolls and bundles, and every order | Order change, flag a machine as stopped or running, count a bag, correct their own count, and cancel their own order until it's packed |
| A cash clerk | Also the stock, its log, the packing queue and the balance sheets | Also keep the stock, pack bags, cancel any order that they didn't pack until it's counted, sign off a difference, close the open sheet, and check one that someone else closed |
| A manager | Also everyone's email address | Also add and remove machines, invite people and give roles |

1. A substitution is worth exactly what's missing from its line, in the largest smaller coins that
   can make it up. Otherwise the line is marked short.
2. A substitution has only coins, each worth less than the coin or bill that's missing.
3. A bag holds only what was in stock, and packing it takes just that out of the stock.
4. Stopped machines come first.
5. Whoever packed a bag neither counts it nor cancels it, whatever their role, and even if they
   placed the order.
6. The receiver's count is saved beside the packed amount. Neither is ever changed afterward.
7. Nobody orders, packs, counts, corrects, cancels, signs off, flags, closes or checks in someone
   else's name.
8. An order is never deleted, and what it asked for is never changed.
9. Every change to the stock is in the log, and the log is never rewritten.
10. Attendants aren't shown how much cash the office holds, or which sheets there are.
11. A difference is signed off by someone who neither packed nor counted the bag.
12. A bag has just the lines that its order asked for.
13. An order is packed, then counted, perhaps corrected, and then signed off if it differs. A counted
    bag is never canceled, and nothing more is done with a canceled order.
14. No recount changes the stock, and no packed bag goes back into it, without a saved reason.
15. No account is ever given a name that another account has, whether that one is active, disabled
    or only invited.
16. Every sheet balances, and opens with just what the one before closed with. For each kind,
    opening + delivered − packed + put back + recounted = closing, which is the stock at that
    moment. For each machine, out at opening + packed − put back + difference = counted + still out.
17. A closed sheet's figures and lists never change.
18. Nobody checks a sheet that they closed.
19. Only whoever counted a bag corrects its count, at most once, with a saved reason, and never after
    a sign-off.
20. A correction changes neither the stock, nor what was packed, nor the first count.
21. A bag, recount, sign-off or order is only saved against the figures that the person worked from,
    unless they've been told of the change.

## Other rules
- The money is US dollars.
- "Smaller" goes by a coin's value, and not by its size or by the value of its roll.
- Rolls and bundles are never split.
- Smaller bills never stand in for a bundle. A missing bundle is made up with coin rolls, or else is
  marked short, however many smaller bills are in stock.
- Each line gets all that there is of its own kind before any substitution is made. A short line gets
  no part of one.
- A substitution gives as much of the missing value as it can in the largest coin, whatever its sizes
  of roll, then in the next, and so on. Among choices that tie, it takes the most of the larger roll.
- A sentence that lists two sizes of one coin or bill gives each size.
- The clerk may decline a substitution. The line is then marked short. A change that comes only of
  her own choice doesn't stop her. One does if the stock that she began with would have given
  another bag for that choice.
- Her choice stays with that order when she returns to it in the same tab, and nobody else inherits
  it. If she returns to a list that isn't the one that she last saw there, she's stopped once.
- Not every way of sharing coins between short lines has to be tried. The smallest coin's line
  chooses first, and a line that's left short then gets to try first. A line is only short if what
  remains in stock can't make it up, though another split sometimes covers more.
- What a bag is short of isn't owed. The attendant orders it again.
- Among stopped machines, and among running ones, the oldest order comes first. A clerk may pack out
  of turn, and is warned if that passes another machine that has stopped. Stock isn't held for a
  waiting order.
- If someone's figures have changed, they're stopped once: the press saves nothing, says so, and keeps
  what was typed. The next goes by what they then see. Signing in again, time passing and pressing
  another button don't count as having seen a change. That goes for canceling and "Running again" too.
- An empty bag can't be packed. Nor can one whose proposal has changed since the clerk saw it, even
  if her page has shown it change back. A list that appears while she waits on the page, with nothing
  to pack, doesn't stop her.
- A recount is refused if any of its kind has come in, gone out or been recounted since it began,
  even if the figure is the same again.
- A recount that changes the figure, up or down, has to say why, and the log shows that reason. One
  that agrees with the books needs none. One clerk may recount alone.
- An order is refused unless its machine's open orders are the ones that the person saw. One that was
  placed and then counted or canceled in the meantime doesn't stop it.
- An order is worth at most $10,000, and the office holds at most 9,999 of a kind.
- The receiver sees what was packed, but every count starts blank.
- A count differs if any kind differs, even when the values agree. It doesn't change the stock.
- A count can include a kind that wasn't packed, if that kind is listed. It can't include one that's
  neither packed nor listed. A row at zero is ignored.
- A count can be corrected even if it matched, however old it is. The order's status and difference
  then go by the correction, and its page shows both counts.
- A correction is a whole new count, and follows a count's rules about kinds, by the list as it is
  then. Its form starts blank, with a row for each kind that was packed or first counted.
- A correction that's the same as the first count in every kind is refused. A refused one keeps what
  was typed, even if the order has been signed off meanwhile.
- A sign-off is refused if the count has been corrected since the signer saw it, even if the
  difference is worth the same. They're told so, and can then sign off what they now see.
- In an office of two, where one packs a bag and the other counts it, a difference waits for a third
  person.
- Counting a bag doesn't clear its machine's flag. Someone has to say that it's running again.
- Canceling a packed order puts the whole bag back in the stock, and lists its kinds again. It's
  refused if that would take a kind over 9,999. Canceling a waiting order needs no reason.
- A reason that's only spaces is no reason. The form says what's missing, and keeps what was typed.
- A machine with an open order can't be removed, and nor can a kind that's in stock.
- Names are the same if they differ only in capitals, in spaces at either end, or in the number of
  spaces between words. A tab or a no-break space is a space, and an accented letter is the same
  whether it's typed as one character or two.
- An invitation whose name is taken is refused beside the name field, and nothing is saved or
  mailed. Inviting an address again may keep its name or give it a free one. Withdrawing an
  invitation frees its name.
- Accounts that already share a name keep it, even if one of them is invited again.
- A manager who's added at start-up gets the first free name of "Manager", "Manager 2" and so on.
- An invitation needs no second manager.

### Balance sheets
- Sheets are numbered from 1, and one is always open. It has all that was saved since the last
  close, whatever the clock says. Sheet 1 opens at zero, and takes in every earlier record.
- A kind has a row if it's listed, or if any of its figures isn't zero. A machine has one if any of
  its figures isn't zero, even if it has been removed.
- A bag is out from packing until it's counted or canceled, and is worth what was packed. Its count
  and its difference go on the sheet that's open when the count is saved.
- A correction goes on the sheet that's open when it's saved. It adds the corrected value, less the
  first, to both its machine's counted and difference figures. So if the count is on a closed
  sheet, that keeps the first count, and the open one shows just the change, which may be below zero.
- A sheet lists each of its recounts that changed a figure, the orders that are still out, and every
  difference that isn't signed off, however old, even one worth $0.
- To close, one person counts every listed kind, and each starts blank. The form shows what the
  books say. A kind that differs needs its own reason, and becomes a recount in the closer's name on
  that sheet. One that agrees adds nothing to the log, even if a reason was typed.
- A close is refused if any kind has come in, gone out or been recounted since the count began, even
  if its figure is the same again or it's no longer listed. The refusal names those kinds. It's also
  refused if the list of kinds is different, or the sheet has been closed. Nothing else stops it.
- A refused close saves nothing and keeps what was typed. The next try goes by the books as they
  were at that refusal. A count is only ever for the sheet that it began on.
- A count that's left by a link or a reload only comes back into the form if nothing has come in,
  gone out or been recounted since it began. Listing a new kind doesn't stop it, and that kind's box
  is blank.
- A printout of the open sheet says when it was printed, by the device's clock.
- A closed sheet is checked at most once, with an optional note. An unchecked one holds nothing up.
- The list of sheets begins with the open one, and its figures so far.
