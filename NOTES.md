# Notes

## Open questions
None.

## Rules that always hold
| Who | May see | May do |
|-|-|-|
| A visitor | Nothing | Sign in, once a manager has invited them |
| An attendant | The machines, the kinds of rolls and bundles, and every order | Order change, flag a machine as stopped or running, count a bag, correct their own count, and cancel their own order until it's packed |
| A cash clerk | Also the stock, its log, the packing queue and the balance sheets | Also keep the stock, pack bags, cancel any order that they didn't pack until it's counted, sign off a difference, close the open sheet, and check one that someone else closed |
| A manager | Also everyone's email address | Also add and remove machines, invite people and give roles |

1. A substitution is worth exactly what's missing from its line, and has only coins that are each
   worth less than the missing coin or bill. They're the largest that can make it up. If none can,
   the line is marked short.
2. A bag has just the lines that its order asked for. It holds only what was in stock, and packing
   it takes just that out of the stock.
3. Stopped machines come first.
4. An order is packed, then counted, perhaps corrected, and then signed off if it differs. A counted
   bag is never canceled, and nothing more is done with a canceled order.
5. An order is never deleted, and what was ordered, packed or counted never changes. The count is
   saved beside the packed amount, and a correction beside both. Neither changes the stock.
6. Whoever packed a bag neither counts it nor cancels it, whatever their role, and even if they
   placed the order. Nobody signs off a bag that they packed or counted, or checks a sheet that they
   closed.
7. Only whoever counted a bag corrects its count, at most once, and never after a sign-off.
8. No count is corrected, no recount changes the stock, and no packed bag goes back into it, without
   a saved reason.
9. Nobody orders, packs, counts, corrects, cancels, signs off, flags, closes or checks in someone
   else's name.
10. No account is ever given a name that another account has, whether that one is active, disabled
    or only invited.
11. Every change to the stock is in the log, and the log is never rewritten.
12. Attendants aren't shown how much cash the office holds, or which sheets there are.
13. Every sheet balances, and opens with just what the one before closed with. For each kind,
    opening + delivered − packed + put back + recounted = closing, which is the stock at that
    moment. For each machine, out at opening + packed − put back + difference = counted + still out.
14. A closed sheet's figures and lists never change.
15. A press is only saved against the figures that the person worked from. If those have changed,
    they're stopped once: the press saves nothing, says so, and keeps what was typed. The next goes
    by what they then see. Signing in again, time passing and pressing another button don't count as
    having seen a change.

    | The press | Is stopped if, since the person began or was last stopped |
    |-|-|
    | Ordering | The machine's open orders aren't the same. One that was placed and then counted or canceled meanwhile doesn't count |
    | Packing | The bag's list has changed other than by the clerk's own choice, even if her page has shown it change back, or she was away from the order. It also counts if the stock that she began with would have given another bag for her choice. A list that appears while she waits on the page, with nothing to pack, doesn't count |
    | Canceling | The order has been packed |
    | Signing off | The count has been corrected, even if the difference is worth the same |
    | Recounting | Any of that kind has come in, gone out or been recounted, even if its figure is the same again |
    | Closing a sheet | That's so of any kind, even one that's no longer listed, or the list of kinds is different. The refusal names those kinds, and the next press goes by the books as they were at that refusal |
    | "Running again" | The machine has been flagged anew |

## Other rules
### Ordering and packing
- An order is worth at most $10,000.
- Among stopped machines, and among running ones, the oldest order comes first. A clerk may pack out
  of turn, and is warned if that passes another machine that has stopped. Stock isn't held for a
  waiting order.
- "Smaller" goes by a coin's value, and not by its size or by the value of its roll.
- Rolls and bundles are never split.
- Each line gets all that there is of its own kind before any substitution is made. A short line gets
  no part of one.
- A substitution gives as much of the missing value as it can in the largest coin, whatever its sizes
  of roll, then in the next, and so on. Among choices that tie, it takes the most of the larger roll.
- Of several lines that need a substitution, the smallest coin's chooses first, and one that's left
  short then gets to try first. A line is only short if what remains in stock can't make it up,
  though another split sometimes covers more.
- A sentence that lists two sizes of one coin or bill gives each size.
- The clerk may decline a substitution, and the line is then marked short. Her choice is for that
  order alone, and nobody else inherits it.
- An empty bag can't be packed.
- What a bag is short of isn't owed. The attendant orders it again.
- Canceling a packed order puts the whole bag back in the stock, and lists its kinds again. It's
  refused if that would take a kind over 9,999. Canceling a waiting order needs no reason.

### Counting a bag
- The receiver sees what was packed, but every count starts blank.
- A count differs if any kind differs, even when the values agree.
- A count can include a kind that wasn't packed only if that kind is listed. A row at zero is ignored.
- Counting a bag doesn't clear its machine's flag. Someone has to say that it's running again.
- A count can be corrected even if it matched, however old it is. The order's status and difference
  then go by the correction, and its page shows both counts.
- A correction is a whole new count, and follows a count's rules about kinds, by the list as it is
  then. Its form starts blank, with a row for each kind that was packed or first counted.
- A correction that's the same as the first count in every kind is refused. A refused one keeps what
  was typed, even if the order has been signed off meanwhile.

### The stock and the machines
- The office holds at most 9,999 of a kind.
- The log shows a recount's reason. A recount that agrees with the books needs none.
- A reason that's only spaces is no reason, here or in any other form. The form says what's missing,
  and keeps what was typed.
- A machine with an open order can't be removed, and nor can a kind that's in stock.

### Balance sheets
- Sheets are numbered from 1, and one is always open. It has all that was saved since the last
  close, whatever the clock says. Sheet 1 opens at zero, and takes in every earlier record.
- A kind has a row if it's listed, or if any of its figures isn't zero. A machine has one if any of
  its figures isn't zero, even if it has been removed.
- A bag is out from packing until it's counted or canceled, and is worth what was packed. Its count
  and its difference go on the sheet that's open when the count is saved.
- A correction goes on the sheet that's open when it's saved. It adds the corrected value, less the
  first, to both its machine's counted and difference figures. So if the count is on a closed
  sheet, that keeps the first count, and the open one shows just the change, which may be below zero.
- A sheet lists each of its recounts that changed a figure, the orders that are still out, and every
  difference that isn't signed off, however old, even one worth $0.
- To close, one person counts every listed kind, and each starts blank. The form shows what the
  books say. A kind that differs needs its own reason, and becomes a recount in the closer's name on
  that sheet. One that agrees adds nothing to the log, even if a reason was typed.
- A count of the safe is only for the sheet that it began on, and is refused once that's closed.
  Nothing else that others do stops a close, apart from rule 15. A refused one keeps what was typed.
- A count that's left by a link or a reload only comes back into the form if nothing has come in,
  gone out or been recounted since it began. Listing a new kind doesn't stop it, and that kind's box
  is blank.
- A closed sheet is checked at most once, with an optional note. An unchecked one holds nothing up.
- The list of sheets begins with the open one, and its figures so far.
- A printout of the open sheet says when it was printed, by the device's clock.

### Names
- Names are the same if they differ only in capitals, in spaces at either end, or in the number of
  spaces between words. A tab or a no-break space is a space, and an accented letter is the same
  whether it's typed as one character or two.
- An invitation whose name is taken is refused beside the name field, and nothing is saved or
  mailed. Inviting an address again may keep its name, even one that an older release let it share,
  or give it a free one. Withdrawing an invitation frees its name.
- A manager who's added at start-up gets the first free name of "Manager", "Manager 2" and so on.
