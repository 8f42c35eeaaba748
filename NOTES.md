# Notes

## Open questions
- **May smaller bills stand in for a bundle?** The brief says "only smaller coins", so they may not.
  A missing bundle is made up with coin rolls, or else is marked short.
- **May the clerk turn a substitution down?** The brief says that the app "proposes" it, so they
  may. The line is then marked short.
- **Should the receiver count blind?** They see what was packed, but every count starts blank.

## Rules that always hold
| Who | May see | May do |
|-|-|-|
| A visitor | Nothing | Sign in, once a manager has invited them |
| An attendant | The machines, the kinds of rolls and bundles, and every order | Order change, flag a machine as stopped or running, count a bag, and cancel their own order until it's packed |
| A cash clerk | Also the stock, its log and the packing queue | Also keep the stock, pack bags, cancel any order until it's counted, and sign off a difference |
| A manager | Also everyone's email address | Also add and remove machines, invite people and give roles |

1. A substitution is worth exactly what's missing from its line. Otherwise the line is marked short.
2. A substitution has only coins, each worth less than the coin or bill that's missing.
3. A bag holds only what was in stock, and packing it takes just that out of the stock.
4. Stopped machines come first.
5. Whoever packed a bag can't confirm it, whatever their role.
6. The receiver's count is saved beside the packed amount. Neither is ever changed afterward.
7. Nobody orders, packs, counts, cancels, signs off or flags in someone else's name.
8. An order is never deleted, and what it asked for is never changed.
9. Every change to the stock is in the log, and the log is never rewritten.
10. Attendants aren't shown how much cash the office holds.
11. A difference is signed off by someone who neither packed nor counted the bag.

## Other rules
- "Smaller" goes by a coin's value, and not by its size or by the value of its roll.
- Rolls and bundles are never split.
