// Proves that nothing which an attendant reads depends on the stock, its log or the sheets.
// `Private` hides what's in those rows, but not which rows there are, or how many. Nothing calls
// this code.
import extra/data_table { Query }
import server/backend { User }
import ../share/cash { Kind }
import ./account
import ./closing
import ./history
import ./machines
import ./orders
import ./packing
import ./receiving
import ./roles { Role }
import ./sheets
import ./state { State }
import ./stock

// Every query that takes a `User`, with its arguments. Add a case for each new one.
pub type Read =
  | me
  | machine_list
  | kind_list
  | order_form(machine: Int)
  | one_order(number: Int)
  | differences
  | order_history(query: Query)
  | stock_list
  | stock_books(kind: Kind)
  | stock_history(query: Query)
  | queue
  | proposal(number: Int, declined: List<Kind>)
  | sheet_list(query: Query)
  | one_sheet(number: Int)
  | safe_books

// An attendant gets the same reply, or the same refusal, with any other stock, log and sheets in
// their place.
pub fn stock_is_hidden(db: State, user: User, read: Read, elsewhere: State) -> ProofOnly<Bool>
    fails nothing {
  claim result

  if user.role >= Role.clerk.rank() { return proof_only(true) }
  other = State {
    ..copy db,
    stock: copy elsewhere.stock,
    stock_log: copy elsewhere.stock_log,
    sheets: copy elsewhere.sheets,
    sheet_checks: copy elsewhere.sheet_checks,
  }

  match read {
    :me => agree(db, other, it => account.me(user, it))
    :machine_list => agree(db, other, it => machines.list(user, it))
    :kind_list => agree(db, other, it => orders.kinds(user, it))
    :order_form(machine) => agree(db, other, it => orders.form_for(user, it, machine))
    :one_order(number) => agree(db, other, it => orders.one(user, it, number))
    :differences => agree(db, other, it => receiving.differences(user, it))
    :order_history(query) => agree(db, other, it => history.of_orders(user, it, query))
    :stock_list => agree(db, other, it => stock.list(user, it))
    :stock_books(kind) => agree(db, other, it => stock.books_for(user, it, kind))
    :stock_history(query) => agree(db, other, it => history.of_stock(user, it, query))
    :queue => agree(db, other, it => packing.queue(user, it))
    :proposal(number, declined) =>
      agree(db, other, it => packing.proposal(user, it, number, declined))
    :sheet_list(query) => agree(db, other, it => sheets.list(user, it, query))
    :one_sheet(number) => agree(db, other, it => sheets.one(user, it, number))
    :safe_books => agree(db, other, it => closing.books(user, it))
  }
}

type Outcome<T, E> = replied(T) | refused(E)

inline fn agree<T, E>(
  first: State,
  second: State,
  reply: fn(State) -> T fails E,
) -> ProofOnly<Bool> {
  (one, another) = (outcome(first, reply), outcome(second, reply))
  proof_only(identical(one, another))
}

inline fn outcome<T, E>(db: State, reply: fn(State) -> T fails E) -> Outcome<T, E> {
  :replied(reply(db) catch refusal { return :refused(refusal) })
}
