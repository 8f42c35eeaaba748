// An order for change, as it's saved. Each step adds a part to it, and none changes an earlier one.
import server/store
import ../share/bag { Line }
import ../share/cash { Kind, Lot }
import ./stamp { Note, Stamp }

pub data Request { machine: Int, lots: List<Lot>, note: Note, stamp: Stamp }
pub data Bag { lines: List<Line>, stamp: Stamp }
pub data Receipt { counted: List<Lot>, note: Note, stamp: Stamp }
pub data Remark { note: Note, stamp: Stamp }

pub data Order {
  request: Request,
  bag: Bag? = none,
  receipt: Receipt? = none,
  correction: Receipt? = none,  // a whole new count, whose note is the reason
  sign_off: Remark? = none,
  cancellation: Remark? = none,
}

pub type Status = waiting | packed | received | differs | signed_off | canceled

pub fn Order.status(self) -> Status {
  // A count that's wrong in any kind is never shown as a match.
  claim if result is :received {
    @bag is some(packed) and @receipt is some(receipt) and every kind: Kind {
      cash.number_in((@correction else receipt).counted, kind) == bag.number_in(packed.lines, kind)
    }
  }

  if @cancellation is not none { return :canceled }
  packed = @bag else return :waiting
  counted = @latest_count() else return :packed
  if @sign_off is not none { return :signed_off }
  if counted == bag.contents(packed.lines) { :received } else { :differs }
}

fn Order.latest_count(self) -> List<Lot>? {
  receipt = try @receipt
  (@correction else receipt).counted
}

pub fn Order.difference(self) -> Int? {
  cash.total(try @latest_count()) - cash.total(bag.contents((try @bag).lines))
}

// Whether its machine is still waiting for the change.
pub fn Order.is_open(self) -> Bool { @receipt is none and @cancellation is none }

pub data OrderIndexes { open_for_machine: store.Index<Int>, status: store.Index<Text> }

pub OrderIndexes is store.Indexes<Int, Order> {
  fn add_keys(edit self, _number: Int, order: Order) {
    @status.add(order.status().name)
    if order.is_open() { @open_for_machine.add(order.request.machine) }
  }
}
