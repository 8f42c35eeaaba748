// Tells the clerk what to put in the bag, and how each shortage would be made up.
import calls
import icons { Icon }
import router
import widgets/toasts
import ../../share/bag
import ../../share/words
import ../../src/orders { Summary }
import ../../src/packing { Proposal, Waiting }
import ./filling { filling }
import ./order_views { LotList, Shortage }

pub view PackingPanel(number: Int) {
  live in_hand = filling(number)
  live shown = calls.keep_previous(@in_hand.latest)

  <StoppedAhead number={number}/>
  if @shown.value is some(proposal) {
    <ProposalCard proposal={proposal} is_stale={@shown.is_stale} in_hand={@in_hand}/>
  } else if @in_hand.failure is some(error) {
    <p class="alert danger">{error.message}</p>
  }
}

// Packing out of turn is allowed, but may use up what a stopped machine needs.
view StoppedAhead(number: Int) {
  live queue = Server.packing.queue()

  if first_passed(@queue else [], number) is some(passed) {
    <p class="alert warning">
      <span>
        "Machine {passed.machine} has stopped. "
        <a href="/orders/{passed.number}">"Pack its bag first."</a>
      </span>
    </p>
  }
}

// Returns the first order that's ahead of this one, and is for another machine that has stopped.
fn first_passed(queue: [Waiting], number: Int) -> Summary? {
  at = try queue.find_where(entry => entry.summary.number == number)
  own = queue[at].summary.machine
  queue[..at].first_where(entry => entry.flag is not none and entry.summary.machine != own)?.summary
}

view ProposalCard(proposal: Proposal, is_stale: Bool, in_hand: filling) {
  for line in proposal.lines key line.wanted.kind.key() {
    kind = line.wanted.kind
    <Shortage line={line}>
      if proposal.declined.has(kind) {
        <button
          class="small"
          aria-label="Use smaller coins for {words.full_name(kind)}"
          disabled={is_stale}
          on.click={in_hand.decline(proposal.declined.filter(other => other != kind))}
        >
          "Use smaller coins"
        </button>
      } else if line.outcome() is :made_up {
        <button
          class="small"
          aria-label="Mark short instead: {words.full_name(kind)}"
          disabled={is_stale}
          on.click={in_hand.decline(proposal.declined + [kind])}
        >
          "Mark short instead"
        </button>
      } else {
        <small>"The smaller coins that are left can't make exactly that."</small>
      }
    </Shortage>
  }
  if bag.contents(proposal.lines).is_empty() {
    <p class="empty">
      "There's nothing to put in this bag. Wait for a delivery, or cancel the order."
    </p>
  } else {
    <form
      class="card"
      on.submit={
        await in_hand.pack()
        toasts.show(
          "Order {proposal.order} is packed. Someone else has to count it.",
          kind: :success,
        )
        router.push("/queue")
      }
    >
      <h2>"Put this in the bag"</h2>
      <LotList lots={bag.contents(proposal.lines)} label="In the bag"/>
      <footer>
        <button class="primary" disabled={is_stale}>
          <Icon name={icons.package_check}/>"The bag is packed"
        </button>
      </footer>
    </form>
  }
}
