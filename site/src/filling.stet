// What a tab remembers of a bag that the clerk is filling.
import calls { Seen }
import json { Json }
import storage
import ../../share/bag
import ../../share/cash { Kind }
import ../../src/packing { Proposal }
import ./deciding

// `seen` has the list that she last saw, and the log's last entry from when she began or was last
// stopped. If the list `has_changed` since then, other than by her own choice, nobody knows which
// one she filled the bag from, even if it has changed back.
data Progress { declined: List<Kind> = [], seen: Proposal? = none, has_changed: Bool = false }

Progress is Json

fn Progress.from(shown: Proposal) -> Progress { Progress { declined: shown.declined, seen: shown } }

// `has_stayed` is false for the first list after she returns to the order.
fn Progress.after(self, shown: Proposal, has_stayed: Bool) -> Progress {
  earlier = @seen else return Progress.from(shown)

  // She can't have begun a bag while she's only been waiting here for a delivery.
  if has_stayed and not @has_changed and has_nothing_to_pack(earlier) {
    return Progress.from(shown)
  }

  is_own_choice = shown.declined != earlier.declined
  Progress {
    declined: shown.declined,
    seen: Proposal { ..shown, last_entry: earlier.last_entry },
    has_changed: @has_changed or (shown.lines != earlier.lines and not is_own_choice),
  }
}

fn has_nothing_to_pack(proposal: Proposal) -> Bool {
  proposal.declined.is_empty() and bag.contents(proposal.lines).is_empty()
}

// No order's bag is without lines, so the server refuses that one, and says that it has changed.
fn Progress.worked_from(self) -> Proposal? {
  if @has_changed { Proposal { ..try @seen, lines: [] } } else { @seen }
}

// Gives the order's list for her choice, and packs it. The area `:session` belongs to one account
// in one tab, and signing out erases it.
pub helper filling(number: Int) {
  live key: Text = "bag {number}"
  live progress = storage.slot(@key, Progress {}, area: :session)
  pub live latest = Server.packing.proposal(number, @progress.value.declined)
  pub live failure = @latest.failure
  var has_stayed = false

  task follow {
    restart on @latest

    note_list()
  }

  fn note_list() {
    shown = @latest else return
    @progress.set(@progress.value.after(shown, @has_stayed))
    @has_stayed = true
  }

  pub fn decline(kinds: List<Kind>) {
    @progress.set(Progress { ..@progress.value, declined: kinds })
  }

  pub fn pack() {
    note_list()  // in case the task hasn't yet
    proposal = @progress.value.worked_from() else panic("the button is only drawn with a list")

    // allow(unchecked-edit): If a refresh has changed the list, this is one that's refused.
    await Server.packing.pack(Seen.of(proposal)) catch refusal {
      if deciding.is_about_a_change(refusal) and @latest is some(shown) {
        @progress.set(Progress.from(shown))
      }

      fail refusal
    }

    _ = Storage.set(:session, @key, none)
  }
}
