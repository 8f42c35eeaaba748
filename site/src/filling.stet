// What a tab remembers of a bag that the clerk is filling. deciding.stet says how this differs from
// the other forms.
import calls { Seen }
import json { Json }
import storage
import ../../share/bag
import ../../share/cash { Kind }
import ../../src/packing { Filling, Proposal }
import ./deciding

// `declined` is her choice, which is ahead of `seen` until its list has come. If the list
// `has_changed` since she began or was last stopped, other than by her own choice, nobody knows
// which one she filled the bag from, even if it has changed back.
data Progress { declined: List<Kind> = [], seen: Filling? = none, has_changed: Bool = false }

Progress is Json

// She begins, or begins again, from this list.
fn Progress.from(shown: Proposal) -> Progress {
  Proposal { order, declined, lines, last_entry } = shown
  Progress { declined, seen: Filling { order, declined, lines, last_entry_at_start: last_entry } }
}

// `has_stayed` is false for the first list after she returns to the order.
fn Progress.after(self, shown: Proposal, has_stayed: Bool) -> Progress {
  earlier = @seen else return Progress.from(shown)

  // She can't have begun a bag while she's only been waiting here for a delivery.
  if has_stayed and not @has_changed and has_nothing_to_pack(earlier) {
    return Progress.from(shown)
  }

  is_own_choice = shown.declined != earlier.declined
  Progress {
    declined: shown.declined,
    seen: Filling { ..earlier, declined: shown.declined, lines: shown.lines },
    has_changed: @has_changed or (shown.lines != earlier.lines and not is_own_choice),
  }
}

fn has_nothing_to_pack(seen: Filling) -> Bool {
  seen.declined.is_empty() and bag.contents(seen.lines).is_empty()
}

// Gives the order's list for her choice, and packs it. The area `:session` belongs to one account
// in one tab, and signing out erases it.
pub helper filling(number: Int) {
  live key: Text = "bag {number}"
  live progress = storage.slot(@key, Progress {}, area: :session)
  pub live latest = Server.packing.proposal(number, @progress.value.declined)
  pub live failure = @latest.failure
  var has_stayed = false

  task follow {
    restart on @latest

    note_list()
  }

  fn note_list() {
    shown = @latest else return
    @progress.set(@progress.value.after(shown, @has_stayed))
    @has_stayed = true
  }

  pub fn decline(kinds: List<Kind>) {
    @progress.set(Progress { ..@progress.value, declined: kinds })
  }

  pub fn pack() {
    note_list()  // in case the task hasn't yet
    Progress { seen, has_changed, .. } = @progress.value
    filled = seen else panic("the button is only drawn with a list")

    // allow(unchecked-edit): If a refresh has changed the list, `has_changed` gets it refused.
    await Server.packing.pack(Seen.of(filled), has_changed: has_changed) catch refusal {
      if deciding.is_about_a_change(refusal) and @latest is some(shown) {
        @progress.set(Progress.from(shown))
      }

      fail refusal
    }

    _ = Storage.set(:session, @key, none)
  }
}
