// What the page remembers of a bag that the clerk is filling.
import calls { Seen }
import ../../share/bag
import ../../src/packing { Proposal }
import ./deciding

// `seen` has the list that she last saw, and the log's last entry from when she began or was last
// stopped. If the list `has_changed` since then, other than by her own choice, nobody knows which
// one she filled the bag from, even if it has changed back.
data Progress { seen: Proposal, has_changed: Bool = false }

fn Progress.after(self, shown: Proposal) -> Progress {
  if @is_waiting_for_stock() { return Progress { seen: shown } }
  is_own_choice = shown.declined != @seen.declined
  Progress {
    seen: Proposal { ..shown, last_entry: @seen.last_entry },
    has_changed: @has_changed or (shown.lines != @seen.lines and not is_own_choice),
  }
}

// She can't have begun a bag that has had nothing to go in it.
fn Progress.is_waiting_for_stock(self) -> Bool {
  not @has_changed and @seen.declined.is_empty() and bag.contents(@seen.lines).is_empty()
}

// No order's bag is without lines, so the server refuses that one, and says that it has changed.
fn Progress.worked_from(self) -> Proposal {
  if @has_changed { Proposal { ..@seen, lines: [] } } else { @seen }
}

pub helper filling(shown: Proposal) {
  var progress = Progress { seen: shown }
  var times_told = 0

  task follow {
    restart on shown

    @progress = @progress.after(shown)
  }

  task begin_again {
    restart on @times_told

    @progress = Progress { seen: shown }
  }

  pub fn pack() {
    // allow(unchecked-edit): If a refresh has changed the list, this is one that's refused.
    await Server.packing.pack(Seen.of(@progress.after(shown).worked_from())) catch refusal {
      if deciding.is_about_a_change(refusal) { @times_told += 1 }
      fail refusal
    }
  }
}
