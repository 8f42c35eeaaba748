// What the page remembers of a bag that the clerk is filling.
import calls { Seen }
import ../../share/bag
import ../../src/packing { Proposal }
import ./deciding

// `seen` is the list that she last saw. If it `has_changed` since she began or was last stopped,
// nobody knows which list she filled the bag from, even if it has changed back.
data Progress { seen: Proposal, has_changed: Bool = false }

fn Progress.after(self, shown: Proposal) -> Progress {
  // She can't have begun a bag that had nothing to go in it.
  if not @has_changed and bag.contents(@seen.lines).is_empty() { return Progress { seen: shown } }
  Progress { seen: shown, has_changed: @has_changed or shown.lines != @seen.lines }
}

// No order's bag is without lines, so the server refuses that one, and says that it has changed.
fn Progress.worked_from(self) -> Proposal {
  if @has_changed { Proposal { ..@seen, lines: [] } } else { @seen }
}

pub helper filling(shown: Proposal) {
  var progress = Progress { seen: shown }
  var times_told = 0

  task follow {
    restart on shown

    @progress = @progress.after(shown)
  }

  task begin_again {
    restart on @times_told

    @progress = Progress { seen: shown }
  }

  pub fn pack() {
    // allow(unchecked-edit): If a refresh has changed the list, this is one that's refused.
    await Server.packing.pack(Seen.of(@progress.after(shown).worked_from())) catch refusal {
      if deciding.is_about_a_change(refusal) { @times_told += 1 }
      fail refusal
    }
  }
}
