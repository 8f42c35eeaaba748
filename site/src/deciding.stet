// Saves a decision against the figures that the person worked from.
import calls { CallError, Seen }

// Whether the server is telling the person that their figures have changed.
pub fn is_about_a_change(refusal: CallError) -> Bool { refusal.code == "changed_elsewhere" }

// Holds on to what was shown when the view appeared. Only a refusal that says that it has changed
// moves that on, so a sign-in, a wait or another button never counts as having seen a change.
pub helper working_from<T: Owned + Copy + Equal>(shown: T) {
  var began = shown
  var times_told = 0

  // allow(unchecked-edit): No refresh changes this value.
  pub live seen = Seen.of(@began)

  // A handler only has `shown` as it was at the press. A task has what came with the refusal.
  task begin_again {
    restart on @times_told

    @began = shown
  }

  // Call this with each refusal of a mutation that was given `seen`. It fails, which shows it.
  pub fn tell(refusal: CallError) -> never {
    if is_about_a_change(refusal) { @times_told += 1 }
    fail refusal
  }
}
