// Saves a decision against the figures that the person worked from.
//
// Every such form holds on to the figures that it began with, and sends them with the press. The
// server refuses if they've changed, and only that refusal moves them on. Forms do it in two ways.
// - Most use `working_from`, which lasts for as long as the form is drawn.
// - A bag uses filling.stet. The clerk's own choice changes its list, and she can leave the page
//   with the bag half filled, so that keeps more, and keeps it in the tab's storage.
import calls { CallError, Seen }

// Whether the server is telling the person that their figures have changed.
pub fn is_about_a_change(refusal: CallError) -> Bool {
  refusal.code == "changed_elsewhere" or refusal.code == "books_changed"
}

// Holds on to what was shown when the view appeared. Only a refusal that says that it has changed
// moves that on, so a sign-in, a wait or another button never counts as having seen a change.
pub helper working_from<T: Owned + Copy + Equal>(shown: T) {
  var began = shown
  var times_told = 0

  // allow(unchecked-edit): No refresh changes this value.
  pub live seen = Seen.of(@began)

  // A handler only has `shown` as it was at the press. A task has what came with the refusal.
  task begin_again {
    restart on @times_told

    @began = shown
  }

  // Call this with each refusal of a mutation that was given `seen`. It fails, which shows it.
  pub fn tell(refusal: CallError) -> never {
    if is_about_a_change(refusal) { @times_told += 1 }
    fail refusal
  }

  // The same, for a refusal that names what has changed. The person checks just that, so they go on
  // from `figures`, which were read before the press, and not from later ones that it may not
  // cover.
  pub fn tell_up_to(figures: T, refusal: CallError) -> never {
    if is_about_a_change(refusal) { @began = figures }
    fail refusal
  }
}
