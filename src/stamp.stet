// What every saved step has: who took it, when, and what they had to say.
import server/saved_state { Tx }

pub type Note = Text where it.char_count() <= 200, "Keep the note to 200 characters."

// `by` is an account's id.
pub data Stamp { by: Text, at: Moment }

// A Stamp as the page shows it.
pub data Signature { name: Text, at: Moment }

pub fn Stamp.new(tx: Tx) -> Stamp {
  claim result.by == tx.user_id and result.at == tx.now

  Stamp { by: tx.user_id, at: tx.now }
}
