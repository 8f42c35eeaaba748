// A self-checkout machine, as it's saved.
import ./stamp { Note, Stamp }

pub type MachineNumber = Int where 1 <= it <= 999, "Enter a number from 1 to 999."
pub type Place = Text where it.char_count() <= 40, "Keep this to 40 characters."

pub data Stop { stamp: Stamp, reason: Note }

// `stop` is none while the machine is running.
pub data Machine { place: Place, stop: Stop? = none }
