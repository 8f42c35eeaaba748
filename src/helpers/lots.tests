// Short ways to write some cash.
import ../../share/cash { Count, Kind, Lot }

pub fn lot(count: Count, kind: Kind) -> Lot { Lot { kind, count } }

pub const small_dollar_coins = Kind { form: :roll, face: 100, value: 2_000 }
