// Numbers the requests that change figures or factors, so that a reader can see what came before.
import server/db { Tx }
import server/row
import ./access { Economist }
import ./code { Code }

// Observations from before there were vintages have 0.
pub type Vintage = Int where it >= 0

// Nothing comes after this one.
pub const latest: Vintage = Int.max_value()

pub type Reason = Text where 1 <= it.char_count() <= 2000

// The counter is a row and not a sequence, so that vintages are committed in order. Otherwise a
// slow request could add to a vintage that had already been read.
pub fn add(economist: Economist, edit tx: Tx, code: Code, reason: Reason?) -> Vintage {
  vintage =
    row.required(tx.execute_one<Vintage>("update last_vintage set id = id + 1 returning id"))
  tx.execute("""
    insert into vintage (id, series, reason, made_by)
    values ({vintage}, {code}, {reason}, {economist.caller.id})
    """)
  vintage
}
