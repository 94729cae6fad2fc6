// Puts a report that's being filed in order with the corrections and the other reports that are
// being saved at the same time. A write gets its numbers when it starts, but may be saved a minute
// later. So both steps here rely on writes being serializable: one that has read too little is run
// again, with new numbers.
import server/db { Tx }
import server/row
import ./access
import ./variants { Place }

// The columns of a report's row that later writes and reads go by.
pub type Marks { pub readonly last_change: Int, pub readonly has_failures: Bool }

// Call this before the report's row is added, in the same transaction.
pub fn take_turn(edit tx: Tx, variant: Str, place: Place, has_failures: Bool) -> Marks {
  last_change = last_change_on_file(edit tx, place)
  keep_order_with_failures(edit tx, variant, has_failures)
  Marks { last_change, has_failures }
}

// Any change in the model's ancestry that isn't on file yet will have a higher id than this. That's
// so because a correction reads all of its family's changes, and is run again, with new ids, if it
// missed one that the filing saw.
//
// Times wouldn't do, since a change has the time when its request began.
fn last_change_on_file(edit tx: Tx, tested: Place) -> Int {
  row.required(tx.one<Int>("""
    select coalesce(max(id), 0)
    from {access.changes()} join {access.variants()} on variant.name = design_change.variant
    where family = {tested.family} and position <= {tested.position}
    """))
}

// A failure gets its `filing_order` before its recheck, so a pass could get a later one and yet be
// saved first, and then count as a retest. So each reads where the other writes. If they overlap,
// the slower is run again, with a new number. Two passes don't conflict here.
fn keep_order_with_failures(edit tx: Tx, variant: Str, has_failures: Bool) {
  _ = if has_failures {
    tx.one<Int>("select count(*) from {access.reports()} where variant = {variant}")
  } else {
    tx.one<Int>("""
      select filing_order from {access.reports()} where variant = {variant} and has_failures
      order by filing_order desc limit 1
      """)
  }
}
