// Adds the routes that write to the record, which is everything but accounts. Any of them may have
// to wait for a long recheck.
import error
import json
import settings
import server/db { Tx }
import server/http { Input, Reply }
import server/marks
import server/slots
import server/verbs { Verbs }

// A long recheck loses every conflict with a short write, so the library pauses the other writes
// and runs it alone. Reopening every approval of the largest family takes about a minute.
pub const max_time_alone: Duration = 2m

// A write waits for only half of its time, and would then go ahead and defeat the recheck. And
// writes are paused for a fifth of the time at most, so a recheck may have to wait four times as
// long as the one before it ran.
//
// A transaction can't yield, so `cpu` has to cover all of one requirement's approvals in a family.
// With a report on every model of the largest, they need nearly all of the usual 250 ms.
const options: http.Options = http.Options { time_limit: max_time_alone * 10, cpu: 2s }

// How many writes may be at the database at once. One that waits for a recheck's locks keeps its
// connection, so the rest wait here, with none.
pub data Share { at_once: Int }

// Leaves reads half of the connections that transactions can use, which is all but two of the pool.
pub fn Share.from_settings() -> Share {
  pool_size = settings.int("SQL_POOL", 1) else 16
  Share { at_once: max((pool_size - 2) / 2, 1) }
}

// The handler is one transaction. These behave as if they ran one at a time, across all copies of
// the server, so what a handler has checked is still true when it commits.
pub inline fn add<W: verbs.Caller<Text>, A: Copy + record of Input, R: Reply + Owned>(
  edit router: http.Router<Text>,
  route: verbs.Route<http.Writes, Text, W, A, R>,
  handler: pure fn(W, edit Tx, ..A) -> R fails error.Error | json.Error allowing marks.InTx,
) {
  from handler

  router.with(options, group => group.write(route, (caller, ..inputs) => {
    slots.run_when_free("writes", () => settings.Given<Share>.get().at_once, forever, () => {
      db.serializable(tx => handler(caller, edit tx, ..copy inputs))
    }) else fail error.unavailable()
  }))
}
