// What the routes have in common.
import json { Json }
import sql { Row }
import server/db { Tx }
import server/http
import server/owned

// The name of an account, a scheme or a population.
pub type Name = Text where 1 <= it.char_count() <= 100

// Reads a list's `after` and `limit` from the query string.
pub type Paging = owned.Wanted<100>

// The limits for a route that works through a whole population.
pub const whole_population = http.Options { cpu: 10s, time_limit: 2m }

// The reply to a request that adds something.
pub data Added is Json, Row { id: Int }

// Returns the row with this id, and stops anyone from deleting it until this transaction ends. Any
// number of writes can hold one row. Each statement in a write sees what others have committed, so
// a row has to be held before those that belong to it are read, or they could be deleted between.
pub fn find_and_hold<R: Row + Owned>(
  edit tx: Tx,
  rows: sql.Writable<any sql.Named, sql.Everyone>,
  id: Int,
) -> R? {
  tx.one<R>("select * from {rows} where id = {id} for key share")
}
