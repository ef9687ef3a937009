// What the routes have in common.
import json { Json }
import sql { Row }
import server/http
import server/owned

// The name of an account, a scheme or a population.
pub type Name = Text where 1 <= it.char_count() <= 100

// Reads a list's `after` and `limit` from the query string.
pub type Paging = owned.Wanted<100>

// The limits for a route that works through a whole population.
pub const whole_population = http.Options { cpu: 10s, time_limit: 2m }

// The reply to a request that adds something.
pub data Added is Json, Row { id: Int }
