// Which names each route takes in its query. The library skips any others, so a mistyped filter
// would give the whole country's figures.
import error
import url
import server/http

const paging: List<Text> = ["after", "limit"]
const filters: List<Text> = ["tenth", "family_type", "region", "outcome"]

// A read that isn't listed takes none, and nor does any write.
table names_taken(read_route: Str) -> List<Text> {
  "/accounts"                   => paging
  "/schemes"                    => paging
  "/populations"                => paging
  "/populations/:id/households" => paging
  "/comparisons"                => paging
  "/comparisons/:id/households" => paging + filters
  "/comparisons/:id/tables"     => filters
  "/comparisons/:id/costing"    => filters
  "/comparisons/:id/working"    => ["reference"]
  "/publications"               => paging
  else                          => []
}

// Fails with 400 if the query has a name that the request's route doesn't take.
pub fn check_names(request: http.Request) {
  (_, query) = request.target().cut('?')
  for param in url.parse_query(query else return) {
    if request.may_write() or not names_taken(request.route()).has(param.name) {
      fail error.with_field(error.bad_request("isn't a name that this route takes"), param.name)
    }
  }
}
