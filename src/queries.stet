// Refuses a name in a query that its route doesn't take, which the library would ignore.
import error
import url
import server/http

// These are the fields of each handler's `http.Query` records. Any other route takes no query.
fn names_taken(method: Str, pattern: Str) -> [Str] {
  match "{method} {pattern}" {
    "POST /articles" => [
      "title", "journal", "field", "year", "language", "terms", "extension", "corrects",
    ]
    "GET /articles" | "GET /samples" => ["from", "limit"]
    "GET /samples/:id/versions/:number/manifest" => ["portion", "since", "from", "limit"]
    "GET /samples/:id/versions/:number/checksums" => ["portion", "since"]
    else => []
  }
}

// The library's usual order, with a check of the query's names before any route runs.
pub data KnownNamesOnly {}

pub KnownNamesOnly is http.Order<Text> {
  fn answer(self, edit arrived: http.Arrived<Text>, steps: http.OrderSteps<Text>) -> http.Response {
    arrived.require_path()
    route = arrived.require_route()
    method = "{route.method}"
    taken = names_taken(if method == "HEAD" { "GET" } else { method }, arrived.pattern(route))
    for param in url.parse_query(arrived.request().target().cut('?').1 else "") {
      if not taken.has(param.name) {
        fail error.with_field(error.bad_request("isn't a name that this route takes"), param.name)
      }
    }

    arrived.run(steps, route)
  }
}
