// Refuses a query that a route would ignore part of. Otherwise a misspelled or empty filter would
// get an unfiltered answer.
import url
import server/http
import ./names

// The fields of each read's `http.Query` inputs. No write has any.
table parameters_of(writes: Bool, pattern: Str) -> List<Str> {
  false | "/accounts"                     => ["after", "limit"]
  false | "/approvals"                    => ["after", "limit", "variant", "status"]
  false | "/features"                     => ["after", "limit"]
  false | "/reports"                      => ["after", "limit", "variant", "failed"]
  false | "/requirements"                 => ["after", "limit"]
  false | "/requirements/:name/revisions" => ["after", "limit"]
  false | "/variants"                     => ["after", "limit", "family"]
  false | "/variants/:name/coverage"      => ["requirement"]
  false | "/variants/:name/test-plan"     => ["after", "limit", "requirement", "no_sample"]
  _     | _                               => []
}

fn check_query(query: Str, taken: [Str]) {
  for parameter in url.parse_query(query) {
    if not taken.has(parameter.name) {
      fail names.bad_field(parameter.name, "isn't a parameter of this route")
    }

    // An empty `after` asks for the first page.
    if parameter.value.is_empty() and parameter.name != "after" {
      fail names.bad_field(parameter.name, "can't be empty")
    }
  }
}

// The library's usual order of refusals, with the query checked once the caller is known. Every
// request but a health check comes here.
pub data Checked {}

pub Checked is http.Order<Text> {
  fn answer(self, edit arrived: http.Arrived<Text>, steps: http.OrderSteps<Text>) -> http.Response {
    arrived.require_path()
    route = arrived.require_route()
    arrived.require_caller()
    (_, query) = arrived.request().target().cut('?')
    if query is some(given) {
      check_query(given, parameters_of(route.writes, arrived.pattern(route)))
    }

    arrived.run(steps, route)
  }
}
