// Refuses a query that a route would ignore part of. Otherwise a misspelled or empty filter would
// get an unfiltered answer.
import format
import url
import server/http
import ./approvals
import ./names
import ./reports
import ./requirements { Selection }
import ./test_plans { NoSample }
import ./variants

const fields_of<T: http.Query>: List<Str> = format.names_of<T, http.InQuery>()

// Those of the library's `Wanted`.
const paging: List<Str> = ["after", "limit"]

// Lists the `http.Query` inputs that each read's handler takes. No write has any. They have to be
// listed again here, since the library ignores an unknown parameter, and doesn't tell an
// `http.Order` what a route's inputs are.
table parameters_of(writes: Bool, pattern: Str) -> List<Str> {
  false | "/accounts"                     => paging
  false | "/approvals"                    => paging + fields_of<approvals.Filter>
  false | "/features"                     => paging
  false | "/reports"                      => paging + fields_of<reports.Filter>
  false | "/requirements"                 => paging
  false | "/requirements/:name/revisions" => paging
  false | "/variants"                     => paging + fields_of<variants.Filter>
  false | "/variants/:name/coverage"      => fields_of<Selection>
  false | "/variants/:name/test-plan"     => paging + fields_of<Selection> + fields_of<NoSample>
  _     | _                               => []
}

fn check_query(query: Str, taken: [Str]) {
  for parameter in url.parse_query(query) {
    if not taken.has(parameter.name) {
      fail names.bad_field(parameter.name, "isn't a parameter of this route")
    }

    // An empty `after` asks for the first page.
    if parameter.value.is_empty() and parameter.name != "after" {
      fail names.bad_field(parameter.name, "can't be empty")
    }
  }
}

// The library's usual order of refusals, with the query checked once the caller is known. Every
// request but a health check comes here.
pub data Checked {}

pub Checked is http.Order<Text> {
  fn answer(self, edit arrived: http.Arrived<Text>, steps: http.OrderSteps<Text>) -> http.Response {
    arrived.require_path()
    route = arrived.require_route()
    arrived.require_caller()
    (_, query) = arrived.request().target().cut('?')
    if query is some(given) {
      check_query(given, parameters_of(route.writes, arrived.pattern(route)))
    }

    arrived.run(steps, route)
  }
}
