// Tells a caller which models to test, to close the gaps of a variant and all of its descendants.
import cores
import error
import json { Json }
import server/db { Page, Tx }
import server/http
import server/owned { Wanted }
import server/slots
import server/verbs { Verbs }
import ./access { Reader }
import ./carry { Reach }
import ./evidence { Results }
import ./family { Family, Model }
import ./load
import ./names { Name }
import ./plan
import ./requirements { Requirement, Selection }
import ./set_cover { Suggestion }
import ./variants { Place, WithFamilySize }

// A page of the largest plans takes many seconds, and may have to wait its turn.
const options: http.Options = http.Options { ..load.read_options, time_limit: 20m }

pub fn add_reads(edit router: http.Router<Text>) {
  router.with(options, group => group.read("GET /variants/:name/test-plan", show_test_plan))
}

data TestPlan is Json { requirement: Text, tests: List<Test> }
data Test { model: Text, closes: List<Text> }

// These aren't read as Names, since a malformed one would be refused with its index in the `field`.
// `queries.parameters_of` lists the routes that take this.
pub data NoSample is http.Query { no_sample: List<Text> = [] }

// A plan's memory goes by the size of its family. This lets in four of the largest, and still
// leaves room for small ones.
const max_variants_at_once = 4_500

fn show_test_plan(
  _: Reader,
  name: Name,
  selection: Selection,
  lacking: NoSample,
  paging: Wanted<100>,
) -> Page<TestPlan> {
  WithFamilySize { place, family_size } = error.found(variants.find_with_family_size(name))
  slots.run_when_free_by_size("plans", family_size, max_variants_at_once, forever, () => {
    db.snapshot(tx => load_question(edit tx, place, selection, lacking, paging.page())).answer()
  }) else fail error.unavailable()
}

// All that a page of plans depends on, as it was at one moment.
data Question {
  models: Family,
  top: Model,
  no_sample: Set<Model>,
  requirements: List<(Requirement, Results)>,
  next: Text?,
}

fn load_question(
  edit tx: Tx,
  place: Place,
  selection: Selection,
  lacking: NoSample,
  wanted: db.PageRequest,
) -> Question {
  named = variants.find_all_or_refuse(edit tx, "no_sample", lacking.no_sample)
  no_sample = Set.of(named.filter(one => one.family == place.family).map(one => one.position))
  models = load.family_of(edit tx, place.family)
  selected = requirements.selected_or_refuse(edit tx, selection)
  page = tx.page<Requirement>(selected, "name", wanted)
  with_results = page.items.map(
    requirement => (requirement, load.results_of(edit tx, place.family, requirement.name))
  )
  Question { models, top: place.position, no_sample, requirements: with_results, next: page.next }
}

// This works on other threads, and with no connection, so that other requests go on meanwhile.
fn Question.answer(self) -> Page<TestPlan> {
  wanted = @models.descendants_of(@top)
  items = cores.map(@requirements, ((requirement, results)) => {
    suggestions = plan.suggest(Reach(@models, requirement.rule.value), results, wanted, @no_sample)
    tests = suggestions.map(suggestion => with_names(@models, suggestion))
    TestPlan { requirement: requirement.name, tests }
  })

  Page { items, next: @next }
}

fn with_names(models: Family, suggestion: Suggestion) -> Test {
  Test {
    model: models.variants[suggestion.model].name,
    closes: suggestion.closes.map(model => models.variants[model].name),
  }
}
