// Tells a caller which models to test, to close the gaps of a variant and all of its descendants.
import error
import json { Json }
import server/db { Page, Tx }
import server/http
import server/owned { Wanted }
import server/verbs { Verbs }
import ./access { Reader }
import ./carry { Reach }
import ./family { Family }
import ./load
import ./names { Name }
import ./plan { Suggestion }
import ./requirements { Selection }
import ./variants

pub fn add_reads(edit router: http.Router<Text>) {
  router.query("GET /variants/:name/test-plan", show_test_plan)
}

data TestPlan is Json { requirement: Text, tests: List<Test> }
data Test { model: Text, closes: List<Text> }

// These aren't read as Names, since a malformed one would be refused with its index in the `field`.
data Samples is http.Query { no_sample: List<Text> = [] }

fn show_test_plan(
  _: Reader,
  edit tx: Tx,
  name: Name,
  selection: Selection,
  samples: Samples,
  paging: Wanted<100>,
) -> Page<TestPlan> {
  place = error.found(variants.find(edit tx, name))
  named = variants.all_named_in(edit tx, "no_sample", samples.no_sample)
  no_sample = Set.of(named.filter(one => one.family == place.family).map(one => one.position))
  models = load.family_of(edit tx, place.family)
  wanted = models.descendants_of(place.position)
  page = requirements.page_in(edit tx, selection, paging.page())
  items = page.items.map(requirement => {
    results = load.results_of(edit tx, place.family, requirement.name)
    suggestions = plan.suggest(Reach(models, requirement.rule.value), results, wanted, no_sample)
    tests = suggestions.map(suggestion => with_names(models, suggestion))
    TestPlan { requirement: requirement.name, tests }
  })

  Page { items, next: page.next }
}

fn with_names(models: Family, suggestion: Suggestion) -> Test {
  Test {
    model: models.variants[suggestion.model].name,
    closes: suggestion.closes.map(model => models.variants[model].name),
  }
}
