import ./drift { Amount }
import ./family { Family }
import ./shorthand { chain, emissions, report_on, tree }

fn plan_for(
  models: Family,
  passes: List<Report> = [],
  failures: List<Report> = [],
  no_sample: List<Model> = [],
) -> List<(Model, List<Model>)> {
  everyone: List<Model> = List.filled_by(models.variants.size, model => model)
  results = Results { passes, failures }
  suggest(Reach(models, emissions), results, everyone, Set.of(no_sample))
    .map(found => (found.model, found.closes))
}

test "one test at the invalidating change serves all that inherit it" {
  models = tree([(none, :mass(100)), (0, :radio), (1, :color), (1, :mass(103)), (0, :color)])
  report = report_on(0)
  expect plan_for(models, [report]) == [(1, [1, 2, 3])]
  expect plan_for(models, [Report { ..report, is_withdrawn: true }])
    == [(1, [1, 2, 3]), (0, [0, 4])]
}

test "nothing is suggested where there's no gap" {
  report = report_on(0)
  expect plan_for(chain([:mass(100), :color]), [report]).is_empty()
}

test "a model that's covered is still worth testing if it bridges to several that aren't" {
  models = tree([(none, :mass(100)), (0, :mass(104)), (1, :mass(107)), (1, :mass(109))])
  expect plan_for(models, [report_on(0)]) == [(1, [2, 3])]
}

test "a first choice is dropped if the later ones make it needless" {
  // Model 2 reaches the most, but 0 and 1 have to be tested anyway, and they reach all that it
  // does.
  models = tree([
    (none, :mass(100)),
    (0, :mass(110)),
    (1, :mass(105)),
    (2, :mass(100)),
    (2, :mass(100)),
    (2, :mass(110)),
    (2, :mass(110)),
  ])
  expect plan_for(models) == [(1, [1, 2, 5, 6]), (0, [0, 3, 4])]
}

test "a tie goes to the newer model" {
  models = chain([:mass(100), :color])
  expect suggest(Reach(models, emissions), Results {}, [1])
    == [Suggestion { model: 1, closes: [1] }]
}

test "no gap is listed under a test above a failure, but the failed model may be retested" {
  models = tree([(none, :mass(100)), (0, :color), (1, :color), (0, :color)])
  expect plan_for(models, failures: [report_on(1)]) == [(1, [1, 2]), (0, [0, 3])]
  expect plan_for(models, failures: [report_on(1, is_withdrawn: true)]) == [(0, [0, 1, 2, 3])]
}

test "a model needs a retest just if it failed after it last passed" {
  models = chain([:mass(100), :color])
  expect plan_for(models, [report_on(0, 1)], [report_on(0, 2)]) == [(0, [0, 1])]
  expect plan_for(models, [report_on(0, 3)], [report_on(0, 2)]).is_empty()
}

// ## Models with no sample

test "of the models with a sample, the most useful is chosen, and then the newer" {
  models =
    tree([(none, :mass(100)), (0, :mass(103)), (1, :mass(104)), (2, :mass(108)), (2, :mass(108))])
  expect plan_for(models, [report_on(0)]) == [(2, [3, 4])]
  expect plan_for(models, [report_on(0)], no_sample: [2]) == [(1, [3, 4])]
  expect plan_for(models, [report_on(0)], no_sample: [1, 2]) == [(4, [4]), (3, [3])]
}

test "a pass on a model with no sample still counts" {
  expect plan_for(chain([:mass(100), :color]), [report_on(0)], no_sample: [0, 1]).is_empty()
}

test "a model with no sample is suggested if no other could close its gap" {
  expect plan_for(chain([:mass(100), :radio]), no_sample: [1]) == [(0, [0]), (1, [1])]
  expect plan_for(chain([:mass(100), :mass(106)]), no_sample: [1]) == [(0, [0]), (1, [1])]
  expect plan_for(chain([:mass(100), :color]), failures: [report_on(1)], no_sample: [1])
    == [(0, [0]), (1, [1])]
  expect plan_for(chain([:mass(100), :color]), no_sample: [0, 1]) == [(0, [0, 1])]
}

test "a substitute stays, though a last resort would close its gaps too" {
  expect plan_for(chain([:mass(100), :color, :color]), no_sample: [0]) == [(1, [1, 2]), (0, [0])]
}

test "a last resort lists only the gaps that the other tests leave" {
  models = chain([:mass(100), :mass(104), :mass(108)])
  expect plan_for(models, no_sample: [0]) == [(1, [1, 2]), (0, [0])]
}

test "a needless last resort isn't kept in place of a model with a sample" {
  // Only the last model has a sample. Model 2 is chosen first and would close that one's gap too,
  // but 0 and 1 have to be tested anyway, and they reach all of its others.
  var designs: List<(Model?, shorthand.Edit)> = [
    (none, :mass(99)),
    (0, :mass(111)),
    (1, :mass(105)),
    (2, :mass(200)),
  ]
  leaves: List<Amount> = [94, 94, 104, 104, 106, 106, 116, 116, 105]
  for grams in leaves { designs.push((3, :mass(grams))) }
  models = tree(designs)
  no_sample: List<Model> = List.filled_by(12, model => model)
  tests = suggest(Reach(models, emissions), Results {}, models.descendants_of(3), Set.of(no_sample))
  expect tests.map(found => found.model) == [12, 1, 0, 3]
}
