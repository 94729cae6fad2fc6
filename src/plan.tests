import ./family { Family }
import ./samples { chain, emissions, report_on, tree }

fn plan_for(
  models: Family,
  passes: List<Report> = [],
  failures: List<Report> = [],
) -> List<(Model, List<Model>)> {
  everyone: List<Model> = List.filled_by(models.variants.size, model => model)
  results = Results { passes, failures }
  suggest(Reach(models, emissions), results, everyone).map(found => (found.model, found.closes))
}

test "one test at the invalidating change serves all that inherit it" {
  models = tree([(none, :mass(100)), (0, :radio), (1, :color), (1, :mass(103)), (0, :color)])
  report = report_on(0)
  expect plan_for(models, [report]) == [(1, [1, 2, 3])]
  expect plan_for(models, [Report { ..report, is_withdrawn: true }])
    == [(1, [1, 2, 3]), (0, [0, 4])]
}

test "nothing is suggested where there's no gap" {
  report = report_on(0)
  expect plan_for(chain([:mass(100), :color]), [report]).is_empty()
}

test "a model that's covered is still worth testing if it bridges to several that aren't" {
  models = tree([(none, :mass(100)), (0, :mass(104)), (1, :mass(107)), (1, :mass(109))])
  expect plan_for(models, [report_on(0)]) == [(1, [2, 3])]
}

test "a first choice is dropped if the later ones make it needless" {
  // Model 2 reaches the most, but 0 and 1 have to be tested anyway, and they reach all that it
  // does.
  models = tree([
    (none, :mass(100)),
    (0, :mass(110)),
    (1, :mass(105)),
    (2, :mass(100)),
    (2, :mass(100)),
    (2, :mass(110)),
    (2, :mass(110)),
  ])
  expect plan_for(models) == [(1, [1, 2, 5, 6]), (0, [0, 3, 4])]
}

test "a tie goes to the newer model" {
  models = chain([:mass(100), :color])
  expect suggest(Reach(models, emissions), Results {}, [1])
    == [Suggestion { model: 1, closes: [1] }]
}

test "no gap is listed under a test above a failure, but the failed model may be retested" {
  models = tree([(none, :mass(100)), (0, :color), (1, :color), (0, :color)])
  expect plan_for(models, failures: [report_on(1)]) == [(1, [1, 2]), (0, [0, 3])]
  expect plan_for(models, failures: [report_on(1, is_withdrawn: true)]) == [(0, [0, 1, 2, 3])]
}

test "a model needs a retest just if it failed after it last passed" {
  models = chain([:mass(100), :color])
  expect plan_for(models, [report_on(0, 1)], [report_on(0, 2)]) == [(0, [0, 1])]
  expect plan_for(models, [report_on(0, 3)], [report_on(0, 2)]).is_empty()
}
