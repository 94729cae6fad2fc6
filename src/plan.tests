import ./family { Family }
import ./samples { chain, emissions, tree }

fn plan_for(models: Family, reports: [Report] = []) -> List<(Model, List<Model>)> {
  everyone: List<Model> = List.filled_by(models.variants.size, model => model)
  suggest(Reach(models, emissions), reports, everyone).map(found => (found.model, found.closes))
}

test "one test at the invalidating change serves all that inherit it" {
  models = tree([(none, :mass(100)), (0, :radio), (1, :color), (1, :mass(103)), (0, :color)])
  report = Report { name: "R", tested: 0, is_withdrawn: false }
  expect plan_for(models, [report]) == [(1, [1, 2, 3])]
  expect plan_for(models, [Report { ..report, is_withdrawn: true }])
    == [(1, [1, 2, 3]), (0, [0, 4])]
}

test "nothing is suggested where there's no gap" {
  report = Report { name: "R", tested: 0, is_withdrawn: false }
  expect plan_for(chain([:mass(100), :color]), [report]).is_empty()
}

test "a model that's covered is still worth testing if it bridges to several that aren't" {
  models = tree([(none, :mass(100)), (0, :mass(104)), (1, :mass(107)), (1, :mass(109))])
  expect plan_for(models, [Report { name: "R", tested: 0, is_withdrawn: false }]) == [(1, [2, 3])]
}

test "a first choice is dropped if the later ones make it needless" {
  // Model 2 reaches the most, but 0 and 1 have to be tested anyway, and they reach all that it
  // does.
  models = tree([
    (none, :mass(100)),
    (0, :mass(110)),
    (1, :mass(105)),
    (2, :mass(100)),
    (2, :mass(100)),
    (2, :mass(110)),
    (2, :mass(110)),
  ])
  expect plan_for(models) == [(1, [1, 2, 5, 6]), (0, [0, 3, 4])]
}

test "a tie goes to the newer model" {
  models = chain([:mass(100), :color])
  expect suggest(Reach(models, emissions), [], [1]) == [Suggestion { model: 1, closes: [1] }]
}
