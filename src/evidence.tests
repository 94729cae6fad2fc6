import ./shorthand { chain, emissions, report_on, tree }

test "the nearest report that stands is the evidence" {
  models = chain([:mass(100), :color, :color, :color])
  results = Results {
    passes: [report_on(0), report_on(2, is_withdrawn: true), report_on(1), report_on(3)],
  }

  expect find(Reach(models, emissions), results, 2) == report_on(1)
  expect find_withdrawn(Reach(models, emissions), results, 2) == results.passes[1]
}

test "the search goes on past a nearer report that has drifted too far" {
  models = chain([:mass(100), :mass(110), :mass(101)])
  results = Results { passes: [report_on(1), report_on(0)] }
  expect find(Reach(models, emissions), results, 2) == report_on(0)
}

// Returns the model that each one borrows from.
fn lenders(models: Family, passes: List<Report>, failures: List<Report>) -> List<Model?> {
  results = Results { passes, failures }
  List.filled_by(
    models.variants.size,
    model => find(Reach(models, emissions), results, model)?.tested,
  )
}

test "a failure blocks an ancestor's pass, old or new, for just its model and that one's descendants" {
  // A pass on model 1 wouldn't carry to model 2, but its failure still counts there.
  models = tree([(none, :mass(100)), (0, :mass(104)), (1, :mass(96)), (0, :color)])
  expect lenders(models, [report_on(0, each(1, 3))], [report_on(1, 2)]) == [0, none, none, 0]
  expect lenders(models, [report_on(0, 1)], [report_on(1, 2, is_withdrawn: true)]) == [0, 0, 0, 0]
}

test "a newer pass on the failed model counts, and so does any pass on a descendant" {
  models = chain([:mass(100), :color, :color])
  failures: List<Report> = [report_on(0, 1), report_on(0, 3)]
  expect lenders(models, [report_on(0, 2)], failures) == [none, none, none]
  expect lenders(models, [report_on(0, 2), report_on(0, 4)], failures) == [0, 0, 0]
  expect lenders(models, [report_on(1, each(0, 4))], failures) == [none, 1, 1]
}

test "the search doesn't go on past a failure whose retest has drifted too far" {
  models = chain([:mass(100), :mass(110), :mass(101)])
  expect lenders(models, [report_on(0, 1), report_on(1, 3)], [report_on(1, 2)]) == [0, 1, none]
}

test "a withdrawn pass that would be blocked gives way to an older one that wouldn't" {
  models = chain([:mass(100), :color, :color])
  results = Results {
    passes: [report_on(0, 3, is_withdrawn: true), report_on(2, 1, is_withdrawn: true)],
    failures: [report_on(1, 2)],
  }

  expect find_withdrawn(Reach(models, emissions), results, 1) is none
  expect find_withdrawn(Reach(models, emissions), results, 2) == results.passes[1]
}

test "of several withdrawn passes the newest is named, whatever their order in the list" {
  (nearer, newer) = (report_on(1, 1, is_withdrawn: true), report_on(0, 2, is_withdrawn: true))
  passes: List<Report> = if each(false, true) { [nearer, newer] } else { [newer, nearer] }
  expect find_withdrawn(Reach(chain([:mass(100), :color]), emissions), Results { passes }, 1)
    == newer
}

test "a gap is blamed on the latest invalidating change, ahead of any drift" {
  models = chain([:mass(100), :radio, :radio, :mass(200)])
  expect explain_gap(Reach(models, emissions), Results { passes: [report_on(0)] }, 3)
    == :cut_off(Obstacle {
      report: report_on(0),
      changed: 2,
      feature: "radio",
      effect: :invalidated,
    })
}

test "drift is blamed on the step that last crossed the limit" {
  models = chain([:mass(100), :mass(120), :mass(104), :mass(106), :mass(107), :color])
  drifted = Drift { tolerance: emissions.tolerances[0], tested: 100, value: 107 }
  expect explain_gap(Reach(models, emissions), Results { passes: [report_on(0)] }, 5)
    == :cut_off(Obstacle {
      report: report_on(0),
      changed: 3,
      feature: "mass",
      effect: :drifted(drifted),
    })
}

test "no change is blamed if no ancestor has a standing report" {
  models = tree([(none, :mass(100)), (0, :color), (0, :radio)])
  results = Results { passes: [report_on(0, is_withdrawn: true), report_on(1)] }
  expect explain_gap(Reach(models, emissions), results, 2) == :no_report
}

test "a failure is blamed just if it's the newest result on the nearest model that has one" {
  models = chain([:mass(100), :color, :radio])
  (reach, failure) = (Reach(models, emissions), report_on(1, 2))
  blocked = Results { passes: [report_on(0, 3), report_on(1, 1)], failures: [failure] }
  expect explain_gap(reach, blocked, 2) == :failed(failure)

  retested = Results { passes: [report_on(1, 3)], failures: [failure, report_on(0, 4)] }
  expect explain_gap(reach, retested, 2) is :cut_off(Obstacle { changed: 2, .. })
}
