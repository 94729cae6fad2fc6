import ./samples { chain, emissions, tree }

fn report_on(tested: Model, is_withdrawn: Bool = false) -> Report {
  Report { name: "R{tested}", tested, is_withdrawn }
}

test "the nearest report that stands is the evidence" {
  models = chain([:mass(100), :color, :color, :color])
  reports = [report_on(0), report_on(2, is_withdrawn: true), report_on(1), report_on(3)]
  expect find(Reach(models, emissions), reports, 2) == report_on(1)
  expect find_withdrawn(Reach(models, emissions), reports, 2) == reports[1]
}

test "the search goes on past a nearer report that has drifted too far" {
  models = chain([:mass(100), :mass(110), :mass(101)])
  expect find(Reach(models, emissions), [report_on(1), report_on(0)], 2) == report_on(0)
}

test "a gap is blamed on the latest invalidating change, ahead of any drift" {
  models = chain([:mass(100), :radio, :radio, :mass(200)])
  expect explain_gap(Reach(models, emissions), [report_on(0)], 3)
    == Obstacle { report: report_on(0), changed: 2, feature: "radio", effect: :invalidated }
}

test "drift is blamed on the step that last crossed the limit" {
  models = chain([:mass(100), :mass(120), :mass(104), :mass(106), :mass(107), :color])
  drifted = Drift { tolerance: emissions.tolerances[0], tested: 100, value: 107 }
  expect explain_gap(Reach(models, emissions), [report_on(0)], 5)
    == Obstacle { report: report_on(0), changed: 3, feature: "mass", effect: :drifted(drifted) }
}

test "no change is blamed if no ancestor has a standing report" {
  models = tree([(none, :mass(100)), (0, :color), (0, :radio)])
  reports = [report_on(0, is_withdrawn: true), report_on(1)]
  expect explain_gap(Reach(models, emissions), reports, 2) is none
}
