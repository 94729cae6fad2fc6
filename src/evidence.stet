// Which report covers a model for one requirement, or else why none does.
import sql
import ./blocking { barrier_for, is_blocked }
import ./carry { Reach, carries, invalidates, is_unbroken }
import ./drift { Amount, Tolerance, is_tolerable }
import ./family { Family, Model }

// A newer report has a higher `filing_order`, and none both passes and fails one requirement.
pub data Report is sql.Row { name: Text, tested: Model, filing_order: Int, is_withdrawn: Bool }

// A family's reports for one requirement, in any order.
pub data Results { passes: List<Report> = [], failures: List<Report> = [] }

pub spec fn is_usable(reach: Reach, failures: [Report], pass: Report, model: Int) -> Bool {
  not pass.is_withdrawn
    and carries(reach.family, reach.rule, pass.tested, model)
    and not is_blocked(reach.family, failures, pass, model)
}

pub spec fn is_covered(reach: Reach, results: Results, model: Int) -> Bool {
  any pass in results.passes { is_usable(reach, results.failures, pass, model) }
}

// A failed model and its descendants are covered only by a later test of that model, or by a test
// of one of those descendants.
pub proof fn never_borrows_past_a_failure(
  reach: Reach,
  results: Results,
  failure: Report,
  model: Model,
) {
  require model < reach.family.variants.size
  require results.failures.has(failure), not failure.is_withdrawn
  require reach.family.descends(model, failure.tested)
  claim if find(reach, results, model) is some(pass) {
    reach.family.descends(pass.tested, failure.tested)
      and (pass.tested != failure.tested or pass.filing_order >= failure.filing_order)
  }

  family.ancestry_is_a_line(reach.family, model)
}

// A pass stays usable unless the model or an ancestor gains a standing failure. So filing one
// disturbs no other branch, and withdrawing one disturbs nothing.
pub proof fn other_failures_take_nothing_away(
  reach: Reach,
  before: [Report],
  after: [Report],
  pass: Report,
  model: Model,
) {
  require every failure in after {
    before.has(failure) or not is_inherited(reach.family, failure, model)
  }

  claim if is_usable(reach, before, pass, model) { is_usable(reach, after, pass, model) }
}

// Returns the usable pass on the nearest model. If that has several, it's the newest.
pub fn find(reach: Reach, results: Results, model: Model) -> Report? {
  require model < reach.family.variants.size
  claim never panics
  claim terminates
  claim (result is not none) == is_covered(reach, results, model)
  claim if result is some(found) {
    results.passes.has(found) and is_usable(reach, results.failures, found, model)
  }

  claim if result is some(found) {
    every pass in results.passes {
      if is_usable(reach, results.failures, pass, model) { pass.tested <= found.tested }
    }
  }

  // If this one is blocked, so is every pass that's older or further away.
  nearest = try nearest_standing(results.passes, reach.sources_of(model))
  if barrier_for(reach.family, results.failures, model).stops(nearest) { none } else { nearest }
}

// Returns the newest standing report on the nearest of these models that has one.
pub fn nearest_standing(reports: [Report], ancestors: [Model]) -> Report? {
  claim (result is none)
    == every report in reports { report.is_withdrawn or not ancestors.has(report.tested) }
  claim if result is some(found) {
    reports.has(found) and not found.is_withdrawn and ancestors.has(found.tested)
  }

  claim if result is some(found) {
    every report in reports {
      if not report.is_withdrawn and ancestors.has(report.tested) {
        (report.tested, report.filing_order) <= (found.tested, found.filing_order)
      }
    }
  }

  among = Set.of(ancestors)
  standing = reports.filter(report => not report.is_withdrawn and among.has(report.tested))
  standing.max_by(report => (report.tested, report.filing_order))
}

spec fn would_have_covered(reach: Reach, failures: [Report], pass: Report, model: Int) -> Bool {
  pass.is_withdrawn and is_usable(reach, failures, Report { ..pass, is_withdrawn: false }, model)
}

// Returns the newest pass that would cover the model if it hadn't been withdrawn.
pub fn find_withdrawn(reach: Reach, results: Results, model: Model) -> Report? {
  require model < reach.family.variants.size
  claim never panics
  claim terminates
  claim (result is not none)
    == any pass in results.passes { would_have_covered(reach, results.failures, pass, model) }
  claim if result is some(found) {
    results.passes.has(found) and would_have_covered(reach, results.failures, found, model)
  }

  claim if result is some(found) {
    every pass in results.passes {
      if would_have_covered(reach, results.failures, pass, model) {
        pass.filing_order <= found.filing_order
      }
    }
  }

  sources = Set.of(reach.sources_of(model))
  barrier = barrier_for(reach.family, results.failures, model)
  lost = results.passes.filter(pass => {
    pass.is_withdrawn and sources.has(pass.tested) and not barrier.stops(pass)
  })

  lost.max_by(pass => pass.filing_order)
}

// ## Doubts

// The model borrows the pass, and that would also carry to a descendant which has failed.
spec fn casts_doubt(reach: Reach, failure: Report, pass: Report, model: Int) -> Bool {
  model != pass.tested
    and not failure.is_withdrawn
    and failure.tested != pass.tested
    and carries(reach.family, reach.rule, pass.tested, failure.tested)
}

// Returns the newest failure that casts doubt on the pass that covers the model.
pub fn find_doubt(reach: Reach, failures: [Report], model: Model, cited: Report) -> Report? {
  require every failure in failures { failure.tested < reach.family.variants.size }
  claim never panics
  claim terminates
  claim (result is not none)
    == any failure in failures { casts_doubt(reach, failure, cited, model) }
  claim if result is some(found) {
    failures.has(found) and casts_doubt(reach, found, cited, model) and every failure in failures {
      if casts_doubt(reach, failure, cited, model) { failure.filing_order <= found.filing_order }
    }
  }

  if cited.tested == model { return none }

  relatives = failures.filter(failure => {
    not failure.is_withdrawn
      and failure.tested != cited.tested
      and reach.extends(cited.tested, failure.tested)
  })

  relatives.max_by(failure => failure.filing_order)
}

// ## Approvals

pub type Verdict = stands | moves(Report) | reopens

// Decides what becomes of a model's approval, which rests on `cited`. That needn't be in `results`.
pub fn review(reach: Reach, results: Results, model: Model, cited: Report) -> Verdict {
  require model < reach.family.variants.size
  claim never panics
  claim terminates

  claim (result is :stands) == is_usable(reach, results.failures, cited, model)
  claim (result is :reopens)
    == (not is_usable(reach, results.failures, cited, model)
      and not is_covered(reach, results, model))
  claim if result is :moves(pass) {
    results.passes.has(pass) and is_usable(reach, results.failures, pass, model)
  }

  stands = not cited.is_withdrawn
    and reach.extends(cited.tested, model)
    and not barrier_for(reach.family, results.failures, model).stops(cited)
  if stands { return :stands }
  if find(reach, results, model) is some(pass) { :moves(pass) } else { :reopens }
}

// ## Gaps

pub type Explanation = no_report | failed(Report) | cut_off(Obstacle)

// `report` would have carried further, but for the change to `feature` in the model `changed`.
pub data Obstacle { report: Report, changed: Model, feature: Text, effect: Effect }
pub type Effect = invalidated | drifted(Drift)
pub data Drift { tolerance: Tolerance, tested: Amount?, value: Amount? }

// The model has inherited this change, and the tested model hadn't.
spec fn is_intervening(family: Family, obstacle: Obstacle, model: Int) -> Bool {
  parent = family.parent_of(obstacle.changed) else return false
  family.descends(model, obstacle.changed)
    and family.descends(parent, obstacle.report.tested)
    and family.variants[obstacle.changed].changes.has(obstacle.feature)
}

// The rule forbids this change, or else the change took a value out of a tolerance that the model
// is still outside of.
spec fn is_at_fault(reach: Reach, obstacle: Obstacle, model: Int) -> Bool {
  :drifted(drift) = obstacle.effect else return reach.rule.invalidated_by.has(obstacle.feature)
  parent = reach.family.parent_of(obstacle.changed) else return false
  before = reach.family.value_in(parent, obstacle.feature)
  after = reach.family.value_in(obstacle.changed, obstacle.feature)
  reach.rule.tolerances.has(drift.tolerance)
    and drift.tolerance.feature == obstacle.feature
    and drift.tested == reach.family.value_in(obstacle.report.tested, obstacle.feature)
    and drift.value == reach.family.value_in(model, obstacle.feature)
    and is_tolerable(drift.tolerance, drift.tested, before)
    and not is_tolerable(drift.tolerance, drift.tested, after)
    and not is_tolerable(drift.tolerance, drift.tested, drift.value)
}

spec fn is_inherited(family: Family, report: Report, model: Int) -> Bool {
  not report.is_withdrawn and family.descends(model, report.tested)
}

// Of the passes and failures that stand in the model's ancestry, this is the nearest model's
// newest.
spec fn is_latest(family: Family, results: Results, latest: Report, model: Int) -> Bool {
  is_inherited(family, latest, model) and every report in results.passes + results.failures {
    if is_inherited(family, report, model) {
      (report.tested, report.filing_order) <= (latest.tested, latest.filing_order)
    }
  }
}

// Explains a gap by the latest result in the model's ancestry: a failure, or what stops a pass.
// It's only for a model that `find` has no pass for, and its answer for any other means nothing.
pub fn explain_gap(reach: Reach, results: Results, model: Model) -> Explanation {
  require model < reach.family.variants.size
  claim never panics
  claim terminates
  claim if result is :failed(failure) {
    results.failures.has(failure) and is_latest(reach.family, results, failure, model)
  }

  claim if result is :cut_off(obstacle) {
    results.passes.has(obstacle.report)
      and is_latest(reach.family, results, obstacle.report, model)
      and is_intervening(reach.family, obstacle, model)
      and is_at_fault(reach, obstacle, model)
  }

  // It never blames a change that a nearer report has already tested.
  claim if result is :cut_off(obstacle) {
    every pass in results.passes {
      if is_inherited(reach.family, pass, model) {
        not reach.family.descends(pass.tested, obstacle.changed)
      }
    }
  }

  // Nor does it blame a change where a failure would block the pass anyway.
  claim if result is :cut_off(obstacle) {
    not is_blocked(reach.family, results.failures, obstacle.report, model)
  }

  claim if result is :no_report and not is_covered(reach, results, model) {
    every report in results.passes + results.failures {
      not is_inherited(reach.family, report, model)
    }
  }

  barrier = barrier_for(reach.family, results.failures, model)
  nearest = nearest_standing(results.passes, reach.family.ancestry_of(model))
  if nearest is some(pass) and not barrier.stops(pass) {
    found = latest_invalidation(reach, pass, model) else first_broken_tolerance(reach, pass, model)

    // With no obstacle the pass covers the model, so there's no gap. An Explanation has no case for
    // that, since no caller asks about a covered model.
    return if found is some(obstacle) { :cut_off(obstacle) } else { :no_report }
  }

  if barrier.failure is some(failure) { :failed(failure) } else { :no_report }
}

fn latest_invalidation(reach: Reach, report: Report, model: Model) -> Obstacle? {
  proved require reach.family.descends(model, report.tested)
  claim match result {
    some(obstacle) => obstacle.report == report
      and is_intervening(reach.family, obstacle, model)
      and is_at_fault(reach, obstacle, model)
    none => is_unbroken(reach.family, reach.rule, report.tested, model)
  }

  var changed = model
  while changed != report.tested {
    // The walk stays on the line between the two models.
    invariant reach.family.descends(model, changed)
      and reach.family.descends(changed, report.tested)
    invariant is_unbroken(reach.family, reach.rule, report.tested, model)
      == is_unbroken(reach.family, reach.rule, report.tested, changed)

    variant = reach.family.variants[changed]
    if reach.rule.invalidated_by.first_where(name => variant.changes.has(name)) is some(feature) {
      return Obstacle { report, changed, feature, effect: :invalidated }
    }

    proof family.ancestry_goes_on(reach.family, model, changed)
    changed = variant.parent else panic("the tested model is an ancestor")
  }

  none
}

fn first_broken_tolerance(reach: Reach, report: Report, model: Model) -> Obstacle? {
  proved require reach.family.descends(model, report.tested)
  claim match result {
    some(obstacle) => obstacle.report == report
      and is_intervening(reach.family, obstacle, model)
      and is_at_fault(reach, obstacle, model)
    none => carry.is_near(reach.family, reach.rule, report.tested, model)
  }

  for at, tolerance in reach.rule.tolerances {
    values = reach.values[at]
    drift = Drift { tolerance, tested: values[report.tested], value: values[model] }
    if tolerance.allows(drift.tested, drift.value) { continue }

    // Go back to where the value last left the tolerance.
    var changed = model
    loop {
      // The walk stays on the line between the two models.
      invariant reach.family.descends(model, changed)
        and reach.family.descends(changed, report.tested)
      invariant not is_tolerable(tolerance, drift.tested, values[changed])

      parent = reach.family.variants[changed].parent else panic("the tested model is an ancestor")
      if tolerance.allows(drift.tested, values[parent]) {
        return Obstacle { report, changed, feature: tolerance.feature, effect: :drifted(drift) }
      }

      proof family.ancestry_goes_on(reach.family, model, changed)
      changed = parent
    }
  }

  none
}
