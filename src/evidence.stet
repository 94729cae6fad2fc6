// Which report covers a model for one requirement, or else why none does.
import sql
import ./carry { Reach, carries, invalidates, is_unbroken }
import ./drift { Amount, Tolerance, is_tolerable }
import ./family { Family, Model }

pub data Report is sql.Row { name: Text, tested: Model, is_withdrawn: Bool }

pub spec fn is_usable(reach: Reach, report: Report, model: Int) -> Bool {
  not report.is_withdrawn and carries(reach.family, reach.rule, report.tested, model)
}

pub spec fn is_covered(reach: Reach, reports: [Report], model: Int) -> Bool {
  any report in reports { is_usable(reach, report, model) }
}

// Returns the usable report on the nearest model. If that has several, it's the first one.
pub fn find(reach: Reach, reports: [Report], model: Model) -> Report? {
  require model < reach.family.variants.size
  claim never panics
  claim terminates
  claim (result is not none) == is_covered(reach, reports, model)
  claim if result is some(found) { reports.has(found) and is_usable(reach, found, model) }
  claim if result is some(found) {
    every report in reports {
      if is_usable(reach, report, model) { report.tested <= found.tested }
    }
  }

  nearest_standing(reports, reach.sources_of(model))
}

fn nearest_standing(reports: [Report], ancestors: [Model]) -> Report? {
  claim (result is none)
    == every report in reports { report.is_withdrawn or not ancestors.has(report.tested) }
  claim if result is some(found) {
    reports.has(found) and not found.is_withdrawn and ancestors.has(found.tested)
  }

  claim if result is some(found) {
    every report in reports {
      if not report.is_withdrawn and ancestors.has(report.tested) { report.tested <= found.tested }
    }
  }

  among = Set.of(ancestors)
  standing = reports.filter(report => not report.is_withdrawn and among.has(report.tested))
  standing.min_by(report => -report.tested)
}

spec fn would_have_covered(reach: Reach, report: Report, model: Int) -> Bool {
  report.is_withdrawn and is_usable(reach, Report { ..report, is_withdrawn: false }, model)
}

// Returns the first report that would cover the model if it hadn't been withdrawn.
pub fn find_withdrawn(reach: Reach, reports: [Report], model: Model) -> Report? {
  require model < reach.family.variants.size
  claim never panics
  claim terminates
  claim (result is not none) == any report in reports { would_have_covered(reach, report, model) }
  claim if result is some(found) {
    reports.has(found) and would_have_covered(reach, found, model)
  }

  sources = Set.of(reach.sources_of(model))
  reports.first_where(report => report.is_withdrawn and sources.has(report.tested))
}

// ## Approvals

pub type Verdict = stands | moves(Report) | reopens

// Decides what becomes of a model's approval, which rests on `cited`. That needn't be in `reports`.
pub fn review(reach: Reach, reports: [Report], model: Model, cited: Report) -> Verdict {
  require model < reach.family.variants.size
  claim never panics
  claim terminates

  claim (result is :stands) == is_usable(reach, cited, model)
  claim (result is :reopens)
    == (not is_usable(reach, cited, model) and not is_covered(reach, reports, model))
  claim if result is :moves(report) { reports.has(report) and is_usable(reach, report, model) }

  if not cited.is_withdrawn and reach.extends(cited.tested, model) { return :stands }
  if find(reach, reports, model) is some(report) { :moves(report) } else { :reopens }
}

// ## Gaps

// `report` would have carried further, but for the change to `feature` in the model `changed`.
pub data Obstacle { report: Report, changed: Model, feature: Text, effect: Effect }
pub type Effect = invalidated | drifted(Drift)
pub data Drift { tolerance: Tolerance, tested: Amount?, value: Amount? }

// The model has inherited this change, and the tested model hadn't.
spec fn is_intervening(family: Family, obstacle: Obstacle, model: Int) -> Bool {
  parent = family.parent_of(obstacle.changed) else return false
  family.descends(model, obstacle.changed)
    and family.descends(parent, obstacle.report.tested)
    and family.variants[obstacle.changed].changes.has(obstacle.feature)
}

// The rule forbids this change, or else the change took a value out of a tolerance that the model
// is still outside of.
spec fn is_at_fault(reach: Reach, obstacle: Obstacle, model: Int) -> Bool {
  :drifted(drift) = obstacle.effect else return reach.rule.invalidated_by.has(obstacle.feature)
  parent = reach.family.parent_of(obstacle.changed) else return false
  before = reach.family.value_in(parent, obstacle.feature)
  after = reach.family.value_in(obstacle.changed, obstacle.feature)
  reach.rule.tolerances.has(drift.tolerance)
    and drift.tolerance.feature == obstacle.feature
    and drift.tested == reach.family.value_in(obstacle.report.tested, obstacle.feature)
    and drift.value == reach.family.value_in(model, obstacle.feature)
    and is_tolerable(drift.tolerance, drift.tested, before)
    and not is_tolerable(drift.tolerance, drift.tested, after)
    and not is_tolerable(drift.tolerance, drift.tested, drift.value)
}

// Explains a gap by what stops the nearest standing report in the model's ancestry. Returns none if
// there's no such report, and so no change to blame.
pub fn explain_gap(reach: Reach, reports: [Report], model: Model) -> Obstacle? {
  require model < reach.family.variants.size
  claim never panics
  claim terminates
  claim if result is some(obstacle) {
    reports.has(obstacle.report)
      and not obstacle.report.is_withdrawn
      and is_intervening(reach.family, obstacle, model)
      and is_at_fault(reach, obstacle, model)
  }

  // It never blames a change that a nearer report has already tested.
  claim if result is some(obstacle) {
    every report in reports {
      if not report.is_withdrawn and reach.family.descends(model, report.tested) {
        report.tested <= obstacle.report.tested
          and not reach.family.descends(report.tested, obstacle.changed)
      }
    }
  }

  claim if result is none and not is_covered(reach, reports, model) {
    every report in reports {
      report.is_withdrawn or not reach.family.descends(model, report.tested)
    }
  }

  report = try nearest_standing(reports, reach.family.ancestry_of(model))
  latest_invalidation(reach, report, model) else first_broken_tolerance(reach, report, model)
}

fn latest_invalidation(reach: Reach, report: Report, model: Model) -> Obstacle? {
  proved require reach.family.descends(model, report.tested)
  claim match result {
    some(obstacle) => obstacle.report == report
      and is_intervening(reach.family, obstacle, model)
      and is_at_fault(reach, obstacle, model)
    none => is_unbroken(reach.family, reach.rule, report.tested, model)
  }

  var changed = model
  while changed != report.tested {
    // The walk stays on the line between the two models.
    invariant reach.family.descends(model, changed)
      and reach.family.descends(changed, report.tested)
    invariant is_unbroken(reach.family, reach.rule, report.tested, model)
      == is_unbroken(reach.family, reach.rule, report.tested, changed)

    variant = reach.family.variants[changed]
    if reach.rule.invalidated_by.first_where(name => variant.changes.has(name)) is some(feature) {
      return Obstacle { report, changed, feature, effect: :invalidated }
    }

    proof family.ancestry_goes_on(reach.family, model, changed)
    changed = variant.parent else panic("the tested model is an ancestor")
  }

  none
}

fn first_broken_tolerance(reach: Reach, report: Report, model: Model) -> Obstacle? {
  proved require reach.family.descends(model, report.tested)
  claim match result {
    some(obstacle) => obstacle.report == report
      and is_intervening(reach.family, obstacle, model)
      and is_at_fault(reach, obstacle, model)
    none => carry.is_near(reach.family, reach.rule, report.tested, model)
  }

  for at, tolerance in reach.rule.tolerances {
    values = reach.values[at]
    drift = Drift { tolerance, tested: values[report.tested], value: values[model] }
    if tolerance.allows(drift.tested, drift.value) { continue }

    // Go back to where the value last left the tolerance.
    var changed = model
    loop {
      // The walk stays on the line between the two models.
      invariant reach.family.descends(model, changed)
        and reach.family.descends(changed, report.tested)
      invariant not is_tolerable(tolerance, drift.tested, values[changed])

      parent = reach.family.variants[changed].parent else panic("the tested model is an ancestor")
      if tolerance.allows(drift.tested, values[parent]) {
        return Obstacle { report, changed, feature: tolerance.feature, effect: :drifted(drift) }
      }

      proof family.ancestry_goes_on(reach.family, model, changed)
      changed = parent
    }
  }

  none
}
