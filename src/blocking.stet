// Which passes a failure keeps from counting, for one requirement.
import ./evidence { Report, Results }
import ./family { Family, Model, ancestry_is_a_line }

// ## The definition

// The failed model comes after `tested`, on the way down to `model` or at its end.
spec fn lies_between(family: Family, failure: Report, tested: Int, model: Int) -> Bool {
  family.descends(model, failure.tested)
    and family.descends(failure.tested, tested)
    and failure.tested != tested
}

// A standing failure blocks its own model's older passes and all of its ancestors' passes, for that
// model and its descendants. No rule or change comes into it.
pub spec fn blocks(family: Family, failure: Report, pass: Report, model: Int) -> Bool {
  if failure.is_withdrawn { return false }
  if failure.tested != pass.tested { return lies_between(family, failure, pass.tested, model) }
  family.descends(model, failure.tested) and pass.filing_order < failure.filing_order
}

pub spec fn is_blocked(family: Family, failures: [Report], pass: Report, model: Int) -> Bool {
  any failure in failures { blocks(family, failure, pass, model) }
}

// A new pass is newer than its own model's failures, so only one further down can block it.
pub spec fn has_failure_between(
  family: Family,
  failures: [Report],
  tested: Int,
  model: Int,
) -> Bool {
  any failure in failures {
    not failure.is_withdrawn and lies_between(family, failure, tested, model)
  }
}

// ## Working it out

// The newest standing failure on the nearest model in an ancestry that has one. It blocks all that
// the others there do.
pub data Barrier { failure: Report? }

pub fn barrier_for(family: Family, failures: [Report], model: Model) -> Barrier {
  require model < family.variants.size
  claim every pass: Report {
    if family.descends(model, pass.tested) {
      result.stops(pass) == is_blocked(family, failures, pass, model)
    }
  }

  claim every tested: Model {
    if family.descends(model, tested) {
      result.stops_new_pass_on(tested) == has_failure_between(family, failures, tested, model)
    }
  }

  proof ancestry_is_a_line(family, model)
  if failures.is_empty() { return Barrier { failure: none } }
  Barrier { failure: evidence.nearest_standing(failures, family.ancestry_of(model)) }
}

// This and the next are only for a model in the same ancestry, where ancestors have lower
// positions.
pub fn Barrier.stops(self, pass: Report) -> Bool {
  @failure is some(failure)
    and (pass.tested, pass.filing_order) < (failure.tested, failure.filing_order)
}

pub fn Barrier.stops_new_pass_on(self, tested: Model) -> Bool {
  @failure is some(failure) and tested < failure.tested
}

// Returns the models that a pass of their own covers. Only a model's own failures can block that,
// so a plan can ask this once for the whole family.
pub fn models_that_pass(family: Family, results: Results) -> Set<Model> {
  claim every model: Model {
    result.has(model) == any pass in results.passes {
      pass.tested == model
        and not pass.is_withdrawn
        and not is_blocked(family, results.failures, pass, model)
    }
  }

  current = results.passes.filter(pass => {
    not pass.is_withdrawn and results.failures.all(failure => {
      failure.is_withdrawn
        or failure.tested != pass.tested
        or failure.filing_order <= pass.filing_order
    })
  })

  Set.of(current.map(pass => pass.tested))
}
