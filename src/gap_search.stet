// Finds the gaps that a plan has to close, and the models whose test could close each.
import ./blocking { barrier_for, has_failure_between }
import ./carry { Reach, carries }
import ./evidence { Report, Results, is_covered }
import ./family { Model }
import ./set_cover { Gap }

pub spec fn would_close(reach: Reach, failures: [Report], tested: Int, model: Int) -> Bool {
  carries(reach.family, reach.rule, tested, model)
    and not has_failure_between(reach.family, failures, tested, model)
}

pub fn gaps_among(reach: Reach, results: Results, wanted: [Model]) -> List<Gap> {
  require every model in wanted { model < reach.family.variants.size }

  claim every model in wanted {
    is_covered(reach, results, model) or any gap in result { gap.model == model }
  }

  claim every gap in result {
    wanted.has(gap.model) and not is_covered(reach, results, gap.model)
  }

  claim every gap in result {
    every source: Model {
      gap.sources.has(source) == would_close(reach, results.failures, source, gap.model)
    }
  }

  tested = blocking.models_that_pass(reach.family, results)
  var gaps = List<Gap>()
  for model in wanted {
    sources = models_to_close(reach, results.failures, model)
    has_evidence = sources.any(source => tested.has(source))
    prove has_evidence == is_covered(reach, results, model)
    if not has_evidence { gaps.push(Gap { model, sources }) }
  }

  gaps
}

fn models_to_close(reach: Reach, failures: [Report], model: Model) -> List<Model> {
  require model < reach.family.variants.size
  claim every tested: Model {
    result.has(tested) == would_close(reach, failures, tested, model)
  }

  // No failure can leave a model with no way to be covered.
  claim result.has(model)

  barrier = barrier_for(reach.family, failures, model)
  reach.sources_of(model).filter(tested => not barrier.stops_new_pass_on(tested))
}

// ## Doing without some models

// Only a model with no sample could close it.
pub spec fn is_stranded(gap: Gap, no_sample: Set<Model>) -> Bool {
  every source in gap.sources { no_sample.has(source) }
}

pub fn stranded_among(gaps: [Gap], no_sample: Set<Model>) -> List<Gap> {
  gaps.filter(gap => gap.sources.all(source => no_sample.has(source)))
}

spec fn is_what_remains(left: Gap, gap: Gap, models: Set<Model>) -> Bool {
  left.model == gap.model and every source: Model {
    left.sources.has(source) == (gap.sources.has(source) and not models.has(source))
  }
}

// Takes these models out of each gap's sources, and drops the gaps that are left with none.
pub fn leaving_out(take gaps: List<Gap>, models: Set<Model>) -> List<Gap> {
  proved require every gap in gaps { not gap.sources.is_empty() }

  claim every left in result {
    not left.sources.is_empty() and any gap in old gaps { is_what_remains(left, gap, models) }
  }

  claim every gap in old gaps {
    is_stranded(gap, models) or any left in result { is_what_remains(left, gap, models) }
  }

  // This changes no answer. Most plans leave nothing out, and so needn't go through every source.
  if models.is_empty() { return gaps }

  for at in 0..gaps.size {
    invariant every done in 0..at { is_what_remains(gaps[done], (old gaps)[done], models) }

    gaps[at].sources.retain(source => not models.has(source))
  }

  gaps.retain(gap => not gap.sources.is_empty())
  gaps
}
