// Chooses models to test, so that each report closes as many gaps as it can.
import ./blocking { barrier_for, has_failure_between }
import ./carry { Reach, carries }
import ./evidence { Report, Results, is_covered }
import ./family { Model }

// Passing the test on `model` would close the gaps of the models in `closes`.
pub data Suggestion { model: Model, closes: List<Model> }

// A new pass on any of its `sources` would close it.
data Gap { model: Model, sources: List<Model> }

spec fn would_close(reach: Reach, failures: [Report], tested: Int, model: Int) -> Bool {
  carries(reach.family, reach.rule, tested, model)
    and not has_failure_between(reach.family, failures, tested, model)
}

spec fn could_close_without(
  reach: Reach,
  failures: [Report],
  no_sample: Set<Model>,
  model: Int,
) -> Bool {
  any tested: Model {
    not no_sample.has(tested) and would_close(reach, failures, tested, model)
  }
}

// A test that can't be run is no substitute for one that can.
spec fn can_replace(no_sample: Set<Model>, other: Model, tested: Model) -> Bool {
  no_sample.has(tested) or not no_sample.has(other)
}

spec fn no_other_closes(
  reach: Reach,
  failures: [Report],
  no_sample: Set<Model>,
  suggestions: [Suggestion],
  at: Int,
  model: Int,
) -> Bool {
  suggestion = suggestions.get(at) else return false
  every other_at, other in suggestions {
    other_at == at
      or not can_replace(no_sample, other.model, suggestion.model)
      or not would_close(reach, failures, other.model, model)
  }
}

spec fn lists_none_under_two(suggestions: [Suggestion]) -> Bool {
  every at, suggestion in suggestions {
    every earlier in suggestions[..at] {
      every model in suggestion.closes { not earlier.closes.has(model) }
    }
  }
}

// Returns tests that cover the `wanted` models for one requirement. A model in `no_sample` is a
// last resort.
pub fn suggest(
  reach: Reach,
  results: Results,
  wanted: [Model],
  no_sample: Set<Model> = Set(),
) -> List<Suggestion> {
  require every model in wanted { model < reach.family.variants.size }
  claim terminates

  claim every model in wanted {
    is_covered(reach, results, model) or any suggestion in result { suggestion.closes.has(model) }
  }

  claim every suggestion in result {
    every model in suggestion.closes {
      wanted.has(model)
        and not is_covered(reach, results, model)
        and would_close(reach, results.failures, suggestion.model, model)
    }
  }

  claim lists_none_under_two(result)

  // A test that can't be run lists only the gaps that no model with a sample could close.
  claim every suggestion in result {
    not no_sample.has(suggestion.model) or every model in suggestion.closes {
      not could_close_without(reach, results.failures, no_sample, model)
    }
  }

  // And it comes after all of those that can.
  claim every at, suggestion in result {
    no_sample.has(suggestion.model)
      or every earlier in result[..at] { not no_sample.has(earlier.model) }
  }

  // Nobody pays for a test that could be left out: each closes a gap that no test that could
  // replace it would.
  claim every at, suggestion in result {
    any model in suggestion.closes {
      no_other_closes(reach, results.failures, no_sample, result, at, model)
    }
  }

  family_size = reach.family.variants.size
  gaps = gaps_among(reach, results, wanted)

  // A gap that no model with a sample could close still gets a test, or the plan would leave it
  // open.
  stranded = gaps.filter(gap => gap.sources.all(source => no_sample.has(source)))
  prove every gap in stranded {
    not could_close_without(reach, results.failures, no_sample, gap.model)
  }

  preferred = cover(leaving_out(gaps, no_sample), family_size)
  last_resorts = cover(stranded, family_size)

  // The two parts share no model and no gap, so a test that one part needs is needed in the whole.
  prove every suggestion in preferred {
    not no_sample.has(suggestion.model) and every model in suggestion.closes {
      could_close_without(reach, results.failures, no_sample, model)
    }
  }

  prove every suggestion in last_resorts {
    no_sample.has(suggestion.model) and every model in suggestion.closes {
      not could_close_without(reach, results.failures, no_sample, model)
    }
  }

  prove every at, suggestion in preferred {
    any model in suggestion.closes {
      no_other_closes(reach, results.failures, no_sample, preferred, at, model)
    }
  }

  prove every at, suggestion in last_resorts {
    any model in suggestion.closes {
      no_other_closes(reach, results.failures, no_sample, last_resorts, at, model)
    }
  }

  preferred + last_resorts
}

spec fn has_passed(results: Results, model: Model) -> Bool {
  any pass in results.passes {
    pass.tested == model
      and not pass.is_withdrawn
      and every failure in results.failures { failure.filing_order < pass.filing_order }
  }
}

// Once each suggested model has a new pass, none of the wanted models has a gap. Once just those
// with a sample have, the only gaps left are those that no such test could close.
pub proof fn following_a_plan_leaves_no_gap(
  reach: Reach,
  before: Results,
  after: Results,
  wanted: [Model],
  no_sample: Set<Model>,
) {
  require every model in wanted { model < reach.family.variants.size }
  require every pass in before.passes { after.passes.has(pass) }
  require after.failures == before.failures

  claim if suggest(reach, before, wanted, no_sample) returns suggestions {
    if every suggestion in suggestions { has_passed(after, suggestion.model) } {
      every model in wanted { is_covered(reach, after, model) }
    }
  }

  claim if suggest(reach, before, wanted, no_sample) returns suggestions {
    if every suggestion in suggestions {
      no_sample.has(suggestion.model) or has_passed(after, suggestion.model)
    } {
      every model in wanted {
        is_covered(reach, after, model)
          or not could_close_without(reach, before.failures, no_sample, model)
      }
    }
  }
}

fn gaps_among(reach: Reach, results: Results, wanted: [Model]) -> List<Gap> {
  require every model in wanted { model < reach.family.variants.size }

  claim every model in wanted {
    is_covered(reach, results, model) or any gap in result { gap.model == model }
  }

  claim every gap in result {
    wanted.has(gap.model) and not is_covered(reach, results, gap.model)
  }

  claim every gap in result {
    every source: Model {
      gap.sources.has(source) == would_close(reach, results.failures, source, gap.model)
    }
  }

  tested = models_that_pass(results)
  var gaps = List<Gap>()
  for model in wanted {
    sources = models_to_close(reach, results.failures, model)
    has_evidence = sources.any(source => tested.has(source))
    prove has_evidence == is_covered(reach, results, model)
    if not has_evidence { gaps.push(Gap { model, sources }) }
  }

  gaps
}

// Returns the models with a standing pass that no failure of their own blocks.
fn models_that_pass(results: Results) -> Set<Model> {
  current = results.passes.filter(pass => {
    not pass.is_withdrawn and results.failures.all(failure => {
      failure.is_withdrawn
        or failure.tested != pass.tested
        or failure.filing_order <= pass.filing_order
    })
  })

  Set.of(current.map(pass => pass.tested))
}

fn models_to_close(reach: Reach, failures: [Report], model: Model) -> List<Model> {
  require model < reach.family.variants.size
  claim every tested: Model {
    result.has(tested) == would_close(reach, failures, tested, model)
  }

  // No failure can leave a model with no way to be covered.
  claim result.has(model)

  barrier = barrier_for(reach.family, failures, model)
  reach.sources_of(model).filter(tested => not barrier.stops_new_pass_on(tested))
}

spec fn closes_all(gaps: [Gap], chosen: [Model]) -> Bool {
  every gap in gaps {
    any model in chosen { gap.sources.has(model) }
  }
}

// Of those chosen, just this model would close the gap.
spec fn rests_on(gap: Gap, chosen: [Model], model: Model) -> Bool {
  gap.sources.has(model) and every other in chosen { other == model or not gap.sources.has(other) }
}

spec fn is_needed(gaps: [Gap], chosen: [Model], model: Model) -> Bool {
  any gap in gaps { rests_on(gap, chosen, model) }
}

// Only a model with no sample could close it.
spec fn is_stranded(gap: Gap, no_sample: Set<Model>) -> Bool {
  every source in gap.sources { no_sample.has(source) }
}

// Returns tests that close all of these gaps, with none to spare.
fn cover(gaps: [Gap], family_size: Size) -> List<Suggestion> {
  proved require every gap in gaps { not gap.sources.is_empty() }
  proved require every gap in gaps {
    every other in gaps {
      if other.model == gap.model {
        every source in gap.sources { other.sources.has(source) }
      }
    }
  }

  claim lists_none_under_two(result)
  claim every gap in gaps {
    any suggestion in result { suggestion.closes.has(gap.model) }
  }

  claim every suggestion in result {
    every model in suggestion.closes {
      any gap in gaps { gap.model == model and gap.sources.has(suggestion.model) }
    }
  }

  claim every at, suggestion in result {
    any gap in gaps {
      suggestion.closes.has(gap.model)
        and gap.sources.has(suggestion.model)
        and every other_at, other in result { other_at == at or not gap.sources.has(other.model) }
    }
  }

  share_out(gaps, without_spares(gaps, choose_greedily(gaps, family_size)))
}

spec fn is_what_remains(left: Gap, gap: Gap, models: Set<Model>) -> Bool {
  left.model == gap.model and every source: Model {
    left.sources.has(source) == (gap.sources.has(source) and not models.has(source))
  }
}

// Takes these models out of each gap's sources, and drops the gaps that are left with none.
fn leaving_out(take gaps: List<Gap>, models: Set<Model>) -> List<Gap> {
  proved require every gap in gaps { not gap.sources.is_empty() }

  claim every left in result {
    not left.sources.is_empty() and any gap in old gaps { is_what_remains(left, gap, models) }
  }

  claim every gap in old gaps {
    is_stranded(gap, models) or any left in result { is_what_remains(left, gap, models) }
  }

  if models.is_empty() { return gaps }

  for at in 0..gaps.size {
    invariant every done in 0..at { is_what_remains(gaps[done], (old gaps)[done], models) }

    gaps[at].sources.retain(source => not models.has(source))
  }

  gaps.retain(gap => not gap.sources.is_empty())
  gaps
}

// Finding the very fewest tests is set cover, so this takes the most useful model each time.
fn choose_greedily(take gaps: List<Gap>, family_size: Size) -> List<Model> {
  proved require every gap in gaps { not gap.sources.is_empty() }

  claim closes_all(old gaps, result)
  claim every model in result {
    any gap in old gaps { gap.sources.has(model) }
  }

  claim result.all_distinct(model => model)
  claim terminates

  spec given = gaps
  var open = gaps, chosen = List<Model>()
  while not open.is_empty() {
    decreases open.size
    invariant every gap in open {
      not gap.sources.is_empty() and every model in chosen { not gap.sources.has(model) }
    }

    invariant every gap in given {
      open.has(gap) or any model in chosen { gap.sources.has(model) }
    }

    invariant every gap in open { given.has(gap) }

    best = most_useful(open, family_size)
    chosen.push(best)
    open.retain(gap => not gap.sources.has(best))
  }

  chosen
}

// A tie goes to the newer model, which is likelier to be still made and closer to those to come.
fn most_useful(gaps: [Gap], family_size: Size) -> Model {
  proved require any gap in gaps { not gap.sources.is_empty() }

  claim any gap in gaps { gap.sources.has(result) }

  counts = gaps_closed_by_each(gaps, family_size)
  var best = 0
  for model, count in counts {
    invariant every earlier in 0..model { counts[earlier] <= counts[best] }

    if count >= counts[best] { best = model }
  }

  best
}

fn gaps_closed_by_each(gaps: [Gap], family_size: Size) -> List<Int> {
  claim result.size == family_size
  claim every gap in gaps {
    every source in gap.sources { source < family_size and result[source] > 0 }
  }

  claim every model, count in result {
    count == 0 or (count > 0 and any gap in gaps { gap.sources.has(model) })
  }

  var counts = List.filled(family_size, 0)
  for gap in gaps {
    for source in gap.sources { counts[source] += 1 }
  }

  counts
}

// An early choice may turn out to close nothing that the later ones don't.
fn without_spares(gaps: [Gap], chosen: [Model]) -> List<Model> {
  proved require closes_all(gaps, chosen)

  claim closes_all(gaps, result)
  claim every model in result { chosen.has(model) and is_needed(gaps, result, model) }
  claim if chosen.all_distinct(model => model) { result.all_distinct(model => model) }

  var kept = Set.of(chosen)
  for at, model in chosen {
    invariant every done in chosen[..at] {
      not kept.has(done) or any gap in gaps {
        gap.sources.has(done)
          and every other in gap.sources { other == done or not kept.has(other) }
      }
    }

    invariant every gap in gaps {
      any source in gap.sources { kept.has(source) }
    }

    invariant every other in kept { chosen.has(other) }

    is_spare = gaps.all(gap => {
      not gap.sources.has(model) or gap.sources.any(other => other != model and kept.has(other))
    })

    if is_spare { _ = kept.swap_remove(model) }
  }

  chosen.filter(model => kept.has(model))
}

// Lists each gap under the first model that closes it.
fn share_out(gaps: [Gap], chosen: [Model]) -> List<Suggestion> {
  proved require closes_all(gaps, chosen)

  proved require every gap in gaps {
    every other in gaps {
      if other.model == gap.model {
        every source in gap.sources { other.sources.has(source) }
      }
    }
  }

  claim result.size == chosen.size
    and every at, suggestion in result { suggestion.model == chosen[at] }
  claim lists_none_under_two(result)
  claim every gap in gaps {
    any suggestion in result { suggestion.closes.has(gap.model) }
  }

  claim every suggestion in result {
    every model in suggestion.closes {
      any gap in gaps { gap.model == model and gap.sources.has(suggestion.model) }
    }
  }

  var open = copy gaps, suggestions = List<Suggestion>()
  for at, model in chosen {
    invariant every gap in open {
      gaps.has(gap) and every done in chosen[..at] { not gap.sources.has(done) }
    }

    invariant every gap in gaps {
      open.has(gap) or any suggestion in suggestions { suggestion.closes.has(gap.model) }
    }

    // An open gap hasn't been listed yet, which is why none is listed twice.
    invariant every gap in open {
      every suggestion in suggestions { not suggestion.closes.has(gap.model) }
    }

    closes = open.filter(gap => gap.sources.has(model)).map(gap => gap.model)
    suggestions.push(Suggestion { model, closes })
    open.retain(gap => not gap.sources.has(model))
  }

  suggestions
}
