// Chooses models to test, so that every gap is closed and no test is needless. It's only told which
// models could close each gap.
import ./family { Model }

// Passing the test on `model` would close the gaps of the models in `closes`.
pub data Suggestion { model: Model, closes: List<Model> }

// A new pass on any of its `sources` would close it.
pub data Gap { model: Model, sources: List<Model> }

// ## The definition

// A caller may ask about one model twice. Its two gaps have to have the same sources, or they could
// go to different tests, and the model would be listed under both.
spec fn repeats_agree(gaps: [Gap]) -> Bool {
  every gap in gaps {
    every other in gaps {
      if other.model == gap.model {
        every source in gap.sources { other.sources.has(source) }
      }
    }
  }
}

pub spec fn lists_none_under_two(suggestions: [Suggestion]) -> Bool {
  every at, suggestion in suggestions {
    every earlier in suggestions[..at] {
      every model in suggestion.closes { not earlier.closes.has(model) }
    }
  }
}

// Each gap is listed under just one test, which would close it, and nothing else is listed.
pub spec fn is_shared_out(gaps: [Gap], suggestions: [Suggestion]) -> Bool {
  lists_none_under_two(suggestions)
    and every gap in gaps {
      any suggestion in suggestions { suggestion.closes.has(gap.model) }
    }
    and every suggestion in suggestions {
      every model in suggestion.closes {
        any gap in gaps { gap.model == model and gap.sources.has(suggestion.model) }
      }
    }
}

// Each test lists a gap that none of the others would close.
pub spec fn has_no_spare(gaps: [Gap], suggestions: [Suggestion]) -> Bool {
  every at, suggestion in suggestions {
    any gap in gaps {
      suggestion.closes.has(gap.model)
        and gap.sources.has(suggestion.model)
        and every other_at, other in suggestions {
          other_at == at or not gap.sources.has(other.model)
        }
    }
  }
}

spec fn closes_all(gaps: [Gap], chosen: [Model]) -> Bool {
  every gap in gaps {
    any model in chosen { gap.sources.has(model) }
  }
}

// Of those chosen, just this model would close the gap.
spec fn rests_on(gap: Gap, chosen: [Model], model: Model) -> Bool {
  gap.sources.has(model) and every other in chosen { other == model or not gap.sources.has(other) }
}

spec fn is_needed(gaps: [Gap], chosen: [Model], model: Model) -> Bool {
  any gap in gaps { rests_on(gap, chosen, model) }
}

// ## Working it out

// Returns tests that close all of these gaps, with none to spare.
pub fn cover(gaps: [Gap], family_size: Size) -> List<Suggestion> {
  proved require every gap in gaps { not gap.sources.is_empty() }
  proved require repeats_agree(gaps)

  claim is_shared_out(gaps, result)
  claim has_no_spare(gaps, result)

  share_out(gaps, without_spares(gaps, choose_greedily(gaps, family_size)))
}

// Finding the very fewest tests is set cover, so this takes the most useful model each time.
fn choose_greedily(take gaps: List<Gap>, family_size: Size) -> List<Model> {
  proved require every gap in gaps { not gap.sources.is_empty() }

  claim closes_all(old gaps, result)
  claim every model in result {
    any gap in old gaps { gap.sources.has(model) }
  }

  claim result.all_distinct(model => model)
  claim terminates

  spec given = gaps
  var open = gaps, chosen = List<Model>()
  while not open.is_empty() {
    decreases open.size
    invariant every gap in open {
      not gap.sources.is_empty() and every model in chosen { not gap.sources.has(model) }
    }

    invariant every gap in given {
      open.has(gap) or any model in chosen { gap.sources.has(model) }
    }

    invariant every gap in open { given.has(gap) }

    best = most_useful(open, family_size)
    chosen.push(best)
    open.retain(gap => not gap.sources.has(best))
  }

  chosen
}

// A tie goes to the newer model, which is likelier to be still made and closer to those to come.
fn most_useful(gaps: [Gap], family_size: Size) -> Model {
  proved require any gap in gaps { not gap.sources.is_empty() }

  claim any gap in gaps { gap.sources.has(result) }

  counts = gaps_closed_by_each(gaps, family_size)
  var best = 0
  for model, count in counts {
    invariant every earlier in 0..model { counts[earlier] <= counts[best] }

    if count >= counts[best] { best = model }
  }

  best
}

fn gaps_closed_by_each(gaps: [Gap], family_size: Size) -> List<Int> {
  claim result.size == family_size
  claim every gap in gaps {
    every source in gap.sources { source < family_size and result[source] > 0 }
  }

  claim every model, count in result {
    count == 0 or (count > 0 and any gap in gaps { gap.sources.has(model) })
  }

  var counts = List.filled(family_size, 0)
  for gap in gaps {
    for source in gap.sources { counts[source] += 1 }
  }

  counts
}

// An early choice may turn out to close nothing that the later ones don't.
fn without_spares(gaps: [Gap], chosen: [Model]) -> List<Model> {
  proved require closes_all(gaps, chosen)

  claim closes_all(gaps, result)
  claim every model in result { chosen.has(model) and is_needed(gaps, result, model) }
  claim if chosen.all_distinct(model => model) { result.all_distinct(model => model) }

  var kept = Set.of(chosen)
  for at, model in chosen {
    invariant every done in chosen[..at] {
      not kept.has(done) or any gap in gaps {
        gap.sources.has(done)
          and every other in gap.sources { other == done or not kept.has(other) }
      }
    }

    invariant every gap in gaps {
      any source in gap.sources { kept.has(source) }
    }

    invariant every other in kept { chosen.has(other) }

    is_spare = gaps.all(gap => {
      not gap.sources.has(model) or gap.sources.any(other => other != model and kept.has(other))
    })

    if is_spare { _ = kept.swap_remove(model) }
  }

  chosen.filter(model => kept.has(model))
}

// Lists each gap under the first model that closes it.
fn share_out(gaps: [Gap], chosen: [Model]) -> List<Suggestion> {
  proved require closes_all(gaps, chosen)
  proved require repeats_agree(gaps)

  claim result.size == chosen.size
    and every at, suggestion in result { suggestion.model == chosen[at] }
  claim is_shared_out(gaps, result)

  var open = copy gaps, suggestions = List<Suggestion>()
  for at, model in chosen {
    invariant every gap in open {
      gaps.has(gap) and every done in chosen[..at] { not gap.sources.has(done) }
    }

    invariant every gap in gaps {
      open.has(gap) or any suggestion in suggestions { suggestion.closes.has(gap.model) }
    }

    // An open gap hasn't been listed yet, which is why none is listed twice.
    invariant every gap in open {
      every suggestion in suggestions { not suggestion.closes.has(gap.model) }
    }

    closes = open.filter(gap => gap.sources.has(model)).map(gap => gap.model)
    suggestions.push(Suggestion { model, closes })
    open.retain(gap => not gap.sources.has(model))
  }

  suggestions
}
