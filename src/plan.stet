// Chooses models to test, so that each report closes as many gaps as it can.
import ./carry { Reach, carries }
import ./evidence { Report, is_covered }
import ./family { Model }

// Passing the test on `model` would close the gaps of the models in `closes`.
pub data Suggestion { model: Model, closes: List<Model> }

// A report on any of its `sources` would close it.
data Gap { model: Model, sources: List<Model> }

// Returns tests that cover the `wanted` models for one requirement.
pub fn suggest(reach: Reach, reports: [Report], wanted: [Model]) -> List<Suggestion> {
  require every model in wanted { model < reach.family.variants.size }

  claim every model in wanted {
    is_covered(reach, reports, model) or any suggestion in result { suggestion.closes.has(model) }
  }

  claim every suggestion in result {
    every model in suggestion.closes {
      wanted.has(model)
        and not is_covered(reach, reports, model)
        and carries(reach.family, reach.rule, suggestion.model, model)
    }
  }

  gaps = gaps_among(reach, reports, wanted)
  share_out(gaps, without_spares(gaps, choose_greedily(gaps, reach.family.variants.size)))
}

fn gaps_among(reach: Reach, reports: [Report], wanted: [Model]) -> List<Gap> {
  require every model in wanted { model < reach.family.variants.size }

  claim every model in wanted {
    is_covered(reach, reports, model) or any gap in result { gap.model == model }
  }

  claim every gap in result {
    wanted.has(gap.model) and not is_covered(reach, reports, gap.model)
  }

  claim every gap in result {
    every source in gap.sources { carries(reach.family, reach.rule, source, gap.model) }
  }

  tested = Set.of(reports.filter(report => not report.is_withdrawn).map(report => report.tested))
  var gaps = List<Gap>()
  for model in wanted {
    sources = reach.sources_of(model)
    has_evidence = sources.any(source => tested.has(source))
    prove has_evidence == is_covered(reach, reports, model)
    if not has_evidence { gaps.push(Gap { model, sources }) }
  }

  gaps
}

spec fn closes_all(gaps: [Gap], chosen: [Model]) -> Bool {
  every gap in gaps {
    any model in chosen { gap.sources.has(model) }
  }
}

// Finding the very fewest tests is set cover, so this takes the most useful model each time.
fn choose_greedily(gaps: [Gap], family_size: Size) -> List<Model> {
  claim closes_all(gaps, result)

  var open = copy gaps, chosen = List<Model>()
  while not open.is_empty() {
    invariant every gap in gaps {
      open.has(gap) or any model in chosen { gap.sources.has(model) }
    }

    best = most_useful(open, family_size)
    chosen.push(best)
    open.retain(gap => not gap.sources.has(best))
  }

  chosen
}

// A tie goes to the newer model, which is likelier to be still made and closer to those to come.
fn most_useful(gaps: [Gap], family_size: Size) -> Model {
  var counts = List.filled(family_size, 0)
  for gap in gaps {
    for source in gap.sources { counts[source] += 1 }
  }

  var best = 0
  for model, count in counts {
    if count >= counts[best] { best = model }
  }

  best
}

// An early choice may turn out to close nothing that the later ones don't.
fn without_spares(gaps: [Gap], chosen: [Model]) -> List<Model> {
  proved require closes_all(gaps, chosen)

  claim closes_all(gaps, result)

  var kept = Set.of(chosen)
  for model in chosen {
    invariant every gap in gaps {
      any source in gap.sources { kept.has(source) }
    }

    invariant every other in kept { chosen.has(other) }

    is_spare = gaps.all(gap => {
      not gap.sources.has(model) or gap.sources.any(other => other != model and kept.has(other))
    })

    if is_spare { _ = kept.swap_remove(model) }
  }

  chosen.filter(model => kept.has(model))
}

// Lists each gap under the first model that closes it.
fn share_out(gaps: [Gap], chosen: [Model]) -> List<Suggestion> {
  proved require closes_all(gaps, chosen)

  claim every gap in gaps {
    any suggestion in result { suggestion.closes.has(gap.model) }
  }

  claim every suggestion in result {
    every model in suggestion.closes {
      any gap in gaps { gap.model == model and gap.sources.has(suggestion.model) }
    }
  }

  var open = copy gaps, suggestions = List<Suggestion>()
  for at, model in chosen {
    invariant every gap in open {
      gaps.has(gap) and every done in chosen[..at] { not gap.sources.has(done) }
    }

    invariant every gap in gaps {
      open.has(gap) or any suggestion in suggestions { suggestion.closes.has(gap.model) }
    }

    closes = open.filter(gap => gap.sources.has(model)).map(gap => gap.model)
    suggestions.push(Suggestion { model, closes })
    open.retain(gap => not gap.sources.has(model))
  }

  suggestions
}
