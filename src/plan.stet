// What a test plan promises, for one requirement. gap_search.stet finds the gaps, and
// set_cover.stet chooses the tests.
import ./carry { Reach }
import ./evidence { Report, Results, is_covered }
import ./family { Model }
import ./gap_search { gaps_among, is_stranded, leaving_out, stranded_among, would_close }
import ./set_cover { Gap, Suggestion, cover, has_no_spare, is_shared_out, lists_none_under_two }

spec fn could_close_without(
  reach: Reach,
  failures: [Report],
  no_sample: Set<Model>,
  model: Int,
) -> Bool {
  any tested: Model {
    not no_sample.has(tested) and would_close(reach, failures, tested, model)
  }
}

// A test that can't be run is no substitute for one that can.
spec fn can_replace(no_sample: Set<Model>, other: Model, tested: Model) -> Bool {
  no_sample.has(tested) or not no_sample.has(other)
}

spec fn no_other_closes(
  reach: Reach,
  failures: [Report],
  no_sample: Set<Model>,
  suggestions: [Suggestion],
  at: Int,
  model: Int,
) -> Bool {
  suggestion = suggestions.get(at) else return false
  every other_at, other in suggestions {
    other_at == at
      or not can_replace(no_sample, other.model, suggestion.model)
      or not would_close(reach, failures, other.model, model)
  }
}

// Returns tests that cover the `wanted` models for one requirement. A model in `no_sample` is a
// last resort.
pub fn suggest(
  reach: Reach,
  results: Results,
  wanted: [Model],
  no_sample: Set<Model> = Set(),
) -> List<Suggestion> {
  require every model in wanted { model < reach.family.variants.size }
  claim terminates

  claim every model in wanted {
    is_covered(reach, results, model) or any suggestion in result { suggestion.closes.has(model) }
  }

  claim every suggestion in result {
    every model in suggestion.closes {
      wanted.has(model)
        and not is_covered(reach, results, model)
        and would_close(reach, results.failures, suggestion.model, model)
    }
  }

  claim lists_none_under_two(result)

  // A test that can't be run lists only the gaps that no model with a sample could close.
  claim every suggestion in result {
    not no_sample.has(suggestion.model) or every model in suggestion.closes {
      not could_close_without(reach, results.failures, no_sample, model)
    }
  }

  // And it comes after all of those that can.
  claim every at, suggestion in result {
    no_sample.has(suggestion.model)
      or every earlier in result[..at] { not no_sample.has(earlier.model) }
  }

  // Nobody pays for a test that could be left out: each closes a gap that no test that could
  // replace it would.
  claim every at, suggestion in result {
    any model in suggestion.closes {
      no_other_closes(reach, results.failures, no_sample, result, at, model)
    }
  }

  gaps = gaps_among(reach, results, wanted)

  // A gap that no model with a sample could close still gets a test, or the plan would leave it
  // open.
  stranded = stranded_among(gaps, no_sample)
  testable = leaving_out(gaps, no_sample)

  family_size = reach.family.variants.size
  preferred = cover(testable, family_size)
  last_resorts = cover(stranded, family_size)

  proof covering_gives_a_part(reach, results.failures, no_sample, true, testable, preferred)
  proof covering_gives_a_part(reach, results.failures, no_sample, false, stranded, last_resorts)
  preferred + last_resorts
}

// A plan has two parts: the tests of models with a sample, and those of models with none. They
// share no model and no gap, so a test that one part needs is needed in the whole.
proof fn covering_gives_a_part(
  reach: Reach,
  failures: [Report],
  no_sample: Set<Model>,
  has_samples: Bool,
  gaps: [Gap],
  part: [Suggestion],
) {
  require every gap in gaps {
    every source: Model {
      gap.sources.has(source)
        == (would_close(reach, failures, source, gap.model)
          and not (has_samples and no_sample.has(source)))
    }
  }

  require has_samples or every gap in gaps { is_stranded(gap, no_sample) }
  require is_shared_out(gaps, part), has_no_spare(gaps, part)

  claim every suggestion in part {
    no_sample.has(suggestion.model) != has_samples and every model in suggestion.closes {
      could_close_without(reach, failures, no_sample, model) == has_samples
    }
  }

  claim every at, suggestion in part {
    any model in suggestion.closes { no_other_closes(reach, failures, no_sample, part, at, model) }
  }
}

spec fn has_passed(results: Results, model: Model) -> Bool {
  any pass in results.passes {
    pass.tested == model
      and not pass.is_withdrawn
      and every failure in results.failures { failure.filing_order < pass.filing_order }
  }
}

// Once each suggested model has a new pass, none of the wanted models has a gap. Once just those
// with a sample have, the only gaps left are those that no such test could close.
pub proof fn following_a_plan_leaves_no_gap(
  reach: Reach,
  before: Results,
  after: Results,
  wanted: [Model],
  no_sample: Set<Model>,
) {
  require every model in wanted { model < reach.family.variants.size }
  require every pass in before.passes { after.passes.has(pass) }
  require after.failures == before.failures

  claim if suggest(reach, before, wanted, no_sample) returns suggestions {
    if every suggestion in suggestions { has_passed(after, suggestion.model) } {
      every model in wanted { is_covered(reach, after, model) }
    }
  }

  claim if suggest(reach, before, wanted, no_sample) returns suggestions {
    if every suggestion in suggestions {
      no_sample.has(suggestion.model) or has_passed(after, suggestion.model)
    } {
      every model in wanted {
        is_covered(reach, after, model)
          or not could_close_without(reach, before.failures, no_sample, model)
      }
    }
  }
}
