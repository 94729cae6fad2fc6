// Whether a report on one model carries forward to another.
import json { Json }
import ./drift { Amount, Tolerance, is_tolerable }
import ./family { Family, Model, Variant }
import ./names { Name }

pub type Invalidators = List<Name> where it.size <= 100
pub type Tolerances = List<Tolerance> where it.size <= 20

// What compliance staff have decided for one requirement. Other features don't affect it.
pub data Rule { invalidated_by: Invalidators, tolerances: Tolerances }
pub Rule is Json { is_saved = true }

// ## The definition

pub spec fn invalidates(family: Family, rule: Rule, model: Int) -> Bool {
  variant = family.variants.get(model) else return false
  any feature in rule.invalidated_by { variant.changes.has(feature) }
}

// `model` is `tested` or descends from it, with no invalidating change on the way. The tested
// model's own changes were part of the test.
pub spec fn is_unbroken(family: Family, rule: Rule, tested: Int, model: Int) -> Bool {
  decreases model
  claim if result { tested <= model and family.descends(model, tested) }

  if tested == model { return true }
  parent = family.parent_of(model) else return false
  not invalidates(family, rule, model) and is_unbroken(family, rule, tested, parent)
}

pub spec fn is_near(family: Family, rule: Rule, tested: Int, model: Int) -> Bool {
  every tolerance in rule.tolerances {
    is_tolerable(
      tolerance,
      family.value_in(tested, tolerance.feature),
      family.value_in(model, tolerance.feature),
    )
  }
}

pub spec fn carries(family: Family, rule: Rule, tested: Int, model: Int) -> Bool {
  is_unbroken(family, rule, tested, model) and is_near(family, rule, tested, model)
}

// A model never borrows from outside its ancestry, or from before an invalidating change that it
// has inherited, whatever has been changed since.
pub proof fn never_borrows_past_a_change(
  family: Family,
  rule: Rule,
  tested: Model,
  changed: Model,
  model: Model,
) {
  require is_unbroken(family, rule, tested, model)
  decreases model
  claim family.descends(model, tested)
  claim if family.descends(model, changed) and invalidates(family, rule, changed) {
    family.descends(tested, changed)
  }

  if tested != model and family.parent_of(model) is some(parent) {
    never_borrows_past_a_change(family, rule, tested, changed, parent)
  }
}

// ## Working it out

// A rule applied to a family. It looks each model's changes up once, since a test plan asks about
// every pair of an ancestor and a descendant.
pub type Reach {
  pub readonly family: read Family,
  pub readonly rule: read Rule,
  is_invalidating: List<Bool>,               // by model
  pub readonly values: List<List<Amount?>>,  // by tolerance, and then by model
}
  claim @is_invalidating.size == @family.variants.size
  claim every model, flag in @is_invalidating { flag == invalidates(@family, @rule, model) }
  claim @values.size == @rule.tolerances.size
  claim every column in @values { column.size == @family.variants.size }
  claim every at, column in @values {
    every model, value in column {
      value == @family.value_in(model, @rule.tolerances[at].feature)
    }
  }

pub fn Reach.new(family: Family, rule: Rule) -> Reach {
  claim never panics
  claim terminates
  claim identical(result.family, family) and identical(result.rule, rule)

  Reach {
    family,
    rule,
    is_invalidating: family.variants.map(variant => {
      rule.invalidated_by.any(feature => variant.changes.has(feature))
    }),
    values: rule.tolerances.map(tolerance => family.values_of(tolerance.feature)),
  }
}

// Returns the models whose reports would carry to this one, nearest first.
pub fn Reach.sources_of(self, model: Model) -> List<Model> {
  require model < @family.variants.size
  claim every tested: Model { result.has(tested) == carries(@family, @rule, tested, model) }

  // No rule can leave a model with no way to be covered.
  claim result.has(model)

  @unbroken_line(model).filter(tested => @is_within_tolerances(tested, model))
}

pub fn Reach.extends(self, tested: Model, model: Model) -> Bool {
  require model < @family.variants.size

  claim result == carries(@family, @rule, tested, model)

  @unbroken_line(model).has(tested) and @is_within_tolerances(tested, model)
}

// Returns the model and its ancestors, nearest first, as far as an invalidating change.
fn Reach.unbroken_line(self, model: Model) -> List<Model> {
  require model < @family.variants.size
  claim every tested in result { tested <= model }
  claim every tested: Model {
    result.has(tested) == is_unbroken(@family, @rule, tested, model)
  }

  var line = List<Model>(), oldest = model
  while not @is_invalidating[oldest] and @family.variants[oldest].parent is some(parent) {
    invariant every tested: Model {
      is_unbroken(@family, @rule, tested, model)
        == (line.has(tested) or is_unbroken(@family, @rule, tested, oldest))
    }

    line.push(oldest)
    oldest = parent
  }

  line.push(oldest)
  line
}

fn Reach.is_within_tolerances(self, tested: Model, model: Model) -> Bool {
  require tested < @family.variants.size, model < @family.variants.size
  claim result == is_near(@family, @rule, tested, model)

  for at, tolerance in @rule.tolerances {
    if not tolerance.allows(@values[at][tested], @values[at][model]) { return false }
  }

  true
}
