// A base model and all that descend from it.
import ./drift { Amount }

// A variant's position in its Family.
pub type Model = Size

// A change to a numeric feature has the feature's new value.
pub data Change { id: Int, value: Amount? }

// `changes` says how it differs from its parent, by feature.
pub data Variant { name: Text, parent: Model?, changes: Map<Text, Change> }

// A parent comes before its children, so no variant can be its own ancestor.
pub data Family { variants: List<Variant> }
  where every model, variant in variants {
    if variant.parent is some(parent) { parent < model }
  }

pub spec fn Family.parent_of(self, model: Int) -> Int? {
  claim if result is some(parent) { 0 <= parent < model < @variants.size }

  (try @variants.get(model)).parent
}

// A model counts as descending from itself.
pub spec fn Family.descends(self, model: Int, ancestor: Int) -> Bool {
  decreases model
  claim if result { ancestor <= model }

  model == ancestor or (@parent_of(model) is some(parent) and @descends(parent, ancestor))
}

// The parent of an ancestor is an ancestor too.
pub proof fn ancestry_goes_on(family: Family, model: Int, ancestor: Int) {
  require family.descends(model, ancestor)
  decreases model
  claim if family.parent_of(ancestor) is some(parent) { family.descends(model, parent) }

  if model != ancestor and family.parent_of(model) is some(parent) {
    ancestry_goes_on(family, parent, ancestor)
  }
}

// Of two ancestors of one model, the later descends from the earlier.
pub proof fn ancestry_is_a_line(family: Family, model: Int) {
  decreases model
  claim every earlier: Model, later: Model {
    if family.descends(model, earlier) and family.descends(model, later) {
      family.descends(later, earlier) == (earlier <= later)
    }
  }

  if family.parent_of(model) is some(parent) { ancestry_is_a_line(family, parent) }
}

// Returns the model and its ancestors, nearest first.
pub fn Family.ancestry_of(self, model: Model) -> List<Model> {
  require model < @variants.size
  claim every ancestor: Model { result.has(ancestor) == @descends(model, ancestor) }

  var line = List<Model>(), oldest = model
  while @variants[oldest].parent is some(parent) {
    invariant every ancestor: Model {
      @descends(model, ancestor) == (line.has(ancestor) or @descends(oldest, ancestor))
    }

    line.push(oldest)
    oldest = parent
  }

  line.push(oldest)
  line
}

// Returns the model and all that descend from it.
pub fn Family.descendants_of(self, ancestor: Model) -> List<Model> {
  claim every model in result { model < @variants.size and @descends(model, ancestor) }
  claim every model in 0..@variants.size {
    if @descends(model, ancestor) { result.has(model) }
  }

  var found = List<Model>()
  for model in 0..@variants.size {
    if @ancestry_of(model).has(ancestor) { found.push(model) }
  }

  found
}

// A model has its parent's value, unless it changes it.
pub spec fn Family.value_in(self, model: Int, feature: Str) -> Amount? {
  decreases model

  if (try @variants.get(model)).changes.get(feature) is some(change) { return change.value }
  @value_in(try @parent_of(model), feature)
}

// Returns the feature's value in each model.
pub fn Family.values_of(self, feature: Str) -> List<Amount?> {
  claim result.size == @variants.size
  claim every model, value in result { value == @value_in(model, feature) }

  var values = List<Amount?>()
  for variant in @variants {
    inherited = if variant.parent is some(parent) { values[parent] } else { none }
    values.push(if variant.changes.get(feature) is some(own) { own.value } else { inherited })
  }

  values
}

// A model's latest change to a feature is its own, or else the one that it inherits.
pub spec fn Family.change_in(self, model: Int, feature: Str) -> Change? {
  decreases model

  // A model has no value but the one that this change gave it.
  claim @value_in(model, feature) == if result is some(change) { change.value } else { none }

  if (try @variants.get(model)).changes.get(feature) is some(change) { return change }
  @change_in(try @parent_of(model), feature)
}

pub fn Family.latest_change(self, model: Model, feature: Str) -> Change? {
  require model < @variants.size
  claim result == @change_in(model, feature)

  var ancestor = model
  loop {
    invariant @change_in(ancestor, feature) == @change_in(model, feature)

    if @variants[ancestor].changes.get(feature) is some(change) { return change }
    ancestor = try @variants[ancestor].parent
  }
}
