// Short ways to write families, rules and reports in tests. Models are known by their positions.
import ./carry { Rule }
import ./drift { Amount, Tolerance }
import ./evidence { Report }
import ./family { Change, Family, Model, Variant }

pub type Edit = mass(Amount) | radio | color

// Each model has its parent and one change, whose id is the model's position.
pub fn tree(models: [(Model?, Edit)]) -> Family {
  var variants = List<Variant>()
  for id, (parent, made) in models {
    var changes = Map<Text, Change>()
    match made {
      :mass(grams) => changes["mass"] = Change { id, value: grams }
      :radio => changes["radio"] = Change { id, value: none }
      :color => changes["color"] = Change { id, value: none }
    }

    variants.push(Variant { name: "M{id}", parent, changes })
  }

  Family { variants }
}

// Each model is the child of the one before it.
pub fn chain(edits: [Edit]) -> Family {
  tree(List.filled_by(edits.size, at => (Model.of(at - 1), edits[at])))
}

// A new radio invalidates a report, and the mass may drift by 5.
pub const emissions: Rule = Rule {
  invalidated_by: ["radio"],
  tolerances: [Tolerance { feature: "mass", limit: 5, kind: :absolute }],
}

pub fn report_on(tested: Model, filing_order: Int = 0, is_withdrawn: Bool = false) -> Report {
  Report { name: "R{tested}", tested, filing_order, is_withdrawn }
}
