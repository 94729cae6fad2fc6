// These write a correction, a revision or a failure straight to the database, as a route would that
// forgot to recheck the approvals.
import json
import keys { KeyChecks }
import server/scenarios
import ./scene {
  design, emissions_rule, file_pass, mass, refusal_of, server_keys, sign_off, with_base_model,
}

with scenarios
with Keys, KeyChecks = server_keys()

// The correction also changes the color, after the change that matters.
fn refuses_correction(variant: Str, feature: Str, value: Str = "null") -> Bool {
  change = json.object().put("feature", feature).raw("value", value).finish()
  scene.refuses_bare_correction(variant, change + `,{"feature":"color"}`)
}

fn refuses_revision(rule: Str) -> Bool { scene.refuses_bare_revision("emissions", rule) }

// A to E are a line of descent. D, of 104 g, is approved on the report of B, of 100 g.
fn with_borrowed_approval(scene: fn()) {
  with_base_model((eve, cam) => {
    design(eve, "B", "A", `{"feature":"radio"}`)
    design(eve, "C", "B", mass("104"))
    design(eve, "D", "C")
    design(eve, "E", "D")
    design(eve, "sibling", "C")
    file_pass(cam, "R1", "B")
    _ = sign_off(cam, "D")
    scene()
  })
}

test "the database refuses an invalidating change just if it's between an approval and its report" {
  with_borrowed_approval(() => {
    for name in ["C", "D"] { expect refuses_correction(name, "radio") }
    for name in ["A", "B", "E", "sibling"] { expect not refuses_correction(name, "radio") }
  })
}

test "the database refuses a corrected value that's too far from the other model's" {
  with_borrowed_approval(() => {
    for grams in ["94.999999", "105.000001"] { expect refuses_correction("C", "mass", grams) }
    for grams in ["95", "105"] { expect not refuses_correction("C", "mass", grams) }

    // The tested model inherits this one.
    expect refuses_correction("A", "mass", "99.999999")
    expect not refuses_correction("A", "mass", "110")

    // Once D has its own mass, C's doesn't count.
    expect not refuses_correction("D", "mass", "110")
    expect not refuses_correction("C", "mass", "500")
  })
}

test "the database judges an approval only by its own requirement's rule" {
  with_base_model((eve, cam) => {
    design(eve, "B", "A")
    design(eve, "C", "B")
    file_pass(cam, "RA", "A", ["audit", "emissions"])
    file_pass(cam, "RB", "B")
    for requirement in ["audit", "emissions"] { _ = sign_off(cam, "C", requirement) }
    expect not refuses_correction("B", "radio") and refuses_correction("C", "radio")
  })
}

test "the database refuses a value that the tested model lacks" {
  with_base_model((eve, cam) => {
    design(eve, "Y", none)
    design(eve, "Z", "Y")
    file_pass(cam, "R1", "Y")
    _ = sign_off(cam, "Z")
    expect refuses_correction("Z", "mass", "0") and not refuses_correction("Y", "mass", "0")
  })
}

test "the database refuses a rule that an approval in any family doesn't meet" {
  with_base_model((eve, cam) => {
    design(eve, "B", "A", mass("101"))
    design(eve, "Y", none, mass("-50"))
    design(eve, "Z", "Y", mass("-52") + `,{"feature":"color"}`)
    for base in ["A", "Y"] { file_pass(cam, "R{base}", base) }
    for name in ["B", "Z"] { _ = sign_off(cam, name) }

    percent_rule = emissions_rule.replace("absolute", "percent")
    expect refuses_revision(emissions_rule.replace("5", "1.999999"))
    expect refuses_revision(percent_rule.replace("5", "3.999999"))
    expect refuses_revision(emissions_rule.replace("radio", "color"))
    expect refuses_revision(emissions_rule.replace("radio", "mass"))
    expect not refuses_revision(emissions_rule.replace("5", "2"))
    expect not refuses_revision(percent_rule.replace("5", "4"))

    // A correction is judged by the revision in force.
    expect refuses_correction("B", "mass", "105") and not refuses_correction("B", "mass", "104")
  })
}

test "a rule that names no feature cuts off nothing" {
  with_borrowed_approval(() => {
    expect not refuses_revision(`{"invalidated_by":[],"tolerances":[]}`)
  })
}

test "a correction is checked even if it's dated with its variant" {
  with_borrowed_approval(() => {
    expect refusal_of("""
      insert into design_change (variant, feature, recorded_by, recorded_at)
      select name, 'radio', 'eve', recorded_at from variant where name = 'C'
      """)
      .contains("correction_cuts_off_no_approval")
  })
}

test "the database refuses a failure just if it blocks an approval's report" {
  with_borrowed_approval(() => {
    for name in ["B", "C", "D"] {
      expect scene.refuses_bare_failure("F-{name}", name, ["audit", "emissions"])
      expect not scene.refuses_bare_failure("F-{name}", name, ["audit"])
    }

    for name in ["A", "E", "sibling"] {
      expect not scene.refuses_bare_failure("F-{name}", name, ["emissions"])
    }
  })
}
