import keys { KeyChecks }
import server/scenarios
import ./scene { design, file_pass, mass, server_keys, with_base_model, withdraw }

with scenarios
with Keys, KeyChecks = server_keys()

test "a variant borrows what it can, and is told the change behind its gap" {
  with_base_model((eve, cam) => {
    design(eve, "B", "A", `{"feature":"color"},{"feature":"radio","note":"New module"}`)
    design(eve, "C", "B", `{"feature":"color"}`)
    file_pass(cam, "R1", "A", ["audit", "emissions"])

    shown = eve.get("/variants/C/coverage")
    expect shown.json_at("covered")
      == `[{"requirement":"audit","report":{"name":"R1","tested":"A"},"corrected_since_filing":[]}]`
    expect shown.int_at("gaps.size") == 1 and shown.text_at("gaps.0.requirement") == "emissions"
    expect shown.text_at("gaps.0.cause.kind") == "invalidated"
    expect shown.text_at("gaps.0.cause.change.variant") == "B"
    expect shown.text_at("gaps.0.cause.change.note") == "New module"

    file_pass(cam, "R2", "B")
    file_pass(cam, "R3", "B")
    expect eve.get("/variants/C/coverage").text_at("covered.1.report.name") == "R3"
  })
}

test "a gap from drift shows all of it, and the step that crossed the limit" {
  with_base_model((eve, cam) => {
    design(eve, "B", "A", mass("95"))
    design(eve, "C", "B", mass("94.999999"))
    design(eve, "D", "C", mass("92.5"))
    file_pass(cam, "R1", "A")
    expect eve.get("/variants/B/coverage?requirement=emissions").int_at("gaps.size") == 0

    shown = eve.get("/variants/D/coverage?requirement=emissions")
    expect shown.text_at("gaps.0.cause.kind") == "drifted"
    expect shown.text_at("gaps.0.cause.change.variant") == "C"
    expect shown.json_at("gaps.0.cause.tested_value") == "100.000000"
    expect shown.json_at("gaps.0.cause.value") == "92.500000"
    expect shown.json_at("gaps.0.cause.drift") == "-7.500000"
  })
}

test "a saved percentage is of the tested model's value, to its last digit" {
  with_base_model((eve, cam) => {
    rule = scene.emissions_rule.replace("5", "2.500001").replace("absolute", "percent")
    scene.define(cam, "vibration", rule)
    design(eve, "X", none, mass("200"))
    design(eve, "Y", "X", mass("205.000002"))
    design(eve, "Z", "Y", mass("205.000003"))
    file_pass(cam, "R1", "X", ["vibration"])
    expect eve.get("/variants/Y/coverage").text_at("covered.0.requirement") == "vibration"

    shown = eve.get("/variants/Z/coverage?requirement=vibration")
    expect shown.json_at("gaps.0.cause.drift") == "5.000003"
    expect shown.json_at("gaps.0.cause.tolerance")
      == `{"feature":"mass","limit":2.500001,"kind":"percent"}`
  })
}

test "a value that the tested model lacks is a gap with no drift to show" {
  with_base_model((eve, cam) => {
    design(eve, "Y", none)
    design(eve, "Z", "Y", mass("1"))
    file_pass(cam, "R1", "Y")

    shown = eve.get("/variants/Z/coverage?requirement=emissions")
    expect shown.text_at("gaps.0.cause.kind") == "drifted"
    expect not shown.body.contains(`"tested_value"`) and not shown.body.contains(`"drift"`)
  })
}

test "a report is no evidence for another family or another requirement" {
  with_base_model((eve, cam) => {
    design(eve, "Z", none, mass("100"))
    file_pass(cam, "R1", "A", ["audit"])
    file_pass(cam, "R2", "Z", ["emissions"])
    expect eve.get("/variants/Z/coverage").json_at("gaps")
      == `[{"requirement":"audit","cause":{"kind":"no_report"}}]`
  })
}

test "a gap names a withdrawn report only if that would have covered it" {
  with_base_model((eve, cam) => {
    design(eve, "B", "A", `{"feature":"radio"}`)
    design(eve, "C", "B", mass("106"))
    for name in ["D", "sibling"] { design(eve, name, "C") }
    design(eve, "child", "D")

    // The radio cuts A off from B, and B is too light for D.
    for tested in ["A", "sibling", "child"] { file_pass(cam, "R-{tested}", tested) }
    file_pass(cam, "R-audit", "D", ["audit"])
    for name in ["A", "sibling", "child", "audit"] {
      expect withdraw(cam, "R-{name}").status() == 200
    }

    bare_gap = `[{"requirement":"emissions","cause":{"kind":"no_report"}}]`
    expect eve.get("/variants/B/coverage?requirement=emissions").json_at("gaps") == bare_gap

    file_pass(cam, "R-B", "B")
    expect withdraw(cam, "R-B").status() == 200
    expect eve.get("/variants/D/coverage?requirement=emissions").json_at("gaps") == bare_gap

    for name in ["R-old", "R-new"] {
      file_pass(cam, name, "C")
      expect withdraw(cam, name).status() == 200
    }

    expect eve.get("/variants/D/coverage?requirement=emissions").json_at("gaps.0.withdrawn_report")
      == `{"name":"R-new","tested":"C"}`
  })
}

test "asking about something unknown is an error, and never a clean result" {
  with_base_model((eve, _) => {
    expect eve.get("/variants/B/coverage").status() == 404
    expect eve.get("/variants/A/coverage?requirement=audit&requirement=fire").status() == 400
    expect eve.get("/variants/A/coverage?requirement=audit&requirement=audit").int_at("gaps.size")
      == 1
  })
}
