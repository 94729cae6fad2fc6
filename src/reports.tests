import keys { KeyChecks }
import server/scenarios
import ./scene { design, file_pass, server_keys, try_to_file, with_base_model, withdraw }

with scenarios
with Keys, KeyChecks = server_keys()

test "compliance staff file a report for several requirements" {
  with_base_model((eve, cam) => {
    expect try_to_file(eve, "R1", "A", ["audit"]).status() == 403
    file_pass(cam, "R1", "A", ["emissions", "audit"])
    expect try_to_file(cam, "r1", "A", ["audit"]).status() == 409

    expect eve.get("/reports/R1").json_at("requirements") == `["audit","emissions"]`
    expect eve.get("/reports?variant=A").text_at("items.0.recorded_by") == "cam"

    design(eve, "B", "A")
    expect eve.get("/reports?variant=B").int_at("items.size") == 0
  })
}

test "a report has to be a known variant's pass of known requirements" {
  with_base_model((_, cam) => {
    expect try_to_file(cam, "R1", "B", ["audit"]).text_at("field") == "variant"
    expect try_to_file(cam, "R1", "A", []).text_at("field") == "requirements"
    expect try_to_file(cam, "R1", "A", ["audit", "fire"]).text_at("field") == "requirements[1]"
    expect try_to_file(cam, "R1", "A", ["audit", "audit"]).text_at("field") == "requirements[1]"

    failure = `{"name":"R1","variant":"A","requirements":["audit"],"passed":false}`
    expect cam.post("/reports", failure).status() == 400
    expect cam.get("/reports/R1").status() == 404
  })
}

test "a withdrawn report stays on file, and is named in the gap that it leaves" {
  with_base_model((eve, cam) => {
    file_pass(cam, "R1", "A")
    expect withdraw(eve, "R1").status() == 403 and withdraw(cam, "R2").status() == 404
    expect withdraw(cam, "R1").status() == 200
    expect withdraw(cam, "R1").text_at("code") == "already_withdrawn"
    expect try_to_file(cam, "R1", "A", ["emissions"]).status() == 409

    expect eve.get("/reports/R1").text_at("withdrawal_reason") == "Bad calibration"
    expect eve.get("/variants/A/coverage").text_at("gaps.1.withdrawn_report.name") == "R1"
  })
}

test "a report is shown with what it passed and what it failed, and either may be left out" {
  with_base_model((eve, cam) => {
    for (name, lists, passed, failed) in [
      ("R1", `"requirements":["emissions","audit"]`, `["audit","emissions"]`, "[]"),
      ("R2", `"failed":["emissions","audit"]`, "[]", `["audit","emissions"]`),
      ("R3", `"requirements":["emissions"],"failed":["audit"]`, `["emissions"]`, `["audit"]`),
      ("R4", `"requirements":["audit"],"failed":[]`, `["audit"]`, "[]"),
      ("R5", `"failed":["audit"],"note":"Cracked at \"é\""`, "[]", `["audit"]`),
    ] {
      filed = cam.post("/reports", `{"variant":"A","name":"` + name + `",` + lists + "}")
      expect filed.status() == 201
      shown = eve.get("/reports/{name}")
      expect shown.json_at("requirements") == passed and shown.json_at("failed") == failed
      expect filed.body == shown.body.trim_suffix("}") + `,"approvals":{"moved":[],"reopened":[]}}`
    }
  })
}

test "a report's two lists have to name some known requirements, and none twice" {
  with_base_model((eve, cam) => {
    design(eve, "B", "A")
    for (lists, field) in [
      ("", "requirements"),
      (`,"requirements":[],"failed":[]`, "requirements"),
      (`,"requirements":["audit"],"failed":["audit"]`, "failed[0]"),
      (`,"failed":["audit","audit"]`, "failed[1]"),
      (`,"failed":["nope"]`, "failed[0]"),
    ] {
      reply = cam.post("/reports", `{"name":"F1","variant":"B"` + lists + "}")
      expect reply.status() == 400 and reply.text_at("field") == field
    }

    expect try_to_file(eve, "F1", "B", [], ["audit"]).status() == 403
    expect cam.get("/reports").json_at("items") == "[]"
  })
}

test "a report names up to 100 requirements between its two lists" {
  with_base_model((_, cam) => {
    all = List.filled_by(101, at => "T{at}")
    for name in all { scene.define(cam, name, scene.emissions_rule) }

    for (passes, field) in [(0, "failed"), (40, "requirements"), (100, "requirements")] {
      refused = try_to_file(cam, "R{passes}", "A", all[..passes], all[passes..])
      expect refused.status() == 400 and refused.text_at("field") == field
      expect try_to_file(cam, "R{passes}", "A", all[..passes], all[passes..100]).status() == 201
    }
  })
}

test "the reports that failed a requirement are listed, withdrawn or not" {
  with_base_model((eve, cam) => {
    design(eve, "B", "A")
    file_pass(cam, "P1", "A", ["audit"])
    for name in ["F1", "F2"] { scene.file_failure(cam, name, "B", "audit") }
    expect try_to_file(cam, "F3", "B", ["audit"], ["emissions"]).status() == 201
    expect withdraw(cam, "F1").status() == 200

    first = eve.get("/reports?failed=audit&limit=1")
    rest = eve.get("/reports?failed=audit&after={first.text_at("next")}")
    expect first.text_at("items.0.name") == "F1" and first.json_at("items.0.failed") == `["audit"]`
    expect rest.text_at("items.0.name") == "F2" and rest.int_at("items.size") == 1
    expect eve.get("/reports?failed=audit&variant=B").int_at("items.size") == 2
    expect eve.get("/reports?failed=audit&variant=A").json_at("items") == "[]"

    mistyped = eve.get("/reports?failed=Audit")
    expect mistyped.status() == 400 and mistyped.text_at("field") == "failed"
  })
}
