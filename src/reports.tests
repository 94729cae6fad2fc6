import keys { KeyChecks }
import server/scenarios
import ./scene { design, file, server_keys, try_to_file, with_base_model, withdraw }

with scenarios
with Keys, KeyChecks = server_keys()

test "compliance staff file a report for several requirements" {
  with_base_model((eve, cam) => {
    expect try_to_file(eve, "R1", "A", ["drop"]).status() == 403
    file(cam, "R1", "A", ["emissions", "drop"])
    expect try_to_file(cam, "r1", "A", ["drop"]).status() == 409

    expect eve.get("/reports/R1").json_at("requirements") == `["drop","emissions"]`
    expect eve.get("/reports?variant=A").text_at("items.0.recorded_by") == "cam"

    design(eve, "B", "A")
    expect eve.get("/reports?variant=B").int_at("items.size") == 0
  })
}

test "a report has to be a known variant's pass of known requirements" {
  with_base_model((_, cam) => {
    expect try_to_file(cam, "R1", "B", ["drop"]).text_at("field") == "variant"
    expect try_to_file(cam, "R1", "A", []).text_at("field") == "requirements"
    expect try_to_file(cam, "R1", "A", ["drop", "fire"]).text_at("field") == "requirements[1]"
    expect try_to_file(cam, "R1", "A", ["drop", "drop"]).text_at("field") == "requirements[1]"

    failure = `{"name":"R1","variant":"A","requirements":["drop"],"passed":false}`
    expect cam.post("/reports", failure).status() == 400
    expect cam.get("/reports/R1").status() == 404
  })
}

test "a withdrawn report stays on file, and is named in the gap that it leaves" {
  with_base_model((eve, cam) => {
    file(cam, "R1", "A")
    expect withdraw(eve, "R1").status() == 403 and withdraw(cam, "R2").status() == 404
    expect withdraw(cam, "R1").status() == 200
    expect withdraw(cam, "R1").text_at("code") == "already_withdrawn"
    expect try_to_file(cam, "R1", "A", ["emissions"]).status() == 409

    expect eve.get("/reports/R1").text_at("withdrawal_reason") == "Bad calibration"
    expect eve.get("/variants/A/coverage").text_at("gaps.1.withdrawn_report.name") == "R1"
  })
}
