import keys { KeyChecks }
import server/scenarios
import ./scene { design, file, server_keys, with_base_model }

with scenarios
with Keys, KeyChecks = server_keys()

test "a plan names the model whose test serves several descendants" {
  with_base_model((eve, cam) => {
    design(eve, "B", "A", `{"feature":"radio"}`)
    for name in ["C", "D"] { design(eve, name, "B", `{"feature":"color"}`) }
    file(cam, "R1", "A", ["drop", "emissions"])

    whole = eve.get("/variants/A/test-plan")
    expect whole.json_at("items.0") == `{"requirement":"drop","tests":[]}`
    expect whole.json_at("items.1.tests") == `[{"model":"B","closes":["B","C","D"]}]`
    expect eve.get("/variants/C/test-plan?requirement=emissions").json_at("items.0.tests")
      == `[{"model":"C","closes":["C"]}]`

    file(cam, "R2", "B")
    expect eve.get("/variants/A/test-plan").json_at("items.1.tests") == "[]"
  })
}

test "a plan comes in pages of requirements" {
  with_base_model((eve, _) => {
    first = eve.get("/variants/A/test-plan?limit=1")
    second = eve.get("/variants/A/test-plan?limit=1&after={first.text_at("next")}")
    expect first.text_at("items.0.requirement") == "drop"
    expect second.text_at("items.0.requirement") == "emissions"
    expect eve.get("/variants/B/test-plan").status() == 404
  })
}
