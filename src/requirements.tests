import keys { KeyChecks }
import server/scenarios
import ./scene { define, emissions_rule, server_keys, try_to_define, with_team }

with scenarios
with Keys, KeyChecks = server_keys()

test "compliance staff define a requirement and its rule" {
  with_team((eve, cam) => {
    expect try_to_define(eve, "emissions", emissions_rule).status() == 403
    define(cam, "emissions", emissions_rule)
    expect try_to_define(cam, "Emissions", emissions_rule).status() == 409

    shown = eve.get("/requirements/emissions")
    expect shown.int_at("revision") == 1 and shown.json_at("rule.invalidated_by") == `["radio"]`
    expect eve.get("/requirements").json_at("items") == "[{shown.body}]"
    expect eve.get("/requirements/drop").status() == 404
  })
}

test "a rule that's incomplete, or could never apply, is refused" {
  with_team((_, cam) => {
    for (right, wrong, field) in [
      ("radio", "raido", "invalidated_by[0]"),
      (`"invalidated_by":["radio"],`, "", "invalidated_by"),
      ("mass", "color", "tolerances[0].feature"),
      ("5", "-5", "tolerances[0].limit"),
      ("absolute", "roughly", "tolerances[0].kind"),
    ] {
      reply = try_to_define(cam, "emissions", emissions_rule.replace(right, wrong))
      expect reply.status() == 400 and reply.text_at("field") == "rule.{field}"
    }

    expect cam.get("/requirements").int_at("items.size") == 0
  })
}
