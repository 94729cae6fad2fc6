import keys { KeyChecks }
import tasks
import server/scenarios
import ./scene { define, emissions_rule, server_keys, try_to_define, try_to_revise, with_team }

with scenarios
with Keys, KeyChecks = server_keys()

test "compliance staff define a requirement and its rule" {
  with_team((eve, cam) => {
    expect try_to_define(eve, "emissions", emissions_rule).status() == 403
    define(cam, "emissions", emissions_rule)
    expect try_to_define(cam, "Emissions", emissions_rule).status() == 409

    shown = eve.get("/requirements/emissions")
    expect shown.int_at("revision") == 1 and shown.json_at("rule.invalidated_by") == `["radio"]`
    expect eve.get("/requirements").json_at("items") == "[{shown.body}]"
    expect eve.get("/requirements/drop").status() == 404
  })
}

test "a rule that's incomplete, or could never apply, is refused" {
  with_team((_, cam) => {
    for (right, wrong, field) in [
      ("radio", "raido", "invalidated_by[0]"),
      (`"invalidated_by":["radio"],`, "", "invalidated_by"),
      ("mass", "color", "tolerances[0].feature"),
      ("5", "-5", "tolerances[0].limit"),
      ("absolute", "roughly", "tolerances[0].kind"),
    ] {
      reply = try_to_define(cam, "emissions", emissions_rule.replace(right, wrong))
      expect reply.status() == 400 and reply.text_at("field") == "rule.{field}"
    }

    expect cam.get("/requirements").int_at("items.size") == 0
  })
}

test "of two revisions at once, one is refused, and the old rule stays on file" {
  with_team((eve, cam) => {
    define(cam, "emissions", emissions_rule)
    stricter = emissions_rule.replace("5", "1")
    expect try_to_revise(eve, 1, stricter).status() == 403
    expect tasks.map_index(2, _ => try_to_revise(cam, 1, stricter).status()).sorted() == [201, 409]

    revisions = eve.get("/requirements/emissions/revisions")
    expect revisions.int_at("items.size") == 2
    expect revisions.json_at("items.0.rule.tolerances.0.limit") == "5.000000"
    expect revisions.json_at("items.1") == eve.get("/requirements/emissions").body
  })
}
