import keys { KeyChecks }
import tasks
import server/scenarios
import ./scene { define, emissions_rule, server_keys, try_to_define, try_to_revise, with_team }

with scenarios
with Keys, KeyChecks = server_keys()

test "compliance staff define a requirement and its rule" {
  with_team((eve, cam) => {
    expect try_to_define(eve, "emissions", emissions_rule).status() == 403
    define(cam, "emissions", emissions_rule)
    expect try_to_define(cam, "Emissions", emissions_rule).status() == 409

    shown = eve.get("/requirements/emissions")
    expect shown.int_at("revision") == 1 and shown.json_at("rule.invalidated_by") == `["radio"]`
    expect eve.get("/requirements").json_at("items") == "[{shown.body}]"
    expect eve.get("/requirements/drop").status() == 404
  })
}

test "a rule that's incomplete, or could never apply, is refused" {
  with_team((_, cam) => {
    for (right, wrong, field) in [
      ("radio", "raido", "invalidated_by[0]"),
      (`"invalidated_by":["radio"],`, "", "invalidated_by"),
      ("mass", "color", "tolerances[0].feature"),
      ("5", "-5", "tolerances[0].limit"),
      ("absolute", "roughly", "tolerances[0].kind"),
    ] {
      reply = try_to_define(cam, "emissions", emissions_rule.replace(right, wrong))
      expect reply.status() == 400 and reply.text_at("field") == "rule.{field}"
    }

    expect cam.get("/requirements").int_at("items.size") == 0
  })
}

test "of two revisions at once, one is refused, and the old rule stays on file" {
  with_team((eve, cam) => {
    define(cam, "emissions", emissions_rule)
    stricter = emissions_rule.replace("5", "1")
    expect try_to_revise(eve, 1, stricter).status() == 403
    expect tasks.map_index(2, _ => try_to_revise(cam, 1, stricter).status()).sorted() == [201, 409]

    revisions = eve.get("/requirements/emissions/revisions")
    expect revisions.int_at("items.size") == 2
    expect revisions.json_at("items.0.rule.tolerances.0.limit") == "5.000000"
    expect revisions.json_at("items.1") == eve.get("/requirements/emissions").body
  })
}

test "there's room for 500 requirements, even if two ask for the last place at once" {
  with_team((eve, cam) => {
    define(cam, "emissions", emissions_rule)
    scene.seed("""
      with added as
        (insert into requirement select 'T' || at, 1 from generate_series(1, 498) at returning name)
      insert into revision select added.name, 1, title, rule, 'cam' from added, revision
      """)

    statuses = tasks.map_index(2, i => try_to_define(cam, "last{i}", emissions_rule).status())
    expect statuses.sorted() == [201, 409]
    expect try_to_define(cam, "extra", emissions_rule).text_at("code") == "too_many_requirements"
    expect try_to_revise(cam, 1, emissions_rule).status() == 201

    scene.design(eve, "A", none)
    expect eve.get("/variants/A/coverage").int_at("gaps.size") == 500
  })
}

fn rule_of_size(invalidators: Size, tolerances: Size) -> Text {
  tolerance = `{"feature":"mass","limit":5,"kind":"absolute"}`
  json.object()
    .put("invalidated_by", List<Text>.filled(invalidators, "radio"))
    .raw("tolerances", "[{List.filled(tolerances, tolerance).join(",")}]")
    .finish()
}

test "a rule has room for 100 invalidating features and 20 tolerances" {
  with_team((_, cam) => {
    expect try_to_define(cam, "T", rule_of_size(101, 20)).text_at("field") == "rule.invalidated_by"
    expect try_to_define(cam, "T", rule_of_size(100, 21)).text_at("field") == "rule.tolerances"
    define(cam, "T", rule_of_size(100, 20))
  })
}
