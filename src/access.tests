// These try every route, including any that's added later.
import keys { KeyChecks }
import server/access_test { Customer }
import server/request_search
import server/scenarios
import server/test_db
import ./scene { design, hire, server_keys, with_server }

with scenarios
with Keys, KeyChecks = server_keys()

// Teams share all of the data, so only their roles are kept apart.
fn set_up_team(name: Str) -> Customer {
  (boss, eve, cam) =
    (hire("{name}-boss", :admin), hire("{name}-eve", :engineer), hire("{name}-cam", :compliance))
  _ = hire("{name}-ann", :engineer)
  expect boss.post("/accounts/{name}-ann/token", "").status() == 201

  for (feature, unit) in [("mass", `"g"`), ("radio", "null")] {
    body = json.object().put("name", "{name}-{feature}").raw("unit", unit)
    expect cam.post("/features", body.finish()).status() == 201
  }

  (base, child, requirement) = ("{name}-A", "{name}-B", "{name}-emissions")
  rule = scene.emissions_rule.replace("mass", "{name}-mass").replace("radio", "{name}-radio")
  weighing =
    json.object().put("feature", "{name}-mass").put("value", 100).put("note", name).finish()
  both: List<Text> = [requirement, "{name}-drop"]
  for listed in both { scene.define(cam, listed, rule) }
  design(eve, base, none, weighing)
  design(eve, child, base)
  design(eve, "{name}-C", base)
  expect scene.try_to_file(cam, "{name}-F1", "{name}-C", [], both).status() == 201
  for report in ["R1", "R2", "R3"] { scene.file_pass(cam, "{name}-{report}", base, both) }
  _ = scene.sign_off(cam, child, requirement)
  expect scene.withdraw(cam, "{name}-R3").status() == 200
  expect scene.try_to_correct(eve, child, weighing).status() == 201
  expect scene.try_to_revise(cam, 1, rule, requirement).status() == 201

  Customer {
    people: [cam, eve],
    staff: [boss],
    staff_only: ["/accounts/*"],
    refused: [
      (eve, "POST PUT PATCH DELETE /* except /variants/*"),
      (cam, "POST PUT PATCH DELETE /variants/*"),
      (boss, "POST PUT PATCH DELETE /* except /accounts/*"),
    ],
    never_sees: [
      ([cam, eve, boss], "select encode(token_hash, 'hex') from account"),
      ([cam, eve, boss], "select encode(token_hash, 'base64') from account"),
    ],
  }
}

test "each route that writes is for just one role, and none shows a token's hash" {
  set_time_limit(5m)
  access_test.run(with_server, set_up_team, [:shared("/*")], read_rows: test_db.rows)
}

test "no request panics, gets a 500 or breaks a rule of the database" (seed: request_search.Seed) {
  set_time_limit(5m)
  request_search.run(with_server, seed, set_up_team, requests: 200)
}

// The test of every route doesn't repeat a write, or look at the reply to one that only works once.
test "neither a write nor the refusal of its repeat shows a token's hash" {
  scene.with_base_model((eve, cam) => {
    hashes = test_db.rows("""
      select encode(token_hash, form) from account, unnest(array['hex', 'base64']) form
      """)
      .filter_map(row => row[0])
    expect hashes.size == 4

    for is_repeat in [false, true] {
      for reply in [
        scene.admin().post("/accounts", `{"name":"ann","role":"engineer"}`),
        cam.post("/features", `{"name":"case"}`),
        eve.post("/variants", `{"name":"B","changes":[]}`),
        scene.try_to_define(cam, "range", scene.emissions_rule),
        scene.try_to_revise(cam, 1, scene.emissions_rule),
        scene.try_to_file(cam, "R1", "A", ["emissions"]),
        scene.try_to_approve(cam, "A"),
        scene.withdraw(cam, "R1"),
      ] {
        expect if is_repeat { reply.status() == 409 } else { reply.status() is 200 | 201 }
        expect not hashes.any(hash => reply.contains(hash))
      }
    }
  })
}
