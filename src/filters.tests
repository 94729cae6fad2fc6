// What a list answers when it's asked for just the rows with some name.
import keys { KeyChecks }
import server/scenarios { Reply, TestClient, anonymous }
import server/test_db
import ./scene {
  design, file_failure, file_pass, server_keys, sign_off, with_base_model, with_team,
}

with scenarios
with Keys, KeyChecks = server_keys()

test "a mistyped name is refused, and a right one with nothing to list isn't" {
  with_team((eve, _) => {
    design(eve, "B1", none)
    design(eve, "B2", "B1")

    for (path, field) in [
      ("/approvals?variant=b2&status=reopened", "variant"),
      ("/reports?variant=nope", "variant"),
      ("/variants?family=B2", "family"),
      ("/variants?family=b1", "family"),
    ] {
      reply = eve.get(path)
      expect reply.status() == 400 and reply.text_at("field") == field
    }

    for path in ["/approvals?variant=B2", "/reports?variant=B2"] {
      expect eve.get(path).status() == 200 and eve.get(path).json_at("items") == "[]"
    }

    family = eve.get("/variants?family=B1")
    expect family.int_at("items.size") == 2
    expect family.text_at("items.0.name") == "B1" and family.text_at("items.1.name") == "B2"
  })
}

// A, B1 and its child B2 each have a report and an approval, and B3 has a failure. So no name
// that's tried below and that a filter knows has an empty list.
fn with_one_of_everything(scene: fn(TestClient)) {
  with_base_model((eve, cam) => {
    design(eve, "B1", none)
    design(eve, "B2", "B1")
    for name in ["A", "B1", "B2"] {
      file_pass(cam, "R-{name}", name)
      _ = sign_off(cam, name)
    }

    design(eve, "B3", "B1")
    file_failure(cam, "F-B3", "B3")
    scene(eve)
  })
}

// This tries every route, including any that's added later, with each word that might be a filter.
test "no filter of any list gives an empty one for a name that it doesn't know" {
  with_one_of_everything(eve => {
    for (method, route) in scenarios.served_routes() {
      path = route.replace("/variants/:name", "/variants/B1").replace(":name", "emissions")
      whole = eve.get(path)
      if method != "GET" or not whole.body.contains(`"items"`) { continue }

      for filter in [
        "variant", "family", "parent", "requirement", "report", "feature", "status", "failed",
      ] {
        for name in [
          "B1", "B2", "b1", "b2", "B", "B1.", "B1%20", "R-B1", "emissions", "Emissions",
        ] {
          reply = eve.get("{path}?{filter}={name}")
          if reply.status() == 400 {
            expect reply.text_at("field").starts_with(filter)
          } else {
            expect reply.int_at("items.size") > 0
          }
        }
      }
    }
  })
}

// ## Empty and misspelled filters

// A's children B and C change only the color. P1 is on A, and A and B are approved.
fn with_two_approvals(steps: fn(TestClient)) {
  with_base_model((eve, cam) => {
    for name in ["B", "C"] { design(eve, name, "A", `{"feature":"color"}`) }
    file_pass(cam, "P1", "A", ["audit"])
    for name in ["A", "B"] { _ = sign_off(cam, name, "audit") }
    steps(cam)
  })
}

// Returns the `field` of a 400.
fn refused_field(reply: Reply) -> Text? {
  if reply.status() == 400 { reply.text_at("field") } else { none }
}

test "an empty filter is refused, but an empty `after` or a stray `?` or `&` isn't" {
  with_two_approvals(cam => {
    for (path, field) in [
      ("/reports?failed=", "failed"),
      ("/reports?failed", "failed"),
      ("/reports?variant=", "variant"),
      ("/approvals?variant=&status=approved", "variant"),
      ("/approvals?variant=&variant=", "variant"),
      ("/variants?family=", "family"),
      ("/approvals?status=", "status"),
    ] {
      expect (path, refused_field(cam.get(path))) == (path, field)
    }

    for query in ["after=", "after", "&status=approved&", "", "&&", "st%61tus=approved"] {
      expect cam.get("/approvals?{query}").int_at("items.size") == 2
    }

    expect cam.call("HEAD", "/approvals?status=approved", "").status() == 200
  })
}

test "a parameter that the route doesn't take is refused, and nothing is saved" {
  with_two_approvals(cam => {
    for (path, field) in [
      ("/approvals?varient=C&status=approved", "varient"),
      ("/approvals?requirement=audit", "requirement"),
      ("/approvals?Variant=C", "Variant"),
      ("/approvals??variant=C", "?variant"),
      ("/variants/A/coverage?limit=1", "limit"),
      ("/variants/A/test-plan?no_sample[]=A", "no_sample[]"),
      ("/variants/A/test-plan?no_sample%5B%5D=A", "no_sample[]"),
    ] {
      expect (path, refused_field(cam.get(path))) == (path, field)
      expect anonymous().get(path).status() == 401
    }

    expect cam.get("/approvals?=C").status() == 400  // It has no name to give.

    dry_run = cam.post("/reports/P1/withdrawal?dry_run=true", `{"reason":"Bad calibration"}`)
    expect refused_field(dry_run) == "dry_run"
    expect not cam.get("/reports/P1").contains("Bad calibration")
    expect cam.get("/approvals?status=approved").int_at("items.size") == 2

    expect anonymous().get("/healthz?x=1").status() == 200
    expect cam.get("/nothing?x=1").status() == 404
  })
}

// This tries every route, including any that's added later, and needn't know which words it takes.
// No parameter has a use for these values, so a reply that doesn't name the word has ignored it.
test "no route ignores a parameter, whatever its name" {
  set_time_limit(2m)
  with_base_model((eve, cam) => {
    file_pass(cam, "R1", "A")
    id = sign_off(cam, "A")
    bodies = Map.of_pairs([
      ("/accounts", `{"name":"ann","role":"admin"}`),
      ("/reports/:name/withdrawal", `{"reason":"Bad calibration"}`),
      ("/variants/:name/corrections", `{"changes":[{"feature":"radio"}]}`),
    ])
    before = test_db.read_rows()

    for (method, route) in scenarios.served_routes() {
      if route == "/healthz" { continue }

      (client, name) = match route.split('/').get(1) else "" {
        "accounts" => (scene.admin(), "eve")
        "variants" => (eve, "A")
        "reports" => (cam, "R1")
        else => (cam, "emissions")
      }

      path = route.replace(":name", name).replace(":id", "{id}")
      is_paged = method == "GET" and client.get(path).body.contains(`"items"`)
      body = if method == "POST" { bodies.get(route) else "\{}" } else { "" }
      for word in [
        "variant", "family", "status", "failed", "requirement", "no_sample", "after", "limit",
        "name", "id", "report", "dry_run",
      ] {
        for value in ["", "=", "=%20no"] {
          sent = "{path}?{word}{value}"
          reply = client.call(method, sent, body)
          if is_paged and word == "after" {
            expect reply.status() == if value == "=%20no" { 400 } else { 200 }
          } else {
            expect (method, sent, refused_field(reply)) == (method, sent, word)
          }
        }
      }

      if is_paged {
        expect client.get("{path}?limit=1").int_at("items.size") == 1
      }

      expect anonymous().call(method, "{path}?dry_run=true", body).status() == 401
    }

    expect test_db.read_rows() == before
  })
}
