import keys { KeyChecks }
import tasks
import server/scenarios
import ./scene { design, mass, server_keys, try_to_correct, with_team }

with scenarios
with Keys, KeyChecks = server_keys()

test "an engineer records a variant with its parent and changes" {
  with_team((eve, cam) => {
    design(eve, "A", none, mass("100"))
    design(eve, "B", "A", `{"feature":"radio","note":"New module"}`)
    design(eve, "Z", none)

    shown = cam.get("/variants/B")
    expect shown.text_at("parent") == "A" and shown.text_at("recorded_by") == "eve"
    expect shown.text_at("changes.0.note") == "New module"
    expect cam.get("/variants").int_at("items.size") == 3
    expect cam.get("/variants?family=A").int_at("items.size") == 2
    expect cam.get("/variants/C").status() == 404
    expect cam.post("/variants", `{"name":"C","changes":[]}`).status() == 403
    expect eve.post("/variants", `{"name":"b","changes":[]}`).status() == 409
  })
}

test "a variant needs a parent that's already there, and has to list its changes" {
  with_team((eve, _) => {
    expect eve.post("/variants", `{"name":"A","parent":"A","changes":[]}`).text_at("field")
      == "parent"
    expect eve.post("/variants", `{"name":"A"}`).text_at("field") == "changes"
  })
}

test "a change that can't be judged is refused, and nothing is saved" {
  with_team((eve, _) => {
    for (change, field) in [
      (`{"feature":"raido"}`, "feature"),
      (`{"feature":"Radio"}`, "feature"),
      (`{"feature":"color"}`, "feature"),
      (`{"feature":"radio","value":1}`, "value"),
      (`{"feature":"mass"}`, "value"),
      (`{"feature":"mass","value":1.0000001}`, "value"),
      (`{"feature":"mass","value":1000000000}`, "value"),
    ] {
      reply = eve.post("/variants", `{"name":"A","changes":[{"feature":"color"},` + change + "]}")
      expect reply.status() == 400 and reply.text_at("field") == "changes[1].{field}"
    }

    expect eve.get("/variants/A").status() == 404
  })
}

test "a value is kept to its last digit" {
  with_team((eve, _) => {
    design(eve, "A", none, mass("-999999999.999999"))
    expect eve.get("/variants/A").json_at("changes.0.value") == "-999999999.999999"
  })
}

test "variants that are added at once all join the family" {
  with_team((eve, _) => {
    design(eve, "A", none)
    _ = tasks.map_index(3, i => design(eve, "B{i}", "A"))
    expect eve.get("/variants?family=A").int_at("items.size") == 4
  })
}

test "an engineer's correction is kept beside what it corrects" {
  with_team((eve, cam) => {
    design(eve, "A", none, mass("100"))
    expect try_to_correct(cam, "A", mass("10")).status() == 403
    expect try_to_correct(eve, "B", mass("10")).status() == 404
    expect try_to_correct(eve, "A", "").status() == 400

    corrected = try_to_correct(eve, "A", mass("10"))
    expect corrected.json_at("variant.changes.0.value") == "100.000000"
    expect corrected.json_at("variant.changes.1.value") == "10.000000"
  })
}

test "a family has room for 1,000 variants, even if two ask for the last place at once" {
  with_team((eve, _) => {
    for base in ["A", "Z"] { design(eve, base, none) }
    scene.seed("""
      insert into variant select 'M' || at, 'A', at, 'A', 'eve' from generate_series(1, 998) at
      """)

    replies = tasks
      .map_index(2, i => {
        eve.post("/variants", `{"parent":"M1","changes":[],"name":` + json.quote("B{i}") + "}")
      })
      .sorted_by(reply => reply.status())
    expect replies.map(reply => reply.status()) == [201, 409]
    expect replies[1].text_at("code") == "family_full"
    design(eve, "Z2", "Z")
  })
}

test "a variant has room for 100 changes, and 200 with its corrections" {
  with_team((eve, _) => {
    scene.seed("insert into feature select 'F' || at from generate_series(0, 100) at")
    changes = List.filled_by(101, at => json.object().put("feature", "F{at}").finish())
    too_many = `{"name":"A","changes":[` + changes.join(",") + "]}"
    expect eve.post("/variants", too_many).text_at("field") == "changes"
    design(eve, "A", none, changes[..100].join(","))
    design(eve, "B", "A", changes[0])

    expect try_to_correct(eve, "A", changes[..99].join(",")).status() == 201
    expect try_to_correct(eve, "A", changes[..2].join(",")).text_at("code") == "too_many_changes"
    statuses = tasks.map_index(2, i => try_to_correct(eve, "A", changes[i]).status())
    expect statuses.sorted() == [201, 409]
    expect eve.get("/variants/A").int_at("changes.size") == 200
    expect try_to_correct(eve, "B", changes[0]).status() == 201
  })
}
