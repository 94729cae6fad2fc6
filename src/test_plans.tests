import keys { KeyChecks }
import server/scenarios { TestClient }
import ./scene { design, drop_plan, file_failure, file_pass, mass, server_keys, with_base_model }

with scenarios
with Keys, KeyChecks = server_keys()

test "a plan names the model whose test serves several descendants" {
  with_base_model((eve, cam) => {
    design(eve, "B", "A", `{"feature":"radio"}`)
    for name in ["C", "D"] { design(eve, name, "B", `{"feature":"color"}`) }
    file_pass(cam, "R1", "A", ["audit", "emissions"])

    whole = eve.get("/variants/A/test-plan")
    expect whole.json_at("items.0") == `{"requirement":"audit","tests":[]}`
    expect whole.json_at("items.1.tests") == `[{"model":"B","closes":["B","C","D"]}]`
    expect eve.get("/variants/C/test-plan?requirement=emissions").json_at("items.0.tests")
      == `[{"model":"C","closes":["C"]}]`

    file_pass(cam, "R2", "B")
    expect eve.get("/variants/A/test-plan").json_at("items.1.tests") == "[]"
  })
}

test "a plan comes in pages of requirements" {
  with_base_model((eve, _) => {
    first = eve.get("/variants/A/test-plan?limit=1")
    second = eve.get("/variants/A/test-plan?limit=1&after={first.text_at("next")}")
    expect first.text_at("items.0.requirement") == "audit"
    expect second.text_at("items.0.requirement") == "emissions"
    expect eve.get("/variants/B/test-plan").status() == 404
  })
}

// ## Models with no sample

// A, B and C are a line, and C's children are D and E. Only A has passed "drop". Z is unrelated.
fn with_two_families(steps: fn(TestClient, TestClient)) {
  scene.with_drop_test((eve, cam) => {
    scene.define(cam, "emc", `{"invalidated_by":["radio"],"tolerances":[]}`)
    design(eve, "A", none, mass("100"))
    design(eve, "B", "A", `{"feature":"case"}`)
    design(eve, "C", "B", mass("104"))
    design(eve, "D", "C", `{"feature":"color"}`)
    design(eve, "E", "C", mass("108"))
    design(eve, "Z", none)
    file_pass(cam, "P1", "A", ["drop"])
    steps(eve, cam)
  })
}

test "others are suggested in place of a model with no sample, for that request alone" {
  with_two_families((eve, _) => {
    expect drop_plan(eve, "C") == "C closes C D E"
    expect drop_plan(eve, "C", ["C"]) == "B closes C D, E closes E"
    expect drop_plan(eve, "C") == "C closes C D E"
  })
}

test "the newest ancestor with a sample stands in" {
  with_two_families((eve, _) => {
    expect drop_plan(eve, "D") == "D closes D"
    expect drop_plan(eve, "D", ["D"]) == "C closes D"
    expect drop_plan(eve, "D", ["D", "C"]) == "B closes D"
  })
}

test "only the named models lack a sample, and not their relatives" {
  with_two_families((eve, _) => {
    expect drop_plan(eve, "A") == "C closes C D E, B closes B"
    expect drop_plan(eve, "A", ["D"]) == "C closes C D E, B closes B"
    expect drop_plan(eve, "A", ["C"]) == "B closes B C D, E closes E"
  })
}

test "the list holds for every requirement, on every page" {
  with_two_families((eve, _) => {
    path = "/variants/C/test-plan?no_sample=C&limit=1"
    first = eve.get(path)
    expect first.int_at("items.size") == 1 and first.text_at("items.0.requirement") == "drop"
    expect scene.plan_in_words(first.json_at("items.0.tests")) == "B closes C D, E closes E"

    second = eve.get("{path}&after={first.text_at("next")}")
    expect second.json_at("items")
      == `[{"requirement":"emc","tests":[{"model":"B","closes":["C","D","E"]}]}]`
    expect eve.get("/variants/C/test-plan?no_sample=C").json_at("items")
      == "[{first.json_at("items.0")},{second.json_at("items.0")}]"
  })
}

test "failures and passes count as ever, whichever models have a sample" {
  with_two_families((eve, cam) => {
    file_failure(cam, "F1", "C", "drop")
    expect drop_plan(eve, "D", ["D"]) == "C closes D"
    expect drop_plan(eve, "C", ["D", "E"]) == "C closes C D E"

    file_pass(cam, "P2", "C", ["drop"])
    expect drop_plan(eve, "C", ["C"]) == ""
    expect drop_plan(eve, "A", ["C"]) == "B closes B"
  })
}

test "a gap that only a model with no sample could close still gets its test" {
  with_two_families((eve, cam) => {
    expect drop_plan(eve, "A", ["B"]) == "C closes C D E, B closes B"
    expect drop_plan(eve, "A", ["B", "C"]) == "E closes E, D closes D, B closes B C"

    file_failure(cam, "F1", "C", "drop")
    expect drop_plan(eve, "D", ["C"]) == "D closes D"
    expect drop_plan(eve, "C", ["C"]) == "E closes E, D closes D, C closes C"
  })
}

test "a repeated name counts once, and one of another family changes nothing" {
  with_two_families((eve, _) => {
    expect drop_plan(eve, "C", ["C", "Z", "C"]) == "B closes C D, E closes E"
    expect drop_plan(eve, "C", ["Z"]) == "C closes C D E"

    // X has the same position in its family as C.
    design(eve, "Y", "Z")
    design(eve, "X", "Y")
    expect drop_plan(eve, "C", ["X"]) == "C closes C D E"
  })
}

test "anything but a variant's exact name is refused" {
  with_two_families((eve, _) => {
    for query in [
      "no_sample=nope",
      "no_sample=c",
      "no_sample=",
      "no_sample=C&no_sample=nope",
      "no_sample",
      "no_sample=C&no_sample=",
      "no_sample=C&no_sample=c",
      "no_sample=C,D",
      "no_sample=C%20",
      "no_sample=C%00",
      "no_sample=%C3%A9",
      "no_sample=%FF",
      "no_sample=%",
      "no_sample=drop",
      "no_sample={"C".repeat(65)}",
    ] {
      reply = eve.get("/variants/C/test-plan?{query}")
      expect (query, reply.status(), reply.text_at("field")) == (query, 400, "no_sample")
    }
  })
}

test "a model with no sample doesn't stand in for a test that can be run" {
  scene.with_drop_test((eve, cam) => {
    design(eve, "G", none, mass("100"))
    design(eve, "H", "G", `{"feature":"color"}`)
    design(eve, "I", "H", `{"feature":"color"}`)

    expect drop_plan(eve, "G") == "G closes G H I"
    expect drop_plan(eve, "G", ["G"]) == "H closes H I, G closes G"
    expect drop_plan(eve, "G", ["G", "H"]) == "I closes I, G closes G H"
    expect drop_plan(eve, "G", ["G", "H", "I"]) == "G closes G H I"

    file_pass(cam, "P1", "G", ["drop"])
    file_failure(cam, "F1", "H", "drop")
    expect drop_plan(eve, "G") == "H closes H I"
    expect drop_plan(eve, "G", ["H"]) == "I closes I, H closes H"
  })
}
