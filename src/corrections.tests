import json { Json }
import keys { KeyChecks }
import server/scenarios { Reply, TestClient }
import ./drift { Amount }
import ./scene { design, mass, server_keys, try_to_correct }

with scenarios
with Keys, KeyChecks = server_keys()

const new_case: Str = `{"feature":"case"}`
const new_color: Str = `{"feature":"color"}`

// The one requirement is invalidated by the case, and lets the mass drift by 5 percent.
fn with_drop_test(run: fn(TestClient, TestClient)) {
  scene.with_team((eve, cam) => {
    expect cam.post("/features", `{"name":"case"}`).status() == 201
    scene.define(
      cam,
      "drop",
      `{"invalidated_by":["case"],"tolerances":[{"feature":"mass","limit":5,"kind":"percent"}]}`,
    )
    run(eve, cam)
  })
}

fn file(staff: TestClient, name: Str, variant: Str) { scene.file(staff, name, variant, ["drop"]) }

fn correct(engineer: TestClient, variant: Str, changes: Str) {
  reply = try_to_correct(engineer, variant, changes)
  expect reply.json_at("approvals") == `{"moved":[],"reopened":[]}`
}

data Listed is Json { variant: Text, feature: Text, value: Amount? }

// Writes each change as in "L1 mass 150".
fn in_short(list: Str) -> List<Text> {
  json.decode<List<Listed>>(list).map(change => {
    value = change.value else return "{change.variant} {change.feature}"
    "{change.variant} {change.feature} {value.text().without_trailing_zeros()}"
  })
}

fn listed_in_coverage(reader: TestClient, variant: Str, report: Str) -> List<Text> {
  shown = reader.get("/variants/{variant}/coverage")
  expect shown.text_at("covered.0.report.name") == report
  in_short(shown.json_at("covered.0.corrected_since_filing"))
}

test "coverage shows the correction that closed a gap, until there's a newer report" {
  with_drop_test((eve, cam) => {
    design(eve, "L1", none, mass("100"))
    design(eve, "L2", "L1", mass("150"))
    file(cam, "R1", "L1")
    expect listed_in_coverage(cam, "L1", "R1").is_empty()

    correct(eve, "L1", `{"feature":"mass","value":150,"note":"Weighed again"}`)
    expect listed_in_coverage(cam, "L2", "R1") == ["L1 mass 150"]
    expect cam.get("/variants/L2/coverage").json_at("covered.0.corrected_since_filing.0")
      == cam.get("/variants/L1").json_at("changes.1")

    file(cam, "R2", "L1")
    expect listed_in_coverage(cam, "L2", "R2").is_empty()
  })
}

test "an ancestor's correction is listed if the tested model inherits it and the rule names it" {
  with_drop_test((eve, cam) => {
    design(eve, "M0", none, mass("100"))
    design(eve, "M1", "M0", new_color)
    design(eve, "M2", "M1", mass("102"))
    file(cam, "R3", "M1")
    file(cam, "R4", "M2")
    for change in [mass("101"), new_color, new_case] { correct(eve, "M0", change) }

    expect listed_in_coverage(cam, "M1", "R3") == ["M0 mass 101", "M0 case"]
    expect listed_in_coverage(cam, "M2", "R4") == ["M0 case"]
  })
}
