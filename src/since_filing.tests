import json { Json }
import keys { KeyChecks }
import tasks
import server/scenarios { TestClient, set_peer }
import ./drift { Amount }
import ./scene { design, file_pass, mass, server_keys, try_to_correct, with_drop_test }

with scenarios
with Keys, KeyChecks = server_keys()

const new_case: Str = `{"feature":"case"}`
const new_color: Str = `{"feature":"color"}`

fn correct(engineer: TestClient, variant: Str, changes: Str) {
  reply = try_to_correct(engineer, variant, changes)
  expect reply.json_at("approvals") == `{"moved":[],"reopened":[]}`
}

data Listed is Json { variant: Text, feature: Text, value: Amount? }

// Writes each change as in "L1 mass 150".
fn in_short(list: Str) -> List<Text> {
  json.decode<List<Listed>>(list).map(change => {
    value = change.value else return "{change.variant} {change.feature}"
    "{change.variant} {change.feature} {value.text().without_trailing_zeros()}"
  })
}

fn listed_in_coverage(reader: TestClient, variant: Str, report: Str) -> List<Text> {
  shown = reader.get("/variants/{variant}/coverage")
  expect shown.text_at("covered.0.report.name") == report
  in_short(shown.json_at("covered.0.corrected_since_filing"))
}

fn listed_in_approval(reader: TestClient, id: Int, report: Str) -> List<Text> {
  shown = reader.get("/approvals/{id}")
  expect shown.text_at("report") == report
  in_short(shown.json_at("corrected_since_filing"))
}

test "the correction that closed a gap is shown for as long as the older report is relied on" {
  with_drop_test((eve, cam) => {
    design(eve, "L1", none, mass("100"))
    design(eve, "L2", "L1", mass("150"))
    file_pass(cam, "R1", "L1", ["drop"])
    expect listed_in_coverage(cam, "L1", "R1").is_empty()
    first = scene.try_to_approve(cam, "L1", "drop")
    expect first.json_at("corrected_since_filing") == "[]"

    correct(eve, "L1", `{"feature":"mass","value":150,"note":"Weighed again"}`)
    expect listed_in_coverage(cam, "L2", "R1") == ["L1 mass 150"]
    expect cam.get("/variants/L2/coverage").json_at("covered.0.corrected_since_filing.0")
      == cam.get("/variants/L1").json_at("changes.1")

    list = cam.get("/variants/L2/coverage").json_at("covered.0.corrected_since_filing")
    expect cam.get("/approvals/{first.int_at("id")}").json_at("corrected_since_filing") == list
    second = scene.try_to_approve(cam, "L2", "drop")
    expect second.json_at("corrected_since_filing") == list
    expect not cam.get("/approvals").contains("corrected_since_filing")

    file_pass(cam, "R2", "L1", ["drop"])
    expect listed_in_coverage(cam, "L2", "R2").is_empty()
    ids: List<Int> = [first.int_at("id"), second.int_at("id")]
    for id in ids { expect listed_in_approval(cam, id, "R1") == ["L1 mass 150"] }

    expect scene.withdraw(cam, "R1").json_at("moved") == json.encode(ids)
    for id in ids { expect listed_in_approval(cam, id, "R2").is_empty() }
  })
}

test "an ancestor's correction is listed if the tested model inherits it and the rule names it" {
  with_drop_test((eve, cam) => {
    design(eve, "M0", none, mass("100"))
    design(eve, "M1", "M0", new_color)
    design(eve, "M2", "M1", mass("102"))
    file_pass(cam, "R3", "M1", ["drop"])
    file_pass(cam, "R4", "M2", ["drop"])
    for change in [mass("101"), new_color, new_case] { correct(eve, "M0", change) }

    expect listed_in_coverage(cam, "M1", "R3") == ["M0 mass 101", "M0 case"]
    expect listed_in_coverage(cam, "M2", "R4") == ["M0 case"]
  })
}

test "an approval lists just the tested model's latest value, and nothing once it's reopened" {
  with_drop_test((eve, cam) => {
    design(eve, "N1", none, mass("100"))
    design(eve, "N2", "N1", mass("103"))
    file_pass(cam, "R5", "N1", ["drop"])
    id = scene.sign_off(cam, "N2", "drop")

    correct(eve, "N2", mass("104"))
    expect listed_in_coverage(cam, "N2", "R5").is_empty()
    expect listed_in_approval(cam, id, "R5").is_empty()

    for grams in ["101", "102"] { correct(eve, "N1", mass(grams)) }
    expect listed_in_coverage(cam, "N2", "R5") == ["N1 mass 102"]
    expect listed_in_approval(cam, id, "R5") == ["N1 mass 102"]

    expect try_to_correct(eve, "N1", mass("90")).json_at("approvals.reopened") == "[{id}]"
    expect cam.get("/approvals/{id}").json_at("corrected_since_filing") == "[]"
  })
}

// A slow database stands in for a large family: the correction takes a few seconds.
test "a correction that's still being saved when a report is filed comes after it" {
  with_drop_test((eve, cam) => {
    for at in 0..40 { scene.define(cam, "T{at}", scene.emissions_rule) }
    design(eve, "L1", none, mass("100"))

    set_peer("sql", :slow(50ms))
    _ = tasks.all(
      () => correct(eve, "L1", mass("150")),
      () => {
        _ = tasks.sleep(500ms)

        // Another family's change may begin later and be saved sooner.
        if each(false, true) { design(eve, "Z", none, mass("1")) }
        file_pass(cam, "R1", "L1", ["drop"])
        expect cam.get("/variants/L1").int_at("changes.size") == 1
      },
    )

    set_peer("sql", :ok)
    expect listed_in_coverage(cam, "L1", "R1") == ["L1 mass 150"]
  })
}

test "however a correction races a new model and its report, it's either seen or listed" {
  with_drop_test((eve, cam) => {
    design(eve, "L1", none, mass("100"))
    (_, was_seen) = simulate(
      only: [],
      () => tasks.all(
        () => correct(eve, "L1", mass("150")),
        () => {
          design(eve, "L2", "L1", new_color)
          file_pass(cam, "R1", "L2", ["drop"])
          cam.get("/variants/L1").int_at("changes.size") == 2
        },
      ),
    )

    expect was_seen or listed_in_coverage(cam, "L2", "R1") == ["L1 mass 150"]
  })
}

test "a report from before reports had a mark shows the corrections that came after it" {
  with_drop_test((eve, cam) => {
    design(eve, "L1", none, mass("100"))
    correct(eve, "L1", new_case)
    scene.seed("""
      with filed as
        (insert into report (name, variant, recorded_by) values ('R1', 'L1', 'cam') returning name)
      insert into pass select name, 'drop' from filed
      """)
    id = scene.sign_off(cam, "L1", "drop")

    correct(eve, "L1", mass("100"))
    expect listed_in_coverage(cam, "L1", "R1") == ["L1 mass 100"]
    expect listed_in_approval(cam, id, "R1") == ["L1 mass 100"]
  })
}
