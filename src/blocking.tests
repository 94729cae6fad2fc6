// What callers see of failures. It's all about "drop": a report named P passes it, and F fails it.
import json
import keys { KeyChecks }
import tasks
import server/scenarios { TestClient, set_peer }
import ./recheck { Affected }
import ./scene {
  design, drop_rule, file_failure, file_pass, mass, server_keys, sign_off, try_to_approve,
  try_to_file, withdraw,
}

with scenarios
with Keys, KeyChecks = server_keys()

// A's children are B and S, and B's are C and D. All five are approved on A's report, P1.
fn with_five_models(steps: fn(TestClient, TestClient)) {
  scene.with_drop_test((eve, cam) => {
    scene.define(cam, "emc", `{"invalidated_by":["radio"],"tolerances":[]}`)
    design(eve, "A", none, mass("100"))
    design(eve, "B", "A", mass("104"))
    design(eve, "S", "A", `{"feature":"color"}`)
    design(eve, "C", "B", mass("96"))
    design(eve, "D", "B", `{"feature":"color"}`)
    file_pass(cam, "P1", "A", ["drop", "emc"])
    for name in ["A", "B", "S", "C", "D"] { _ = sign_off(cam, name, "drop") }
    steps(eve, cam)
  })
}

// Says whose approvals a recheck moved and reopened.
fn by_variant(cam: TestClient, affected_json: Str) -> Text {
  affected = json.decode<Affected>(affected_json)
  moved = affected.moved.map(id => cam.get("/approvals/{id}").text_at("variant"))
  reopened = affected.reopened.map(id => cam.get("/approvals/{id}").text_at("variant"))
  "moved [{moved.join(" ")}], reopened [{reopened.join(" ")}]"
}

fn take_back(cam: TestClient, report: Str) -> Text {
  reply = withdraw(cam, report)
  expect reply.status() == 200
  by_variant(cam, reply.body)
}

fn still_reopened(cam: TestClient) -> Text {
  page = json.parse(cam.get("/approvals?status=reopened").body)
  page.at("items").items().map(item => item.at("variant").text()).join(" ")
}

// Returns the variant's entry, whether it's covered or a gap.
fn entry(cam: TestClient, variant: Str) -> Text {
  shown = cam.get("/variants/{variant}/coverage?requirement=drop")
  shown.json_at(if shown.int_at("gaps.size") == 0 { "covered.0" } else { "gaps.0" })
}

fn on(name: Str, tested: Str) -> Text {
  json.object().put("name", name).put("tested", tested).finish()
}

fn covered_by(report: Str, doubted_by: Str? = none) -> Text {
  var shown = json.object().put("requirement", "drop").raw("report", report)
  shown = shown.raw("corrected_since_filing", "[]")
  if doubted_by is some(failure) { shown = shown.raw("doubted_by", failure) }
  shown.finish()
}

fn gap(cause: Str, withdrawn: Str?) -> Text {
  var shown = json.object().put("requirement", "drop").raw("cause", cause)
  if withdrawn is some(report) { shown = shown.raw("withdrawn_report", report) }
  shown.finish()
}

fn failed_by(report: Str, withdrawn: Str? = none) -> Text {
  gap(json.object().put("kind", "failed").raw("report", report).finish(), withdrawn)
}

fn drift_of(cam: TestClient, variant: Str) -> Text {
  shown = json.parse(entry(cam, variant))
  cause = shown.at("cause")
  expect cause.at("kind").text() == "drifted"
  "{cause.at("drift").float()} from {cause.at("report").at("name").text()}"
}

test "a failure reopens its model and descendants, and a retest carries as usual but unblocks nothing" {
  with_five_models((_, cam) => {
    filed = try_to_file(cam, "F1", "B", ["emc"], ["drop"])
    expect filed.status() == 201
    expect filed.json_at("requirements") == `["emc"]` and filed.json_at("failed") == `["drop"]`
    expect by_variant(cam, filed.json_at("approvals")) == "moved [], reopened [B C D]"
    event = cam.get("/approvals/{filed.int_at("approvals.reopened.0")}")
    expect event.text_at("history.1.reason") == "Report F1 recorded a failure."
    for name in ["B", "C", "D"] {
      expect entry(cam, name) == failed_by(on("F1", "B"))
      expect try_to_approve(cam, name, "drop").status() == 409
    }

    expect cam.get("/variants/C/coverage?requirement=emc").json_at("covered.0.report")
      == on("F1", "B")
    expect entry(cam, "A") == covered_by(on("P1", "A"))
    expect entry(cam, "S") == covered_by(on("P1", "A"), doubted_by: on("F1", "B"))
    expect cam.get("/reports/P1").json_at("failed") == "[]"
    listed = cam.get("/reports?failed=drop")
    expect listed.int_at("items.size") == 1 and listed.text_at("items.0.name") == "F1"
    expect cam.get("/reports?failed=drop&variant=A").json_at("items") == "[]"

    expect cam.get("/variants/A/test-plan?requirement=drop").json_at("items.0.tests")
      == `[{"model":"B","closes":["B","D"]},{"model":"C","closes":["C"]}]`
    file_pass(cam, "P2", "A", ["drop"])
    for name in ["B", "C", "D"] { expect entry(cam, name) == failed_by(on("F1", "B")) }

    file_pass(cam, "P3", "B", ["drop"])
    for name in ["B", "D"] { expect entry(cam, name) == covered_by(on("P3", "B")) }
    expect drift_of(cam, "C") == "-8 from P3"
    expect entry(cam, "S") == covered_by(on("P2", "A"), doubted_by: on("F1", "B"))
    expect still_reopened(cam) == "B C D"
  })
}

test "an approval moves to a descendant's older pass, and never to a blocked one" {
  with_five_models((_, cam) => {
    file_pass(cam, "P2", "B", ["drop"])
    file_pass(cam, "P3", "D", ["drop"])
    filed = try_to_file(cam, "F1", "B", [], ["drop"])
    expect by_variant(cam, filed.json_at("approvals")) == "moved [D], reopened [B C]"
    expect cam.get("/approvals?variant=D").text_at("items.0.report") == "P3"
    for name in ["B", "C"] { expect entry(cam, name) == failed_by(on("F1", "B")) }

    file_pass(cam, "P4", "B", ["drop"])
    _ = sign_off(cam, "B", "drop")
    expect take_back(cam, "P4") == "moved [], reopened [B]"
    expect entry(cam, "B") == failed_by(on("F1", "B"), withdrawn: on("P4", "B"))

    expect take_back(cam, "F1") == "moved [], reopened []"
    expect entry(cam, "B") == covered_by(on("P2", "B"))
    for name in ["C", "S"] { expect entry(cam, name) == covered_by(on("P1", "A")) }
    expect still_reopened(cam) == "B C"
  })
}

test "a gap names the newest standing failure, and no withdrawn report that failed or is blocked" {
  with_five_models((eve, cam) => {
    for name in ["F1", "F2"] { file_failure(cam, name, "B", "drop") }
    design(eve, "E", "B", `{"feature":"case"}`)
    expect entry(cam, "E") == failed_by(on("F2", "B"))
    expect take_back(cam, "F2") == "moved [], reopened []"
    expect entry(cam, "E") == failed_by(on("F1", "B"))

    expect take_back(cam, "P1") == "moved [], reopened [A S]"
    expect entry(cam, "S") == gap(`{"kind":"no_report"}`, on("P1", "A"))
    expect entry(cam, "B") == failed_by(on("F1", "B"))
  })
}

test "neither a correction nor a revision lets a model borrow past a failure" {
  with_five_models((eve, cam) => {
    file_failure(cam, "F1", "B", "drop")
    file_pass(cam, "P2", "D", ["drop"])
    design(eve, "G", "D", mass("103"))
    expect try_to_approve(cam, "G", "drop").text_at("report") == "P2"

    corrected = scene.try_to_correct(eve, "G", mass("97"))
    expect by_variant(cam, corrected.json_at("approvals")) == "moved [], reopened [G]"
    expect drift_of(cam, "G") == "-7 from P2"
    expect entry(cam, "S") == covered_by(on("P1", "A"), doubted_by: on("F1", "B"))

    revised = scene.try_to_revise(cam, 1, drop_rule.replace("5", "3"), "drop")
    expect by_variant(cam, revised.json_at("approvals")) == "moved [], reopened []"
    expect entry(cam, "B") == failed_by(on("F1", "B"))
    expect entry(cam, "S") == covered_by(on("P1", "A"))
  })
}

test "withdrawing a report takes back its passes and its failures together" {
  with_five_models((_, cam) => {
    expect try_to_file(cam, "F1", "B", ["emc"], ["drop"]).status() == 201
    expect try_to_approve(cam, "C", "emc").text_at("report") == "F1"
    expect take_back(cam, "F1") == "moved [C], reopened []"
    expect try_to_approve(cam, "C", "drop").text_at("report") == "P1"
  })
}

test "a doubt names the newest standing failure, even one that's below another, and stops no approval" {
  with_five_models((eve, cam) => {
    for (name, variant) in [("F1", "B"), ("F2", "D")] { file_failure(cam, name, variant, "drop") }
    design(eve, "T", "S")
    expect entry(cam, "T") == covered_by(on("P1", "A"), doubted_by: on("F2", "D"))
    expect try_to_approve(cam, "T", "drop").text_at("report") == "P1"

    _ = take_back(cam, "F2")
    expect entry(cam, "T") == covered_by(on("P1", "A"), doubted_by: on("F1", "B"))
  })
}

// Postgres finds conflicts by the pages of an index, so in a small table any two filings conflict.
// These reports come between F1 and P2.
fn add_unrelated_reports() {
  scene.seed("insert into variant values ('Y', 'Y', 0, null, 'eve')")
  scene.seed(
    "insert into report (name, variant, recorded_by) select 'G' || at, 'Y', 'cam' from generate_series(1, 2000) at"
  )
  scene.seed("insert into pass select name, 'emc' from report where variant = 'Y'")
  scene.seed("insert into failure select name, 'drop' from report where variant = 'Y'")
}

// A slow database stands in for a large family: the failure takes a few seconds.
test "a pass isn't a retest of a failure that's still being saved" {
  with_five_models((eve, cam) => {
    others = List.filled_by(40, at => "T{at}")
    for name in others { scene.define(cam, name, drop_rule) }
    add_unrelated_reports()

    // Z's family has no approvals to recheck.
    design(eve, "Z", none)
    tested = each("B", "Z")

    set_peer("sql", :slow(50ms))
    (failure, _) = tasks.all(
      () => try_to_file(cam.with_timeout(5m), "F1", tested, [], others + ["drop"]),
      () => {
        _ = tasks.sleep(1s)

        // Another failure may begin later and be saved sooner.
        if each(false, true) { file_failure(cam, "E1", each("Y", tested), "emc") }
        file_pass(cam, "P2", tested, ["drop"])
        expect cam.get("/reports/F1").status() == 404
      },
    )

    set_peer("sql", :ok)
    expect failure.status() == 201
    expect entry(cam, tested) == failed_by(on("F1", tested))
  })
}

test "however a pass races a failure, it's blocked unless the failure was on file by then" {
  with_five_models((_, cam) => {
    (_, was_on_file) = simulate(
      only: [],
      () => tasks.all(
        () => file_failure(cam, "F1", "B", "drop"),
        () => {
          file_pass(cam, "P2", "B", ["drop"])
          cam.get("/reports/F1").status() == 200
        },
      ),
    )

    expect was_on_file or entry(cam, "B") == failed_by(on("F1", "B"))
    expect still_reopened(cam) == "B C D"
  })
}
