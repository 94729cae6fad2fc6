// Answers that a caller may not expect, and that are easy to change by accident. Each step goes on
// from the one before it, on one server.
import json
import keys { KeyChecks }
import server/scenarios { Reply, TestClient }
import ./scene {
  design, drop_plan, drop_rule, file_pass, mass, server_keys, sign_off, try_to_correct, try_to_file,
  withdraw,
}

with scenarios
with Keys, KeyChecks = server_keys()

const nothing_affected: Str = `{"moved":[],"reopened":[]}`

test "the fine points of revisions, repeats, withdrawals, refusals, plans and tokens hold" {
  scene.with_drop_test((eve, cam) => {
    design(eve, "A", none, mass("100"))
    design(eve, "B", "A", `{"feature":"color"}`)
    file_pass(cam, "P1", "B", ["drop"])
    file_pass(cam, "P2", "A", ["drop"])
    approval = sign_off(cam, "B", "drop")

    a_revision_keeps_old_passes(cam, approval)
    a_repeated_correction_is_recorded_again(eve)
    a_gap_names_the_newest_withdrawn_report(cam, approval)
    a_report_is_refused_for_its_first_fault(cam)
    a_read_is_refused_for_its_first_fault(eve)
    a_plan_may_not_be_the_shortest(eve)
    a_token_outlasts_that_of_the_admin_who_issued_it(eve)
  })
}

fn a_revision_keeps_old_passes(cam: TestClient, approval: Int) {
  body = json.object().put("replaces", 1).put("title", "Drop from 2 m").raw("rule", drop_rule)
  expect cam.post("/requirements/drop/revisions", body.finish()).json_at("approvals")
    == nothing_affected
  expect cam.get("/variants/B/coverage").text_at("covered.0.report.name") == "P1"

  shown = cam.get("/approvals/{approval}")
  expect shown.text_at("report") == "P1" and shown.int_at("history.size") == 1
}

fn a_repeated_correction_is_recorded_again(eve: TestClient) {
  with_key = eve.with_header("idempotency-key", "the-same-key-both-times")
  for _ in 0..2 {
    expect try_to_correct(with_key, "A", mass("101")).status() == 201
  }

  recorded = json.parse(eve.get("/variants/A").body)
  expect recorded.at("changes").items().map(change => change.at("value").json())
    == ["100.000000", "101.000000", "101.000000"]
  expect eve.get("/variants/B/coverage").json_at("covered.0.corrected_since_filing")
    == "[{recorded.at("changes").item(2).json()}]"
}

// P1 is on a nearer model than P2, and is withdrawn later, but was filed earlier.
fn a_gap_names_the_newest_withdrawn_report(cam: TestClient, approval: Int) {
  expect withdraw(cam, "P2").body == nothing_affected
  withdrawal = withdraw(cam, "P1")
  expect withdrawal.json_at("moved") == "[]" and withdrawal.json_at("reopened") == "[{approval}]"

  shown = cam.get("/variants/B/coverage")
  expect shown.text_at("gaps.0.cause.kind") == "no_report"
  expect shown.json_at("gaps.0.withdrawn_report") == `{"name":"P2","tested":"A"}`
}

fn status_and_field(reply: Reply) -> (Int, Text) { (reply.status(), reply.text_at("field")) }

fn a_report_is_refused_for_its_first_fault(cam: TestClient) {
  taken = try_to_file(cam, "p1", "A", [], ["nope"])
  expect taken.status() == 409 and taken.text_at("code") == "name_taken"
  expect status_and_field(try_to_file(cam, "p1", "nope", [], ["nope"])) == (400, "variant")
  expect status_and_field(try_to_file(cam, "P3", "A", ["drop", "nope"], ["drop"]))
    == (400, "requirements[1]")
  expect cam.get("/reports/P3").status() == 404
}

fn a_read_is_refused_for_its_first_fault(eve: TestClient) {
  expect eve.get("/variants/nope/test-plan?no_sample=nope").status() == 404
  for (path, field) in [
    ("/variants/A/test-plan?requirement=nope&no_sample=nope", "no_sample"),
    ("/variants/nope/coverage?x=1", "x"),
    ("/approvals?variant=A&variant=B", "variant"),
  ] {
    expect status_and_field(eve.get(path)) == (400, field)
  }
}

fn a_plan_may_not_be_the_shortest(eve: TestClient) {
  design(eve, "V0", none, mass("100"))
  for at, grams in ["96", "104", "100", "108", "112"] {
    design(eve, "V{at + 1}", "V{at}", mass(grams))
  }

  expect drop_plan(eve, "V0") == "V0 closes V0 V1 V2 V3, V4 closes V4 V5"
  expect drop_plan(eve, "V0", ["V0"])
    == "V2 closes V2 V3 V4, V5 closes V5, V1 closes V1, V0 closes V0"
}

fn a_token_outlasts_that_of_the_admin_who_issued_it(eve: TestClient) {
  ann = scene.hire("ann", :admin)
  issued = scene.with_token("eve", ann.post("/accounts/eve/token", "").text_at("token"))
  expect scene.admin().delete("/accounts/ann/token").status() == 204

  for ended in [ann, eve] { expect ended.get("/features").status() == 401 }
  expect issued.get("/features").status() == 200
}
