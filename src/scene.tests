// Helpers for tests that run the real server beside an empty database, on a simulated network.
import json { Json }
import keys { FakeKeys }
import sql
import server/db { Schema }
import server/scenarios { Reply, TestClient, as_user }
import server/test_db
import ./access { Role }
import ./database
import ./main as program

const admin_token: Str = "the admin's token for tests"

// The test database accepts any client, so its password is empty.
pub fn server_keys() -> FakeKeys {
  FakeKeys.with_keys([("DATABASE_URL", "".bytes), ("ADMIN_TOKEN", admin_token.bytes)])
}

pub fn with_server(scene: fn()) { test_db.run(program.main, database.Migrations.steps, scene) }

pub fn with_token(name: Str, token: Str) -> TestClient {
  as_user(name).with_header("authorization", "Bearer {token}")
}

pub fn admin() -> TestClient { with_token("admin", admin_token) }

pub fn hire(name: Str, role: Role) -> TestClient {
  body = json.object().text("name", name).text("role", role.name).finish()
  expect admin().post("/accounts", body).status() == 201
  with_token(name, admin().post("/accounts/{name}/token", "").text_at("token"))
}

// Gives the scene an engineer and a member of compliance staff. The features are those of
// shorthand.tests.
pub fn with_team(scene: fn(TestClient, TestClient)) {
  with_server(() => {
    (eve, cam) = (hire("eve", :engineer), hire("cam", :compliance))
    for feature in [`{"name":"mass","unit":"g"}`, `{"name":"radio"}`, `{"name":"color"}`] {
      expect cam.post("/features", feature).status() == 201
    }

    scene(eve, cam)
  })
}

pub fn mass(grams: Str) -> Text { `{"feature":"mass","value":` + grams + "}" }

pub fn design(engineer: TestClient, name: Str, parent: Str?, changes: Str = "") {
  body = json.object().put("name", name).opt_text("parent", parent).raw("changes", "[{changes}]")
  expect engineer.post("/variants", body.finish()).status() == 201
}

pub fn try_to_correct(engineer: TestClient, name: Str, changes: Str) -> Reply {
  engineer.post(
    "/variants/{name}/corrections",
    json.object().raw("changes", "[{changes}]").finish(),
  )
}

pub const emissions_rule: Str =
  `{"invalidated_by":["radio"],"tolerances":[{"feature":"mass","limit":5,"kind":"absolute"}]}`

pub fn try_to_define(staff: TestClient, name: Str, rule: Str) -> Reply {
  body = json.object().put("name", name).put("title", "A test").raw("rule", rule)
  staff.post("/requirements", body.finish())
}

pub fn define(staff: TestClient, name: Str, rule: Str) {
  expect try_to_define(staff, name, rule).status() == 201
}

pub fn try_to_revise(
  staff: TestClient,
  replaces: Int,
  rule: Str,
  requirement: Str = "emissions",
) -> Reply {
  body = json.object().put("replaces", replaces).put("title", "A test").raw("rule", rule)
  staff.post("/requirements/{requirement}/revisions", body.finish())
}

// Like `with_team`, with a base model A of 100 g and two requirements. No change affects "audit".
pub fn with_base_model(scene: fn(TestClient, TestClient)) {
  with_team((eve, cam) => {
    design(eve, "A", none, mass("100"))
    define(cam, "audit", `{"invalidated_by":[],"tolerances":[]}`)
    define(cam, "emissions", emissions_rule)
    scene(eve, cam)
  })
}

pub const drop_rule: Str =
  `{"invalidated_by":["case"],"tolerances":[{"feature":"mass","limit":5,"kind":"percent"}]}`

// Like `with_team`, with the feature "case" and the one requirement "drop".
pub fn with_drop_test(scene: fn(TestClient, TestClient)) {
  with_team((eve, cam) => {
    expect cam.post("/features", `{"name":"case"}`).status() == 201
    define(cam, "drop", drop_rule)
    scene(eve, cam)
  })
}

pub fn try_to_file(
  staff: TestClient,
  name: Str,
  variant: Str,
  passed: List<Text>,
  failed: List<Text> = [],
) -> Reply {
  var body = json.object().put("name", name).put("variant", variant).put("requirements", passed)
  if not failed.is_empty() { body = body.put("failed", failed) }
  staff.post("/reports", body.finish())
}

pub fn file_pass(staff: TestClient, name: Str, variant: Str, passed: List<Text> = ["emissions"]) {
  reply = try_to_file(staff, name, variant, passed)
  expect reply.status() == 201 and reply.json_at("approvals") == `{"moved":[],"reopened":[]}`
}

pub fn file_failure(staff: TestClient, name: Str, variant: Str, failed: Str = "emissions") {
  expect try_to_file(staff, name, variant, [], [failed]).status() == 201
}

pub fn try_to_approve(staff: TestClient, variant: Str, requirement: Str = "emissions") -> Reply {
  body = json.object().put("variant", variant).put("requirement", requirement)
  staff.post("/approvals", body.finish())
}

// Returns the approval's id.
pub fn sign_off(staff: TestClient, variant: Str, requirement: Str = "emissions") -> Int {
  try_to_approve(staff, variant, requirement).int_at("id")
}

pub fn withdraw(staff: TestClient, report: Str) -> Reply {
  staff.post("/reports/{report}/withdrawal", `{"reason":"Bad calibration"}`)
}

// One of the `tests` in a plan's reply.
pub data PlannedTest { model: Text, closes: List<Text> }
pub PlannedTest is Json

pub fn plan_in_words(tests_json: Str) -> Text {
  json.decode<List<PlannedTest>>(tests_json)
    .map(one => "{one.model} closes {one.closes.join(" ")}")
    .join(", ")
}

pub fn drop_plan(client: TestClient, variant: Str, no_sample: List<Text> = []) -> Text {
  query = no_sample.map(name => "&no_sample={name}").join("")
  plan_in_words(
    client.get("/variants/{variant}/test-plan?requirement=drop{query}").json_at("items.0.tests")
  )
}

// ## Straight to the database

// Returns why the statement was refused, if it was.
fn try_to_execute(statement: Sql) -> Text? {
  with db.Pool = db.new_pool(), db.Db = test_db.of_scene() {
    db.transaction(tx => tx.execute(db.unchecked(statement))) catch e {
      return "{e.status}: {e.operator_message()}"
    }
  }

  none
}

// Adds rows that no route could, or that would take too many requests.
pub fn seed(statement: Sql) { expect try_to_execute(statement) == none }

// Sends a statement that has to be refused, and returns why it was.
pub fn refusal_of(statement: Sql) -> Text {
  try_to_execute(statement) else panic("the database accepted the statement")
}

fn is_refused(statement: Sql, rule: Str) -> Bool {
  refusal = try_to_execute(statement) else return false
  expect refusal.starts_with("500") and refusal.contains(rule)
  true
}

// These three write as a route would that forgot its recheck.
pub fn refuses_bare_correction(variant: Str, changes: Str) -> Bool {
  list = "[{changes}]"
  is_refused(
    """
      insert into design_change (variant, feature, value, recorded_by)
      select {variant}, feature, value, 'eve'
      from jsonb_to_recordset({list}::text::jsonb) as (feature text, value numeric)
      """,
    "correction_cuts_off_no_approval",
  )
}

pub fn refuses_bare_revision(requirement: Str, rule: Str) -> Bool {
  is_refused(
    """
      with next as
        (update requirement set revision = revision + 1 where name = {requirement} returning *)
      insert into revision select name, revision, 'A test', {rule}::text::jsonb, 'cam' from next
      """,
    "revision_cuts_off_no_approval",
  )
}

pub fn refuses_bare_failure(name: Str, variant: Str, failed: [Text]) -> Bool {
  is_refused(
    """
      with filed as (
        insert into report (name, variant, has_failures, recorded_by)
        values ({name}, {variant}, true, 'cam') returning name)
      insert into failure select name, unnest({failed}::text[]) from filed
      """,
    "failure_blocks_no_approval",
  )
}
