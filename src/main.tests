// Tests of the whole service: against a plain version of the spec, and under crashes.
import json { Json }
import keys { KeyChecks }
import server/scenarios { TestClient, anonymous }
import ./plain { Device, Edit, Lab, Paper, Requirement, Rule, Tolerance, up_to }
import ./scene { PlannedTest, server_keys, with_base_model }

with scenarios
with Keys, KeyChecks = server_keys()

// ## Generated histories

type Edits = List<Edit> where 1 <= it.size <= 2
type Named = one(Requirement) | both

fn Named.list(self) -> List<Requirement> {
  if self is :one(only) { [only] } else { [:drop, :emissions] }
}

// Each Size picks one of the devices or reports so far.
type Action =
  | derive(Size, Edits)
  | report(Size, Named)
  | failure(Size, Named)
  | mixed(Size, Requirement)  // It fails this one, and passes the other.
  | correct(Size, Edits)
  | withdraw(Size)
  | revise(Requirement, Rule)

// Approving whatever is covered gives the next action approvals to disturb.
data Turn { action: Action, skips_approving: Bool = false, no_sample: Picks = [] }
type Picks = List<Size> where it.size <= 6
type Turns = List<Turn> where 8 <= it.size <= 16

data Event is Json { step: Text, report: Text?, revision: Int, recorded_by: Text }
data Approval { id: Int, report: Int?, history: List<Event> }

// The service's two clients, beside all that it should have on file.
data Trial {
  eve: TestClient,
  cam: TestClient,
  lab: Lab,
  approvals: Map<(Int, Requirement), Approval> = Map(),
}

fn number(tenths: Int) -> Text { (F64(tenths) / 10.0).to_fixed(6) }

fn changes_json(edits: [Edit]) -> Text {
  edits
    .map(made => {
      value = made.value().map(number) else "null"
      json.object().put("feature", made.feature().name).raw("value", value).finish()
    })
    .join(",")
}

fn tolerance_json(tolerance: Tolerance) -> Text {
  json.object()
    .put("feature", tolerance.of.name)
    .raw("limit", number(tolerance.limit.tenths))
    .put("kind", tolerance.kind.name)
    .finish()
}

fn rule_json(rule: Rule) -> Text {
  json.object()
    .put("invalidated_by", rule.invalidated_by.map(feature => "{feature}"))
    .raw("tolerances", "[{rule.tolerances.map(tolerance_json).join(",")}]")
    .finish()
}

// A request can't list a feature twice.
fn one_for_each_feature(take edits: List<Edit>) -> List<Edit> {
  edits.dedup_by(made => made.feature())
  edits
}

fn Trial.design(edit self, parent: Int?, edits: List<Edit>) {
  parent_name: Text? = if parent is some(at) { "{at}" } else { none }
  scene.design(@eve, "{@lab.devices.size}", parent_name, changes_json(edits))
  @lab.devices.push(Device { parent, edits: [] })
  @lab.record(@lab.devices.size - 1, edits)
}

fn Trial.file_report(edit self, tested: Int, passed: List<Requirement>, failed: List<Requirement>) {
  name = "R{@lab.reports.size}"
  @lab.reports.push(Paper { tested, passed, failed, filed_at: @lab.log.size })
  affected = @recheck("cam")
  (passes, failures) = (passed.map(one => "{one}"), failed.map(one => "{one}"))
  if not affected.is_empty() {
    expect scene.refuses_bare_failure(name, "{tested}", failures)
  }

  reply = scene.try_to_file(@cam, name, "{tested}", passes, failures)
  expect reply.status() == 201 and reply.json_at("approvals") == json.encode(affected)
}

fn Trial.act(edit self, action: Action) {
  count = @lab.devices.size
  match action {
    :derive(pick, edits) => @design(count - 1 - pick % count, one_for_each_feature(edits))
    :report(pick, which) => @file_report(pick % count, which.list(), [])
    :failure(pick, which) => @file_report(pick % count, [], which.list())
    :mixed(pick, failed) =>
      @file_report(pick % count, Requirement.all.filter(other => other != failed), [failed])
    :correct(pick, drawn) => {
      edits = one_for_each_feature(drawn)
      @lab.record(pick % count, edits)
      affected = @recheck("eve")
      if not affected.is_empty() {
        expect scene.refuses_bare_correction("{pick % count}", changes_json(edits))
      }

      reply = scene.try_to_correct(@eve, "{pick % count}", changes_json(edits))
      expect reply.json_at("approvals") == json.encode(affected)
    }
    :withdraw(pick) => {
      at = pick % @lab.reports.size
      reply = scene.withdraw(@cam, "R{at}")
      expect reply.status() == if @lab.reports[at].stands { 200 } else { 409 }
      @lab.reports[at].stands = false
      affected = @recheck("cam")
      if reply.status() == 200 { expect reply.body == json.encode(affected) }
    }
    :revise(requirement, rule) => {
      replaces = @lab.revision(requirement)
      @lab.revisions[Int(requirement)].push(rule)
      affected = @recheck("cam")
      if not affected.is_empty() {
        expect scene.refuses_bare_revision(requirement.name, rule_json(rule))
      }

      reply = scene.try_to_revise(@cam, replaces, rule_json(rule), requirement.name)
      expect reply.json_at("approvals") == json.encode(affected)
    }
  }
}

data Outcome is Json { moved: List<Int> = [], reopened: List<Int> = [] }

fn Outcome.is_empty(self) -> Bool { @moved.is_empty() and @reopened.is_empty() }

fn Approval.record(edit self, step: Str, report: Int?, revision: Int, by: Str) {
  @report = report
  @history.push(Event { step, report: report.map(at => "R{at}"), revision, recorded_by: by })
}

// Goes over every approval, whatever its family or requirement.
fn Trial.recheck(edit self, by: Str) -> Outcome {
  var outcome = Outcome {}
  for (device, requirement), edit approval in @approvals {
    usable = @lab.usable(requirement, device)
    if usable.has(approval.report else continue) { continue }

    revision = @lab.revision(requirement)
    if usable.is_empty() {
      approval.record("reopened", none, revision, by)
      outcome.reopened.push(approval.id)
    } else {
      approval.record("moved", usable[0], revision, by)
      outcome.moved.push(approval.id)
    }
  }

  outcome
}

fn Trial.try_to_approve(edit self, device: Int, requirement: Requirement) {
  if @approvals.get((device, requirement)) is some(known) and known.report is not none { return }

  reply = scene.try_to_approve(@cam, "{device}", requirement.name)
  report = @lab.usable(requirement, device).first() else {
    expect reply.status() == 409 and reply.text_at("code") == "not_covered"
    return
  }

  blank = Approval { id: reply.int_at("id"), report: none, history: [] }
  edit approval = @approvals.get_or_insert((device, requirement), blank)
  approval.record("approved", report, @lab.revision(requirement), "cam")
  expect reply.int_at("id") == approval.id and reply.text_at("report") == "R{report}"
  compare_corrections(
    @lab,
    requirement,
    report,
    json.parse(reply.body).at("corrected_since_filing"),
  )
}

// ## Comparing what's read

fn citation(lab: Lab, report: Int) -> Text {
  json.object().put("name", "R{report}").put("tested", "{lab.reports[report].tested}").finish()
}

fn compare_corrections(lab: Lab, requirement: Requirement, report: Int, list: json.Node) {
  expected = lab.corrected_since(requirement, report)
  expect list.items().count() == expected.size
  for at, entry in expected {
    change = list.item(at)
    expect change.at("variant").text() == "{entry.device}"
    expect change.at("feature").text() == entry.made.feature().name
    expect json_if_any(change.at("value")) == entry.made.value().map(number)
  }
}

fn Trial.compare_coverage(self, device: Int) {
  shown = json.parse(@cam.get("/variants/{device}/coverage").body)
  var covered = List<Text>(), gaps = 0
  for requirement in Requirement.all {
    if @lab.usable(requirement, device).first() is some(report) {
      list = shown.at("covered").item(covered.size).at("corrected_since_filing")
      compare_corrections(@lab, requirement, report, list)
      var entry = json.object()
        .put("requirement", requirement.name)
        .raw("report", citation(@lab, report))
        .raw("corrected_since_filing", list.json())
      if @lab.doubt(requirement, report, device) is some(failure) {
        entry = entry.raw("doubted_by", citation(@lab, failure))
      }

      covered.push(entry.finish())
    } else {
      compare_gap(@lab, requirement, device, shown.at("gaps").item(gaps))
      gaps += 1
    }
  }

  expect shown.at("covered").json() == "[{covered.join(",")}]"
  expect shown.at("gaps").items().count() == gaps
}

fn json_if_any(node: json.Node) -> Text? {
  if node.has_value() { node.json() } else { none }
}

fn compare_gap(lab: Lab, requirement: Requirement, device: Int, gap: json.Node) {
  expect gap.at("requirement").text() == requirement.name
  expect json_if_any(gap.at("withdrawn_report"))
    == lab.lost(requirement, device).map(report => citation(lab, report))

  cause = gap.at("cause")
  report = lab.inherited(requirement, device).first() else {
    expect cause.json() == `{"kind":"no_report"}`
    return
  }

  if lab.reports[report].failed.has(requirement) {
    expect cause.json()
      == json.object().put("kind", "failed").raw("report", citation(lab, report)).finish()
    return
  }

  tested = lab.reports[report].tested
  fault = lab.fault(requirement, tested, device) else panic("the report isn't usable")
  made = lab.own_edit(fault.changed, fault.feature) else panic("a fault is a change")
  expect cause.at("report").json() == citation(lab, report)
  expect cause.at("change").at("variant").text() == "{fault.changed}"
  expect cause.at("change").at("feature").text() == fault.feature.name
  expect json_if_any(cause.at("change").at("value")) == made.value().map(number)
  expect cause.at("kind").text() == if fault.tolerance is none { "invalidated" } else { "drifted" }

  tolerance = fault.tolerance else return
  before = lab.value(tested, fault.feature)
  after = lab.value(device, fault.feature) else panic("it has drifted to some value")
  expect cause.at("tolerance").json() == tolerance_json(tolerance)
  expect json_if_any(cause.at("tested_value")) == before.map(number)
  expect cause.at("value").json() == number(after)
  expect json_if_any(cause.at("drift")) == before.map(from => number(after - from))
}

// Each gap at or below `top` is listed once, under a test that closes it. Each test is the only one
// to close some gap, where a model with a sample is only compared with others that have one. Those
// with none come last, and list only the gaps that no model with a sample could close.
fn Trial.compare_plan(self, top: Int, no_sample: List<Int> = []) {
  query = no_sample.map(device => "no_sample={device}").join("&")
  shown = @cam.get("/variants/{top}/test-plan?{query}")
  for at, requirement in Requirement.all {
    expect shown.text_at("items.{at}.requirement") == requirement.name
    tests = json.decode<List<PlannedTest>>(shown.json_at("items.{at}.tests"))
    gaps = up_to(@lab.devices.size).filter(device => {
      @lab.line(device).has(top) and @lab.usable(requirement, device).is_empty()
    })

    expect tests.flat_map(planned => planned.closes.map(device_named)).sorted() == gaps
    with_samples = tests.filter(planned => not no_sample.has(device_named(planned.model)))
    expect tests[..with_samples.size] == with_samples
    for planned in tests {
      rivals = if with_samples.has(planned) { with_samples } else { tests }
      closers = planned.closes.map(gap => {
        rivals.filter(
          other => @lab.would_close(requirement, device_named(other.model), device_named(gap))
        )
      })

      expect closers.all(found => found.has(planned)) and closers.any(found => found.size == 1)
      if no_sample.has(device_named(planned.model)) {
        expect planned.closes.all(
          gap => not @lab.can_close_without(requirement, no_sample, device_named(gap))
        )
      }
    }
  }
}

fn device_named(name: Text) -> Int { name.to_int() else panic("devices are named by number") }

data Listed is Json { id: Int, variant: Text, requirement: Text, status: Text, report: Text? }

fn Trial.compare_approvals(self) {
  expected = @approvals.map(((device, requirement), approval) => Listed {
    id: approval.id,
    variant: "{device}",
    requirement: requirement.name,
    status: if approval.report is none { "reopened" } else { "approved" },
    report: approval.report.map(at => "R{at}"),
  })

  expect json.decode<List<Listed>>(@cam.get("/approvals").json_at("items")) == expected

  for (_, requirement), approval in @approvals {
    shown = json.parse(@cam.get("/approvals/{approval.id}").body)
    list = shown.at("corrected_since_filing")
    match approval.report {
      some(report) => compare_corrections(@lab, requirement, report, list)
      none => expect list.json() == "[]"
    }
  }
}

fn Trial.play(edit self, turn: Turn) {
  @act(turn.action)
  @compare_approvals()
  no_sample: List<Int> = turn.no_sample.map(pick => pick % @lab.devices.size)
  for device in 0..@lab.devices.size {
    @compare_coverage(device)
    @compare_plan(device)
    if not no_sample.is_empty() { @compare_plan(device, no_sample) }
    if turn.skips_approving { continue }
    for requirement in Requirement.all { @try_to_approve(device, requirement) }
  }
}

table first_rule(requirement: Requirement) -> Rule {
  :drop      => Rule { invalidated_by: [], tolerances: [usual(:bias, :percent), usual(:mass, :percent)] }
  :emissions => Rule { invalidated_by: [:radio], tolerances: [usual(:mass, :absolute)] }
}

fn usual(of: plain.Measure, kind: plain.Kind) -> Tolerance { Tolerance { of, limit: :usual, kind } }

// It starts with two families, each of a tested base model and a child.
fn compare_history(turns: [Turn]) {
  scene.with_team((eve, cam) => {
    expect cam.post("/features", `{"name":"bias","unit":"mV"}`).status() == 201
    for name in Requirement.all { scene.define(cam, name.name, rule_json(first_rule(name))) }
    revisions: List<List<Rule>> = Requirement.all.map(name => [first_rule(name)])
    var trial = Trial { eve, cam, lab: Lab { revisions } }
    trial.design(none, [:mass(:heavy)])
    trial.design(none, [:mass(:usual), :bias(:usual)])
    trial.design(0, [:color])
    trial.design(1, [:mass(:heavy)])
    trial.act(:report(0, :both))
    trial.play(Turn { action: :report(1, :both) })

    for turn in turns { trial.play(turn) }
    for _, approval in trial.approvals {
      history = cam.get("/approvals/{approval.id}").json_at("history")
      expect json.decode<List<Event>>(history) == approval.history
    }
  })
}

test "the service agrees with a plain version" (turns: Turns) {
  set_time_limit(10m)
  compare_history(turns)
}

// A quick run draws only a few histories, so this one has what they often miss.
test "they agree on a history with ties, shared tests, and every way to lose a report" {
  percent_rule = Rule { invalidated_by: [:color], tolerances: [usual(:mass, :percent)] }
  actions: List<Action> = [
    :derive(0, [:mass(:heaviest)]),
    :derive(0, [:color]),
    :report(3, :one(:drop)),
    :report(3, :one(:drop)),
    :correct(3, [:radio, :bias(:lower)]),
    :revise(:emissions, percent_rule),
    :correct(2, [:bias(:zero)]),
    :withdraw(3),
    :withdraw(2),
    :withdraw(2),
    :withdraw(1),
  ]
  compare_history(actions.map(action => Turn { action }))
}

test "they agree on corrections that are inherited, overridden, restated, and named later" {
  twice_named = Rule { invalidated_by: [:mass], tolerances: [usual(:mass, :percent)] }
  actions: List<Action> = [
    :report(2, :both),
    :report(3, :both),
    :correct(0, [:radio, :mass(:heavy)]),
    :correct(1, [:mass(:usual), :bias(:low)]),
    :correct(2, [:mass(:heavier), :color]),
    :correct(0, [:mass(:heavier)]),
    :revise(:drop, Rule { invalidated_by: [:color], tolerances: [] }),
    :revise(:emissions, twice_named),
    :report(2, :one(:drop)),
    :withdraw(2),
  ]
  compare_history(actions.map(action => Turn { action }))
}

test "they agree on failures above, below and beside passes, and on taking each back" {
  actions: List<Action> = [
    :derive(1, [:mass(:usual)]),
    :derive(4, [:color]),
    :report(4, :both),
    :mixed(2, :drop),
    :failure(4, :both),
    :report(0, :both),
    :report(2, :one(:drop)),
    :failure(0, :one(:emissions)),
    :withdraw(2),
    :withdraw(4),
    :correct(2, [:mass(:heaviest)]),
    :withdraw(6),
    :withdraw(3),
  ]
  compare_history(actions.map(action => Turn { action }))
}

test "they agree on plans around models with no sample, whether or not another can stand in" {
  compare_history([
    Turn { action: :derive(1, [:radio]), no_sample: [4] },
    Turn { action: :derive(0, [:mass(:heavier)]), no_sample: [4, 1] },
    Turn { action: :derive(0, [:mass(:heaviest)]), no_sample: [5, 6, 5] },
    Turn { action: :failure(5, :one(:drop)), no_sample: [5] },
    Turn { action: :withdraw(0), no_sample: [0, 4, 6] },
    Turn { action: :report(4, :both), no_sample: [0, 2, 4, 5, 6] },
    Turn { action: :withdraw(1), no_sample: [3, 2] },
  ])
}

// ## Crashes and strangers

test "whatever fails, a withdrawal and its reopening are saved together" {
  set_time_limit(5m)
  with_base_model((_, cam) => {
    scene.file_pass(cam, "R1", "A")
    id = scene.sign_off(cam, "A")
    reply = simulate(() => scene.withdraw(cam, "R1"))

    is_withdrawn = cam.get("/reports/R1").contains("Bad calibration")
    if reply.end is :status(200) { expect is_withdrawn }
    expect is_withdrawn == (cam.get("/approvals/{id}").text_at("status") == "reopened")

    expect scene.withdraw(cam, "R1").status() == if is_withdrawn { 409 } else { 200 }
    expect cam.get("/approvals/{id}").int_at("history.size") == 2
  })
}

test "whatever goes wrong, a failed test and its reopening are saved together" {
  set_time_limit(5m)
  with_base_model((_, cam) => {
    scene.file_pass(cam, "R1", "A")
    id = scene.sign_off(cam, "A")
    reply = simulate(() => scene.try_to_file(cam, "F1", "A", [], ["emissions"]))

    is_filed = cam.get("/reports/F1").status() == 200
    if reply.end is :status(201) { expect is_filed }
    expect is_filed == (cam.get("/approvals/{id}").text_at("status") == "reopened")

    expect scene.try_to_file(cam, "F1", "A", [], ["emissions"]).status()
      == if is_filed { 409 } else { 201 }
    expect cam.get("/approvals/{id}").int_at("history.size") == 2
  })
}

test "a stranger can read nothing" {
  with_base_model((eve, cam) => {
    scene.file_pass(cam, "R1", "A")
    for path in [
      "/features",
      "/variants",
      "/variants/A",
      "/variants/A/coverage",
      "/variants/A/test-plan",
      "/requirements",
      "/requirements/audit",
      "/requirements/audit/revisions",
      "/reports",
      "/reports/R1",
      "/approvals",
      "/approvals/{scene.sign_off(cam, "A")}",
    ] {
      expect anonymous().get(path).status() == 401 and eve.get(path).status() == 200
    }
  })
}
