// Tests of the whole service: against a plain version of the spec, and under failures.
import keys { KeyChecks }
import server/scenarios { TestClient, anonymous }
import ./scene { server_keys, with_base_model }

with scenarios
with Keys, KeyChecks = server_keys()

// ## A plain version
// It has one requirement, which a new radio invalidates, and calls nothing of the service's.

type Grams = Int where 96 <= it <= 112
type Allowance = Int where 0 <= it <= 8
type Edit = mass(Grams) | radio | color

// Each Size picks one of the devices or reports so far.
type Action =
  | derive(Size, Edit)
  | correct(Size, Edit)
  | report(Size)
  | withdraw(Size)
  | allow(Allowance)

type Actions = List<Action> where 8 <= it.size <= 16

data Device {
  parent: Int?,
  grams: Int? = none,
  has_new_radio: Bool = false,
  is_approved: Bool = false,
}

data Paper { tested: Int, stands: Bool = true }
data Lab { devices: List<Device>, reports: List<Paper>, allowance: Int }

fn Device.apply(edit self, made: Edit) {
  match made {
    :mass(grams) => @grams = grams
    :radio => @has_new_radio = true
    :color => {}
  }
}

fn Lab.weigh(self, device: Int) -> Int {
  @devices[device].grams else @weigh(@devices[device].parent else panic("the base has a mass"))
}

fn Lab.carries(self, tested: Int, device: Int) -> Bool {
  var at = device
  while at != tested {
    if @devices[at].has_new_radio { return false }
    at = @devices[at].parent else return false
  }

  (@weigh(device) - @weigh(tested)).abs() <= @allowance
}

fn Lab.usable_reports(self, device: Int) -> List<Text> {
  var usable = List<Text>()
  for at, report in @reports {
    if report.stands and @carries(report.tested, device) { usable.push("R{at}") }
  }

  usable
}

// ## Comparing the two

fn Edit.as_change(self) -> Text {
  match self {
    :mass(grams) => scene.mass("{grams}")
    :radio => `{"feature":"radio"}`
    :color => `{"feature":"color"}`
  }
}

fn act(edit lab: Lab, eve: TestClient, cam: TestClient, action: Action) {
  match action {
    :derive(pick, made) => {
      parent = lab.devices.size - 1 - pick % lab.devices.size
      scene.design(eve, "{lab.devices.size}", "{parent}", made.as_change())
      lab.devices.push(Device { parent })
      lab.devices[lab.devices.size - 1].apply(made)
    }
    :correct(pick, made) => {
      device = pick % lab.devices.size
      expect scene.try_to_correct(eve, "{device}", made.as_change()).status() == 201
      lab.devices[device].apply(made)
    }
    :report(pick) => {
      scene.file(cam, "R{lab.reports.size}", "{pick % lab.devices.size}")
      lab.reports.push(Paper { tested: pick % lab.devices.size })
    }
    :withdraw(pick) => {
      at = pick % lab.reports.size
      expect scene.withdraw(cam, "R{at}").status() == if lab.reports[at].stands { 200 } else { 409 }
      lab.reports[at].stands = false
    }
    :allow(grams) => {
      revision = cam.get("/requirements/emissions").int_at("revision")
      rule = scene.emissions_rule.replace("5", "{grams}")
      expect scene.try_to_revise(cam, revision, rule).status() == 201
      lab.allowance = grams
    }
  }
}

// This also approves the device if it can, so that the next action has approvals to disturb.
fn compare_device(edit lab: Lab, cam: TestClient, device: Int) {
  usable = lab.usable_reports(device)
  shown = cam.get("/variants/{device}/coverage?requirement=emissions")
  standing = cam.get("/approvals?variant={device}&status=approved")
  if usable.is_empty() {
    expect shown.int_at("covered.size") == 0 and shown.int_at("gaps.size") == 1
    expect standing.int_at("items.size") == 0
    expect scene.try_to_approve(cam, "{device}").status() == 409
  } else {
    expect usable.has(shown.text_at("covered.0.report.name")) and shown.int_at("gaps.size") == 0
    if lab.devices[device].is_approved {
      expect usable.has(standing.text_at("items.0.report"))
    } else {
      expect usable.has(scene.try_to_approve(cam, "{device}").text_at("report"))
    }
  }

  lab.devices[device].is_approved = not usable.is_empty()
}

// The suggested tests close every gap, and each is the only one to close some gap.
fn compare_plan(lab: Lab, cam: TestClient) {
  shown = cam.get("/variants/0/test-plan?requirement=emissions")
  chosen = List.filled_by(shown.int_at("items.0.tests.size"), at => {
    shown.text_at("items.0.tests.{at}.model").to_int() else panic("devices are named by number")
  })

  gaps = List.filled_by(lab.devices.size, at => at).filter(at => lab.usable_reports(at).is_empty())
  closers = gaps.map(gap => chosen.filter(model => lab.carries(model, gap)))
  expect closers.all(models => not models.is_empty())
  expect chosen.all(model => closers.any(models => models == [model]))
}

test "the service agrees with a plain version" (actions: Actions) {
  set_time_limit(5m)
  with_base_model((eve, cam) => {
    scene.design(eve, "0", none, scene.mass("100"))
    var lab = Lab { devices: [Device { parent: none, grams: 100 }], reports: [], allowance: 5 }
    opening: List<Action> = [:report(0), :derive(0, :mass(104))]
    for action in opening + actions {
      act(edit lab, eve, cam, action)
      for device in 0..lab.devices.size { compare_device(edit lab, cam, device) }
      compare_plan(lab, cam)
    }
  })
}

// ## Failures and strangers

test "whatever fails, a withdrawal and its reopening are saved together" {
  set_time_limit(5m)
  with_base_model((_, cam) => {
    scene.file(cam, "R1", "A")
    id = scene.sign_off(cam, "A")
    reply = simulate(() => scene.withdraw(cam, "R1"))

    is_withdrawn = cam.get("/reports/R1").contains("Bad calibration")
    if reply.end is :status(200) { expect is_withdrawn }
    expect is_withdrawn == (cam.get("/approvals/{id}").text_at("status") == "reopened")

    expect scene.withdraw(cam, "R1").status() == if is_withdrawn { 409 } else { 200 }
    expect cam.get("/approvals/{id}").int_at("history.size") == 2
  })
}

test "a stranger can read nothing" {
  with_base_model((eve, cam) => {
    scene.file(cam, "R1", "A")
    for path in [
      "/features",
      "/variants",
      "/variants/A",
      "/variants/A/coverage",
      "/variants/A/test-plan",
      "/requirements",
      "/requirements/drop",
      "/requirements/drop/revisions",
      "/reports",
      "/reports/R1",
      "/approvals",
      "/approvals/{scene.sign_off(cam, "A")}",
    ] {
      expect anonymous().get(path).status() == 401 and eve.get(path).status() == 200
    }
  })
}
