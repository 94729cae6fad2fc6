import keys { KeyChecks }
import tasks
import server/scenarios { Reply, TestClient, set_peer }
import ./scene {
  define, design, emissions_rule, file_pass, mass, server_keys, sign_off, try_to_approve,
  try_to_correct, try_to_revise, with_base_model, withdraw,
}

with scenarios
with Keys, KeyChecks = server_keys()

test "a withdrawal reopens just the approvals that have no other evidence" {
  with_base_model((eve, cam) => {
    design(eve, "B", "A", mass("104"))
    design(eve, "C", "B", mass("108"))
    file_pass(cam, "RA", "A")
    file_pass(cam, "RB", "B", ["audit", "emissions"])
    (a, b, c) = (sign_off(cam, "A"), sign_off(cam, "B"), sign_off(cam, "C"))
    audited = sign_off(cam, "B", "audit")

    expect withdraw(cam, "RB").body == json.encode(Affected { moved: [b], reopened: [c, audited] })
    expect eve.get("/approvals/{a}").int_at("history.size") == 1

    moved = eve.get("/approvals/{b}")
    expect moved.text_at("status") == "approved" and moved.text_at("report") == "RA"
    expect moved.text_at("history.1.step") == "moved"

    reopened = eve.get("/approvals/{c}")
    expect reopened.text_at("status") == "reopened" and reopened.text_at("history.0.report") == "RB"
    expect reopened.text_at("history.1.reason") == "Report RB was withdrawn."
  })
}

test "a reopened approval waits for a person, even once there's new evidence" {
  with_base_model((_, cam) => {
    file_pass(cam, "R1", "A")
    id = sign_off(cam, "A")
    _ = withdraw(cam, "R1")
    expect try_to_approve(cam, "A").text_at("code") == "not_covered"

    file_pass(cam, "R2", "A")
    expect cam.get("/approvals/{id}").text_at("status") == "reopened"
    expect sign_off(cam, "A") == id
    expect cam.get("/approvals/{id}").text_at("history.2.report") == "R2"
  })
}

test "an approval that races a withdrawal doesn't stand" {
  with_base_model((_, cam) => {
    file_pass(cam, "R1", "A")
    statuses = simulate(only: [], () => tasks.map_index(2, i => {
      if i == 0 { withdraw(cam, "R1").status() } else { try_to_approve(cam, "A").status() }
    }))

    reopened = cam.get("/approvals?status=reopened").int_at("items.size")
    expect statuses == [200, if reopened == 1 { 201 } else { 409 }]
    expect cam.get("/approvals?status=approved").int_at("items.size") == 0
  })
}

test "two reports that are withdrawn at once don't stand in for each other" {
  with_base_model((_, cam) => {
    for name in ["R0", "R1"] { file_pass(cam, name, "A") }
    id = sign_off(cam, "A")
    statuses = simulate(only: [], () => tasks.map_index(2, i => withdraw(cam, "R{i}").status()))
    expect statuses == [200, 200]
    expect cam.get("/approvals/{id}").text_at("status") == "reopened"
  })
}

test "a stricter rule reopens what it no longer allows, in every family" {
  with_base_model((eve, cam) => {
    design(eve, "B", "A", mass("104"))
    design(eve, "Y", none, mass("50"))
    design(eve, "Z", "Y", mass("52"))
    for base in ["A", "Y"] { file_pass(cam, "R{base}", base) }
    (a, b, z) = (sign_off(cam, "A"), sign_off(cam, "B"), sign_off(cam, "Z"))

    revised = try_to_revise(cam, 1, emissions_rule.replace("5", "1"))
    expect revised.json_at("approvals") == json.encode(Affected { reopened: [b, z] })
    expect eve.get("/approvals/{a}").text_at("status") == "approved"
    expect eve.get("/approvals/{z}").int_at("history.1.revision") == 2
  })
}

test "an approval that races a stricter rule doesn't stand" {
  with_base_model((eve, cam) => {
    design(eve, "B", "A", mass("104"))
    file_pass(cam, "R1", "A")
    stricter = emissions_rule.replace("5", "1")
    statuses = simulate(only: [], () => tasks.map_index(2, i => {
      if i == 0 {
        try_to_revise(cam, 1, stricter).status()
      } else {
        try_to_approve(cam, "B").status()
      }
    }))

    reopened = cam.get("/approvals?status=reopened").int_at("items.size")
    expect statuses == [201, if reopened == 1 { 201 } else { 409 }]
    expect cam.get("/approvals?status=approved").int_at("items.size") == 0
  })
}

test "a correction reopens the approvals of descendants that it cuts off" {
  with_base_model((eve, cam) => {
    design(eve, "B", "A", mass("101"))
    design(eve, "C", "B")
    file_pass(cam, "R1", "A")
    id = sign_off(cam, "C")

    expect try_to_correct(eve, "B", mass("102")).json_at("approvals.reopened") == "[]"
    overlooked = each(mass("110"), `{"feature":"radio"}`)
    expect try_to_correct(eve, "B", overlooked).json_at("approvals.reopened") == "[{id}]"
  })
}

test "a correction moves or reopens the approvals of every requirement that it affects" {
  with_base_model((eve, cam) => {
    define(cam, "range", `{"invalidated_by":["radio"],"tolerances":[]}`)
    define(cam, "vibration", emissions_rule.replace(`"radio"`, ""))
    design(eve, "B", "A")
    design(eve, "C", "B")
    all: List<Text> = ["audit", "emissions", "range", "vibration"]
    file_pass(cam, "RA", "A", all)
    ids = all.map(requirement => sign_off(cam, "C", requirement))
    file_pass(cam, "RB", "B")

    corrected = try_to_correct(eve, "B", `{"feature":"radio"},` + mass("110"))
    expect corrected.json_at("approvals")
      == json.encode(Affected { moved: [ids[1]], reopened: [ids[2], ids[3]] })
    expect eve.get("/approvals/{ids[0]}").text_at("report") == "RA"
    expect eve.get("/approvals/{ids[1]}").text_at("report") == "RB"
    for id in ids[2..] {
      shown = eve.get("/approvals/{id}")
      expect shown.text_at("status") == "reopened"
        and shown.text_at("history.1.recorded_by") == "eve"
      expect shown.text_at("history.1.reason") == "Variant B was corrected."
    }
  })
}

test "an approval that races a correction doesn't stand" {
  with_base_model((eve, cam) => {
    design(eve, "B", "A")
    file_pass(cam, "R1", "A")
    replies = simulate(only: [], () => tasks.map_index(2, i => {
      if i == 0 { try_to_correct(eve, "B", mass("110")) } else { try_to_approve(cam, "B") }
    }))

    if replies[1].status() == 201 {
      expect replies[0].json_at("approvals.reopened") == "[{replies[1].int_at("id")}]"
    } else {
      expect replies[1].text_at("code") == "not_covered"
      expect replies[0].json_at("approvals.reopened") == "[]"
    }

    expect cam.get("/approvals?status=approved").int_at("items.size") == 0
  })
}

test "a correction and a revision at once reopen an approval that neither would alone" {
  with_base_model((eve, cam) => {
    design(eve, "B", "A")
    file_pass(cam, "R1", "A")
    id = sign_off(cam, "B")
    stricter = emissions_rule.replace("5", "1")
    replies = simulate(only: [], () => tasks.map_index(2, i => {
      if i == 0 { try_to_correct(eve, "B", mass("104")) } else { try_to_revise(cam, 1, stricter) }
    }))

    expect replies.map(reply => reply.json_at("approvals.reopened")).sorted() == ["[{id}]", "[]"]
    expect cam.get("/approvals/{id}").text_at("status") == "reopened"
  })
}

test "a withdrawal doesn't move an approval to a report that a correction is cutting off" {
  with_base_model((eve, cam) => {
    design(eve, "B", "A")
    for tested in ["A", "B"] { file_pass(cam, "R{tested}", tested) }
    id = sign_off(cam, "B")
    replies = simulate(only: [], () => tasks.map_index(2, i => {
      if i == 0 { try_to_correct(eve, "B", mass("110")) } else { withdraw(cam, "RB") }
    }))

    expect replies.map(reply => reply.status()) == [201, 200]
    expect cam.get("/approvals/{id}").text_at("status") == "reopened"
  })
}

fn try_to_fail(cam: TestClient, name: Str, variant: Str) -> Reply {
  scene.try_to_file(cam, name, variant, [], ["emissions"])
}

test "an approval that races a failure doesn't stand, even on a model that's just been added" {
  with_base_model((eve, cam) => {
    design(eve, "B", "A")
    file_pass(cam, "R1", "A")
    (failure, approval) = simulate(
      only: [],
      () => tasks.all(
        () => try_to_fail(cam, "F1", "B"),
        () => {
          design(eve, "C", "B")
          try_to_approve(cam, "C")
        },
      ),
    )

    if approval.status() == 201 {
      expect failure.json_at("approvals.reopened") == "[{approval.int_at("id")}]"
    } else {
      expect approval.text_at("code") == "not_covered"
      expect failure.json_at("approvals.reopened") == "[]"
    }

    expect cam.get("/approvals?status=approved").int_at("items.size") == 0
  })
}

test "a withdrawal or a correction doesn't move an approval to a pass that a failure is blocking" {
  is_withdrawal = each(true, false)
  with_base_model((eve, cam) => {
    for (name, parent) in [("B", "A"), ("C", "B")] { design(eve, name, parent) }
    design(eve, "D", "C", mass("100"))
    for tested in ["A", "C"] { file_pass(cam, "R{tested}", tested) }
    id = sign_off(cam, "D")
    (failure, other) = simulate(
      only: [],
      () => tasks.all(
        () => try_to_fail(cam, "F1", "B"),
        () => if is_withdrawal {
          withdraw(cam, "RC")
        } else {
          try_to_correct(eve, "C", mass("110"))
        },
      ),
    )

    expect failure.status() == 201 and other.status() == if is_withdrawal { 200 } else { 201 }
    expect cam.get("/approvals/{id}").text_at("status") == "reopened"
  })
}

// A slow database stands in for a large family: the withdrawal takes many seconds.
test "a long withdrawal gets through while someone keeps approving on its report" {
  with_base_model((_, cam) => {
    all = List.filled_by(100, at => "T{at}")
    for name in all { define(cam, name, emissions_rule) }
    file_pass(cam, "R1", "A", all)

    set_peer("sql", :slow(50ms))
    (withdrawal, _) = tasks.all(
      () => withdraw(cam, "R1"),
      () => {
        for name in all {
          if try_to_approve(cam, "A", name).status() != 201 { break }
        }
      },
    )

    set_peer("sql", :ok)
    expect withdrawal.status() == 200
    expect withdrawal.int_at("reopened.size") < all.size
    expect cam.get("/approvals?status=approved").int_at("items.size") == 0
  })
}

type Recheck = withdrawal | correction | revision | failure
type OtherWrite = feature | requirement | variant | report | approval | token

// Gives a recheck much to do: A has two reports for 100 more requirements, and is approved for them
// all, and 50 more families are approved for emissions.
fn add_many_approvals() {
  scene.seed("""
    with added as
      (insert into requirement select 'T' || at, 1 from generate_series(0, 99) at returning name)
    insert into revision select added.name, 1, title, rule, 'cam' from added, revision
    where revision.name = 'emissions'
    """)
  scene.seed(
    "insert into variant select 'F' || at, 'F' || at, 0, null, 'eve' from generate_series(1, 50) at"
  )
  scene.seed(
    "insert into report (name, variant, recorded_by) select name, name, 'cam' from variant"
  )
  scene.seed("insert into pass select name, 'emissions' from report")
  scene.seed(
    "insert into approval (variant, requirement, report) select report, requirement, report from pass"
  )
  scene.seed(
    "insert into report (name, variant, recorded_by) values ('R1', 'A', 'cam'), ('R2', 'A', 'cam')"
  )
  scene.seed("insert into pass select 'R' || at, name from requirement, generate_series(1, 2) at")
  scene.seed(
    "insert into approval (variant, requirement, report) select 'A', 'T' || at, 'R1' from generate_series(0, 99) at"
  )
  scene.seed(
    "insert into variant select 'M' || at, 'A', at, 'A', 'eve' from generate_series(1, 200) at"
  )
}

fn Recheck.send(self, eve: TestClient, cam: TestClient, round: Int) -> Reply {
  match self {
    :withdrawal => withdraw(cam, "R{round}")
    :correction => try_to_correct(eve, "A", mass("{round}"))
    :revision => try_to_revise(cam, round, emissions_rule)
    :failure => scene.try_to_file(cam, "X{round}", "A", [], List.filled_by(100, at => "T{at}"))
  }
}

fn OtherWrite.send(self, eve: TestClient, cam: TestClient, round: Int) -> Reply {
  named = json.object().put("name", "N{round}")
  match self {
    :feature => cam.post("/features", named.finish())
    :requirement => scene.try_to_define(cam, "N{round}", emissions_rule)
    :variant => eve.post("/variants", named.put("parent", "A").raw("changes", "[]").finish())
    :report => scene.try_to_file(cam, "N{round}", "A", ["emissions"])
    :approval => try_to_approve(cam, "M{round}")
    :token => scene.admin().post("/accounts/ann/token", "")
  }
}

port Progress {
  is_done() -> Bool
  finish()
}

shared type Flag { is_set: Bool = false }

Flag is Progress {
  fn is_done(self) -> Bool { @is_set }
  fn finish(edit self) { @is_set = true }
}

fn until_done(work: fn(Int)) {
  var round = 1
  while not Progress.is_done() {
    work(round)
    round += 1
    _ = tasks.sleep(10s)
  }
}

// Each recheck takes longer than the 30 s that a request usually has.
test "long rechecks get through one after another, and so does every write and read beside them"
    with Progress = Flag {} {
  set_time_limit(5m)
  kind = each(Recheck.all)
  with_base_model((engineer, staff) => {
    (eve, cam) = (engineer.with_timeout(1h), staff.with_timeout(1h))
    _ = scene.hire("ann", :engineer)
    add_many_approvals()
    set_peer("sql", :slow(200ms))

    _ = tasks.all(
      () => {
        for round in 1..=2 {
          expect kind.send(eve, cam, round).status() == if kind == :withdrawal { 200 } else { 201 }
        }

        Progress.finish()
      },
      () => tasks.all(
        () => tasks.map(OtherWrite.all, other => until_done(round => {
          expect other.send(eve, cam, round).status() == 201
        })),
        () => until_done(_ => {
          expect eve.with_timeout(10s).get("/variants/A/coverage?requirement=audit").status() == 200
        }),
      ),
    )
  })
}

// ## What can't wait for a recheck

// A few seconds into a long write, runs `meanwhile`, which has to finish first. Returns both
// answers.
fn during<A: Owned>(
  long_write: concurrent fn() -> Reply,
  meanwhile: concurrent fn() -> A,
) -> (Reply, A) {
  set_peer("sql", :slow(200ms))
  ((reply, saved_at), (answer, answered_at)) = tasks.all(
    () => (long_write(), Clock.now()),
    () => {
      _ = tasks.sleep(5s)
      (meanwhile(), Clock.now())
    },
  )

  expect answered_at < saved_at
  (reply, answer)
}

test "a token is ended while its account has a long correction under way" {
  with_base_model((eve, _) => {
    add_many_approvals()
    (correction, _) = during(
      () => try_to_correct(eve.with_timeout(1h), "A", mass("1")),
      () => {
        expect scene.admin().with_timeout(20s).delete("/accounts/eve/token").end is :status(204)
        expect eve.get("/variants/A").status() == 401
      },
    )

    expect correction.status() == 201
  })
}

// Each kind leaves its author's name on some row, and so holds that account until it commits.
test "a token is ended or replaced within 20 s, whichever recheck its account has under way" {
  set_time_limit(5m)
  (kind, is_replaced) = (each(Recheck.all), each(false, true))
  with_base_model((engineer, staff) => {
    (eve, cam) = (engineer.with_timeout(1h), staff.with_timeout(1h))
    (name, author) = if kind == :correction { ("eve", eve) } else { ("cam", cam) }
    (admin, path) = (scene.admin().with_timeout(20s), "/accounts/{name}/token")
    add_many_approvals()

    (recheck, _) = during(
      () => kind.send(eve, cam, 1),
      () => {
        if is_replaced {
          reply = admin.post(path, "")
          expect reply.end is :status(201)
          expect scene.with_token(name, reply.text_at("token")).get("/variants/A").status() == 200
        } else {
          expect admin.delete(path).end is :status(204)
        }

        expect author.get("/variants/A").status() == 401
      },
    )

    expect recheck.status() == if kind == :withdrawal { 200 } else { 201 }
  })
}

test "approvals that wait for a long recheck hold up no read, and no ending of a token" {
  callers = each(13, 50)
  with_base_model((eve, staff) => {
    cam = staff.with_timeout(1h)
    _ = scene.hire("ann", :engineer)
    design(eve, "Z", none)
    add_many_approvals()

    _ = tasks.all(
      () => tasks.map_index(callers, _ => {
        _ = tasks.sleep(7s)
        expect try_to_approve(cam, "A", "T0").text_at("code") == "already_approved"
      }),
      () => during(
        () => withdraw(cam, "R1"),
        () => {
          _ = tasks.sleep(5s)
          for path in ["/variants/Z", "/variants/Z/coverage?requirement=audit", "/reports"] {
            expect eve.with_timeout(10s).get(path).end is :status(200)
          }

          expect scene.admin().with_timeout(20s).delete("/accounts/ann/token").end is :status(204)
        },
      ),
    )

    expect cam.get("/reports/R1").text_at("withdrawn_by") == "cam"
  })
}

// There are more of each kind than the server has connections. Some wait for the recheck's locks,
// and some for the pause in which it runs alone.
test "whichever writes wait for whichever recheck, reads are answered and tokens are ended"
    with Progress = Flag {} {
  set_time_limit(5m)
  kind = each(Recheck.all)
  with_base_model((engineer, staff) => {
    (eve, cam) = (engineer.with_timeout(1h), staff.with_timeout(1h))
    _ = scene.hire("ann", :engineer)
    add_many_approvals()
    set_peer("sql", :slow(200ms))

    _ = tasks.all(
      () => {
        _ = tasks.all(
          () => {
            // Its repeats wait for it. But a repeated correction would be another long recheck.
            repeats = if kind == :correction { 0 } else { 17 }
            statuses = tasks.map_index(1 + repeats, _ => kind.send(eve, cam, 1).status())
            expect statuses.min() == if kind == :withdrawal { 200 } else { 201 }
            expect statuses.count(status => status == 409) == repeats
          },
          () => tasks.map_index(17, _ => {
            _ = tasks.sleep(10s)
            expect try_to_approve(cam, "A", "T0").status() == 409
          }),
          () => tasks.map(OtherWrite.all, other => tasks.map_index(17, at => {
            _ = tasks.sleep(6s)
            expect other.send(eve, cam, at + 1).status() == 201
          })),
        )

        Progress.finish()
      },
      () => until_done(_ => {
        _ = tasks.map(["/variants/F1", "/variants/F1/test-plan?limit=1", "/reports"], path => {
          expect eve.with_timeout(10s).get(path).end is :status(200)
        })
      }),
      () => until_done(_ => {
        _ = tasks.map_index(17, _ => {
          expect scene.admin().with_timeout(20s).delete("/accounts/ann/token").end is :status(204)
        })
      }),
    )
  })
}

test "tokens that are ended together don't wait for a recheck that's running alone"
    with Progress = Flag {} {
  with_base_model((engineer, staff) => {
    (eve, cam) = (engineer.with_timeout(1h), staff.with_timeout(1h))
    for at in 0..6 { _ = scene.hire("a{at}", :engineer) }
    add_many_approvals()
    set_peer("sql", :slow(200ms))

    _ = tasks.all(
      () => {
        expect withdraw(cam, "R1").status() == 200
        Progress.finish()
      },
      // These make it lose, until the other writes are paused.
      () => tasks.map(
        OtherWrite.all.filter(other => other != :token),
        other => until_done(round => { expect other.send(eve, cam, round).status() == 201 }),
      ),
      () => until_done(_ => {
        _ = tasks.map_index(6, at => {
          expect scene.admin().with_timeout(10s).delete("/accounts/a{at}/token").end is :status(204)
        })
      }),
    )
  })
}
