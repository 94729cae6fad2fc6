// Who gets through, and how soon, while a recheck takes a long time.
import json
import keys { KeyChecks }
import tasks
import server/scenarios { Reply, TestClient, set_peer }
import ./scene {
  define, design, emissions_rule, file_pass, mass, seed, server_keys, try_to_approve,
  try_to_correct, try_to_revise, with_base_model, withdraw,
}

with scenarios
with Keys, KeyChecks = server_keys()
with Progress = Flag {}

// A slow database stands in for a large family: the withdrawal takes many seconds.
test "a long withdrawal gets through while someone keeps approving on its report" {
  with_base_model((_, cam) => {
    all = List.filled_by(100, at => "T{at}")
    for name in all { define(cam, name, emissions_rule) }
    file_pass(cam, "R1", "A", all)

    set_peer("sql", :slow(50ms))
    (withdrawal, _) = tasks.all(
      () => withdraw(cam, "R1"),
      () => {
        for name in all {
          if try_to_approve(cam, "A", name).status() != 201 { break }
        }
      },
    )

    set_peer("sql", :ok)
    expect withdrawal.status() == 200
    expect withdrawal.int_at("reopened.size") < all.size
    expect cam.get("/approvals?status=approved").int_at("items.size") == 0
  })
}

// Each kind of write that rechecks approvals, and the status that it gets once it's saved.
table Recheck | saved_status: Int {
  withdrawal  | 200
  correction  | 201
  revision    | 201
  failure     | 201
}

type OtherWrite = feature | requirement | variant | report | approval | token

// Gives a recheck much to do: A has two reports for 100 more requirements, and is approved for them
// all, and 50 more families are approved for emissions.
fn add_many_approvals() {
  seed("""
    with added as
      (insert into requirement select 'T' || at, 1 from generate_series(0, 99) at returning name)
    insert into revision select added.name, 1, title, rule, 'cam' from added, revision
    where revision.name = 'emissions'
    """)
  seed("""
    insert into variant select 'F' || at, 'F' || at, 0, null, 'eve' from generate_series(1, 50) at
    """)
  seed("insert into report (name, variant, recorded_by) select name, name, 'cam' from variant")
  seed("insert into pass select name, 'emissions' from report")
  seed("""
    insert into approval (variant, requirement, report) select report, requirement, report from pass
    """)
  seed("""
    insert into report (name, variant, recorded_by) values ('R1', 'A', 'cam'), ('R2', 'A', 'cam')
    """)
  seed("insert into pass select 'R' || at, name from requirement, generate_series(1, 2) at")
  seed("""
    insert into approval (variant, requirement, report)
    select 'A', 'T' || at, 'R1' from generate_series(0, 99) at
    """)
  seed("insert into variant select 'M' || at, 'A', at, 'A', 'eve' from generate_series(1, 200) at")
}

// A slow database stands in for a large family, and eve and cam wait as long as it takes. A third
// account, ann, sends nothing.
fn with_long_rechecks(steps: fn(TestClient, TestClient)) {
  with_base_model((eve, cam) => {
    _ = scene.hire("ann", :engineer)
    add_many_approvals()
    set_peer("sql", :slow(200ms))
    steps(eve.with_timeout(1h), cam.with_timeout(1h))
  })
}

fn Recheck.send(self, eve: TestClient, cam: TestClient, round: Int) -> Reply {
  match self {
    :withdrawal => withdraw(cam, "R{round}")
    :correction => try_to_correct(eve, "A", mass("{round}"))
    :revision => try_to_revise(cam, round, emissions_rule)
    :failure => scene.try_to_file(cam, "X{round}", "A", [], List.filled_by(100, at => "T{at}"))
  }
}

fn OtherWrite.send(self, eve: TestClient, cam: TestClient, round: Int) -> Reply {
  named = json.object().put("name", "N{round}")
  match self {
    :feature => cam.post("/features", named.finish())
    :requirement => scene.try_to_define(cam, "N{round}", emissions_rule)
    :variant => eve.post("/variants", named.put("parent", "A").raw("changes", "[]").finish())
    :report => scene.try_to_file(cam, "N{round}", "A", ["emissions"])
    :approval => try_to_approve(cam, "M{round}")
    :token => scene.admin().post("/accounts/ann/token", "")
  }
}

// Tells the callers who keep on sending that the rechecks are over.
port Progress {
  is_done() -> Bool
  finish()
}

shared type Flag { is_set: Bool = false }

Flag is Progress {
  fn is_done(self) -> Bool { @is_set }
  fn finish(edit self) { @is_set = true }
}

fn until_done(work: fn(Int)) {
  var round = 1
  while not Progress.is_done() {
    work(round)
    round += 1
    _ = tasks.sleep(10s)
  }
}

// Each recheck takes longer than the 30 s that a request usually has.
test "long rechecks get through one after another, and so does every write and read beside them" {
  set_time_limit(5m)
  kind = each(Recheck.all)
  with_long_rechecks((eve, cam) => {
    _ = tasks.all(
      () => {
        for round in 1..=2 {
          sent_at = Clock.now()
          expect kind.send(eve, cam, round).status() == kind.saved_status
          expect Clock.now() - sent_at > 30s
        }

        Progress.finish()
      },
      () => tasks.all(
        () => tasks.map(OtherWrite.all, other => until_done(round => {
          expect other.send(eve, cam, round).status() == 201
        })),
        () => until_done(_ => {
          expect eve.with_timeout(10s).get("/variants/A/coverage?requirement=audit").status() == 200
        }),
      ),
    )
  })
}

// ## What can't wait for a recheck

// A few seconds into a long write, runs `meanwhile`, which has to finish first. Returns the write's
// reply.
fn during(long_write: concurrent fn() -> Reply, meanwhile: concurrent fn()) -> Reply {
  ((reply, saved_at), finished_at) = tasks.all(
    () => (long_write(), Clock.now()),
    () => {
      _ = tasks.sleep(5s)
      meanwhile()
      Clock.now()
    },
  )

  expect finished_at < saved_at
  reply
}

// Each kind leaves its author's name on some row, and so holds that account until it commits.
test "a token is ended or replaced within 20 s, whichever recheck its account has under way" {
  set_time_limit(5m)
  (kind, is_replaced) = (each(Recheck.all), each(false, true))
  with_long_rechecks((eve, cam) => {
    (name, author) = if kind == :correction { ("eve", eve) } else { ("cam", cam) }
    (admin, path) = (scene.admin().with_timeout(20s), "/accounts/{name}/token")

    recheck = during(
      () => kind.send(eve, cam, 1),
      () => {
        if is_replaced {
          reply = admin.post(path, "")
          expect reply.end is :status(201)
          expect scene.with_token(name, reply.text_at("token")).get("/variants/A").status() == 200
        } else {
          expect admin.delete(path).end is :status(204)
        }

        expect author.get("/variants/A").status() == 401
      },
    )

    expect recheck.status() == kind.saved_status
  })
}

test "approvals that wait for a long recheck hold up no read, and no ending of a token" {
  callers = each(13, 50)
  with_long_rechecks((eve, cam) => {
    design(eve, "Z", none)

    _ = tasks.all(
      () => tasks.map_index(callers, _ => {
        _ = tasks.sleep(7s)
        expect try_to_approve(cam, "A", "T0").text_at("code") == "already_approved"
      }),
      () => during(
        () => withdraw(cam, "R1"),
        () => {
          _ = tasks.sleep(5s)
          for path in ["/variants/Z", "/variants/Z/coverage?requirement=audit", "/reports"] {
            expect eve.with_timeout(10s).get(path).end is :status(200)
          }

          expect scene.admin().with_timeout(20s).delete("/accounts/ann/token").end is :status(204)
        },
      ),
    )

    expect cam.get("/reports/R1").text_at("withdrawn_by") == "cam"
  })
}

// There are more of each kind than the server has connections. Some wait for the recheck's locks,
// and some for the pause in which it runs alone.
test "whichever writes wait for whichever recheck, reads are answered and tokens are ended" {
  set_time_limit(5m)
  kind = each(Recheck.all)
  with_long_rechecks((eve, cam) => {
    _ = tasks.all(
      () => {
        _ = tasks.all(
          () => {
            // Its repeats wait for it. But a repeated correction would be another long recheck.
            repeats = if kind == :correction { 0 } else { 17 }
            statuses = tasks.map_index(1 + repeats, _ => kind.send(eve, cam, 1).status())
            expect statuses.min() == kind.saved_status
            expect statuses.count(status => status == 409) == repeats
          },
          () => tasks.map_index(17, _ => {
            _ = tasks.sleep(10s)
            expect try_to_approve(cam, "A", "T0").status() == 409
          }),
          () => tasks.map(OtherWrite.all, other => tasks.map_index(17, at => {
            _ = tasks.sleep(6s)
            expect other.send(eve, cam, at + 1).status() == 201
          })),
        )

        Progress.finish()
      },
      () => until_done(_ => {
        _ = tasks.map(["/variants/F1", "/variants/F1/test-plan?limit=1", "/reports"], path => {
          expect eve.with_timeout(10s).get(path).end is :status(200)
        })
      }),
      () => until_done(_ => {
        _ = tasks.map_index(17, _ => {
          expect scene.admin().with_timeout(20s).delete("/accounts/ann/token").end is :status(204)
        })
      }),
    )
  })
}

test "tokens that are ended together don't wait for a recheck that's running alone" {
  with_long_rechecks((eve, cam) => {
    for at in 0..6 { _ = scene.hire("a{at}", :engineer) }

    _ = tasks.all(
      () => {
        expect withdraw(cam, "R1").status() == 200
        Progress.finish()
      },
      // These make it lose, until the other writes are paused.
      () => tasks.map(
        OtherWrite.all.filter(other => other != :token),
        other => until_done(round => { expect other.send(eve, cam, round).status() == 201 }),
      ),
      () => until_done(_ => {
        _ = tasks.map_index(6, at => {
          expect scene.admin().with_timeout(10s).delete("/accounts/a{at}/token").end is :status(204)
        })
      }),
    )
  })
}
