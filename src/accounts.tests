import keys { KeyChecks }
import server/db { Schema }
import server/scenarios { TestClient, anonymous }
import server/test_db
import ./database
import ./main as program
import ./scene { admin, hire, server_keys, with_server, with_token }

with scenarios
with Keys, KeyChecks = server_keys()

test "the admin adds accounts, and a name is taken however it's capitalized" {
  with_server(() => {
    expect anonymous().post("/accounts", `{"name":"ann","role":"admin"}`).status() == 401
    expect admin().post("/accounts", `{"name":"ann","role":"engineer"}`).status() == 201
    expect admin().post("/accounts", `{"name":"Ann","role":"compliance"}`).status() == 409
    expect admin().post("/accounts", `{"name":"bo","role":"boss"}`).status() == 400
    expect admin().get("/accounts").json_at("items.1") == `{"name":"ann","role":"engineer"}`
  })
}

test "only an admin manages accounts" {
  with_server(() => {
    for client in [hire("eve", :engineer), hire("cam", :compliance)] {
      expect client.get("/accounts").status() == 403
      expect client.post("/accounts", `{"name":"bo","role":"admin"}`).status() == 403
      expect client.post("/accounts/cam/token", "").status() == 403
      expect client.delete("/accounts/cam/token").status() == 403
    }
  })
}

test "a token stops working once it's replaced or ended" {
  with_server(() => {
    (ann, bo) = (hire("ann", :admin), hire("bo", :admin))
    expect bo.post("/accounts/ann/token", "").status() == 201
    expect ann.get("/accounts").status() == 401
    expect admin().delete("/accounts/bo/token").status() == 204
    expect bo.get("/accounts").status() == 401
    expect admin().post("/accounts/nobody/token", "").status() == 404
  })
}

test "nobody is told that ADMIN_TOKEN has been ended or replaced" {
  with_server(() => {
    boss = hire("boss", :admin)
    for reply in [boss.delete("/accounts/admin/token"), boss.post("/accounts/admin/token", "")] {
      expect reply.status() == 409 and reply.text_at("code") == "token_is_a_setting"
    }

    expect admin().get("/accounts").status() == 200
  })
}

type TokenStep = replace | end

test "whatever the account, just the token that the replies left standing works" {
  with_server(() => {
    boss = hire("boss", :admin)
    var accounts: List<(Text, TestClient)> = [("admin", admin())]
    for role in Role.all { accounts.push(("a-{role}", hire("a-{role}", role))) }

    steps = [each(TokenStep.all), each(TokenStep.all)]
    for (name, first) in accounts {
      var holders: List<TestClient> = [first], standing: Int? = 0
      for step in steps {
        path = "/accounts/{name}/token"
        reply = if step == :end { boss.delete(path) } else { boss.post(path, "") }
        if reply.status() == 204 { standing = none }
        if reply.status() == 201 {
          standing = holders.size
          holders.push(with_token(name, reply.text_at("token")))
        }

        for at, holder in holders {
          expect holder.get("/features").status() == if standing == at { 200 } else { 401 }
        }
      }
    }
  })
}

// The migration "admin_has_no_stored_token" comes after this many. Steps are only added at the end.
const steps_before_upgrade = 32

test "an upgrade ends a token that was stored for the built-in admin, and no other" {
  earlier_steps = database.Migrations.steps[..steps_before_upgrade]
  inserts: List<Sql> = [
    "insert into account (name, role) values ('boss', 'admin')",
    "update account set token_hash = name::bytea",
  ]
  test_db.run(program.main, earlier_steps, inserts: inserts, () => {
    expect test_db.rows("select name from account where token_hash is not null") == [["boss"]]
  })
}
