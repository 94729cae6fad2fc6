// Admins add accounts, and hand out their tokens. Each write is a lone statement at read committed,
// so it isn't paused for a recheck, and can use the two connections that transactions can't.
import error
import json { Json }
import sql { Row }
import server/auth
import server/db { Page }
import server/http { Created }
import server/owned { Wanted }
import server/verbs { Verbs }
import ./access { Admin, Role }
import ./names { Name }

pub fn add_routes(edit router: http.Router<Text>) {
  router.read("GET /accounts", list_accounts)
  router.write("POST /accounts", add_account)
  router.write("POST /accounts/:name/token", replace_token)
  router.write("DELETE /accounts/:name/token", end_token)
}

data Account is Json, Row { name: Name, role: Role }

fn list_accounts(admin: Admin, paging: Wanted<100>) -> Page<Account> {
  db.page<Account>(access.accounts_for(admin), "name", paging.page())
}

fn add_account(admin: Admin, new: Account) -> Created<Account> {
  added = db.execute_one<Account>("""
    insert into {access.accounts_for(admin)} (name, role) values ({new.name}, {new.role})
    on conflict do nothing returning name, role
    """)
  Created(added else fail names.taken())
}

// The account's last token stops working.
fn replace_token(admin: Admin, name: Name) -> http.Response {
  require_stored_token(name)
  token = auth.new_token()
  _ = db.must_change(
    "update {access.accounts_for(admin)} set token_hash = {token.hash} where name = {name}"
  )
  http.json_with_token(201, "token", token)
}

// The account itself stays, since the record names it.
fn end_token(admin: Admin, name: Name) {
  require_stored_token(name)
  _ = db.must_change(
    "update {access.accounts_for(admin)} set token_hash = null where name = {name}"
  )
}

// No request can end ADMIN_TOKEN, so none may seem to.
fn require_stored_token(name: Str) {
  if name == access.admin_name {
    fail error.conflict(
      "This account's token is the setting ADMIN_TOKEN. Change that, and restart every copy.",
      code: "token_is_a_setting",
    )
  }
}
