// Admins add accounts.
import json { Json }
import sql { Row }
import server/db { Tx }
import server/http { Created }
import server/verbs { Verbs }
import ./access { Admin, Role }
import ./names { Name }

pub fn add_routes(edit router: http.Router<Text>) { router.change("POST /accounts", add_account) }

data Account is Json, Row { name: Name, role: Role }

fn add_account(admin: Admin, edit tx: Tx, new: Account) -> Created<Account> {
  added = tx.execute_one<Account>("""
    insert into {access.accounts_for(admin)} (name, role) values ({new.name}, {new.role})
    on conflict do nothing returning name, role
    """)
  Created(added else fail names.taken())
}
