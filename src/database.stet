// The tables, and the rules that the database keeps whichever route writes.
import server/db

pub type Migrations {}

// At startup the server runs any of these that it hasn't run before. To change a table, add a step
// at the end, and never edit one that has run.
pub Migrations is db.Schema {
  steps = [
    db.app_id("b9f9a111a55659a1"),
    db.step(
      "create_account",
      """
        create table account (
          name text primary key,
          role text not null check (role in ('engineer', 'compliance', 'admin')),
          token_hash bytea unique);
        create unique index account_spelling on account (lower(name));
        insert into account (name, role) values ('admin', 'admin')
        """,
    ),
    db.step(
      "create_feature",
      """
        create table feature (name text primary key, unit text);
        create unique index feature_spelling on feature (lower(name))
        """,
    ),
  ]
}
