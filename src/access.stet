// Who is calling, and which tables they may write. A statement can only take a table from one of
// these functions.

import error
import json { Json }
import keys
import sql { Row }
import server/auth
import server/http { SignedIn, Staff }
import server/tables
import server/verbs

// ## Callers

// The library knows a role by its number, and counts the last one as its staff.
pub type Role = engineer | compliance | admin
pub Role is Json
pub Role is Row

pub type Reader = SignedIn<Text>
pub type Admin = Staff<Text>

// The roles aren't ranks: no account can both change a design and approve it.
pub check Engineer { pub name: Text }
pub check Compliance { pub name: Text }

pub Engineer is verbs.Caller<Text> {
  checks = ["engineer"]
  fn admit(take by: Reader, _given: (), edit _tx: verbs.NoDatabase) -> Engineer {
    Engineer { name: name_in_role(by, :engineer) }
  }
}

pub Compliance is verbs.Caller<Text> {
  checks = ["compliance"]
  fn admit(take by: Reader, _given: (), edit _tx: verbs.NoDatabase) -> Compliance {
    Compliance { name: name_in_role(by, :compliance) }
  }
}

fn name_in_role(caller: Reader, role: Role) -> Text {
  if caller.role != Int(role) { fail error.forbidden("This needs the role {role}.") }
  caller.id
}

// The first migration adds this account.
pub const admin_name: Str = "admin"

data TokenOwner is Row { name: Text, role: Role }

// The admin's token is a setting. Every other is stored, as its hash.
pub fn sign_in(request: http.SignInRequest, admin_token: keys.Key) -> auth.SignIn<Text> {
  proof = auth.verify_key("ADMIN_TOKEN", request.bearer(), admin_token) catch e {
    return auth.key_unavailable(e)
  }

  if proof is not none {
    return auth.by_proof_lookup(proof, _ => :found(copy admin_name, Int(Role.admin)))
  }

  auth.by_hash(request.bearer(), hash => {
    owner = Accounts.whole().find_by_token<TokenOwner>("token_hash", hash) else return :unknown
    :found(owner.name, Int(owner.role))
  })
}

// ## Tables

pub type Accounts {}
Accounts is tables.Shared { name = "account" }

pub fn accounts_for(_: Admin) -> sql.Writable<Accounts, sql.Everyone> { Accounts.rows() }

pub type Features {}
Features is tables.Shared { name = "feature" }

pub fn features() -> sql.Rows<Features> { Features.rows().read_only() }
pub fn features_for(_: Compliance) -> sql.Writable<Features, sql.Everyone> { Features.rows() }

pub type Variants {}
Variants is tables.Shared { name = "variant" }

pub fn variants() -> sql.Rows<Variants> { Variants.rows().read_only() }
pub fn variants_for(_: Engineer) -> sql.Writable<Variants, sql.Everyone> { Variants.rows() }

pub type Changes {}
Changes is tables.Shared { name = "design_change" }

pub fn changes() -> sql.Rows<Changes> { Changes.rows().read_only() }
pub fn changes_for(_: Engineer) -> sql.Writable<Changes, sql.Everyone> { Changes.rows() }

pub type Requirements {}
Requirements is tables.Shared { name = "requirement" }

pub fn requirements() -> sql.Rows<Requirements> { Requirements.rows().read_only() }

pub fn requirements_for(_: Compliance) -> sql.Writable<Requirements, sql.Everyone> {
  Requirements.rows()
}

pub type Revisions {}
Revisions is tables.Shared { name = "revision" }

pub fn revisions() -> sql.Rows<Revisions> { Revisions.rows().read_only() }
pub fn revisions_for(_: Compliance) -> sql.Writable<Revisions, sql.Everyone> { Revisions.rows() }

pub type Reports {}
Reports is tables.Shared { name = "report" }

pub fn reports() -> sql.Rows<Reports> { Reports.rows().read_only() }
pub fn reports_for(_: Compliance) -> sql.Writable<Reports, sql.Everyone> { Reports.rows() }

pub type Passes {}
Passes is tables.Shared { name = "pass" }

pub fn passes() -> sql.Rows<Passes> { Passes.rows().read_only() }
pub fn passes_for(_: Compliance) -> sql.Writable<Passes, sql.Everyone> { Passes.rows() }

pub type Failures {}
Failures is tables.Shared { name = "failure" }

pub fn failures() -> sql.Rows<Failures> { Failures.rows().read_only() }
pub fn failures_for(_: Compliance) -> sql.Writable<Failures, sql.Everyone> { Failures.rows() }

pub type Approvals {}
Approvals is tables.Shared { name = "approval" }

pub fn approvals() -> sql.Rows<Approvals> { Approvals.rows().read_only() }
pub fn approvals_for(_: Compliance) -> sql.Writable<Approvals, sql.Everyone> { Approvals.rows() }

pub type Events {}
Events is tables.Shared { name = "approval_event" }

pub fn events() -> sql.Rows<Events> { Events.rows().read_only() }
pub fn events_for(_: Compliance) -> sql.Writable<Events, sql.Everyone> { Events.rows() }

// package.stet lets only recheck.stet call these.
pub fn approvals_to_recheck() -> sql.Writable<Approvals, sql.Everyone> { Approvals.rows() }
pub fn events_of_recheck() -> sql.Writable<Events, sql.Everyone> { Events.rows() }

pub type Withdrawals {}
Withdrawals is tables.Shared { name = "withdrawal" }

pub fn withdrawals() -> sql.Rows<Withdrawals> { Withdrawals.rows().read_only() }

pub fn withdrawals_for(_: Compliance) -> sql.Writable<Withdrawals, sql.Everyone> {
  Withdrawals.rows()
}
