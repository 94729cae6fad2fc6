// Compliance staff define each requirement, with the rule for when its reports carry forward.
import error
import json { Json }
import sql { Row }
import server/db { Page, Tx }
import server/http { Created }
import server/owned { Wanted }
import server/row
import server/verbs { Verbs }
import ./access { Compliance, Reader }
import ./carry { Rule }
import ./features
import ./names { Name, Note }
import ./recheck { Affected, Trigger }
import ./writes

pub fn add_reads(edit router: http.Router<Text>) {
  router.read("GET /requirements", list_requirements)
  router.query("GET /requirements/:name", show_requirement)
  router.query("GET /requirements/:name/revisions", list_revisions)
}

pub fn add_writes(edit router: http.Router<Text>) {
  writes.add(edit router, "POST /requirements", add_requirement)
  writes.add(edit router, "POST /requirements/:name/revisions", revise)
}

// A variant's coverage lists them all in one reply.
const max_requirements = 500

// A requirement as one of its revisions has it.
pub data Requirement is Json, Row {
  name: Text,
  revision: Int,
  title: Text,
  rule: json.AsText<Rule>,
  recorded_by: Text,
  recorded_at: Moment,
}

// ## Looking up

fn in_force() -> sql.Rows<Requirement> {
  "select revision.* from {access.revisions()} join {access.requirements()} using (name, revision)"
}

pub fn find(edit tx: Tx, name: Str) -> Requirement? {
  tx.one<Requirement>("select * from {in_force()} latest where name = {name}")
}

pub fn find_or_refuse(edit tx: Tx, field: Str, name: Str) -> Requirement {
  find(edit tx, name) else fail unknown(field)
}

pub fn unknown(field: Str) -> error.Error { names.bad_field(field, "isn't a known requirement") }

// Returns those that are known, each once, sorted by name.
pub fn find_all(edit tx: Tx, wanted: [Text]) -> List<Requirement> {
  tx.all<Requirement>("select * from {in_force()} latest where name = any({wanted}) order by name")
}

pub fn all(edit tx: Tx) -> List<Requirement> {
  tx.all<Requirement>("select * from {in_force()} latest order by name")
}

// The requirements that a caller asks about. If it names none, that's all of them.
// `queries.parameters_of` lists the routes that take this.
pub data Selection is http.Query { requirement: List<Name> = [] }

pub fn selected_or_refuse(edit tx: Tx, selection: Selection) -> sql.Rows<Requirement> {
  if selection.requirement.is_empty() { return in_force() }

  // A misspelled name mustn't pass for a requirement with no gaps.
  for name in selection.requirement { _ = find_or_refuse(edit tx, "requirement", name) }
  in_force().where("name = any({selection.requirement})")
}

// ## Reading

fn list_requirements(_: Reader, paging: Wanted<100>) -> Page<Requirement> {
  db.page<Requirement>(in_force(), "name", paging.page())
}

fn show_requirement(_: Reader, edit tx: Tx, name: Name) -> Requirement {
  error.found(find(edit tx, name))
}

fn list_revisions(_: Reader, edit tx: Tx, name: Name, paging: Wanted<100>) -> Page<Requirement> {
  _ = error.found(find(edit tx, name))
  tx.page<Requirement>(access.revisions().where("name = {name}"), "revision", paging.page())
}

// ## Recording

data NewRequirement is Json { name: Name, title: Note, rule: Rule }

fn add_requirement(staff: Compliance, edit tx: Tx, new: NewRequirement) -> Created<Requirement> {
  added = tx.execute_and_count("""
    insert into {access.requirements_for(staff)} (name, revision) values ({new.name}, 1)
    on conflict do nothing
    """)
  if added == 0 { fail names.taken() }
  if row.required(tx.one<Int>("select count(*) from {access.requirements()}")) > max_requirements {
    fail error.conflict("There can be at most {max_requirements}.", code: "too_many_requirements")
  }

  Created(record_revision(staff, edit tx, new.name, 1, new.title, new.rule))
}

// `replaces` is the revision that the caller saw, so that nobody undoes another's edit unawares.
data NewRevision is Json { replaces: Int, title: Note, rule: Rule }
data Revised is Json { requirement: Requirement, approvals: Affected }

fn revise(staff: Compliance, edit tx: Tx, name: Name, new: NewRevision) -> Created<Revised> {
  current = error.found(find(edit tx, name)).revision
  if new.replaces != current {
    fail error.conflict("Revision {current} is the one in force.", code: "stale_revision")
  }

  next = current + 1
  tx.must_change(
    "update {access.requirements_for(staff)} set revision = {next} where name = {name}"
  )
  requirement = record_revision(staff, edit tx, name, next, new.title, new.rule)

  bases = recheck.families_approved_for(edit tx, name)
  trigger = Trigger { by: staff.name, reason: "Requirement {name} was revised." }
  approvals = recheck.approvals(edit tx, bases, [requirement], trigger)
  Created(Revised { requirement, approvals })
}

fn record_revision(
  staff: Compliance,
  edit tx: Tx,
  name: Str,
  revision: Int,
  title: Str,
  rule: Rule,
) -> Requirement {
  check_features(edit tx, rule)
  row.required(tx.execute_one<Requirement>("""
    insert into {access.revisions_for(staff)} (name, revision, title, rule, recorded_by)
    values ({name}, {revision}, {title}, {json.AsText(rule)}, {staff.name})
    returning *
    """))
}

fn check_features(edit tx: Tx, rule: Rule) {
  for at, feature in rule.invalidated_by {
    _ = features.kind_or_refuse(edit tx, "rule.invalidated_by[{at}]", feature)
  }

  for at, tolerance in rule.tolerances {
    field = "rule.tolerances[{at}].feature"
    if features.kind_or_refuse(edit tx, field, tolerance.feature) != :numeric {
      fail names.bad_field(field, "isn't a numeric feature")
    }
  }
}
