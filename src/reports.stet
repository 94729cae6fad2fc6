// Compliance staff file and withdraw test reports. Each says what a variant passed or failed.
import error
import format
import json { Json }
import sql { Row }
import server/db { Page, Tx }
import server/http { Created }
import server/owned { Wanted }
import server/verbs { Verbs }
import ./access { Compliance, Reader }
import ./filing_order
import ./names { Name, Note }
import ./recheck { Affected, Trigger }
import ./requirements { Requirement }
import ./variants { Place }
import ./writes

pub fn add_reads(edit router: http.Router<Text>) {
  router.query("GET /reports", list_reports)
  router.query("GET /reports/:name", show_report)
}

pub fn add_writes(edit router: http.Router<Text>) {
  writes.add(edit router, "POST /reports", file_report)
  writes.add(edit router, "POST /reports/:name/withdrawal", withdraw_report)
}

// ## Reading

data FiledReport is Json, Row {
  name: Text,
  variant: Text,
  requirements: List<Text>,
  failed: List<Text>,
  note: Text?,
  recorded_by: Text,
  recorded_at: Moment,
  withdrawn_by: Text?,
  withdrawn_at: Moment?,
  withdrawal_reason: Text?,
}

fn on_file() -> sql.Rows<FiledReport> {
  """
    select report.*,
      array(select requirement from {access.passes()} where pass.report = report.name order by 1)
        as requirements,
      array(select requirement from {access.failures()} where failure.report = report.name order by 1)
        as failed,
      withdrawal.recorded_by as withdrawn_by,
      withdrawal.recorded_at as withdrawn_at,
      withdrawal.reason as withdrawal_reason
    from {access.reports()} left join {access.withdrawals()} on withdrawal.report = report.name
    """
}

fn find(edit tx: Tx, name: Str) -> FiledReport? {
  tx.one<FiledReport>("select * from {on_file()} filed where name = {name}")
}

// `queries.parameters_of` lists the routes that take this.
pub data Filter is http.Query { variant: Name?, failed: Name? }

fn list_reports(_: Reader, edit tx: Tx, filter: Filter, paging: Wanted<100>) -> Page<FiledReport> {
  var rows = on_file()
  if filter.variant is some(variant) {
    _ = variants.find_or_refuse(edit tx, "variant", variant)
    rows = rows.where("variant = {variant}")
  }

  if filter.failed is some(failed) {
    _ = requirements.find_or_refuse(edit tx, "failed", failed)
    rows =
      rows.where("name in (select report from {access.failures()} where requirement = {failed})")
  }

  tx.page<FiledReport>(rows, "name", paging.page())
}

fn show_report(_: Reader, edit tx: Tx, name: Name) -> FiledReport {
  error.found(find(edit tx, name))
}

// ## Filing

const max_results = 100

type Listed = List<Name> where it.size <= max_results

// `requirements` has those that the variant passed.
data NewReport is Json {
  name: Name,
  variant: Name,
  requirements: Listed = [],
  failed: Listed = [],
  note: Note?,
}

data Filed is Json { report: format.Flat<FiledReport>, approvals: Affected }

// A report with several faults is refused for the first that these steps come to.
fn file_report(staff: Compliance, edit tx: Tx, new: NewReport) -> Created<Filed> {
  check_size(new)
  place = variants.find_or_refuse(edit tx, "variant", new.variant)
  recorded_at = record_report(staff, edit tx, new, place)

  var seen = Set<Text>()
  passed = listed_or_refuse(edit tx, "requirements", new.requirements, edit seen)
  failed = listed_or_refuse(edit tx, "failed", new.failed, edit seen)
  record_results(edit tx, access.passes_for(staff), new.name, new.requirements)
  record_results(edit tx, access.failures_for(staff), new.name, new.failed)

  approvals = recheck_failed(staff, edit tx, new.name, place.family, failed)
  report = new.as_filed(staff, recorded_at, passed, failed)
  Created(Filed { report: format.Flat(report), approvals })
}

fn check_size(new: NewReport) {
  if not 1 <= new.requirements.size + new.failed.size <= max_results {
    fail names.bad_field(
      "requirements",
      "must have 1 to {max_results} items, counting those in failed",
    )
  }
}

// Returns the time that the report is recorded with.
fn record_report(staff: Compliance, edit tx: Tx, new: NewReport, place: Place) -> Moment {
  marks = filing_order.take_turn(edit tx, new.variant, place, not new.failed.is_empty())
  tx.execute_one<Moment>("""
    insert into {access.reports_for(staff)}
      (name, variant, note, last_change, has_failures, recorded_by)
    values
      ({new.name}, {new.variant}, {new.note}, {marks.last_change}, {marks.has_failures}, {staff.name})
    on conflict do nothing
    returning recorded_at
    """)
    else fail names.taken()
}

// Returns the requirements in one of a report's two lists, in the database's order of their names,
// which is how `on_file` has them. `seen` has the names so far in both.
fn listed_or_refuse(
  edit tx: Tx,
  field: Str,
  listed: [Name],
  edit seen: Set<Text>,
) -> List<Requirement> {
  if listed.is_empty() { return [] }

  found = requirements.find_all(edit tx, listed)
  for at, name in listed {
    if not seen.add(name) { fail names.bad_field("{field}[{at}]", "is listed twice") }
    if not found.any(known => known.name == name) { fail requirements.unknown("{field}[{at}]") }
  }

  found
}

fn record_results<T: sql.Named>(
  edit tx: Tx,
  results: sql.Writable<T, sql.Everyone>,
  report: Str,
  listed: [Name],
) {
  if listed.is_empty() { return }

  tx.execute(
    "insert into {results} (report, requirement) select {report}, unnest({listed}::text[])"
  )
}

// A pass takes no evidence away, so it needs no recheck.
fn recheck_failed(
  staff: Compliance,
  edit tx: Tx,
  report: Str,
  base: Text,
  failed: [Requirement],
) -> Affected {
  if failed.is_empty() { return Affected {} }

  trigger = Trigger { by: staff.name, reason: "Report {report} recorded a failure." }
  recheck.approvals(edit tx, [base], failed, trigger)
}

// Returns what `find` would. Reading the report back would make every filing slower.
fn NewReport.as_filed(
  self,
  staff: Compliance,
  recorded_at: Moment,
  passed: [Requirement],
  failed: [Requirement],
) -> FiledReport {
  FiledReport {
    name: @name,
    variant: @variant,
    requirements: passed.map(requirement => requirement.name),
    failed: failed.map(requirement => requirement.name),
    note: @note,
    recorded_by: staff.name,
    recorded_at,
    withdrawn_by: none,
    withdrawn_at: none,
    withdrawal_reason: none,
  }
}

// ## Withdrawing

data Withdrawal is Json { reason: Note }

fn withdraw_report(staff: Compliance, edit tx: Tx, name: Name, withdrawal: Withdrawal) -> Affected {
  report = error.found(find(edit tx, name))
  added = tx.execute_and_count("""
    insert into {access.withdrawals_for(staff)} (report, reason, recorded_by)
    values ({name}, {withdrawal.reason}, {staff.name})
    on conflict do nothing
    """)
  if added == 0 {
    fail error.conflict("It's already withdrawn.", code: "already_withdrawn")
  }

  // Withdrawing a failure takes no evidence away, so only what the report passed is rechecked.
  place = variants.find(edit tx, report.variant) else panic("a report's variant is a foreign key")
  passed = requirements.find_all(edit tx, report.requirements)
  trigger = Trigger { by: staff.name, reason: "Report {name} was withdrawn." }
  recheck.approvals(edit tx, [place.family], passed, trigger)
}
