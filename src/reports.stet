// Compliance staff file and withdraw test reports. Each says what a variant passed or failed.
import error
import format
import json { Json }
import sql { Row }
import server/db { Page, Tx }
import server/http { Created }
import server/owned { Wanted }
import server/verbs { Verbs }
import ./access { Compliance, Reader }
import ./filing_order
import ./names { Name, Note }
import ./recheck { Affected, Trigger }
import ./requirements
import ./variants
import ./writes

pub fn add_reads(edit router: http.Router<Text>) {
  router.query("GET /reports", list_reports)
  router.query("GET /reports/:name", show_report)
}

pub fn add_writes(edit router: http.Router<Text>) {
  writes.add(edit router, "POST /reports", file_report)
  writes.add(edit router, "POST /reports/:name/withdrawal", withdraw_report)
}

data FiledReport is Json, Row {
  name: Text,
  variant: Text,
  requirements: List<Text>,
  failed: List<Text>,
  note: Text?,
  recorded_by: Text,
  recorded_at: Moment,
  withdrawn_by: Text?,
  withdrawn_at: Moment?,
  withdrawal_reason: Text?,
}

fn on_file() -> sql.Rows<FiledReport> {
  """
    select report.*,
      array(select requirement from {access.passes()} where pass.report = report.name order by 1)
        as requirements,
      array(select requirement from {access.failures()} where failure.report = report.name order by 1)
        as failed,
      withdrawal.recorded_by as withdrawn_by,
      withdrawal.recorded_at as withdrawn_at,
      withdrawal.reason as withdrawal_reason
    from {access.reports()} left join {access.withdrawals()} on withdrawal.report = report.name
    """
}

fn find(edit tx: Tx, name: Str) -> FiledReport? {
  tx.one<FiledReport>("select * from {on_file()} filed where name = {name}")
}

// `queries.parameters_of` lists the routes that take this.
pub data Filter is http.Query { variant: Name?, failed: Name? }

fn list_reports(_: Reader, edit tx: Tx, filter: Filter, paging: Wanted<100>) -> Page<FiledReport> {
  var rows = on_file()
  if filter.variant is some(variant) {
    _ = variants.find_or_refuse(edit tx, "variant", variant)
    rows = rows.where("variant = {variant}")
  }

  if filter.failed is some(failed) {
    _ = requirements.find_or_refuse(edit tx, "failed", failed)
    rows =
      rows.where("name in (select report from {access.failures()} where requirement = {failed})")
  }

  tx.page<FiledReport>(rows, "name", paging.page())
}

fn show_report(_: Reader, edit tx: Tx, name: Name) -> FiledReport {
  error.found(find(edit tx, name))
}

const max_results = 100

type Listed = List<Name> where it.size <= max_results

// `requirements` has those that the variant passed.
data NewReport is Json {
  name: Name,
  variant: Name,
  requirements: Listed = [],
  failed: Listed = [],
  note: Note?,
}

data Filed is Json { report: format.Flat<FiledReport>, approvals: Affected }

fn file_report(staff: Compliance, edit tx: Tx, new: NewReport) -> Created<Filed> {
  if not 1 <= new.requirements.size + new.failed.size <= max_results {
    fail names.bad_field(
      "requirements",
      "must have 1 to {max_results} items, counting those in failed",
    )
  }

  place = variants.find_or_refuse(edit tx, "variant", new.variant)
  marks = filing_order.take_turn(edit tx, new.variant, place, not new.failed.is_empty())

  // This returns what `find` would, which saves a statement.
  report = tx.execute_one<FiledReport>("""
    insert into {access.reports_for(staff)}
      (name, variant, note, last_change, has_failures, recorded_by)
    values ({new.name}, {new.variant}, {new.note}, {marks.last_change}, {marks.has_failures}, {staff.name})
    on conflict do nothing
    returning *,
      array(select unnest({new.requirements}::text[]) order by 1) as requirements,
      array(select unnest({new.failed}::text[]) order by 1) as failed,
      null as withdrawn_by, null::timestamptz as withdrawn_at, null as withdrawal_reason
    """)
    else fail names.taken()

  record_results(staff, edit tx, new)
  approvals = recheck_failed(staff, edit tx, new, place.family)
  Created(Filed { report: format.Flat(report), approvals })
}

// A pass takes no evidence away, so it needs no recheck.
fn recheck_failed(staff: Compliance, edit tx: Tx, new: NewReport, base: Text) -> Affected {
  if new.failed.is_empty() { return Affected {} }

  failed = requirements.find_all(edit tx, new.failed)
  trigger = Trigger { by: staff.name, reason: "Report {new.name} recorded a failure." }
  recheck.approvals(edit tx, [base], failed, trigger)
}

fn record_results(staff: Compliance, edit tx: Tx, new: NewReport) {
  var seen = Set<Text>()
  for at, requirement in new.requirements {
    check_listed(edit tx, "requirements[{at}]", requirement, edit seen)
    tx.execute("""
      insert into {access.passes_for(staff)} (report, requirement)
      values ({new.name}, {requirement})
      """)
  }

  for at, requirement in new.failed {
    check_listed(edit tx, "failed[{at}]", requirement, edit seen)
    tx.execute("""
      insert into {access.failures_for(staff)} (report, requirement)
      values ({new.name}, {requirement})
      """)
  }
}

fn check_listed(edit tx: Tx, field: Str, requirement: Name, edit seen: Set<Text>) {
  if not seen.add(requirement) { fail names.bad_field(field, "is listed twice") }
  _ = requirements.find_or_refuse(edit tx, field, requirement)
}

data Withdrawal is Json { reason: Note }

fn withdraw_report(staff: Compliance, edit tx: Tx, name: Name, withdrawal: Withdrawal) -> Affected {
  report = error.found(find(edit tx, name))
  added = tx.execute_and_count("""
    insert into {access.withdrawals_for(staff)} (report, reason, recorded_by)
    values ({name}, {withdrawal.reason}, {staff.name})
    on conflict do nothing
    """)
  if added == 0 {
    fail error.conflict("It's already withdrawn.", code: "already_withdrawn")
  }

  // Withdrawing a failure takes no evidence away, so only what the report passed is rechecked.
  place = variants.find(edit tx, report.variant) else panic("a report's variant is a foreign key")
  passed = requirements.find_all(edit tx, report.requirements)
  trigger = Trigger { by: staff.name, reason: "Report {name} was withdrawn." }
  recheck.approvals(edit tx, [place.family], passed, trigger)
}
