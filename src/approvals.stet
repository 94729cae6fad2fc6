// Compliance staff approve a variant for a requirement, on the evidence that the service finds.
import error
import format
import json { Json }
import sql { Row }
import server/db { Page, Tx }
import server/http { Created }
import server/owned { Wanted }
import server/row
import server/verbs { Verbs }
import ./access { Compliance, Reader }
import ./carry { Reach }
import ./evidence
import ./load
import ./names { Name }
import ./requirements
import ./since_filing
import ./variants { RecordedChange }
import ./writes

pub fn add_reads(edit router: http.Router<Text>) {
  router.query("GET /approvals", list_approvals)
  router.with(load.read_options, group => group.query("GET /approvals/:id", show_approval))
}

pub fn add_writes(edit router: http.Router<Text>) {
  writes.add(edit router, "POST /approvals", approve)
}

type Status = approved | reopened
Status is Row

// A reopened approval has no report.
data Approval is Json, Row {
  id: Int,
  variant: Text,
  requirement: Text,
  status: Status,
  report: Text?,
}

type Step = approved | moved | reopened
Step is Row

// `report` is the evidence after this step, and `revision` is the requirement's at the time.
data Event is Json, Row {
  step: Step,
  report: Text?,
  revision: Int,
  reason: Text?,
  recorded_by: Text,
  recorded_at: Moment,
}

data WithHistory is Json {
  approval: format.Flat<Approval>,
  corrected_since_filing: List<RecordedChange>,
  history: List<Event>,
}

// `queries.parameters_of` lists the routes that take this.
pub data Filter is http.Query { variant: Name?, status: Status? }

fn list_approvals(_: Reader, edit tx: Tx, filter: Filter, paging: Wanted<100>) -> Page<Approval> {
  var rows = access.approvals()
  if filter.variant is some(variant) {
    _ = variants.find_or_refuse(edit tx, "variant", variant)
    rows = rows.where("variant = {variant}")
  }

  if filter.status is some(status) { rows = rows.where("status = {status}") }
  tx.page<Approval>(rows, "id", paging.page())
}

// `tested` names the variant that the approval's report is on.
data WithTested is Row { approval: Approval, tested: Text? }

fn show_approval(_: Reader, edit tx: Tx, id: Int) -> WithHistory {
  WithTested { approval, tested } = error.found(tx.one<WithTested>("""
    select approval.*, report.variant as tested
    from {access.approvals()} left join {access.reports()} on report.name = approval.report
    where id = {id}
    """))
  corrected = corrections_under(edit tx, approval, tested)
  with_history(edit tx, approval, corrected)
}

// The approval's own report may be older than the one that coverage now cites.
fn corrections_under(edit tx: Tx, approval: Approval, tested: Text?) -> List<RecordedChange> {
  (some(report), some(variant)) = (approval.report, tested) else return []
  place = variants.find(edit tx, variant) else panic("a report's variant is a foreign key")
  requirement = requirements.find(edit tx, approval.requirement)
    else panic("an approval's requirement is a foreign key")
  models = load.family_of(edit tx, place.family)
  since_filing.corrections(edit tx, models, requirement.rule.value, report, place.position)
}

fn with_history(edit tx: Tx, approval: Approval, corrected: List<RecordedChange>) -> WithHistory {
  history =
    tx.all<Event>("select * from {access.events()} where approval = {approval.id} order by id")
  WithHistory { approval: format.Flat(approval), corrected_since_filing: corrected, history }
}

data NewApproval is Json { variant: Name, requirement: Name }

// This also approves again one that has been reopened.
fn approve(staff: Compliance, edit tx: Tx, new: NewApproval) -> Created<WithHistory> {
  place = variants.find_or_refuse(edit tx, "variant", new.variant)
  requirement = requirements.find_or_refuse(edit tx, "requirement", new.requirement)
  models = load.family_of(edit tx, place.family)
  results = load.results_of(edit tx, place.family, requirement.name)
  report = evidence.find(Reach(models, requirement.rule.value), results, place.position)
    else fail error.conflict("No report covers that variant.", code: "not_covered")

  id = tx.execute_one<Int>("""
    insert into {access.approvals_for(staff)} (variant, requirement, report)
    values ({new.variant}, {new.requirement}, {report.name})
    on conflict (variant, requirement) do update set report = excluded.report
      where approval.report is null
    returning id
    """)
    else fail error.conflict("It's already approved.", code: "already_approved")
  tx.execute("""
    insert into {access.events_for(staff)} (approval, step, report, revision, recorded_by)
    values ({id}, 'approved', {report.name}, {requirement.revision}, {staff.name})
    """)

  corrected =
    since_filing.corrections(edit tx, models, requirement.rule.value, report.name, report.tested)
  approval = row.required(tx.find<Approval>(access.approvals(), id))
  Created(with_history(edit tx, approval, corrected))
}
