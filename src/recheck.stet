// Keeps approvals on valid evidence. Any write that can take evidence away has to call this in the
// same transaction.
import json { Json }
import sql { Row }
import server/db { Tx }
import ./access
import ./carry { Reach }
import ./evidence { Report }
import ./family { Family, Model }
import ./load
import ./requirements { Requirement }

// Who caused a recheck and how, for the approvals' histories.
pub data Trigger { by: Text, reason: Text }

// The ids of the approvals that lost their report.
pub data Affected is Json { moved: List<Int> = [], reopened: List<Int> = [] }

pub fn families_approved_for(edit tx: Tx, requirement: Str) -> List<Text> {
  tx.all<Text>("""
    select distinct family
    from {access.approvals()} join {access.variants()} on variant.name = approval.variant
    where requirement = {requirement} and report is not null order by family
    """)
}

// Rechecks the approvals for these requirements, in the families of these base models.
pub fn approvals(
  edit tx: Tx,
  bases: [Text],
  requirements: [Requirement],
  trigger: Trigger,
) -> Affected {
  var affected = Affected {}
  for base in bases {
    models = load.family_of(edit tx, base)
    for requirement in requirements {
      for report, ids in replacements(edit tx, base, models, requirement) {
        replace_report(edit tx, ids, report, requirement.revision, trigger)
        if report is none { affected.reopened.extend(ids) } else { affected.moved.extend(ids) }
      }
    }
  }

  affected.moved.sort()
  affected.reopened.sort()
  affected
}

// An approval that hasn't been reopened, and the report that it rests on.
data CurrentApproval is Row { id: Int, model: Model, cited: Report }

// Returns the approvals whose report is no longer usable, by the one that takes its place, if any.
fn replacements(
  edit tx: Tx,
  base: Str,
  models: Family,
  requirement: Requirement,
) -> Map<Text?, List<Int>> {
  var replaced = Map<Text?, List<Int>>()
  current = tx.all<CurrentApproval>("""
    select id, variant.position as model,
      report.name, source.position as tested, filing_order,
      withdrawal.report is not null as is_withdrawn
    from {access.approvals()}
      join {access.variants()} on variant.name = approval.variant
      join {access.reports()} on report.name = approval.report
      join {access.variants()} source on source.name = report.variant
      left join {access.withdrawals()} on withdrawal.report = report.name
    where variant.family = {base} and requirement = {requirement.name}
    """)
  if current.is_empty() { return replaced }

  reach = Reach(models, requirement.rule.value)
  results = load.results_of(edit tx, base, requirement.name)
  for approval in current {
    match evidence.review(reach, results, approval.model, approval.cited) {
      :stands => {}
      :moves(report) => replaced.get_or_insert(report.name, []).push(approval.id)
      :reopens => replaced.get_or_insert(none, []).push(approval.id)
    }
  }

  replaced
}

fn replace_report(edit tx: Tx, ids: [Int], report: Text?, revision: Int, trigger: Trigger) {
  step = if report is none { "reopened" } else { "moved" }
  tx.execute("update {access.approvals_to_recheck()} set report = {report} where id = any({ids})")
  tx.execute("""
    insert into {access.events_of_recheck()} (approval, step, report, revision, reason, recorded_by)
    select unnest({ids}::bigint[]), {step}, {report}, {revision}, {trigger.reason}, {trigger.by}
    """)
}
