// Finds where a tested model's record was corrected after its report was filed. That doesn't change
// what the report covers, but compliance staff have to be able to see it.
import server/db { Tx }
import ./access
import ./carry { Rule }
import ./family { Family, Model }
import ./variants { RecordedChange }

// Returns the corrections that bear on the rule, in the order recorded. `report` is on `tested`.
pub fn corrections(
  edit tx: Tx,
  models: Family,
  rule: Rule,
  report: Str,
  tested: Model,
) -> List<RecordedChange> {
  ids = relied_on(models, rule, tested)
  if ids.is_empty() { return [] }

  // filing_order.stet sets `last_change`. An old report has none, and only its time to go by.
  tx.all<RecordedChange>("""
    select design_change.* from {access.changes()}, {access.reports()}
    where id = any({ids}) and report.name = {report}
      and coalesce(id > last_change, design_change.recorded_at > report.recorded_at)
    order by id
    """)
}

spec fn is_latest(models: Family, tested: Int, feature: Str, id: Int) -> Bool {
  models.change_in(tested, feature) is some(change) and change.id == id
}

// Returns the ids of the tested model's latest changes to the features that the rule names.
fn relied_on(models: Family, rule: Rule, tested: Model) -> List<Int> {
  require tested < models.variants.size
  claim never panics
  claim terminates
  claim every id: Int {
    result.has(id)
      == (any feature in rule.invalidated_by { is_latest(models, tested, feature, id) }
        or any tolerance in rule.tolerances { is_latest(models, tested, tolerance.feature, id) })
  }

  // Drift is never measured from a value whose change was overlooked here.
  claim every tolerance in rule.tolerances {
    if models.value_in(tested, tolerance.feature) is some(value) {
      models.change_in(tested, tolerance.feature) is some(change)
        and change.value == value
        and result.has(change.id)
    }
  }

  named = rule.invalidated_by + rule.tolerances.map(tolerance => tolerance.feature)
  named.filter_map(feature => models.latest_change(tested, feature)?.id)
}
