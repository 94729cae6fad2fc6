// Reads from the database what the rules work on.
import sql { Row }
import server/db { Tx }
import server/http
import ./access
import ./drift { Amount }
import ./evidence { Report, Results }
import ./family { Change, Family, Model, Variant }

// For every read that loads a family. A busy server lets only a few requests go past their CPU
// limit, so this one is as long as a request usually has in all. The largest reply is a coverage
// that lists 120 corrections for each of 500 requirements, in 200 MB of JSON.
pub const read_options: http.Options = http.Options { memory: 1 << 30, cpu: 30s }

data VariantRow is Row { name: Text, parent: Model? }
data ChangeRow is Row { model: Model, id: Int, feature: Text, value: Amount? }

pub fn family_of(edit tx: Tx, base: Str) -> Family {
  rows = tx.all<VariantRow>("""
    select child.name, parent.position as parent
    from {access.variants()} child left join {access.variants()} parent on parent.name = child.parent
    where child.family = {base} order by child.position
    """)
  changes = tx.all<ChangeRow>("""
    select position as model, id, feature, value
    from {access.changes()} join {access.variants()} on variant.name = design_change.variant
    where family = {base} order by id
    """)

  var variants = rows.map(row => Variant { name: row.name, parent: row.parent, changes: Map() })
  for row in changes {
    // A correction comes later, and so replaces the variant's earlier change to that feature.
    variants[row.model].changes[row.feature] = Change { id: row.id, value: row.value }
  }

  Family { variants }
}

// Returns a family's passes and failures for one requirement. There can be any number on file, but
// of one model's passes the newest is the last to be blocked, and of its failures the newest blocks
// the most. So of each kind this has just two: the model's newest that stands, and its newest that
// was withdrawn.
pub fn results_of(edit tx: Tx, base: Str, requirement: Str) -> Results {
  passes = newest_in(edit tx, access.passes(), base, requirement)
  failures = newest_in(edit tx, access.failures(), base, requirement)
  Results { passes, failures }
}

fn newest_in<T: sql.Named>(
  edit tx: Tx,
  results: sql.Rows<T>,
  base: Str,
  requirement: Str,
) -> List<Report> {
  tx.all<Report>("""
    select distinct on (tested, is_withdrawn)
      report.name, position as tested, withdrawal.report is not null as is_withdrawn, filing_order
    from {results} result
      join {access.reports()} on report.name = result.report
      join {access.variants()} on variant.name = report.variant
      left join {access.withdrawals()} on withdrawal.report = report.name
    where family = {base} and requirement = {requirement}
    order by tested, is_withdrawn, filing_order desc
    """)
}
