// Engineers record each variant's parent and changes.
import error
import format
import json { Json }
import sql { Row }
import server/db { Page, Tx }
import server/http { Created }
import server/owned { Wanted }
import server/row
import server/verbs { Verbs }
import ./access { Engineer, Reader }
import ./drift { Amount }
import ./family { Model }
import ./features
import ./names { Name, Note }
import ./recheck { Affected, Trigger }
import ./requirements
import ./writes

pub fn add_reads(edit router: http.Router<Text>) {
  router.query("GET /variants", list_variants)
  router.query("GET /variants/:name", show_variant)
}

pub fn add_writes(edit router: http.Router<Text>) {
  writes.add(edit router, "POST /variants", add_variant)
  writes.add(edit router, "POST /variants/:name/corrections", correct)
}

// A whole family is loaded to assess any of its variants.
const max_family_size = 1_000
const max_changes = 100
const max_changes_with_corrections = 200

// ## Looking up

// Where a variant is. A family is named for its base model.
pub data Place is Row { family: Text, position: Model }

pub fn find(edit tx: Tx, name: Str) -> Place? {
  tx.one<Place>("select family, position from {access.variants()} where name = {name}")
}

pub fn find_or_refuse(edit tx: Tx, field: Str, name: Str) -> Place {
  find(edit tx, name) else fail unknown(field)
}

// A name that's given twice is found once. This takes one statement, however many there are.
pub fn find_all_or_refuse(edit tx: Tx, field: Str, given: [Text]) -> List<Place> {
  if given.is_empty() { return [] }

  // Text that isn't a name may hold what the database can't take, such as a NUL.
  wanted = given.filter(text => Name.of(text) is not none)
  places =
    tx.all<Place>("select family, position from {access.variants()} where name = any({wanted})")
  if places.size != Set.of(given).size { fail unknown(field) }
  places
}

pub data WithFamilySize is Row { place: Place, family_size: Size }

// This is for a caller that has no transaction yet. A variant never moves, so its place needn't be
// read again in a later snapshot.
pub fn find_with_family_size(name: Str) -> WithFamilySize? {
  db.one<WithFamilySize>("""
    select family, position,
      (select count(*) from {access.variants()} kin where kin.family = variant.family) as family_size
    from {access.variants()} where name = {name}
    """)
}

fn unknown(field: Str) -> error.Error { names.bad_field(field, "isn't a known variant") }

// ## Reading

data Summary is Json, Row {
  name: Text,
  family: Text,
  parent: Text?,
  recorded_by: Text,
  recorded_at: Moment,
}

pub data RecordedChange is Json, Row {
  variant: Text,
  feature: Text,
  value: Amount?,
  note: Text?,
  recorded_by: Text,
  recorded_at: Moment,
}

pub fn change_with_id(edit tx: Tx, id: Int) -> RecordedChange {
  row.required(tx.one<RecordedChange>("select * from {access.changes()} where id = {id}"))
}

data Design is Json { summary: format.Flat<Summary>, changes: List<RecordedChange> }

// `queries.parameters_of` lists the routes that take this.
pub data Filter is http.Query { family: Name? }

fn list_variants(_: Reader, edit tx: Tx, filter: Filter, paging: Wanted<100>) -> Page<Summary> {
  var rows = access.variants()
  if filter.family is some(base) {
    if find_or_refuse(edit tx, "family", base).family != base {
      fail names.bad_field("family", "isn't a base model")
    }

    rows = rows.where("family = {base}")
  }

  tx.page<Summary>(rows, "name", paging.page())
}

fn show_variant(_: Reader, edit tx: Tx, name: Name) -> Design { design_of(edit tx, name) }

fn design_of(edit tx: Tx, name: Str) -> Design {
  summary = error.found(tx.one<Summary>("select * from {access.variants()} where name = {name}"))
  changes =
    tx.all<RecordedChange>("select * from {access.changes()} where variant = {name} order by id")
  Design { summary: format.Flat(summary), changes }
}

// ## Recording

data NewChange { feature: Name, value: Amount?, note: Note? }
type NewChanges = List<NewChange> where it.size <= max_changes

// `changes` has no default, because a variant with none borrows all of its parent's reports.
data NewVariant is Json { name: Name, parent: Name?, changes: NewChanges }

fn add_variant(engineer: Engineer, edit tx: Tx, new: NewVariant) -> Created<Design> {
  base = if new.parent is some(parent) {
    find_or_refuse(edit tx, "parent", parent).family
  } else {
    new.name
  }

  position = if new.parent is none { 0 } else { next_position(edit tx, base) }
  added = tx.execute_and_count("""
    insert into {access.variants_for(engineer)} (name, family, position, parent, recorded_by)
    values ({new.name}, {base}, {position}, {new.parent}, {engineer.name})
    on conflict do nothing
    """)
  if added == 0 { fail names.taken() }

  record_changes(engineer, edit tx, new.name, new.changes)
  Created(design_of(edit tx, new.name))
}

fn next_position(edit tx: Tx, base: Str) -> Int {
  size = row.required(tx.one<Int>("select count(*) from {access.variants()} where family = {base}"))
  if size >= max_family_size {
    fail error.conflict("A family has at most {max_family_size} variants.", code: "family_full")
  }

  size
}

data Correction is Json { changes: NewChanges }
data Corrected is Json { variant: Design, approvals: Affected }

// Adds a change that was overlooked, or a value in place of a wrong one. Nothing is erased.
fn correct(
  engineer: Engineer,
  edit tx: Tx,
  name: Name,
  correction: Correction,
) -> Created<Corrected> {
  place = error.found(find(edit tx, name))
  if correction.changes.is_empty() { fail names.bad_field("changes", "can't be empty") }

  record_changes(engineer, edit tx, name, correction.changes)
  variant = design_of(edit tx, name)
  if variant.changes.size > max_changes_with_corrections {
    fail error.conflict(
      "A variant has at most {max_changes_with_corrections} changes.",
      code: "too_many_changes",
    )
  }

  in_force = requirements.all(edit tx)
  trigger = Trigger { by: engineer.name, reason: "Variant {name} was corrected." }
  approvals = recheck.approvals(edit tx, [place.family], in_force, trigger)
  Created(Corrected { variant, approvals })
}

fn record_changes(engineer: Engineer, edit tx: Tx, variant: Str, changes: [NewChange]) {
  for at, change in changes {
    field = "changes[{at}]"
    if changes[..at].any(earlier => earlier.feature == change.feature) {
      fail names.bad_field("{field}.feature", "is listed twice")
    }

    // A numeric change with no value would hide its drift.
    match (features.kind_or_refuse(edit tx, "{field}.feature", change.feature), change.value) {
      (:numeric, none) => fail names.bad_field("{field}.value", "is needed for a numeric feature")
      (:plain, some(_)) => fail names.bad_field("{field}.value", "is only for a numeric feature")
      else => {}
    }

    tx.execute("""
      insert into {access.changes_for(engineer)} (variant, feature, value, note, recorded_by)
      values ({variant}, {change.feature}, {change.value}, {change.note}, {engineer.name})
      """)
  }
}
