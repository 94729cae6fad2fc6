// The features that a design change or a rule can be about. Both have to name one from this list,
// or a misspelled "batery" would slip past a rule about the battery.
import json { Json }
import sql { Row }
import server/db { Page, Tx }
import server/http { Created }
import server/owned { Wanted }
import server/verbs { Verbs }
import ./access { Compliance, Reader }
import ./names { Name }
import ./writes

pub fn add_reads(edit router: http.Router<Text>) { router.read("GET /features", list_features) }

pub fn add_writes(edit router: http.Router<Text>) {
  writes.add(edit router, "POST /features", add_feature)
}

type Unit = Text where not it.is_blank() and it.char_count() <= 20

// A feature with a unit is numeric, such as a mass. One without is just changed, such as a case.
data Feature is Json, Row { name: Name, unit: Unit? }

fn list_features(_: Reader, paging: Wanted<100>) -> Page<Feature> {
  db.page<Feature>(access.features(), "name", paging.page())
}

fn add_feature(staff: Compliance, edit tx: Tx, new: Feature) -> Created<Feature> {
  added = tx.execute_one<Feature>("""
    insert into {access.features_for(staff)} (name, unit) values ({new.name}, {new.unit})
    on conflict do nothing returning name, unit
    """)
  Created(added else fail names.taken())
}

pub type Kind = plain | numeric

pub fn kind_or_refuse(edit tx: Tx, field: Str, name: Str) -> Kind {
  feature = tx.one<Feature>("select * from {access.features()} where name = {name}")
    else fail names.bad_field(field, "isn't a known feature")
  if feature.unit is none { :plain } else { :numeric }
}
