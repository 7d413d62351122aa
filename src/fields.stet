// The insured fields. Each is one piece of land in one crop year, so it has one crop.
import error
import json { Json }
import sql { Row }
import unicode
import server/db { Page, Tx }
import server/http { Created }
import server/row
import server/row_ids { Id }
import server/verbs { Verbs }
import ./access { Fields, Member }
import ./crop_year { CropYear }
import ./farms { Paging }
import ./grain { Crop }
import ./names { Name }
import ./yields { Acres, InsuredLevel }

const max_fields = 10_000

pub fn add_routes(edit router: http.Router<Text>) {
  router.change("POST /farms/:farm/fields", add_field)
  router.query("GET /farms/:farm/fields", list_fields)
  router.change("PUT /farms/:farm/fields/:id/coverage", set_coverage)
  router.change("DELETE /farms/:farm/fields/:id", remove_field)
}

data NewField is Json {
  name: Name,
  year: CropYear,
  crop: Crop,
  acres: Acres,
  insured_kg_per_acre: InsuredLevel,
}

pub data Field is Json, Row {
  id: Id<Fields>,
  name: Text,
  year: Int,
  crop: Crop,
  acres: Acres,
  insured_kg_per_acre: InsuredLevel,
}

fn add_field(member: Member, edit tx: Tx, new: NewField) -> Created<Field> {
  fields = member.editable_fields()
  if row.required(tx.one<Int>("select count(*) from {fields}")) >= max_fields {
    fail error.conflict("this farm has as many fields as it may", code: "over_quota")
  }

  Created(
    tx.execute_one<Field>("""
      insert into {fields} (name, name_key, year, crop, acres, insured_kg_per_acre)
      values ({new.name}, {unicode.name_key(new.name)}, {new.year}, {new.crop}, {new.acres},
        {new.insured_kg_per_acre})
      on conflict (farm_id, year, crop, name_key) do nothing returning *
      """)
      else fail error.conflict("that field already has that crop in that year", code: "name_taken")
  )
}

data Filter is http.Query { year: CropYear? = none }

fn list_fields(member: Member, edit tx: Tx, filter: Filter, paging: Paging) -> Page<Field> {
  var rows = member.fields()
  if filter.year is some(year) { rows = rows.where("year = {year}") }
  tx.page<Field>(rows, "id", paging.page())
}

data Coverage is Json { acres: Acres, insured_kg_per_acre: InsuredLevel }

fn set_coverage(member: Member, edit tx: Tx, id: Int, new: Coverage) -> Field {
  error.found(tx.execute_one<Field>("""
    update {member.editable_fields()}
    set acres = {new.acres}, insured_kg_per_acre = {new.insured_kg_per_acre}
    where id = {id} returning *
    """))
}

// This is for a field that was added by mistake.
fn remove_field(member: Member, edit tx: Tx, id: Int) {
  fields = member.editable_fields()
  naming = tx.one<Int>("""
    select id from {member.records()} where {id} = any(field_ids) and voided_at is null limit 1
    """)
  if naming is not none {
    fail error.conflict("void that field's records first", code: "in_use")
  }

  tx.must_change("delete from {fields} where id = {id}")
}
