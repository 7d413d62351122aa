// The rules that the database itself enforces. These scenes go around the routes.
import keys
import sql
import server/scenarios
import server/test_db
import /src/entries { Kind }
import /src/main { test_keys, with_server }
import ./helpers/clients { TestFarm, add_farm }
import ./helpers/direct_sql { insertion_as_sent, refusal_of }
import ./helpers/requests { NewRecord, cut_day, division, load, measurement }

with scenarios, Keys, keys.KeyChecks = test_keys()

fn breaks(rule: Str, change: sql.Statement) -> Bool {
  refusal_of(change) is some(why) and why.contains(rule)
}

// Adds farms 1 and 2, with accounts 2 to 4 and 5 to 7. Record 1 is a load from field 1, and record
// 2 is a voided measurement. Returns farm 1.
fn add_saved_farms() -> TestFarm {
  (farm, other) = (add_farm(), add_farm("Slough"))
  (field, bin) = (farm.add_field("Home"), farm.add_bin("East"))
  _ = [farm.add_field("Home", 2025), farm.add_field("Far", crop: "oats"), other.add_field("Home")]
  expect farm.enter(load(cut_day, [field], bin, 5)).int_at("id") == 1
  visit = farm.enter(measurement("2026-10-01", bin, "1")).int_at("id")
  expect farm.void(farm.adjuster, visit).status() == 204
  farm
}

// Saves a bare entry of wheat in bin 1. `members` is the part of it that names its fields.
fn insertion(kind: Kind, author: Int, field_ids: [Int] = [], members: Str = "") -> sql.Statement {
  bare = NewRecord { kind, body: "\{\"crop\":\"wheat\"{members}}" }
  insertion_as_sent(bare, author, bin_ids: [1], field_ids: field_ids)
}

fn voiding(record: Int, by: Int) -> sql.Statement {
  "update record set voided_by = {by}, voided_at = now(), void_reason = 'why' where id = {record}"
}

// Enters a copy of a record, which is void from the start.
fn void_copy(record: Int, by: Int) -> sql.Statement {
  """
    insert into record (farm_id, kind, year, at, bin_ids, field_ids, entry, entered_by,
      voided_by, voided_at, void_reason)
    select farm_id, kind, year, at, bin_ids, field_ids, entry, entered_by, {by}, now(), 'why'
    from record where id = {record}
    """
}

test "the database never lets a record be erased, changed or un-voided" {
  with_server(() => {
    _ = add_saved_farms()
    for id in [1, 2] {
      expect breaks("record_is_never_erased", "delete from record where id = {id}")
    }

    rule = "record_is_only_voided"
    expect breaks(rule, "update record set entry = entry - 'weight' where id = 1")
    expect breaks(rule, "update record set void_reason = 'a better story' where id = 2")
    expect breaks(
      rule,
      "update record set voided_by = null, voided_at = null, void_reason = null where id = 2",
    )
    expect breaks(rule, """
      update record set voided_by = 2, voided_at = now(), void_reason = 'why', year = 2025
      where id = 1
      """)
    expect refusal_of(voiding(1, by: 2)) is none
  })
}

// Adds field 5 to farm 1, and record 3, which is a load of 8 kg from fields 1 and 5.
fn add_saved_shared_load(farm: TestFarm) {
  expect farm.enter(load(cut_day, [1, farm.add_field("Far")], 1, 8)).int_at("id") == 3
}

// Divides a record on farm 1. Each part is a field and its kilograms.
fn division_insertion(
  author: Int,
  record: Int = 3,
  parts: [(Int, Int)] = [(1, 3), (5, 5)],
) -> sql.Statement {
  insertion_as_sent(division(record, parts), author, field_ids: [1, 5])
}

fn insertion_of(kind: Kind, author: Int) -> sql.Statement {
  if kind == :division { division_insertion(author) } else { insertion(kind, author) }
}

test "the database lets only the farm's own adjusters and farmers enter and void their records" {
  with_server(() => {
    add_saved_shared_load(add_saved_farms())
    for kind in Kind.all {
      rightful = if kind.is_adjusters { 3 } else { 2 }
      for author in 1..=7 {
        if author == rightful { continue }
        expect breaks("record_is_entered_by_its_role", insertion_of(kind, author))
      }

      expect refusal_of(insertion_of(kind, rightful)) is none
      id = test_db.rows("select max(id) from record")[0][0]?.to_int() else panic("it was added")
      for voider in 1..=7 {
        if voider == rightful { continue }
        expect breaks("record_is_voided_by_its_role", voiding(id, voider))
        expect breaks("record_arrives_voided_by_its_role", void_copy(id, voider))
      }

      expect refusal_of(voiding(id, rightful)) is none
      expect refusal_of(void_copy(id, rightful)) is none
    }
  })
}

test "the database keeps a live record's fields, with its farm, crop and year" {
  with_server(() => {
    _ = add_saved_farms()

    // These are last year's, another crop's, another farm's and nobody's.
    for stranger in [2, 3, 4, 99] {
      expect breaks("record_names_its_crops_fields", insertion(:load, 2, [1, stranger]))
    }

    for members in [`,"fields":[1,2]`, `,"from":{"fields":[2]}`, `,"field":2`] {
      expect breaks("record_lists_its_fields", insertion(:load, 2, [1], members))
    }

    rule = "field_keeps_its_crop_and_year"
    expect breaks(rule, "update field set year = 2024 where id = 1")
    expect breaks(rule, "update field set crop = 'rye' where id = 1")
    expect breaks(rule, "update field set farm_id = 2 where id = 2")
    expect breaks(rule, "update field set id = 99 where id = 1")
    expect breaks("field_outlasts_its_live_records", "delete from field where id = 1")

    expect refusal_of(voiding(1, by: 2)) is none
    expect refusal_of("delete from field where id = 1") is none
  })
}

test "the database keeps a division to its record's fields and weight, and to one at a time" {
  with_server(() => {
    add_saved_shared_load(add_saved_farms())
    rule = "division_fits_its_record"
    for parts in [[(1, 3), (5, 4)], [(1, 3), (4, 5)], [(1, 3), (1, 5)]] {
      expect breaks(rule, division_insertion(3, parts: parts))
    }

    expect breaks(rule, division_insertion(3, record: 1, parts: [(1, 2), (5, 3)]))
    expect refusal_of(division_insertion(3)) is none
    expect refusal_of(division_insertion(3)) == "it already exists"
  })
}
