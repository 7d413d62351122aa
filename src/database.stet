// The tables. Every statement in the program is checked against them.
import server/db
import server/db_rules
import server/idempotency_sql

pub type Migrations {}

// At startup the server runs any of these that it hasn't run before. To change a table, add a step
// at the end, and never edit one that has run.
pub Migrations is db.Schema {
  steps = [
    db.app_id("4a4c331685418225"),
    idempotency_sql.create_table,
    db.step(
      "create_account",
      """
        create table account (
          id bigserial primary key,
          name text not null,
          token_hash bytea unique);
        insert into account (name) values ('admin')
        """,
    ),
    db.step(
      "create_farm",
      """
        create table farm (id bigserial primary key, name text not null);
        create table membership (
          farm_id bigint not null references farm,
          account_id bigint not null references account,
          role text not null,
          primary key (farm_id, account_id));
        create index membership_by_account on membership (account_id, farm_id)
        """,
    ),
    db.step(
      "create_bin",
      """
        create table bin (
          id bigserial primary key,
          farm_id bigint not null references farm,
          name text not null,
          name_key text not null,
          unique (farm_id, id),
          unique (farm_id, name_key))
        """,
    ),
    db.step(
      "create_field",
      """
        create table field (
          id bigserial primary key,
          farm_id bigint not null references farm,
          name text not null,
          name_key text not null,
          year integer not null,
          crop text not null,
          acres numeric(8, 2) not null check (acres > 0),
          insured_kg_per_acre numeric(6, 1) not null check (insured_kg_per_acre >= 0),
          unique (farm_id, id),
          unique (farm_id, year, crop, name_key))
        """,
    ),
    db.step(
      "create_record",
      """
        create table record (
          id bigserial primary key,
          farm_id bigint not null references farm,
          kind text not null,
          year integer not null,
          at timestamptz not null,
          bin_ids bigint[] not null,
          field_ids bigint[] not null,
          receipt_key text,
          entry jsonb not null,
          entered_by bigint not null references account,
          entered_at timestamptz not null default now(),
          voided_by bigint references account,
          voided_at timestamptz,
          void_reason text,
          check (num_nulls(voided_by, voided_at, void_reason) in (0, 3)));
        create index record_by_farm on record (farm_id, id);
        create index record_by_time on record (farm_id, at);
        create unique index receipt_once on record (farm_id, receipt_key)
          where voided_at is null
        """,
    ),

    // The database checks these before each commit, whatever made the change. The routes refuse
    // such a change first, so a broken rule is a bug.

    // Evidence is never changed or erased. All that can happen to a record is to be voided, once.
    db_rules.on_delete("record_is_never_erased", "record", "false"),
    db_rules.on_update(
      "record_is_only_voided",
      "record",
      """
        old.voided_at is null and new.voided_at is not null
        and (new.id, new.farm_id, new.kind, new.year, new.at, new.bin_ids, new.field_ids,
          new.receipt_key, new.entry, new.entered_by, new.entered_at)
        is not distinct from (old.id, old.farm_id, old.kind, old.year, old.at, old.bin_ids,
          old.field_ids, old.receipt_key, old.entry, old.entered_by, old.entered_at)
        """,
    ),

    // These two rules are no longer in force. They're replaced below, by names that end in _2.
    db_rules.on_insert(
      "record_is_entered_by_its_role",
      "record",
      """
        (select role from membership where farm_id = new.farm_id and account_id = new.entered_by)
        = case when new.entry->>'kind' in ('measurement', 'carryover', 'crop_failure')
          then 'adjuster' else 'farmer' end
        """,
    ),
    db_rules.on_update(
      "record_is_voided_by_its_role",
      "record",
      """
        (select role from membership where farm_id = new.farm_id and account_id = new.voided_by)
        = case when new.entry->>'kind' in ('measurement', 'carryover', 'crop_failure')
          then 'adjuster' else 'farmer' end
        """,
    ),

    // A live record's fields have to exist, with its farm, crop and year, or its report would
    // panic. That takes four rules, since one `always` rule would read all of a farm's records
    // whenever a field was added. This one makes `field_ids` list all that the entry names.
    db_rules.always(
      "record_lists_its_fields",
      "record",
      """
        to_jsonb(field_ids)
        @> coalesce(entry->'fields', entry->'from'->'fields', entry->'field', '[]')
        """,
    ),

    // This is no longer in force. The rule below whose name adds _2 is the second of the four.
    db_rules.on_insert(
      "record_names_its_crops_fields",
      "record",
      """
        new.field_ids <@ array(
          select id from field
          where id = any(new.field_ids) and farm_id = new.farm_id
            and year = new.year and crop = new.entry->>'crop')
        """,
    ),

    // These are the other two, which keep a field as its records found it.
    db_rules.on_update(
      "field_keeps_its_crop_and_year",
      "field",
      "(new.id, new.farm_id, new.year, new.crop) = (old.id, old.farm_id, old.year, old.crop)",
    ),
    db_rules.on_delete(
      "field_outlasts_its_live_records",
      "field",
      """
        not exists (
          select from record
          where farm_id = old.farm_id and old.id = any(field_ids) and voided_at is null)
        """,
    ),

    // This is no longer in force either, and is replaced in the same way.
    db_rules.on_insert(
      "record_arrives_voided_by_its_role",
      "record",
      """
        new.voided_by is null
        or (select role from membership where farm_id = new.farm_id and account_id = new.voided_by)
        = case when new.entry->>'kind' in ('measurement', 'carryover', 'crop_failure')
          then 'adjuster' else 'farmer' end
        """,
    ),

    // The next four rules are in force. They differ from those that they replace by allowing for
    // divisions. A record is entered and voided only by someone on its farm, in the role that knows
    // about it.
    db_rules.on_insert(
      "record_is_entered_by_its_role_2",
      "record",
      """
        (select role from membership where farm_id = new.farm_id and account_id = new.entered_by)
        = case when new.entry->>'kind' in ('measurement', 'carryover', 'crop_failure', 'division')
          then 'adjuster' else 'farmer' end
        """,
    ),
    db_rules.on_update(
      "record_is_voided_by_its_role_2",
      "record",
      """
        (select role from membership where farm_id = new.farm_id and account_id = new.voided_by)
        = case when new.entry->>'kind' in ('measurement', 'carryover', 'crop_failure', 'division')
          then 'adjuster' else 'farmer' end
        """,
    ),

    // An import may add a record that's already void.
    db_rules.on_insert(
      "record_arrives_voided_by_its_role_2",
      "record",
      """
        new.voided_by is null
        or (select role from membership where farm_id = new.farm_id and account_id = new.voided_by)
        = case when new.entry->>'kind' in ('measurement', 'carryover', 'crop_failure', 'division')
          then 'adjuster' else 'farmer' end
        """,
    ),

    // A new record's fields have its farm, year and crop. A division has its record's crop.
    db_rules.on_insert(
      "record_names_its_crops_fields_2",
      "record",
      """
        new.field_ids <@ array(
          select id from field
          where id = any(new.field_ids) and farm_id = new.farm_id and year = new.year
            and crop = coalesce(
              new.entry->>'crop',
              (select entry->>'crop' from record where id = (new.entry->>'record')::bigint)))
        """,
    ),

    // A division's parts are all of its record's fields and weight, and a record has one at most.
    db_rules.on_insert(
      "division_fits_its_record",
      "record",
      """
        new.entry->>'kind' <> 'division' or exists (
          select from record divided
          where divided.id = (new.entry->>'record')::bigint and divided.farm_id = new.farm_id
            and divided.field_ids = new.field_ids
            and (divided.field_ids, (divided.entry->'weight'->>'kg')::numeric) = (
              select array_agg(part.field order by part.field), sum(part.kg)
              from jsonb_to_recordset(new.entry->'parts') as part (field bigint, kg bigint)))
        """,
    ),
    db.step(
      "index_division_once",
      """
        create unique index concurrently if not exists division_once
          on record (farm_id, ((entry->>'record')::bigint))
          where entry->>'kind' = 'division' and voided_at is null
        """,
    ),

    // Each of these is dropped only once its replacement is in place.
    db_rules.drop("record_is_entered_by_its_role"),
    db_rules.drop("record_is_voided_by_its_role"),
    db_rules.drop("record_arrives_voided_by_its_role"),
    db_rules.drop("record_names_its_crops_fields"),

    // A record is its farm's and a key is its sender's, so no foreign key joins them. Neither is
    // ever erased.
    db.step(
      "create_record_key",
      """
        create table record_key (
          account_id bigint not null references account,
          key_hash bytea not null,
          request_hash bytea not null,
          record_id bigint not null,
          primary key (account_id, key_hash))
        """,
    ),
  ]
}
