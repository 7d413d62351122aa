// The tables. Every statement in the program is checked against them.
import server/db
import server/idempotency_sql

pub type Migrations {}

// At startup the server runs any of these that it hasn't run before. To change a table, add a step
// at the end, and never edit one that has run.
pub Migrations is db.Schema {
  steps = [
    db.app_id("4a4c331685418225"),
    idempotency_sql.create_table,
    db.step(
      "create_account",
      """
        create table account (
          id bigserial primary key,
          name text not null,
          token_hash bytea unique);
        insert into account (name) values ('admin')
        """,
    ),
    db.step(
      "create_farm",
      """
        create table farm (id bigserial primary key, name text not null);
        create table membership (
          farm_id bigint not null references farm,
          account_id bigint not null references account,
          role text not null,
          primary key (farm_id, account_id));
        create index membership_by_account on membership (account_id, farm_id)
        """,
    ),
    db.step(
      "create_bin",
      """
        create table bin (
          id bigserial primary key,
          farm_id bigint not null references farm,
          name text not null,
          name_key text not null,
          unique (farm_id, id),
          unique (farm_id, name_key))
        """,
    ),
    db.step(
      "create_field",
      """
        create table field (
          id bigserial primary key,
          farm_id bigint not null references farm,
          name text not null,
          name_key text not null,
          year integer not null,
          crop text not null,
          acres numeric(8, 2) not null check (acres > 0),
          insured_kg_per_acre numeric(6, 1) not null check (insured_kg_per_acre >= 0),
          unique (farm_id, id),
          unique (farm_id, year, crop, name_key))
        """,
    ),
    db.step(
      "create_record",
      """
        create table record (
          id bigserial primary key,
          farm_id bigint not null references farm,
          kind text not null,
          year integer not null,
          at timestamptz not null,
          bin_ids bigint[] not null,
          field_ids bigint[] not null,
          receipt_key text,
          entry jsonb not null,
          entered_by bigint not null references account,
          entered_at timestamptz not null default now(),
          voided_by bigint references account,
          voided_at timestamptz,
          void_reason text,
          check (num_nulls(voided_by, voided_at, void_reason) in (0, 3)));
        create index record_by_farm on record (farm_id, id);
        create index record_by_time on record (farm_id, at);
        create unique index receipt_once on record (farm_id, receipt_key)
          where voided_at is null
        """,
    ),
  ]
}
