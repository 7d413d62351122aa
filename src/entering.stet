// The routes that enter a farm's records, and the checks that a new record has to pass.
import error
import json { AsText, Json }
import server/db { Tx }
import server/http { Body, Created, Reply, Request }
import server/row
import server/verbs { Verbs }
import ./access { Member }
import ./entries {
  Carryover, CropFailure, Division, Entry, Fact, Feeding, Kind, Load, Measurement, Sale, Transfer,
}
import ./grain { Standing }
import ./record_keys { KeyedRequest }
import ./records { Stored }

// A report replays all of a farm's records. A large farm makes under 2,000 a year.
const max_records = 50_000

// How far a client's clock may be ahead of ours.
const clock_allowance = 5m

pub fn add_routes(edit router: http.Router<Text>) {
  router.change("POST /farms/:farm/loads", add_load)
  router.change("POST /farms/:farm/transfers", add_transfer)
  router.change("POST /farms/:farm/sales", add_sale)
  router.change("POST /farms/:farm/feedings", add_feeding)
  router.change("POST /farms/:farm/measurements", add_measurement)
  router.change("POST /farms/:farm/carryovers", add_carryover)
  router.change("POST /farms/:farm/crop-failures", add_crop_failure)
  router.change("POST /farms/:farm/divisions", add_division)
}

data Summary is Json { id: Int, year: Int, standard_kg: Int? }
data Added { summary: Summary, is_repeat: Bool }

Added is Reply {
  fn respond(take self) -> http.Response {
    response = Created(@summary).respond()
    if @is_repeat { response.as_repeat() } else { response }
  }
}

fn add_load(by: Member, edit tx: Tx, head: Request, body: Body, new: Load) -> Added {
  enter(by, edit tx, head, body, :load(new))
}

fn add_transfer(by: Member, edit tx: Tx, head: Request, body: Body, new: Transfer) -> Added {
  enter(by, edit tx, head, body, :transfer(new))
}

fn add_sale(by: Member, edit tx: Tx, head: Request, body: Body, new: Sale) -> Added {
  enter(by, edit tx, head, body, :sale(new))
}

fn add_feeding(by: Member, edit tx: Tx, head: Request, body: Body, new: Feeding) -> Added {
  enter(by, edit tx, head, body, :feeding(new))
}

fn add_measurement(by: Member, edit tx: Tx, head: Request, body: Body, new: Measurement) -> Added {
  enter(by, edit tx, head, body, :measurement(new))
}

fn add_carryover(by: Member, edit tx: Tx, head: Request, body: Body, new: Carryover) -> Added {
  enter(by, edit tx, head, body, :carryover(new))
}

fn add_crop_failure(by: Member, edit tx: Tx, head: Request, body: Body, new: CropFailure) -> Added {
  enter(by, edit tx, head, body, :crop_failure(new))
}

fn add_division(by: Member, edit tx: Tx, head: Request, body: Body, new: Division) -> Added {
  enter(by, edit tx, head, body, :division(new))
}

// What's saved beside an entry, to find it by.
data Filing { kind: Kind, year: Int, at: Moment, bins: List<Int>, fields: List<Int> }

// A repeat is answered before any check, since what the first request passed may have changed.
fn enter(member: Member, edit tx: Tx, head: Request, body: Body, entry: Entry) -> Added {
  keyed = KeyedRequest.of(head, body)
  earlier = keyed.earlier_record(member, edit tx)
  (id, year) = if earlier is some(first) {
    (first, row.required(tx.one<Int>("select year from {member.records()} where id = {first}")))
  } else {
    filing = check_entry(member, edit tx, entry)
    saved = save(member, edit tx, entry, filing)
    keyed.keep_key(member, edit tx, saved)
    (saved, filing.year)
  }

  summary = Summary { id, year, standard_kg: entry.standard_kg() }
  Added { summary, is_repeat: earlier is not none }
}

// Returns the record's id.
fn save(member: Member, edit tx: Tx, entry: Entry, filing: Filing) -> Int {
  records = member.own_records(filing.kind)
  if row.required(tx.one<Int>("select count(*) from {member.records()}")) >= max_records {
    fail error.conflict("this farm has as many records as it may", code: "over_quota")
  }

  tx.execute_one<Int>("""
    insert into {records} (kind, year, at, bin_ids, field_ids, receipt_key, entry)
    values ({filing.kind}, {filing.year}, {filing.at}, {filing.bins}::bigint[],
      {filing.fields}::bigint[], {entry.receipt_key()}, {AsText(entry)})
    on conflict (farm_id, receipt_key) where voided_at is null do nothing returning id
    """)
    else fail error.conflict("that receipt is already entered", code: "duplicate_receipt")
}

// ## Checks

fn check_entry(member: Member, edit tx: Tx, entry: Entry) -> Filing {
  meaning = entry.meaning()
  member.require_role_for(meaning.kind())
  if entry is :measurement(visit) { check_hopper(visit.grain) }
  match meaning {
    :fact(fact) => check_fact(member, edit tx, fact)
    :division(division) => check_division(member, edit tx, division)
  }
}

fn check_fact(member: Member, edit tx: Tx, fact: Fact) -> Filing {
  dated_year = fact.years().first() else fail error.bad_request("its time is out of range")
  error.check(fact.at <= Clock.now() + clock_allowance, "its time is in the future")
  check_bins(member, edit tx, fact)
  year = year_of_fields(member, edit tx, fact) else dated_year
  Filing { kind: fact.kind, year, at: fact.at, bins: fact.bins(), fields: fact.fields() }
}

// A division is filed with its record's year, time and fields, and no bin.
fn check_division(member: Member, edit tx: Tx, new: Division) -> Filing {
  live = member.records().where("voided_at is null")
  divided = tx.find<Stored>(live, new.record)
    else fail error.bad_request("this farm has no such live record", code: "unknown_record")
  mixed = divided.entry.value.mixed() else fail error.bad_request(
    "the record must be a load, a sale or a feeding, with a weight and several fields",
    code: "not_divisible",
  )
  error.check(
    new.fits(mixed),
    "the parts must name each of the record's fields once, and add up to its kg",
    code: "wrong_parts",
  )

  earlier = tx.one<Int>("""
    select id from {live}
    where entry->>'kind' = 'division' and (entry->>'record')::bigint = {new.record}
    """)
  if earlier is not none {
    fail error.conflict("that record is already divided", code: "already_divided")
  }

  Filing { kind: :division, year: divided.year, at: mixed.at, bins: [], fields: mixed.fields }
}

// A hopper is taken as full, so it would put grain in an empty bin. This isn't a rule of the type,
// since saved measurements may break it, and they still have to open.
fn check_hopper(standing: Standing) {
  error.check(
    standing.depth_m > 0 or standing.hopper_m == 0,
    "an empty bin has no hopper_m, and a cone of grain alone is entered as peak_m",
  )
}

fn check_bins(member: Member, edit tx: Tx, fact: Fact) {
  bins = fact.bins()
  known = tx.all<Int>("select id from {member.bins()} where id = any({bins})")
  error.check(known.size == bins.size, "this farm has no such bin", code: "unknown_bin")

  at_once = tx.all<Kind>("""
    select distinct kind from {member.records()}
    where at = {fact.at} and bin_ids && {bins}::bigint[] and voided_at is null
    """)
  if at_once.any(kind => entries.clashes(kind, fact.kind)) {
    fail error.conflict(
      "a bin's measurement or carryover can't have the same time as another of its records",
      code: "same_time",
    )
  }
}

// Checks the fields that a fact names, and returns their year, or none if it names none.
fn year_of_fields(member: Member, edit tx: Tx, fact: Fact) -> Int? {
  fields = fact.fields()
  known = tx.all<Int>("""
    select year from {member.fields()}
    where id = any({fields}) and crop = {fact.crop} and year = any({fact.years()})
    """)
  error.check(
    known.size == fields.size,
    "each field must be this farm's, with that crop in that crop year",
    code: "unknown_field",
  )
  known.first()
}
