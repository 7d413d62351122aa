// The routes that enter and show a farm's records, which are the evidence for its harvests.
import error
import format
import json { AsText, Json }
import sql { Row }
import server/db { Page, Tx }
import server/http { Body, Created, Reply, Request }
import server/row
import server/verbs { Verbs }
import ./access { Member }
import ./crop_year { CropYear }
import ./entries { Entry, Kind, Outline }
import ./farms { Paging }
import ./grain { Standing }
import ./names { Note }
import ./record_keys { Sent }

// A report replays all of a farm's records. A large farm makes under 2,000 a year.
const max_records = 50_000

// How far a client's clock may be ahead of ours.
const clock_allowance = 5m

pub fn add_routes(edit router: http.Router<Text>) {
  router.change("POST /farms/:farm/loads", add_load)
  router.change("POST /farms/:farm/transfers", add_transfer)
  router.change("POST /farms/:farm/sales", add_sale)
  router.change("POST /farms/:farm/feedings", add_feeding)
  router.change("POST /farms/:farm/measurements", add_measurement)
  router.change("POST /farms/:farm/carryovers", add_carryover)
  router.change("POST /farms/:farm/crop-failures", add_crop_failure)
  router.change("POST /farms/:farm/divisions", add_division)
  router.change("POST /farms/:farm/records/:id/void", void)
  router.query("GET /farms/:farm/records", list_records)
  router.query("GET /farms/:farm/records/:id", show_record)
}

// ## Entering

data Added is Json { id: Int, year: Int, standard_kg: Int? }
data Entered { added: Added, is_repeat: Bool = false }

Entered is Reply {
  fn respond(take self) -> http.Response {
    response = Created(@added).respond()
    if @is_repeat { response.as_repeat() } else { response }
  }
}

fn add_load(
  member: Member,
  edit tx: Tx,
  request: Request,
  body: Body,
  new: entries.Load,
) -> Entered {
  enter(member, edit tx, Sent.of(request, body), :load(new))
}

fn add_transfer(
  member: Member,
  edit tx: Tx,
  request: Request,
  body: Body,
  new: entries.Transfer,
) -> Entered {
  enter(member, edit tx, Sent.of(request, body), :transfer(new))
}

fn add_sale(
  member: Member,
  edit tx: Tx,
  request: Request,
  body: Body,
  new: entries.Sale,
) -> Entered {
  enter(member, edit tx, Sent.of(request, body), :sale(new))
}

fn add_feeding(
  member: Member,
  edit tx: Tx,
  request: Request,
  body: Body,
  new: entries.Feeding,
) -> Entered {
  enter(member, edit tx, Sent.of(request, body), :feeding(new))
}

fn add_measurement(
  member: Member,
  edit tx: Tx,
  request: Request,
  body: Body,
  new: entries.Measurement,
) -> Entered {
  enter(member, edit tx, Sent.of(request, body), :measurement(new))
}

fn add_carryover(
  member: Member,
  edit tx: Tx,
  request: Request,
  body: Body,
  new: entries.Carryover,
) -> Entered {
  enter(member, edit tx, Sent.of(request, body), :carryover(new))
}

fn add_crop_failure(
  member: Member,
  edit tx: Tx,
  request: Request,
  body: Body,
  new: entries.CropFailure,
) -> Entered {
  enter(member, edit tx, Sent.of(request, body), :crop_failure(new))
}

fn add_division(
  member: Member,
  edit tx: Tx,
  request: Request,
  body: Body,
  new: entries.Division,
) -> Entered {
  enter(member, edit tx, Sent.of(request, body), :division(new))
}

// A repeat is answered before any check, since what the first request passed may have changed.
fn enter(member: Member, edit tx: Tx, sent: Sent, entry: Entry) -> Entered {
  if sent.earlier_record(member, edit tx) is some(id) {
    year = row.required(tx.one<Int>("select year from {member.records()} where id = {id}"))
    return Entered { added: Added { id, year, standard_kg: entry.standard_kg() }, is_repeat: true }
  }

  (outline, year) = if entry is :division(new) {
    check_division(member, edit tx, new)
  } else {
    check_entry(member, edit tx, entry)
  }

  id = save(member, edit tx, entry, outline, year)
  sent.keep_key(member, edit tx, id)
  Entered { added: Added { id, year, standard_kg: entry.standard_kg() } }
}

// Returns how a division is filed, which is with its record's time, fields and year, and no bin.
fn check_division(member: Member, edit tx: Tx, new: entries.Division) -> (Outline, Int) {
  member.require_role_for(:division)
  live = member.records().where("voided_at is null")
  divided = tx.find<Stored>(live, new.record)
    else fail error.bad_request("this farm has no such live record", code: "unknown_record")
  mixed = divided.entry.value.mixed() else fail error.bad_request(
    "the record must be a load, a sale or a feeding, with a weight and several fields",
    code: "not_divisible",
  )
  error.check(
    new.fits(mixed),
    "the parts must name each of the record's fields once, and add up to its kg",
    code: "wrong_parts",
  )

  earlier = tx.one<Int>("""
    select id from {live}
    where entry->>'kind' = 'division' and (entry->>'record')::bigint = {new.record}
    """)
  if earlier is not none {
    fail error.conflict("that record is already divided", code: "already_divided")
  }

  outline = divided.entry.value.outline() else panic("only a division has none")
  (Outline { ..outline, kind: :division, bins: [] }, divided.year)
}

// Returns the outline and the year of any other entry.
fn check_entry(member: Member, edit tx: Tx, entry: Entry) -> (Outline, Int) {
  outline = entry.outline() else panic("a division is checked against its record instead")
  member.require_role_for(outline.kind)
  if entry is :measurement(visit) { check_hopper(visit.grain) }
  years = outline.years()
  dated_year = years.first() else fail error.bad_request("its time is out of range")
  error.check(outline.at <= Clock.now() + clock_allowance, "its time is in the future")
  check_bins(member, edit tx, outline)
  year = year_of_fields(member, edit tx, outline, years) else dated_year
  (outline, year)
}

// Returns the record's id.
fn save(member: Member, edit tx: Tx, entry: Entry, outline: Outline, year: Int) -> Int {
  records = member.own_records(outline.kind)
  if row.required(tx.one<Int>("select count(*) from {member.records()}")) >= max_records {
    fail error.conflict("this farm has as many records as it may", code: "over_quota")
  }

  tx.execute_one<Int>("""
    insert into {records} (kind, year, at, bin_ids, field_ids, receipt_key, entry)
    values ({outline.kind}, {year}, {outline.at}, {outline.bins}::bigint[],
      {outline.fields}::bigint[], {entry.receipt_key()}, {AsText(entry)})
    on conflict (farm_id, receipt_key) where voided_at is null do nothing returning id
    """)
    else fail error.conflict("that receipt is already entered", code: "duplicate_receipt")
}

// A hopper is taken as full, so it would put grain in an empty bin. This isn't a rule of the type,
// since saved measurements may break it, and they still have to open.
fn check_hopper(standing: Standing) {
  error.check(
    standing.depth_m > 0 or standing.hopper_m == 0,
    "an empty bin has no hopper_m, and a cone of grain alone is entered as peak_m",
  )
}

fn check_bins(member: Member, edit tx: Tx, outline: Outline) {
  known = tx.all<Int>("select id from {member.bins()} where id = any({outline.bins})")
  error.check(known.size == outline.bins.size, "this farm has no such bin", code: "unknown_bin")

  at_once = tx.all<Kind>("""
    select distinct kind from {member.records()}
    where at = {outline.at} and bin_ids && {outline.bins}::bigint[] and voided_at is null
    """)
  if at_once.any(kind => entries.clashes(kind, outline.kind)) {
    fail error.conflict(
      "a bin's measurement or carryover can't have the same time as another of its records",
      code: "same_time",
    )
  }
}

// Checks the fields that an entry names, and returns their year, or none if it names none.
fn year_of_fields(member: Member, edit tx: Tx, outline: Outline, years: [CropYear]) -> Int? {
  known = tx.all<Int>("""
    select year from {member.fields()}
    where id = any({outline.fields}) and crop = {outline.crop} and year = any({years})
    """)
  error.check(
    known.size == outline.fields.size,
    "each field must be this farm's, with that crop in that crop year",
    code: "unknown_field",
  )
  known.first()
}

// ## Correcting

data Voiding is Json { reason: Note }

// A voided record no longer counts, but stays for reviewers to see.
fn void(member: Member, edit tx: Tx, request: Request, body: Body, id: Int, voiding: Voiding) {
  Sent.of(request, body).check_key(member, edit tx)
  kind = error.found(tx.one<Kind>("select kind from {member.records()} where id = {id}"))
  if tx.execute_and_count(member.void_record(id, kind, voiding.reason)) == 0 {
    fail error.conflict("that record is already void", code: "already_void")
  }
}

// ## Showing

pub data Stored is Json, Row {
  id: Int,
  year: Int,
  entry: AsText<Entry>,
  entered_by: Int,
  entered_at: Moment,
  voided_by: Int?,
  voided_at: Moment?,
  void_reason: Text?,
}

pub data Record is Json { stored: format.Flat<Stored>, standard_kg: Int? }

pub fn Record.of(take stored: Stored) -> Record {
  standard_kg = stored.entry.value.standard_kg()
  Record { stored: format.Flat(stored), standard_kg }
}

data Filter is http.Query { year: CropYear? = none, bin: Int? = none, field: Int? = none }

fn list_records(member: Member, edit tx: Tx, filter: Filter, paging: Paging) -> Page<Record> {
  var rows = member.records()
  if filter.year is some(year) { rows = rows.where("year = {year}") }
  if filter.bin is some(bin) { rows = rows.where("{bin} = any(bin_ids)") }
  if filter.field is some(field) { rows = rows.where("{field} = any(field_ids)") }
  page = tx.page<Stored>(rows, "id", paging.page())
  Page { items: page.items.map(stored => Record.of(stored)), next: page.next }
}

fn show_record(member: Member, edit tx: Tx, id: Int) -> Record {
  Record.of(error.found(tx.find<Stored>(member.records(), id)))
}
