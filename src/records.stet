// A farm's saved records, which are the evidence for its harvests. They're shown and voided here.
import error
import format
import json { AsText, Json }
import sql { Row }
import server/db { Page, Tx }
import server/http { Body, Request }
import server/verbs { Verbs }
import ./access { Member }
import ./crop_year { CropYear }
import ./entries { Entry, Kind }
import ./farms { Paging }
import ./names { Note }
import ./record_keys { KeyedRequest }

pub fn add_routes(edit router: http.Router<Text>) {
  router.change("POST /farms/:farm/records/:id/void", void)
  router.query("GET /farms/:farm/records", list_records)
  router.query("GET /farms/:farm/records/:id", show_record)
}

// ## Voiding

data Voiding is Json { reason: Note }

// A voided record no longer counts, but stays for reviewers to see.
fn void(member: Member, edit tx: Tx, request: Request, body: Body, id: Int, voiding: Voiding) {
  KeyedRequest.of(request, body).require_unused_key(member, edit tx)
  kind = error.found(tx.one<Kind>("select kind from {member.records()} where id = {id}"))
  if tx.execute_and_count(member.void_record(id, kind, voiding.reason)) == 0 {
    fail error.conflict("that record is already void", code: "already_void")
  }
}

// ## Showing

pub data Stored is Json, Row {
  id: Int,
  year: Int,
  entry: AsText<Entry>,
  entered_by: Int,
  entered_at: Moment,
  voided_by: Int?,
  voided_at: Moment?,
  void_reason: Text?,
}

pub data Record is Json { stored: format.Flat<Stored>, standard_kg: Int? }

pub fn Record.of(take stored: Stored) -> Record {
  standard_kg = stored.entry.value.standard_kg()
  Record { stored: format.Flat(stored), standard_kg }
}

data Filter is http.Query { year: CropYear? = none, bin: Int? = none, field: Int? = none }

fn list_records(member: Member, edit tx: Tx, filter: Filter, paging: Paging) -> Page<Record> {
  var rows = member.records()
  if filter.year is some(year) { rows = rows.where("year = {year}") }
  if filter.bin is some(bin) { rows = rows.where("{bin} = any(bin_ids)") }
  if filter.field is some(field) { rows = rows.where("{field} = any(field_ids)") }
  page = tx.page<Stored>(rows, "id", paging.page())
  Page { items: page.items.map(stored => Record.of(stored)), next: page.next }
}

fn show_record(member: Member, edit tx: Tx, id: Int) -> Record {
  Record.of(error.found(tx.find<Stored>(member.records(), id)))
}
