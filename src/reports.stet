// A farm's report for one crop year. It's worked out afresh from the records at each request.
import format { Flat }
import json { Json }
import server/db
import server/http
import server/verbs { Verbs }
import ./access { Member }
import ./bins { Bin }
import ./books { Event }
import ./crop_year { CropYear }
import ./entries { Division, Fact, Kind }
import ./fields { Field }
import ./grain { Crop, Percent }
import ./harvest { Harvest }
import ./records { Record, Stored }
import ./sheet
import ./yields { InsuredField }

pub fn add_routes(edit router: http.Router<Text>) {
  // These allow for a farm that's at all of its quotas. Half of its records may be divisions into
  // 50 parts, and its report then takes about 1 GiB.
  router.with(http.Options { cpu: 10s, memory: 2 << 30 }, group => {
    group.read("GET /farms/:farm/harvests/:year", show_report)
    group.read("GET /farms/:farm/harvests/:year/fields.csv", show_sheet)
  })
}

data CropReport is Json { crop: Crop, standard_moisture_percent: Percent, harvest: Flat<Harvest> }

// `records` has all of the year's, voided or not, and any other that a span rests on.
data Report is Json { year: Int, crops: List<CropReport>, bins: List<Bin>, records: List<Record> }

fn show_report(member: Member, request: http.Request, year: CropYear) -> http.Response {
  (insured, farm_bins, history) = read_farm(member, year)
  http.json(200, request.compute(() => json.encode(report(year, insured, farm_bins, history))))
}

fn show_sheet(member: Member, request: http.Request, year: CropYear) -> http.Response {
  (insured, farm_bins, history) = read_farm(member, year)
  text = request.compute(() => report(year, insured, farm_bins, history).as_sheet())
  http.bytes(200, "text/csv; charset=utf-8", text.into_bytes())
}

// All that the year's report is worked out from, as it was at one moment.
fn read_farm(member: Member, year: CropYear) -> (List<Field>, List<Bin>, List<Stored>) {
  db.snapshot(
    tx => (
      tx.all<Field>("select * from {member.fields()} where year = {year} order by id"),
      tx.all<Bin>("select id, name from {member.bins()} order by id"),
      tx.all<Stored>("""
        select * from {member.records()}
        where year <= {year} or (year = {year + 1} and kind = {Kind.carryover}) order by id
        """),
    )
  )
}

fn report(year: CropYear, insured: [Field], farm_bins: [Bin], history: [Stored]) -> Report {
  timeline = timeline_of(history)
  var crops = List<CropReport>(), cited = Set<Int>()
  for crop in Crop.all {
    crop_fields = insured.filter(field => field.crop == crop).map(field => as_insured(field))
    if crop_fields.is_empty() { continue }

    found = harvest.reconstruct(crop_fields, timeline.flat_map(step => step.events(crop)), year)
    for pool in found.pools {
      for span in pool.spans {
        cited.extend(span.earlier_records)
        cited.extend(span.records)
        if span.opening_record is some(record) { cited.add(record) }
      }
    }

    crops.push(CropReport {
      crop,
      standard_moisture_percent: crop.standard_moisture,
      harvest: Flat(found),
    })
  }

  evidence = history.filter(stored => stored.year == year or cited.has(stored.id))
  Report { year, crops, bins: copy farm_bins, records: evidence.map(stored => Record.of(stored)) }
}

fn Report.as_sheet(self) -> Text {
  sheet.text(@crops.flat_map(each => sheet.rows_of(each.crop, each.harvest.value.results)))
}

fn as_insured(field: Field) -> InsuredField {
  InsuredField {
    id: field.id.value,
    name: field.name,
    acres: field.acres,
    insured_kg_per_acre: field.insured_kg_per_acre,
  }
}

// A record that counts, the year whose books it belongs in, and when it enters them.
data Step { record: Int, year: Int, at: Moment, fact: Fact, division: LiveDivision? }

data LiveDivision { id: Int, entry: Division }

// They're listed by the record that each divides.
fn live_divisions(history: [Stored]) -> Map<Int, LiveDivision> {
  var divisions = Map<Int, LiveDivision>()
  for stored in history {
    if stored.voided_at is none and stored.entry.value is :division(entry) {
      divisions[entry.record] = LiveDivision { id: stored.id, entry }
    }
  }

  divisions
}

// Records count in the order that they happened, whatever order they were entered in.
fn timeline_of(history: [Stored]) -> List<Step> {
  var steps = List<Step>(), divisions = live_divisions(history)
  for stored in history {
    if stored.voided_at is not none { continue }
    :fact(fact) = stored.entry.value.meaning() else continue

    // A carryover is the last measurement of the year before, and so what its own year opens with.
    year = if fact.kind == :carryover { stored.year - 1 } else { stored.year }

    // A crop failure in spring has to come after all of the year before.
    var at = fact.at
    if fact.kind == :crop_failure { at = max(at, crop_year.start_of(year)) }
    division = divisions.swap_remove(stored.id)
    steps.push(Step { record: stored.id, year, at, fact, division })
  }

  steps.sort_by(step => (step.at, Int(step.fact.kind), step.fact.at, step.record))
  steps
}

// A divided record is an event for each of its fields.
fn Step.events(self, crop: Crop) -> List<Event> {
  if @fact.crop != crop {
    // A bin holds one crop at a time, so measuring one there finds none of any other.
    :stocktake(bin, _) = @fact.action else return []
    return [Event { record: @record, year: @year, action: :stocktake(bin, 0) }]
  }

  division = @division else return [Event { record: @record, year: @year, action: @fact.action }]
  division.entry.actions(@fact.action).map(action => {
    Event { record: @record, year: @year, action, division: division.id }
  })
}
