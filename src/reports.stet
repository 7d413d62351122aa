// A farm's report for one crop year. It's worked out afresh from the records at each request.
import format { Flat }
import json { Json }
import server/db
import server/http
import server/verbs { Verbs }
import ./access { Member }
import ./bins { Bin }
import ./crop_year { CropYear }
import ./entries { Kind }
import ./fields { Field }
import ./grain { Crop, Percent }
import ./harvest { Harvest }
import ./records { Record, Stored }
import ./sheet
import ./timeline { Timeline }
import ./yields { InsuredField }

pub fn add_routes(edit router: http.Router<Text>) {
  // These allow for a farm that's at all of its quotas. Half of its records may be divisions into
  // 50 parts, and its report then takes about 1 GiB.
  router.with(http.Options { cpu: 10s, memory: 2 << 30 }, group => {
    group.read("GET /farms/:farm/harvests/:year", show_report)
    group.read("GET /farms/:farm/harvests/:year/fields.csv", show_sheet)
  })
}

data CropReport is Json { crop: Crop, standard_moisture_percent: Percent, harvest: Flat<Harvest> }

// `records` has all of the year's, voided or not, and any other that a span rests on.
data Report is Json { year: Int, crops: List<CropReport>, bins: List<Bin>, records: List<Record> }

fn show_report(member: Member, request: http.Request, year: CropYear) -> http.Response {
  (insured, farm_bins, history) = read_farm(member, year)
  http.json(200, request.compute(() => json.encode(report(year, insured, farm_bins, history))))
}

fn show_sheet(member: Member, request: http.Request, year: CropYear) -> http.Response {
  (insured, farm_bins, history) = read_farm(member, year)
  text = request.compute(() => report(year, insured, farm_bins, history).as_sheet())
  http.bytes(200, "text/csv; charset=utf-8", text.into_bytes())
}

// All that the year's report is worked out from, as it was at one moment.
fn read_farm(member: Member, year: CropYear) -> (List<Field>, List<Bin>, List<Stored>) {
  db.snapshot(
    tx => (
      tx.all<Field>("select * from {member.fields()} where year = {year} order by id"),
      tx.all<Bin>("select id, name from {member.bins()} order by id"),
      tx.all<Stored>("""
        select * from {member.records()}
        where year <= {year} or (year = {year + 1} and kind = {Kind.carryover}) order by id
        """),
    )
  )
}

fn report(year: CropYear, insured: [Field], farm_bins: [Bin], history: [Stored]) -> Report {
  timeline = Timeline.of(history)
  var crops = List<CropReport>(), cited = Set<Int>()
  for crop in Crop.all {
    crop_fields = insured.filter(field => field.crop == crop).map(field => as_insured(field))
    if crop_fields.is_empty() { continue }

    found = harvest.reconstruct(crop_fields, timeline.events(crop), year)
    for pool in found.pools {
      for span in pool.spans {
        cited.extend(span.earlier_records)
        cited.extend(span.records)
        if span.opening_record is some(record) { cited.add(record) }
      }
    }

    crops.push(CropReport {
      crop,
      standard_moisture_percent: crop.standard_moisture,
      harvest: Flat(found),
    })
  }

  evidence = history.filter(stored => stored.year == year or cited.has(stored.id))
  Report { year, crops, bins: copy farm_bins, records: evidence.map(stored => Record.of(stored)) }
}

fn Report.as_sheet(self) -> Text {
  sheet.text(@crops.flat_map(each => sheet.rows_of(each.crop, each.harvest.value.results)))
}

fn as_insured(field: Field) -> InsuredField {
  InsuredField {
    id: field.id.value,
    name: field.name,
    acres: field.acres,
    insured_kg_per_acre: field.insured_kg_per_acre,
  }
}
