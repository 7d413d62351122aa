// Sets whole reports against what the two-crop pretend farm truly grew.
import csv
import random
import server/row_ids { Id }
import ./entries { Entry }
import ./pools { Wait }
import ./pretend/two_crops {
  Paper, Season, Truth, TwoCropFarm, busy_farm, busy_season, crops, fields_in, file,
  garbled_history, with_divisions, years,
}
import ./yields { Finding }

fn expect_true(found: Harvest, truth: Truth) {
  expect found.harvest_kg == truth.produced.values().sum()
  expect found.carryover_kg == truth.carryover_kg
  expect (found.unexplained_kg, found.missing_kg, found.missing_in_harvest_kg) == (0, 0, 0)
  expect found.results.sum(finding => finding.fields.size) == 3
  for finding in found.results {
    ids = finding.fields.map(field => field.id)
    kg = ids.sum(id => truth.produced.get(id) else 0)
    expect finding.harvest_kg == kg
    expect finding.waiting_for == if kg == 0 { [Wait.load_records] } else { List<Wait>() }
    shortfall_kg = if kg == 0 { none } else { some(max(100 * ids.size - kg, 0)) }
    expect (if ids.size == 1 { finding.yield } else { finding.combined_yield })?.shortfall_kg
      == shortfall_kg

    expect_true_ranges(finding, truth)

    // Fields that share a load are together, and if all is weighed, nothing else joins them.
    expect truth.mixed.all(load => load.all(id => ids.has(id)) or not load.any(id => ids.has(id)))
    if truth.is_all_weighed and ids.size > 1 {
      expect ids.all(id => truth.mixed.any(load => load.has(id) and load.any(other => other != id)))
    }
  }
}

// What each field grew is within its range, and the least shortfall is never more than is owed.
fn expect_true_ranges(finding: Finding, truth: Truth) {
  if not finding.waiting_for.is_empty() {
    expect finding.ranges.is_empty() and finding.least_shortfall_kg is none
    return
  }

  expect finding.ranges.map(range => range.field) == finding.fields.map(field => field.id)
  var owed_kg = 0
  for range in finding.ranges {
    kg = truth.produced[range.field]
    shortfall_kg = max(100 - kg, 0)
    expect 0 <= range.least_kg <= kg <= range.most_kg <= finding.harvest_kg
    expect range.least_shortfall_kg <= shortfall_kg <= range.most_shortfall_kg
    expect finding.fields.size > 1 or range.least_kg == range.most_kg
    owed_kg += shortfall_kg
  }

  expect finding.least_shortfall_kg is some(least_kg) and least_kg <= owed_kg
}

// What a reviewer would work out that a bin opened with, from only the records in the report.
fn Report.opening_kg(self, crop: Crop, bin: Int) -> Int {
  var kg = 0
  for event in Timeline.of(@records.map(record => copy record.stored.value)).events(crop) {
    if event.year >= @year { break }
    match event.action {
      :stocktake(measured, found) if measured == bin => kg = found
      :transfer(_, to, some(moved)) if to == bin => kg += moved
      :transfer(from, _, some(taken)) | :removal(from, _, taken) if from == bin => kg -= taken
      else => {}
    }
  }

  kg
}

fn expect_true_reports(seasons: [Season], seed: u64) {
  var farm = TwoCropFarm {}
  for at, season in seasons { farm.run(years[at], season) }

  history = farm.history(seed)
  for year in years {
    shown = report(year, fields_in(year), [], history)
    expect shown.crops.map(each => each.crop) == crops
    for grown, each in shown.crops {
      expect_true(each.harvest.value, farm.truths.get((year, grown)) else Truth {})
      for span in each.harvest.value.pools.flat_map(pool => copy pool.spans) {
        if span.opening_basis is :books | :unconfirmed {
          expect span.opening_kg == shown.opening_kg(each.crop, span.bin)
        }
      }
    }

    // The evidence has all of the year's records, even voided ones, and any that a span names.
    cited = shown.records.map(record => record.stored.value.id)
    expect history.all(stored => stored.year != year or cited.has(stored.id))
    for span in shown.crops.flat_map(
      each => each.harvest.value.pools.flat_map(pool => copy pool.spans)
    ) {
      expect span.records.all(id => cited.has(id))
      if span.opening_record is some(id) { expect cited.has(id) }
    }
  }
}

test "each year's report says what each crop's fields truly produced" (
  seasons: [Season; 3],
  seed: u64,
) {
  expect_true_reports(seasons, seed)
}

test "the reports are as true of busy years" (seed: u64) {
  var rng = random.new(seed)
  expect_true_reports([busy_season(edit rng), busy_season(edit rng), busy_season(edit rng)], seed)
}

test "a crop failure on any of its days belongs to its field's year, and changes no other" (
  seed: u64,
) {
  var rng = random.new(seed)
  history = busy_farm(edit rng).history(seed)

  // It's a field that the farm never cuts. There are 91 days from April 1 to July 1.
  failed_year = years[rng.below(3)]
  field = Field { ..copy fields_in(failed_year)[0], id: Id(1) }
  at = crop_year.start_of(failed_year) + 24h * (rng.below(91 + 365) - 91)
  entry = Entry.crop_failure(entries.CropFailure { at, crop: field.crop, field: 1, cause: "hail" })
  var with_failure = copy history
  file(edit with_failure, Paper { year: failed_year, entry, is_void: false })

  for year in years {
    insured = fields_in(year) + [copy field].filter(_ => year == failed_year)
    shown = report(year, insured, [], with_failure)
    if year == failed_year {
      expect shown.crops[0].harvest.value.results.last()?.yield?.kg_per_acre == 0
      expect shown.records.last()?.stored.value.id == with_failure.size
    } else {
      expect json.encode(shown) == json.encode(report(year, insured, [], history))
    }
  }
}

// ## Divisions, true or not

// All that the report says of a crop, but for how its grain is shared among fields.
fn without_shares(crop: CropReport) -> Text {
  var found = copy crop.harvest.value
  found.results = []
  for edit pool in found.pools {
    for edit lot in pool.lots { lot.shares = [] }
  }

  json.encode(found)
}

test "a division only moves grain among fields, and changes no other year's report" (seed: u64) {
  var rng = random.new(seed)
  history = garbled_history(edit rng)
  divided = with_divisions(history, edit rng)
  for year in years {
    before = report(year, fields_in(year), [], history)
    after = report(year, fields_in(year), [], divided)
    expect after.crops.map(crop => without_shares(crop))
      == before.crops.map(crop => without_shares(crop))

    of_other_years = divided.filter(stored => stored.id <= history.size or stored.year != year)
    expect json.encode(report(year, fields_in(year), [], of_other_years)) == json.encode(before)
  }
}

test "fields that share a record stay together unless both it and its division are live" (
  seed: u64,
) {
  var rng = random.new(seed)
  history = with_divisions(garbled_history(edit rng), edit rng)
  live = history.filter(stored => stored.voided_at is none)
  for year in years {
    crops_shown = report(year, fields_in(year), [], history).crops
    for finding in crops_shown.flat_map(crop => copy crop.harvest.value.results) {
      ids = finding.fields.map(field => field.id)
      var divided_by = List<Int>()
      for stored in live {
        :fact(fact) = stored.entry.value.meaning() else continue
        named = fact.fields()
        if named.size < 2 or not named.any(id => ids.has(id)) { continue }
        division = live.first_where(other => {
          other.entry.value is :division(entry) and entry.record == stored.id
        })

        expect finding.joined_by.has(stored.id) == (division is none)
        if division is some(found) {
          divided_by.push(found.id)
        } else {
          expect named.all(id => ids.has(id)) and finding.yield is none
        }
      }

      expect finding.divided_by == divided_by.sorted()
    }
  }
}

// ## The sheet

// Each row's cells from `harvest_kg` on, by its field.
fn sheet_cells(shown: Report) -> List<(Int, List<Text>)> {
  csv.rows(shown.as_sheet(), ',')[1..].map(cells => {
    (cells[0].to_int() else panic("a row begins with its field's id"), copy cells[5..])
  })
}

test "with true records, any figure in the sheet is what its field truly grew or lacks" (
  seed: u64,
) {
  var rng = random.new(seed)
  farm = busy_farm(edit rng)
  history = farm.history(seed)
  for year in years {
    for (id, cells) in sheet_cells(report(year, fields_in(year), [], history)) {
      truth = farm.truths.get((year, id % 100 / 10)) else Truth {}
      kg = truth.produced.get(id) else 0
      if kg == 0 {
        expect cells == ["", "", "", "load_records"]
      } else if cells != ["", "", "", "reported_together"] {
        expect cells == ["{kg}", "{kg}.0", "{max(100 - kg, 0)}", ""]
      }
    }
  }
}

test "whatever the records are, the sheet has each field once, as the report has it" (seed: u64) {
  var rng = random.new(seed)
  history = with_divisions(garbled_history(edit rng), edit rng)
  for year in years {
    shown = report(year, fields_in(year), [], history)
    rows = sheet_cells(shown)
    expect rows.map(((id, _)) => id) == fields_in(year).map(field => field.id.value)

    results = shown.crops.flat_map(crop => copy crop.harvest.value.results)
    for (id, cells) in rows {
      finding = results.first_where(each => each.fields.any(field => field.id == id))
        else panic("each field is in a result")
      if finding.yield is some(given) {
        expect cells
          == ["{finding.harvest_kg}", json.encode(given.kg_per_acre), "{given.shortfall_kg}", ""]
      } else if finding.combined_yield is not none {
        expect cells == ["", "", "", "reported_together"]
      } else {
        waits = json.decode<List<Text>>(json.encode(finding.waiting_for))
        expect not waits.is_empty() and cells == ["", "", "", waits.join(" ")]
      }
    }
  }
}
