// A pretend farm grows two crops for three years, and knows what each field truly produced. Its
// paperwork is true, but arrives in no order, among wrong records that were voided.
import csv
import json { AsText }
import random
import server/row_ids { Id }
import ./entries { Entry, Origin, Part }
import ./grain { Floor, Rectangular, Standing, Weight }
import ./pools { Wait }
import ./yields { Finding }

const years: List<Int> = [2025, 2026, 2027]
const crops: List<Crop> = [:rye, :wheat]

type Grown = Int where 0 <= it <= 1  // a position in `crops`
type Plot = Int where 0 <= it <= 2
type BinId = Int where 0 <= it <= 2
type Kg = Int where 1 <= it <= 50

// Grain from a plot, which may have some from a second mixed in. If it's weighed, an adjuster may
// then say how it divided.
data Cut { grown: Grown, plot: Plot, kg: Kg, mixed_with: (Plot, Kg)?, is_divided: Bool }

type Work =
  | haul(cut: Cut, bin: BinId, is_weighed: Bool)
  | deliver(cut: Cut, is_fed: Bool)
  | move(from: BinId, to: BinId, kg: Kg, is_weighed: Bool)
  | take_out(bin: BinId, kg: Kg?, is_fed: Bool)  // None empties the bin, for either crop.
  | visit(bin: BinId)

// `at_once` gives the work the same time as the last, where the rules say which came first.
type Chore = later(Work) | at_once(Work) | voided(Work)

// Each bin ends the year with a carryover, or else with a visit. After those visits, grain may
// still be moved or sold in `spring`, with weights. A transfer's bins are visited again on July 1.
data Season { chores: List<Chore>, has_carryover: [Bool; 3], spring: List<Outflow> }
data Outflow { from: BinId, to: BinId?, kg: Kg }

fn field_id(year: Int, grown: Int, plot: Int) -> Int { year * 100 + grown * 10 + plot }

data Held { grown: Grown = 0, kg: Int = 0 }

// If there are `parts`, the entry has a live division into them.
data Paper { year: Int, entry: Entry, is_void: Bool, parts: List<Part> = [] }

// What's true of one crop in one year.
data Truth {
  produced: Map<Int, Int> = Map(),  // by field
  mixed: List<List<Int>> = [],      // the fields of each undivided load
  carryover_kg: Int? = none,
  is_all_weighed: Bool = true,
}

type Yard {
  year: CropYear = 2025,
  now: Moment = crop_year.start_of(2025),
  bins: [Held; 3] = [Held {}; 3],
  unconfirmed: List<BinId> = [],
  truths: Map<(Int, Int), Truth> = Map(),
  papers: List<Paper> = [],
}

fn dry(grown: Grown, kg: Int) -> Weight {
  Weight { kg, moisture_percent: crops[grown].standard_moisture }
}

// Each centimetre of depth is 1 kg.
fn standing(held: Held) -> Standing {
  Standing {
    floor: Floor.rectangular(Rectangular { length_m: 1, width_m: 0.1 }),
    depth_m: grain.Metres.units(held.kg),
    test_weight_kg_per_hl: 100,
    moisture_percent: crops[held.grown].standard_moisture,
  }
}

fn outgoing(at: Moment, grown: Grown, take from: Origin, kg: Int, is_fed: Bool) -> Entry {
  (crop, weight) = (crops[grown], dry(grown, kg))
  if is_fed { return :feeding(entries.Feeding { at, crop, from, weight }) }
  :sale(entries.Sale { at, crop, from, buyer: "Mill", receipt: "1", weight })
}

// The parts of the work's division, if it has one.
fn Work.parts(self, year: Int) -> List<Part> {
  (:haul(cut, _, true) | :deliver(cut, _)) = self else return []
  (plot, kg) = cut.mixed_with else return []
  if not cut.is_divided or plot == cut.plot { return [] }
  [
    Part { field: field_id(year, cut.grown, cut.plot), kg: cut.kg },
    Part { field: field_id(year, cut.grown, plot), kg },
  ]
}

// Returns the fields that the grain came from, and its weight.
fn Yard.cut(edit self, cut: Cut, is_divided: Bool) -> (List<Int>, Int) {
  old_kg = @bins.sum(held => if held.grown == cut.grown { held.kg } else { 0 })
  edit truth = @truths.get_or_insert((@year, cut.grown), Truth {})
  if truth.carryover_kg is none { truth.carryover_kg = old_kg }

  var parts: List<(Plot, Kg)> = [(cut.plot, cut.kg)]
  if cut.mixed_with is some(part) { parts.push(part) }
  ids = parts.map(((plot, _)) => field_id(@year, cut.grown, plot))
  for at, (_, kg) in parts { truth.produced.get_or_insert(ids[at], 0) += kg }
  if not is_divided { truth.mixed.push(ids) }
  (ids, parts.sum(((_, kg)) => kg))
}

fn Yard.can_take(self, bin: BinId, grown: Grown) -> Bool {
  @bins[bin].grown == grown or @bins[bin].kg == 0
}

// Puts grain in a bin, and returns its weight if that's recorded.
fn Yard.pour(edit self, bin: BinId, grown: Grown, kg: Int, is_weighed: Bool) -> Weight? {
  @bins[bin] = Held { grown, kg: @bins[bin].kg + kg }
  if is_weighed { return dry(grown, kg) }
  @truths.get_or_insert((@year, grown), Truth {}).is_all_weighed = false
  none
}

// Does the work and returns its record, or none if it can't be done.
fn Yard.work(edit self, work: Work) -> Entry? {
  (at, is_divided) = (@now, not work.parts(@year).is_empty())
  match work {
    :haul(cut, bin, is_weighed) => {
      // The three bins together then never hold more than one measurement can say.
      if not @can_take(bin, cut.grown) or @bins[bin].kg > 1000 { return none }
      (fields, kg) = @cut(cut, is_divided)
      weight = @pour(bin, cut.grown, kg, is_weighed)
      :load(entries.Load { at, crop: crops[cut.grown], fields, bin, weight })
    }
    :deliver(cut, is_fed) => {
      (fields, kg) = @cut(cut, is_divided)
      outgoing(at, cut.grown, :fields(fields), kg, is_fed)
    }
    :move(from_bin, to_bin, wanted, is_weighed) => {
      (grown, kg) = (@bins[from_bin].grown, min(wanted, @bins[from_bin].kg))
      if from_bin == to_bin or kg == 0 or not @can_take(to_bin, grown) { return none }
      @bins[from_bin].kg -= kg
      weight = @pour(to_bin, grown, kg, is_weighed)
      :transfer(entries.Transfer { at, crop: crops[grown], from_bin, to_bin, weight })
    }
    :take_out(bin, wanted, is_fed) => {
      kg = if wanted is some(most) { min(most, @bins[bin].kg) } else { @bins[bin].kg }
      if kg == 0 { return none }
      @bins[bin].kg -= kg
      outgoing(at, @bins[bin].grown, :bin(bin), kg, is_fed)
    }
    :visit(bin) => {
      held = @bins[bin]
      :measurement(entries.Measurement { at, crop: crops[held.grown], bin, grain: standing(held) })
    }
  }
}

// NOTES.md's order for records with the same time. Only a carryover is before any of these.
table Work.rank(self) -> Int {
  :haul(..) or :deliver(..) => 1
  :move(..)                 => 2
  :take_out(..)             => 3
  :visit(_)                 => 4
}

fn Yard.run(edit self, year: CropYear, season: Season) {
  @year = year
  @now = crop_year.start_of(year)
  var last_rank = 0
  for bin in replace(edit @unconfirmed, []) {
    @record(:visit(bin))
    last_rank = Work.visit(bin).rank()
  }

  for chore in season.chores {
    match chore {
      :voided(work) => {
        var imagined = Yard { ..copy self, papers: [] }
        if imagined.work(work) is some(entry) {
          @papers.push(Paper { year, entry, is_void: true, parts: work.parts(year) })
        }
      }
      :later(work) | :at_once(work) => {
        is_tie =
          chore is :at_once(_) and work is not :visit(_) | :deliver(..) and work.rank() > last_rank
        if not is_tie { @now += 1h }
        last_rank = if work is :deliver(..) { 3 } else { work.rank() }
        @record(work)
      }
    }
  }

  @end_year(season)
}

fn Yard.record(edit self, work: Work) {
  if @work(work) is some(entry) {
    @papers.push(Paper { year: @year, entry, is_void: false, parts: work.parts(@year) })
  }
}

fn Yard.end_year(edit self, season: Season) {
  year = @year + 1
  @now = crop_year.start_of(year) - 1ms * (season.spring.size + 1)
  for bin in 0..3 {
    if not season.has_carryover[bin] { @record(:visit(bin)) }
  }

  for Outflow { from, to, kg } in season.spring {
    @now += 1ms
    if season.has_carryover[from] or season.has_carryover[to else from] { continue }
    @record(if to is some(bin) { :move(from, bin, kg, true) } else { :take_out(from, kg, false) })
    if to is some(bin) {
      @unconfirmed.push_unique(from)
      @unconfirmed.push_unique(bin)
    }
  }

  for bin, held in copy @bins {
    if not season.has_carryover[bin] { continue }
    weight = dry(held.grown, held.kg)
    entry = Entry.carryover(entries.Carryover { year, crop: crops[held.grown], bin, weight })
    @papers.push(Paper { year, entry, is_void: false })
  }
}

// The papers as they're saved, numbered in a random order.
fn Yard.history(self, seed: u64) -> List<Stored> {
  var papers = copy @papers, rng = random.new(seed)
  rng.shuffle(edit papers)
  var history = List<Stored>()
  for paper in papers { file(edit history, paper) }
  for at, paper in papers {
    if not paper.parts.is_empty() { file(edit history, division_of(history[at], paper.parts)) }
  }

  history
}

fn file(edit history: List<Stored>, paper: Paper) {
  now = crop_year.start_of(2028)
  history.push(Stored {
    id: history.size + 1,
    year: paper.year,
    entry: AsText(paper.entry),
    entered_by: 2,
    entered_at: now,
    voided_by: if paper.is_void { some(2) } else { none },
    voided_at: if paper.is_void { some(now) } else { none },
    void_reason: if paper.is_void { some("a slip") } else { none },
  })
}

fn division_of(stored: Stored, take parts: List<Part>, is_void: Bool = false) -> Paper {
  entry = Entry.division(Division { record: stored.id, parts, reason: "the cart's scale" })
  Paper { year: stored.year, entry, is_void }
}

// Each is one acre, and is insured for 100 kg.
fn fields_in(year: Int) -> List<Field> {
  List.filled_by(6, at => Field {
    id: Id(field_id(year, at / 3, at % 3)),
    name: "",
    year,
    crop: crops[at / 3],
    acres: 1,
    insured_kg_per_acre: 100,
  })
}

fn expect_true(found: Harvest, truth: Truth) {
  expect found.harvest_kg == truth.produced.values().sum()
  expect found.carryover_kg == truth.carryover_kg
  expect (found.unexplained_kg, found.missing_kg, found.missing_in_harvest_kg) == (0, 0, 0)
  expect found.results.sum(finding => finding.fields.size) == 3
  for finding in found.results {
    ids = finding.fields.map(field => field.id)
    kg = ids.sum(id => truth.produced.get(id) else 0)
    expect finding.harvest_kg == kg
    expect finding.waiting_for == if kg == 0 { [Wait.load_records] } else { List<Wait>() }
    shortfall_kg = if kg == 0 { none } else { some(max(100 * ids.size - kg, 0)) }
    expect (if ids.size == 1 { finding.yield } else { finding.combined_yield })?.shortfall_kg
      == shortfall_kg

    expect_true_ranges(finding, truth)

    // Fields that share a load are together, and if all is weighed, nothing else joins them.
    expect truth.mixed.all(load => load.all(id => ids.has(id)) or not load.any(id => ids.has(id)))
    if truth.is_all_weighed and ids.size > 1 {
      expect ids.all(id => truth.mixed.any(load => load.has(id) and load.any(other => other != id)))
    }
  }
}

// What each field grew is within its range, and the least shortfall is never more than is owed.
fn expect_true_ranges(finding: Finding, truth: Truth) {
  if not finding.waiting_for.is_empty() {
    expect finding.ranges.is_empty() and finding.least_shortfall_kg is none
    return
  }

  expect finding.ranges.map(range => range.field) == finding.fields.map(field => field.id)
  var owed_kg = 0
  for range in finding.ranges {
    kg = truth.produced[range.field]
    shortfall_kg = max(100 - kg, 0)
    expect 0 <= range.least_kg <= kg <= range.most_kg <= finding.harvest_kg
    expect range.least_shortfall_kg <= shortfall_kg <= range.most_shortfall_kg
    expect finding.fields.size > 1 or range.least_kg == range.most_kg
    owed_kg += shortfall_kg
  }

  expect finding.least_shortfall_kg is some(least_kg) and least_kg <= owed_kg
}

// What a reviewer would work out that a bin opened with, from only the records in the report.
fn Report.opening_kg(self, crop: Crop, bin: Int) -> Int {
  var kg = 0
  for step in timeline_of(@records.map(record => copy record.stored.value)) {
    if step.year >= @year { break }
    match (step.events(crop).first() else continue).action {
      :stocktake(measured, found) if measured == bin => kg = found
      :transfer(_, to, some(moved)) if to == bin => kg += moved
      :transfer(from, _, some(taken)) | :removal(from, _, taken) if from == bin => kg -= taken
      else => {}
    }
  }

  kg
}

fn expect_true_reports(seasons: [Season], seed: u64) {
  var yard = Yard {}
  for at, season in seasons { yard.run(years[at], season) }

  history = yard.history(seed)
  for year in years {
    shown = report(year, fields_in(year), [], history)
    expect shown.crops.map(each => each.crop) == crops
    for grown, each in shown.crops {
      expect_true(each.harvest.value, yard.truths.get((year, grown)) else Truth {})
      for span in each.harvest.value.pools.flat_map(pool => copy pool.spans) {
        if span.opening_basis is :books | :unconfirmed {
          expect span.opening_kg == shown.opening_kg(each.crop, span.bin)
        }
      }
    }

    // The evidence has all of the year's records, even voided ones, and any that a span names.
    cited = shown.records.map(record => record.stored.value.id)
    expect history.all(stored => stored.year != year or cited.has(stored.id))
    for span in shown.crops.flat_map(
      each => each.harvest.value.pools.flat_map(pool => copy pool.spans)
    ) {
      expect span.records.all(id => cited.has(id))
      if span.opening_record is some(id) { expect cited.has(id) }
    }
  }
}

test "each year's report says what each crop's fields truly produced" (
  seasons: [Season; 3],
  seed: u64,
) {
  expect_true_reports(seasons, seed)
}

// Generated lists are mostly short, so these make full years. Each begins with no loads.
fn busy_season(edit rng: random.Rng) -> Season {
  (before_harvest, is_careful) = (rng.below(8), rng.below(2) == 0)
  var chores = List<Chore>()
  for done in 0..30 {
    (bin, kg, is_fed) = (rng.below(3), rng.below(50) + 1, rng.below(2) == 0)
    is_weighed = is_careful or rng.below(2) == 0
    mixed_with: (Plot, Kg)? = if rng.below(4) == 0 { (rng.below(3), 7) } else { none }
    is_divided = rng.below(2) == 0
    cut = Cut { grown: rng.below(2), plot: rng.below(3), kg, mixed_with, is_divided }
    work: Work = match rng.below(if done < before_harvest { 5 } else { 9 }) {
      0 | 1 => :move(bin, rng.below(3), kg, is_weighed)
      2 => :take_out(bin, kg, is_fed)
      3 => :take_out(bin, none, is_fed)
      4 => :visit(bin)
      5 => :deliver(cut, is_fed)
      else => :haul(cut, bin, is_weighed)
    }

    chores.push(match rng.below(5) {
      0 => :voided(work)
      1 | 2 => :at_once(work)
      else => :later(work)
    })
  }

  var spring = List<Outflow>()
  for _ in 0..rng.below(4) {
    to: BinId? = if rng.below(2) == 0 { rng.below(3) } else { none }
    spring.push(Outflow { from: rng.below(3), to, kg: rng.below(50) + 1 })
  }

  has_carryover = [rng.below(2) == 0, rng.below(2) == 0, rng.below(2) == 0]
  Season { chores, has_carryover, spring }
}

test "the reports are as true of busy years" (seed: u64) {
  var rng = random.new(seed)
  expect_true_reports([busy_season(edit rng), busy_season(edit rng), busy_season(edit rng)], seed)
}

test "a crop failure on any of its days belongs to its field's year, and changes no other" (
  seed: u64,
) {
  var rng = random.new(seed), yard = Yard {}
  for year in years { yard.run(year, busy_season(edit rng)) }
  history = yard.history(seed)

  // It's a field that the yard never cuts. There are 91 days from April 1 to July 1.
  failed_year = years[rng.below(3)]
  field = Field { ..copy fields_in(failed_year)[0], id: Id(1) }
  at = crop_year.start_of(failed_year) + 24h * (rng.below(91 + 365) - 91)
  entry = Entry.crop_failure(entries.CropFailure { at, crop: field.crop, field: 1, cause: "hail" })
  failure = Stored {
    id: history.size + 1,
    year: failed_year,
    entry: AsText(entry),
    entered_by: 3,
    entered_at: yard.now,
    voided_by: none,
    voided_at: none,
    void_reason: none,
  }

  for year in years {
    insured = fields_in(year) + [copy field].filter(_ => year == failed_year)
    shown = report(year, insured, [], history + [copy failure])
    if year == failed_year {
      expect shown.crops[0].harvest.value.results.last()?.yield?.kg_per_acre == 0
      expect shown.records.last()?.stored.value.id == failure.id
    } else {
      expect json.encode(shown) == json.encode(report(year, insured, [], history))
    }
  }
}

// ## Divisions, true or not

// Three busy years with no divisions. Some records are lost, and some loads' weights are far out.
fn garbled_history(edit rng: random.Rng) -> List<Stored> {
  var yard = Yard {}, history = List<Stored>()
  for year in years { yard.run(year, busy_season(edit rng)) }
  for edit paper in yard.papers {
    if rng.below(20) == 0 { paper.is_void = true }
    if rng.below(8) == 0 and edit paper.entry is :load(load) {
      load.weight = Weight { kg: rng.below(9000) + 2, moisture_percent: 17.3, dockage_percent: 2.5 }
    }

    file(edit history, paper)
  }

  history
}

// Adds a division of each of some shared records, with any parts that fit. Some are void.
fn with_divisions(history: [Stored], edit rng: random.Rng) -> List<Stored> {
  var divided = copy history
  for stored in history {
    mixed = stored.entry.value.mixed() else continue
    for is_void in [true, false] {
      kg = rng.below(mixed.kg - 1) + 1
      parts: List<Part> = [
        Part { field: mixed.fields[1], kg },
        Part { field: mixed.fields[0], kg: mixed.kg - kg },
      ]
      if rng.below(3) > 0 { file(edit divided, division_of(stored, parts, is_void)) }
    }
  }

  divided
}

// All that the report says of a crop, but for how its grain is shared among fields.
fn without_shares(crop: CropReport) -> Text {
  var found = copy crop.harvest.value
  found.results = []
  for edit pool in found.pools {
    for edit lot in pool.lots { lot.shares = [] }
  }

  json.encode(found)
}

test "a division only moves grain among fields, and changes no other year's report" (seed: u64) {
  var rng = random.new(seed)
  history = garbled_history(edit rng)
  divided = with_divisions(history, edit rng)
  for year in years {
    before = report(year, fields_in(year), [], history)
    after = report(year, fields_in(year), [], divided)
    expect after.crops.map(crop => without_shares(crop))
      == before.crops.map(crop => without_shares(crop))

    of_other_years = divided.filter(stored => stored.id <= history.size or stored.year != year)
    expect json.encode(report(year, fields_in(year), [], of_other_years)) == json.encode(before)
  }
}

test "fields that share a record stay together unless both it and its division are live" (
  seed: u64,
) {
  var rng = random.new(seed)
  history = with_divisions(garbled_history(edit rng), edit rng)
  live = history.filter(stored => stored.voided_at is none)
  for year in years {
    crops_shown = report(year, fields_in(year), [], history).crops
    for finding in crops_shown.flat_map(crop => copy crop.harvest.value.results) {
      ids = finding.fields.map(field => field.id)
      var divided_by = List<Int>()
      for stored in live {
        :fact(fact) = stored.entry.value.meaning() else continue
        named = fact.fields()
        if named.size < 2 or not named.any(id => ids.has(id)) { continue }
        division = live.first_where(other => {
          other.entry.value is :division(entry) and entry.record == stored.id
        })

        expect finding.joined_by.has(stored.id) == (division is none)
        if division is some(found) {
          divided_by.push(found.id)
        } else {
          expect named.all(id => ids.has(id)) and finding.yield is none
        }
      }

      expect finding.divided_by == divided_by.sorted()
    }
  }
}

// ## The sheet

// Each row's cells from `harvest_kg` on, by its field.
fn sheet_cells(shown: Report) -> List<(Int, List<Text>)> {
  csv.rows(shown.as_sheet(), ',')[1..].map(cells => {
    (cells[0].to_int() else panic("a row begins with its field's id"), copy cells[5..])
  })
}

test "with true records, any figure in the sheet is what its field truly grew or lacks" (
  seed: u64,
) {
  var rng = random.new(seed), yard = Yard {}
  for year in years { yard.run(year, busy_season(edit rng)) }
  history = yard.history(seed)
  for year in years {
    for (id, cells) in sheet_cells(report(year, fields_in(year), [], history)) {
      truth = yard.truths.get((year, id % 100 / 10)) else Truth {}
      kg = truth.produced.get(id) else 0
      if kg == 0 {
        expect cells == ["", "", "", "load_records"]
      } else if cells != ["", "", "", "reported_together"] {
        expect cells == ["{kg}", "{kg}.0", "{max(100 - kg, 0)}", ""]
      }
    }
  }
}

test "whatever the records are, the sheet has each field once, as the report has it" (seed: u64) {
  var rng = random.new(seed)
  history = with_divisions(garbled_history(edit rng), edit rng)
  for year in years {
    shown = report(year, fields_in(year), [], history)
    rows = sheet_cells(shown)
    expect rows.map(((id, _)) => id) == fields_in(year).map(field => field.id.value)

    results = shown.crops.flat_map(crop => copy crop.harvest.value.results)
    for (id, cells) in rows {
      finding = results.first_where(each => each.fields.any(field => field.id == id))
        else panic("each field is in a result")
      if finding.yield is some(given) {
        expect cells
          == ["{finding.harvest_kg}", json.encode(given.kg_per_acre), "{given.shortfall_kg}", ""]
      } else if finding.combined_yield is not none {
        expect cells == ["", "", "", "reported_together"]
      } else {
        waits = json.decode<List<Text>>(json.encode(finding.waiting_for))
        expect not waits.is_empty() and cells == ["", "", "", waits.join(" ")]
      }
    }
  }
}
