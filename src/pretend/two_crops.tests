// A pretend farm that grows two crops for three years, and knows what each field truly produced.
// Its paperwork is true, but arrives in no order, among wrong records that were voided.
import json { AsText }
import random
import server/row_ids { Id }
import /src/crop_year { CropYear }
import /src/entries { Division, Entry, Origin, Part }
import /src/fields { Field }
import /src/grain { Crop, Floor, Rectangular, Standing, Weight }
import /src/records { Stored }

pub const years: List<Int> = [2025, 2026, 2027]
pub const crops: List<Crop> = [:rye, :wheat]

pub type Grown = Int where 0 <= it <= 1  // a position in `crops`
pub type Plot = Int where 0 <= it <= 2
pub type BinId = Int where 0 <= it <= 2
pub type Kg = Int where 1 <= it <= 50

// Grain from a plot, which may have some from a second mixed in. If it's weighed, an adjuster may
// then say how it divided.
pub data Cut { grown: Grown, plot: Plot, kg: Kg, mixed_with: (Plot, Kg)?, is_divided: Bool }

pub type Work =
  | haul(cut: Cut, bin: BinId, is_weighed: Bool)
  | deliver(cut: Cut, is_fed: Bool)
  | move(from: BinId, to: BinId, kg: Kg, is_weighed: Bool)
  | take_out(bin: BinId, kg: Kg?, is_fed: Bool)  // None empties the bin, for either crop.
  | visit(bin: BinId)

// `at_once` gives the work the same time as the last, where the rules say which came first.
pub type Chore = later(Work) | at_once(Work) | voided(Work)

// Each bin ends the year with a carryover, or else with a visit. After those visits, grain may
// still be moved or sold in `spring`, with weights. A transfer's bins are visited again on July 1.
pub data Season { chores: List<Chore>, has_carryover: [Bool; 3], spring: List<Outflow> }
pub data Outflow { from: BinId, to: BinId?, kg: Kg }

fn field_id(year: Int, grown: Int, plot: Int) -> Int { year * 100 + grown * 10 + plot }

pub data Held { grown: Grown = 0, kg: Int = 0 }

// If there are `parts`, the entry has a live division into them.
pub data Paper { year: Int, entry: Entry, is_void: Bool, parts: List<Part> = [] }

// What's true of one crop in one year.
pub data Truth {
  produced: Map<Int, Int> = Map(),  // by field
  mixed: List<List<Int>> = [],      // the fields of each undivided load
  carryover_kg: Int? = none,
  is_all_weighed: Bool = true,
}

pub data TwoCropFarm {
  year: CropYear = 2025,
  now: Moment = crop_year.start_of(2025),
  bins: [Held; 3] = [Held {}; 3],
  unconfirmed: List<BinId> = [],
  truths: Map<(Int, Int), Truth> = Map(),
  papers: List<Paper> = [],
}

fn dry(grown: Grown, kg: Int) -> Weight {
  Weight { kg, moisture_percent: crops[grown].standard_moisture }
}

// Each centimetre of depth is 1 kg.
fn standing(held: Held) -> Standing {
  Standing {
    floor: Floor.rectangular(Rectangular { length_m: 1, width_m: 0.1 }),
    depth_m: grain.Metres.units(held.kg),
    test_weight_kg_per_hl: 100,
    moisture_percent: crops[held.grown].standard_moisture,
  }
}

fn outgoing(at: Moment, grown: Grown, take from: Origin, kg: Int, is_fed: Bool) -> Entry {
  (crop, weight) = (crops[grown], dry(grown, kg))
  if is_fed { return :feeding(entries.Feeding { at, crop, from, weight }) }
  :sale(entries.Sale { at, crop, from, buyer: "Mill", receipt: "1", weight })
}

// The parts of the work's division, if it has one.
fn Work.parts(self, year: Int) -> List<Part> {
  (:haul(cut, _, true) | :deliver(cut, _)) = self else return []
  (plot, kg) = cut.mixed_with else return []
  if not cut.is_divided or plot == cut.plot { return [] }
  [
    Part { field: field_id(year, cut.grown, cut.plot), kg: cut.kg },
    Part { field: field_id(year, cut.grown, plot), kg },
  ]
}

// Returns the fields that the grain came from, and its weight.
fn TwoCropFarm.cut(edit self, cut: Cut, is_divided: Bool) -> (List<Int>, Int) {
  old_kg = @bins.sum(held => if held.grown == cut.grown { held.kg } else { 0 })
  edit truth = @truths.get_or_insert((@year, cut.grown), Truth {})
  if truth.carryover_kg is none { truth.carryover_kg = old_kg }

  var parts: List<(Plot, Kg)> = [(cut.plot, cut.kg)]
  if cut.mixed_with is some(part) { parts.push(part) }
  ids = parts.map(((plot, _)) => field_id(@year, cut.grown, plot))
  for at, (_, kg) in parts { truth.produced.get_or_insert(ids[at], 0) += kg }
  if not is_divided { truth.mixed.push(ids) }
  (ids, parts.sum(((_, kg)) => kg))
}

fn TwoCropFarm.can_take(self, bin: BinId, grown: Grown) -> Bool {
  @bins[bin].grown == grown or @bins[bin].kg == 0
}

// Puts grain in a bin, and returns its weight if that's recorded.
fn TwoCropFarm.pour(edit self, bin: BinId, grown: Grown, kg: Int, is_weighed: Bool) -> Weight? {
  @bins[bin] = Held { grown, kg: @bins[bin].kg + kg }
  if is_weighed { return dry(grown, kg) }
  @truths.get_or_insert((@year, grown), Truth {}).is_all_weighed = false
  none
}

// Does the work and returns its record, or none if it can't be done.
fn TwoCropFarm.work(edit self, work: Work) -> Entry? {
  (at, is_divided) = (@now, not work.parts(@year).is_empty())
  match work {
    :haul(cut, bin, is_weighed) => {
      // The three bins together then never hold more than one measurement can say.
      if not @can_take(bin, cut.grown) or @bins[bin].kg > 1000 { return none }
      (fields, kg) = @cut(cut, is_divided)
      weight = @pour(bin, cut.grown, kg, is_weighed)
      :load(entries.Load { at, crop: crops[cut.grown], fields, bin, weight })
    }
    :deliver(cut, is_fed) => {
      (fields, kg) = @cut(cut, is_divided)
      outgoing(at, cut.grown, :fields(fields), kg, is_fed)
    }
    :move(from_bin, to_bin, wanted, is_weighed) => {
      (grown, kg) = (@bins[from_bin].grown, min(wanted, @bins[from_bin].kg))
      if from_bin == to_bin or kg == 0 or not @can_take(to_bin, grown) { return none }
      @bins[from_bin].kg -= kg
      weight = @pour(to_bin, grown, kg, is_weighed)
      :transfer(entries.Transfer { at, crop: crops[grown], from_bin, to_bin, weight })
    }
    :take_out(bin, wanted, is_fed) => {
      kg = if wanted is some(most) { min(most, @bins[bin].kg) } else { @bins[bin].kg }
      if kg == 0 { return none }
      @bins[bin].kg -= kg
      outgoing(at, @bins[bin].grown, :bin(bin), kg, is_fed)
    }
    :visit(bin) => {
      held = @bins[bin]
      :measurement(entries.Measurement { at, crop: crops[held.grown], bin, grain: standing(held) })
    }
  }
}

// NOTES.md's order for records with the same time. Only a carryover is before any of these.
table Work.rank(self) -> Int {
  :haul(..) or :deliver(..) => 1
  :move(..)                 => 2
  :take_out(..)             => 3
  :visit(_)                 => 4
}

pub fn TwoCropFarm.run(edit self, year: CropYear, season: Season) {
  @year = year
  @now = crop_year.start_of(year)
  var last_rank = 0
  for bin in replace(edit @unconfirmed, []) {
    @record(:visit(bin))
    last_rank = Work.visit(bin).rank()
  }

  for chore in season.chores {
    match chore {
      :voided(work) => {
        var imagined = TwoCropFarm { ..copy self, papers: [] }
        if imagined.work(work) is some(entry) {
          @papers.push(Paper { year, entry, is_void: true, parts: work.parts(year) })
        }
      }
      :later(work) | :at_once(work) => {
        is_tie =
          chore is :at_once(_) and work is not :visit(_) | :deliver(..) and work.rank() > last_rank
        if not is_tie { @now += 1h }
        last_rank = if work is :deliver(..) { 3 } else { work.rank() }
        @record(work)
      }
    }
  }

  @end_year(season)
}

fn TwoCropFarm.record(edit self, work: Work) {
  if @work(work) is some(entry) {
    @papers.push(Paper { year: @year, entry, is_void: false, parts: work.parts(@year) })
  }
}

fn TwoCropFarm.end_year(edit self, season: Season) {
  year = @year + 1
  @now = crop_year.start_of(year) - 1ms * (season.spring.size + 1)
  for bin in 0..3 {
    if not season.has_carryover[bin] { @record(:visit(bin)) }
  }

  for Outflow { from, to, kg } in season.spring {
    @now += 1ms
    if season.has_carryover[from] or season.has_carryover[to else from] { continue }
    @record(if to is some(bin) { :move(from, bin, kg, true) } else { :take_out(from, kg, false) })
    if to is some(bin) {
      @unconfirmed.push_unique(from)
      @unconfirmed.push_unique(bin)
    }
  }

  for bin, held in copy @bins {
    if not season.has_carryover[bin] { continue }
    weight = dry(held.grown, held.kg)
    entry = Entry.carryover(entries.Carryover { year, crop: crops[held.grown], bin, weight })
    @papers.push(Paper { year, entry, is_void: false })
  }
}

// The papers as they're saved, numbered in a random order.
pub fn TwoCropFarm.history(self, seed: u64) -> List<Stored> {
  var papers = copy @papers, rng = random.new(seed)
  rng.shuffle(edit papers)
  var history = List<Stored>()
  for paper in papers { file(edit history, paper) }
  for at, paper in papers {
    if not paper.parts.is_empty() { file(edit history, division_of(history[at], paper.parts)) }
  }

  history
}

// Saves a paper as the next record.
pub fn file(edit history: List<Stored>, paper: Paper) {
  now = crop_year.start_of(2028)
  history.push(Stored {
    id: history.size + 1,
    year: paper.year,
    entry: AsText(paper.entry),
    entered_by: 2,
    entered_at: now,
    voided_by: if paper.is_void { some(2) } else { none },
    voided_at: if paper.is_void { some(now) } else { none },
    void_reason: if paper.is_void { some("a slip") } else { none },
  })
}

fn division_of(stored: Stored, take parts: List<Part>, is_void: Bool = false) -> Paper {
  entry = Entry.division(Division { record: stored.id, parts, reason: "the cart's scale" })
  Paper { year: stored.year, entry, is_void }
}

// Each is one acre, and is insured for 100 kg.
pub fn fields_in(year: Int) -> List<Field> {
  List.filled_by(6, at => Field {
    id: Id(field_id(year, at / 3, at % 3)),
    name: "",
    year,
    crop: crops[at / 3],
    acres: 1,
    insured_kg_per_acre: 100,
  })
}

// ## Ways to draw a history

// Generated lists are mostly short, so these make full years. Each begins with no loads.
pub fn busy_season(edit rng: random.Rng) -> Season {
  (before_harvest, is_careful) = (rng.below(8), rng.below(2) == 0)
  var chores = List<Chore>()
  for done in 0..30 {
    (bin, kg, is_fed) = (rng.below(3), rng.below(50) + 1, rng.below(2) == 0)
    is_weighed = is_careful or rng.below(2) == 0
    mixed_with: (Plot, Kg)? = if rng.below(4) == 0 { (rng.below(3), 7) } else { none }
    is_divided = rng.below(2) == 0
    cut = Cut { grown: rng.below(2), plot: rng.below(3), kg, mixed_with, is_divided }
    work: Work = match rng.below(if done < before_harvest { 5 } else { 9 }) {
      0 | 1 => :move(bin, rng.below(3), kg, is_weighed)
      2 => :take_out(bin, kg, is_fed)
      3 => :take_out(bin, none, is_fed)
      4 => :visit(bin)
      5 => :deliver(cut, is_fed)
      else => :haul(cut, bin, is_weighed)
    }

    chores.push(match rng.below(5) {
      0 => :voided(work)
      1 | 2 => :at_once(work)
      else => :later(work)
    })
  }

  var spring = List<Outflow>()
  for _ in 0..rng.below(4) {
    to: BinId? = if rng.below(2) == 0 { rng.below(3) } else { none }
    spring.push(Outflow { from: rng.below(3), to, kg: rng.below(50) + 1 })
  }

  has_carryover = [rng.below(2) == 0, rng.below(2) == 0, rng.below(2) == 0]
  Season { chores, has_carryover, spring }
}

// A farm that has been through three busy years.
pub fn busy_farm(edit rng: random.Rng) -> TwoCropFarm {
  var farm = TwoCropFarm {}
  for year in years { farm.run(year, busy_season(edit rng)) }
  farm
}

// Three busy years with no divisions. Some records are lost, and some loads' weights are far out.
pub fn garbled_history(edit rng: random.Rng) -> List<Stored> {
  var farm = busy_farm(edit rng), history = List<Stored>()
  for edit paper in farm.papers {
    if rng.below(20) == 0 { paper.is_void = true }
    if rng.below(8) == 0 and edit paper.entry is :load(load) {
      load.weight = Weight { kg: rng.below(9000) + 2, moisture_percent: 17.3, dockage_percent: 2.5 }
    }

    file(edit history, paper)
  }

  history
}

// Adds a division of each of some shared records, with any parts that fit. Some are void.
pub fn with_divisions(history: [Stored], edit rng: random.Rng) -> List<Stored> {
  var divided = copy history
  for stored in history {
    mixed = stored.entry.value.mixed() else continue
    for is_void in [true, false] {
      kg = rng.below(mixed.kg - 1) + 1
      parts: List<Part> = [
        Part { field: mixed.fields[1], kg },
        Part { field: mixed.fields[0], kg: mixed.kg - kg },
      ]
      if rng.below(3) > 0 { file(edit divided, division_of(stored, parts, is_void)) }
    }
  }

  divided
}
