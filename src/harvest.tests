import random
import ./books { Action }
import ./history {
  events_of, feeding, fields_of, harvest_of, has_any_yield, has_load, is_load, load, measure, sale,
  transfer,
}
import ./pretend/one_crop {
  CarelessStep, LossyStep, OneCropFarm, Step, busy_steps, garbled_season, reweighed, scale, scaled,
  season_with_shared_loads, without_loads,
}

test "a field's harvest is its share of each bin, and what it delivered directly" {
  found = harvest_of(
    3,
    [load(1, 7, 30), load(2, 7, 10), :delivery([2], 7), :crop_failure(3), measure(7, 100)],
    last_year: [measure(7, 20), measure(8, 0)],
  )
  expect found.harvest_kg == 87 and found.carryover_kg == 20
  expect found.results.map(finding => finding.yield?.shortfall_kg)
    == [some(40), some(73), some(100)]
  expect found.results[1].sources == [Source { kg: 20, pool: 0 }, Source { kg: 7, record: 5 }]
  expect found.pools.flat_map(pool => pool.spans.map(span => span.bin)) == [7, 7]
}

test "a range never becomes a yield, even if its ends meet" {
  found = harvest_of(2, [:delivery([1], 30), :delivery([2], 120), :delivery([1, 2], 0)])
  expect found.results[0].ranges.map(range => (range.least_kg, range.most_kg))
    == [(30, 30), (120, 120)]
  expect found.results[0].yield is none and found.results[0].least_shortfall_kg == 70
}

test "a field whose crop failed has a range of nothing" {
  expect harvest_of(1, [:crop_failure(1)]).results[0].ranges == [
    yields.Range {
      field: 1,
      least_kg: 0,
      most_kg: 0,
      least_shortfall_kg: 100,
      most_shortfall_kg: 100,
    },
  ]
}

test "yields are withheld while over 5% more grain is unexplained" {
  counted = [load(1, 7, 90), measure(7, 100)]
  expect harvest_of(1, counted + [sale(7, 105)]).results[0].yield?.kg_per_acre == 100

  found = harvest_of(1, counted + [sale(7, 106)])
  expect found.harvest_kg == 100 and found.unexplained_kg == 6
  expect found.results[0].yield is none and found.results[0].waiting_for == [:explanation]
  expect found.results[0].ranges.is_empty() and found.results[0].least_shortfall_kg is none
}

test "yields are withheld if old grain vanished during harvest, since it may be in with the new" {
  old_grain = [measure(8, 20)]
  filled: List<Action> = [load(1, 7, 100), measure(7, 120)]
  found = harvest_of(1, filled + [measure(8, 0)], old_grain)
  expect found.missing_in_harvest_kg == 20 and found.results[0].waiting_for == [:explanation]

  // It's explained, it went before harvest, or it went after the new grain was counted.
  this_year = each(
    filled + [sale(8, 20), measure(8, 0)],
    [measure(8, 0)] + filled,
    filled + [measure(8, 20), measure(8, 0), measure(7, 0)],
  )
  expect harvest_of(1, this_year, old_grain).results[0].yield?.kg_per_acre == 120
}

test "a transfer from a bin that held an unknown amount waits for that bin's carryover" {
  // All 40 kg of last year's grain moved, and 100 kg grew.
  (last_year, this_year) =
    ([load(1, 7, 40)], [transfer(7, 8, 10), load(1, 8, 100), measure(7, 0), measure(8, 140)])
  found = harvest_of(1, this_year, last_year)
  expect found.harvest_kg == 0 and found.results[0].waiting_for == [:carryover]
  expect harvest_of(1, this_year, last_year + [measure(7, 40)]).results[0].yield?.kg_per_acre == 100
}

test "a transfer's wrong weight can't take new grain off the harvest unnoticed" {
  // Bin 7 had 40 kg of old grain, and the load brought 100.
  (harvest_begins, refill) = (Action.delivery([1], 0), load(1, 7, 100))
  seasons: List<(List<Action>, Int)> = [
    ([transfer(7, 8, 100), load(1, 8, 100), measure(7, 0), measure(8, 140)], 60),
    ([transfer(7, 8, 40), measure(7, 30), load(1, 8, 100), measure(8, 110)], 30),
    ([transfer(7, 8, 10), sale(8, 40), refill, measure(7, 100)], 30),
    ([harvest_begins, transfer(7, 8, 100), refill, measure(7, 100), measure(8, 40)], 60),
  ]
  (this_year, hidden_kg) = each(seasons)
  found = harvest_of(1, this_year, last_year: [measure(7, 40), measure(8, 0)])
  expect found.harvest_kg == 100 - hidden_kg and found.unexplained_kg == hidden_kg
  expect found.results[0].waiting_for == [:explanation]
}

test "nor can one that's dated before July 1" {
  last_year = [measure(7, 40), transfer(7, 8, 100), measure(7, 0)]
  this_year = [load(1, 8, 100), measure(8, 140)]
  found = harvest_of(1, this_year, last_year[..each(2, 3)])
  expect found.harvest_kg == 0 and found.unexplained_kg == 0
  expect found.results[0].waiting_for == [:carryover]

  // The filled bin's own carryover settles it.
  expect harvest_of(1, this_year, last_year + [measure(8, 40)]).results[0].yield?.kg_per_acre == 100
}

test "an unconfirmed stock is carryover and can go missing, but holds up no other pool" {
  (last_year, filled) = ([measure(7, 40), transfer(7, 8, 10)], [load(1, 9, 100), measure(9, 100)])
  found = harvest_of(1, filled + [measure(8, 6)], last_year)
  expect found.carryover_kg == 40 and found.missing_kg == 4 and found.missing_in_harvest_kg == 4
  expect found.results[0].yield?.kg_per_acre == 100
}

test "old grain that turns up withholds nothing, if no transfer can have taken it off the harvest" {
  this_year = each(
    [sale(7, 70), transfer(8, 7, 10), load(1, 7, 100), measure(7, 110)],
    [transfer(8, 9, 10), measure(9, 70), load(1, 8, 100), measure(8, 100)],
  )
  found = harvest_of(1, this_year, last_year: [measure(7, 40), measure(8, 10)])
  expect found.unexplained_kg == 0 and found.results[0].yield?.kg_per_acre == 100
}

test "old grain that turns up before harvest is carryover, even after an unweighed transfer" {
  // Bin 7 is cleaned out into bin 8, whose own 50 kg had no record.
  (before_harvest, left_kg) = each((measure(8, 60), 60), (sale(8, 60), 0))
  filled = each(7, 9)
  in_harvest = [load(1, filled, 100), measure(filled, 100), measure(8, left_kg)]
  found =
    harvest_of(1, [transfer(7, 8, none), before_harvest] + in_harvest, last_year: [measure(7, 10)])
  expect found.harvest_kg == 100

  // If bin 7 was filled, nothing says how much it had kept.
  expect (found.results[0].yield is none) == (filled == 7)
}

test "grain that no load leads to isn't harvest, even after an unweighed transfer" {
  // Bin 7 is cleaned out before it's filled, so no more than its 10 kg can have reached bin 8.
  (kg, stray_kg) = each((some(10), 0), (none, 50))
  this_year = [transfer(7, 8, kg), load(1, 7, 100), measure(7, 100), measure(8, 60)]
  found = harvest_of(1, this_year, last_year: [measure(7, 10)])
  expect found.harvest_kg == 100 and found.unexplained_kg == 50
  expect found.pools[0].spans.map(span => span.stray_kg) == [0, stray_kg]
}

test "old grain stays old when it's measured and moved back before harvest" {
  before_harvest = [transfer(7, 8, none), measure(8, 200), transfer(8, 7, 100)]
  found = harvest_of(1, before_harvest + [load(1, 7, 100), measure(7, 200)], [measure(7, 100)])
  expect found.harvest_kg == 100 and found.carryover_kg == 200
}

test "a new bin needs no carryover when it gives a little more than it was said to get" {
  this_year = [transfer(7, 8, 40), sale(8, 41), load(1, 8, 100), measure(8, 100)]
  found = harvest_of(1, this_year, last_year: [measure(7, 41)])
  expect found.results[0].yield?.kg_per_acre == 100
}

test "a crop with no records has no harvest and no yields" {
  found = harvest_of(2, [])
  expect found.harvest_kg == 0 and found.carryover_kg is none
  expect found.results.map(finding => copy finding.waiting_for)
    == [[:load_records], [:load_records]]
}

// ## Counting the harvest

test "true records give each reported field or group what it truly produced" (
  before: List<Step>,
  steps: List<Step>,
) {
  var farm = OneCropFarm { guesses: false }
  last_year = farm.season(before)
  found = harvest_of(3, farm.season(steps), last_year)
  expect found.harvest_kg == farm.produced.sum()
  expect found.unexplained_kg == 0 and found.missing_kg == 0
  for finding in found.results {
    truth = finding.fields.sum(field => farm.produced[field.id - 1])
    expect finding.harvest_kg == truth
    expect finding.waiting_for.is_empty() or (truth == 0 and finding.waiting_for == [:load_records])
  }
}

test "however wrong the transfers' weights are, old grain never raises the harvest" (
  before: List<Step>,
  steps: List<Step>,
) {
  var farm = OneCropFarm { guesses: true }
  last_year = farm.season(before)
  found = harvest_of(3, farm.season(steps), last_year)
  expect found.harvest_kg <= farm.produced.sum()
}

test "nor does old grain raise it when some bins weren't measured last year" (seed: u64) {
  var rng = random.new(seed)
  for _ in 0..20 {
    var farm = OneCropFarm { guesses: false }
    for step in busy_steps(edit rng) { farm.act(step) }
    last_year = farm.take_records()

    farm.guesses = true
    found = harvest_of(3, farm.season(busy_steps(edit rng)), last_year)
    expect found.harvest_kg <= farm.produced.sum()
  }
}

// Unless a pool is waiting, all that the harvest lacks counts toward withholding its yields.
fn expect_no_hidden_grain(found: Harvest, farm: OneCropFarm) {
  if found.pools.all(pool => pool.waiting_for.is_empty()) {
    expect farm.produced.sum() - found.harvest_kg <= found.unexplained_kg
  }
}

test "however wrong the transfers' weights are, what they take off the harvest is unexplained" (
  seed: u64,
) {
  var rng = random.new(seed)
  for _ in 0..20 {
    var farm = OneCropFarm { guesses: true }
    last_year = farm.season(busy_steps(edit rng))
    before_harvest = without_loads(busy_steps(edit rng))
    found = harvest_of(3, farm.season(before_harvest + busy_steps(edit rng)), last_year)
    expect_no_hidden_grain(found, farm)
  }
}

test "so is what last spring's wrong weights take off it, and they never raise it" (seed: u64) {
  var rng = random.new(seed)
  for _ in 0..20 {
    var farm = OneCropFarm { guesses: true }
    var last_year = farm.season(busy_steps(edit rng))
    for step in without_loads(busy_steps(edit rng)) { farm.act(step) }
    last_year += farm.take_records()

    found = harvest_of(3, farm.season(busy_steps(edit rng)), last_year)
    expect_no_hidden_grain(found, farm)
    expect found.harvest_kg <= farm.produced.sum()
  }
}

test "no yield rests on the weight of a transfer in any earlier year" (seed: u64) {
  var rng = random.new(seed)
  for _ in 0..20 {
    var farm = OneCropFarm { guesses: true, stocks: [200, 200, 200] }
    var earlier = farm.season([])
    for step in without_loads(busy_steps(edit rng)) { farm.act(step) }
    earlier += farm.take_records()

    farm.guesses = false
    var events = events_of(farm.season(busy_steps(edit rng)), earlier)
    for edit event in events[..rng.below(earlier.size + 1)] { event.year = 2023 }
    for finding in reconstruct(fields_of(3), events, 2026).results {
      if finding.waiting_for.is_empty() {
        expect finding.harvest_kg == finding.fields.sum(field => farm.produced[field.id - 1])
      }
    }
  }
}

test "in a farm's first year, old grain that's measured before harvest never counts" (seed: u64) {
  var rng = random.new(seed)
  for _ in 0..20 {
    var farm = OneCropFarm { guesses: false }
    for edit kg in farm.stocks { kg = rng.below(3) * 100 }
    for step in without_loads(busy_steps(edit rng)) { farm.act(step) }
    skips_empty_bins = rng.below(2) == 0
    for bin in 0..3 {
      if farm.stocks[bin] > 0 or not skips_empty_bins { farm.act(:visit(bin)) }
    }

    // If a bin was skipped, harvest begins before a transfer can leave old grain in it unmeasured.
    if skips_empty_bins { farm.act(:deliver(1, 1)) }
    for step in busy_steps(edit rng) { farm.act(step) }
    produced = farm.produced.sum()
    found = harvest_of(3, farm.season([]))
    is_waiting = found.pools.any(pool => not pool.waiting_for.is_empty())
    expect found.harvest_kg == produced or (is_waiting and found.harvest_kg < produced)
    expect found.missing_kg == 0 and found.missing_in_harvest_kg == 0
    expect skips_empty_bins or (not is_waiting and found.unexplained_kg == 0)
  }
}

test "bins that began empty never need a carryover, however wrong the weights are" (seed: u64) {
  var rng = random.new(seed)
  for _ in 0..20 {
    var farm = OneCropFarm { guesses: true, stocks: [200, 0, 0] }
    found = harvest_of(3, farm.season(busy_steps(edit rng)), last_year: [measure(0, 200)])
    expect found.results.all(finding => not finding.waiting_for.has(:carryover))
    expect found.harvest_kg <= farm.produced.sum()
    expect_no_hidden_grain(found, farm)
  }
}

// Whether any record could have brought this year's grain to a bin.
fn is_reached_by_a_load(bin: Int, actions: [Action]) -> Bool {
  var reached = Set<Int>()
  for action in actions {
    if action is :load(to, _, _) { reached.add(to) }
    if action is :transfer(from, to, _) and reached.has(from) { reached.add(to) }
  }

  reached.has(bin)
}

test "a heap of old grain in a bin that no load reached is never taken for harvest" (seed: u64) {
  // This is far more than all of the farm's other grain.
  heap_kg = 1_000_000_000
  var rng = random.new(seed)
  for _ in 0..20 {
    var farm = OneCropFarm { guesses: true, stocks: [100, 100, 100] }
    (last_year, bin) = (farm.season([]), rng.below(3))
    for step in busy_steps(edit rng) { farm.act(step) }
    if is_reached_by_a_load(bin, farm.actions) { continue }

    farm.act(:deliver(1, 1))
    farm.stocks[bin] += heap_kg
    found = harvest_of(3, farm.season([]), last_year)
    expect found.harvest_kg < heap_kg / 100 and not has_any_yield(found)
  }
}

test "once the bins are measured, nothing done with their grain changes a field's harvest" (
  steps: List<Step>,
  afterward: List<Step>,
) {
  var farm = OneCropFarm { guesses: true }
  counted = farm.season(steps)
  later = farm.season(without_loads(afterward))
  (first, second) = (harvest_of(3, counted), harvest_of(3, counted + later))
  expect first.results.map(finding => finding.harvest_kg)
    == second.results.map(finding => finding.harvest_kg)
}

// ## Loads that disagree with their bin

// Whether a lot is too far from the loads that it cites, whose records are numbered from 1.
fn is_far_from_loads(lot: Lot, actions: [Action]) -> Bool {
  var total_kg = 0, is_all_weighed = true
  for record in lot.shares.flat_map(share => copy share.records) {
    :load(_, _, weight) = actions[record - 1] else panic("a share cites only loads")
    if weight is some(kg) { total_kg += kg } else { is_all_weighed = false }
  }

  allowed_kg = max(total_kg * 3 / 20, 5000)
  lot.kg < total_kg - allowed_kg or (is_all_weighed and lot.kg > total_kg + allowed_kg)
}

// All but what's unexplained.
fn Harvest.other_totals(self) -> List<Int> {
  [@harvest_kg, @carryover_kg else 0, @missing_kg, @missing_in_harvest_kg]
}

test "whichever record is wrong, a lot that's far from its loads holds up just its pool's fields" (
  seed: u64,
) {
  var rng = random.new(seed)
  for _ in 0..20 {
    // The small farm's report shows all the other waits.
    small_records = garbled_season(edit rng)
    records = scaled(small_records)
    (small, found) = (harvest_of(3, small_records), harvest_of(3, records))
    expect found.other_totals() == small.other_totals().map(kg => kg * scale)

    spans = found.pools.flat_map(pool => copy pool.spans)
    expect found.unexplained_kg == small.unexplained_kg * scale
      or spans.any(span => large_early_find_kg(span, records, last_year: []) > 0)
    is_explained = (found.unexplained_kg + found.missing_in_harvest_kg) * 20 <= found.harvest_kg

    var held_up = Set<Int>()
    for at, pool in found.pools {
      for lot in pool.lots {
        disagrees = small.pools[at].harvest_kg > 0 and is_far_from_loads(lot, records)
        expect lot.disagrees_with_loads == disagrees
        if disagrees { held_up.add(at) }
      }

      if pool.harvest_kg > 0 and pool.has_unfit_gains(records) { held_up.add(at) }
    }

    for at, finding in found.results {
      var waits = Set.of(small.results[at].waiting_for)
      if not is_explained { waits.add(:explanation) }
      if finding.sources.any(source => source.pool is some(pool) and held_up.has(pool)) {
        waits.add(:correction)
      }

      expect Set.of(finding.waiting_for) == waits
      expect ((finding.yield else finding.combined_yield) is not none) == waits.is_empty()
    }
  }
}

// ## Grain that turns up in a bin of known stock

test "whether grain turns up in a known bin before the first load or after, as much is unexplained" (
  seed: u64,
) {
  var rng = random.new(seed)
  for _ in 0..20 {
    // No bin is loaded, and any amount that turns up is over 5,000 kg.
    records = garbled_season(edit rng)
      .filter(action => not is_load(action))
      .map(action => reweighed(action, kg => kg * 5001))
    var last_year = List.filled_by(3, bin => measure(bin, rng.below(3) * 5001))
    if rng.below(2) == 0 { last_year.push(sale(rng.below(3), 5001)) }

    first_load: List<Action> = [:delivery([1], 1)]
    unexplained_kg = harvest_of(1, first_load + records, last_year).unexplained_kg
    for this_year in [records + first_load, records + [:crop_failure(1)]] {
      found = harvest_of(1, this_year, last_year)
      expect found.unexplained_kg == unexplained_kg
      expect has_any_yield(found) == (unexplained_kg == 0)
    }
  }
}

// What turned up in a span before the first load, if its stock was known and that's over 5,000 kg.
fn large_early_find_kg(span: SpanEvidence, records: [Action], last_year: [Action]) -> Int {
  before_harvest = records[..records.find_where(action => is_load(action)) else records.size]
  early = harvest_of(3, before_harvest, last_year).pools.flat_map(pool => copy pool.spans)
  same = early.first_where(other => {
    other.bin == span.bin and other.opening_record == span.opening_record
  })

  kg = same?.found_kg else 0
  if span.opening_basis is :measured | :books and kg > 5000 { kg } else { 0 }
}

test "over 5,000 kg that turns up early in a known bin is unexplained, and changes no other weight" (
  seed: u64,
) {
  var rng = random.new(seed)
  for _ in 0..20 {
    // Less than that turns up on the small farm, so its report shows the other weights.
    small_before = garbled_season(edit rng)
    small_records =
      garbled_season(edit rng).filter(action => not is_load(action)) + garbled_season(edit rng)
    (last_year, records) = (scaled(small_before), scaled(small_records))
    (small, found) = (harvest_of(3, small_records, small_before), harvest_of(3, records, last_year))
    expect found.other_totals() == small.other_totals().map(kg => kg * scale)

    for at, pool in found.pools {
      var added_kg = 0, undoubted_kg = 0
      for i, span in pool.spans {
        (kg, small_span) = (large_early_find_kg(span, records, last_year), small.pools[at].spans[i])
        expect span.found_kg == small_span.found_kg * scale
        expect span.doubted_kg == if kg > 0 { 0 } else { small_span.doubted_kg * scale }
        added_kg += kg
        undoubted_kg += small_span.doubted_kg * scale - span.doubted_kg
      }

      // What was doubted may have counted already. With no loads, the pool's losses cancel a find.
      otherwise_kg = small.pools[at].unexplained_kg * scale
      expect otherwise_kg <= pool.unexplained_kg <= otherwise_kg + added_kg
      if not pool.lots.is_empty() {
        expect pool.unexplained_kg >= added_kg + max(otherwise_kg - undoubted_kg, 0)
      }
    }
  }
}

// ## Filled bins whose gains don't fit their pool's harvest

// What a span's records mean. `history` has both years', which are numbered from 1.
fn SpanEvidence.actions(self, history: [Action]) -> List<Action> {
  @records.map(record => copy history[record - 1])
}

// What a measured span adds to its filled bin's gain, by README.md.
fn SpanEvidence.new_kg(self, history: [Action]) -> Int {
  (some(gain_kg), some(closing_kg)) = (@gain_kg, @closing_kg) else panic("it was measured")
  has_own_stock = not @actions(history).any(action => {
    action is :load(..) or (action is :transfer(from, _, _) and from == @bin)
  })

  own_loss_kg = if has_own_stock {
    max(@opening_kg - @sold_kg - @fed_kg - closing_kg, 0)
  } else {
    0
  }

  gain_kg - @stray_kg + own_loss_kg
}

// The gain of each filled bin, or of several that unweighed transfers mixed. It's empty unless
// there are several such gains, and the loads name several fields.
fn PoolEvidence.rival_gains(self, history: [Action]) -> List<Int> {
  var labels = List.filled_by(@spans.size, at => at), fields = Set<Int>()
  for at, span in @spans {
    for record in span.records {
      if history[record - 1] is :load(_, ids, _) { fields.extend(ids) }
      if history[record - 1] is not :transfer(_, _, none) { continue }
      other = @spans.find_where(one => one.records.has(record)) else panic("this span has it")
      (from, to) = (labels[at], labels[other])
      labels = labels.map(label => if label == from { to } else { label })
    }
  }

  mixed = List.filled_by(@spans.size, at => at).group_by(at => labels[at]).values()
  filled = mixed.filter(group => group.any(at => has_load(@spans[at].actions(history))))
  if filled.size < 2 or fields.size < 2 { return [] }
  filled.map(group => group.sum(at => @spans[at].new_kg(history)))
}

// `self` has been counted, and has a harvest.
fn PoolEvidence.has_unfit_gains(self, history: [Action]) -> Bool {
  gains = @rival_gains(history)
  least_kg = gains.min() else return false
  least_kg <= 0 or (gains.sum() - @harvest_kg).abs() > max(@harvest_kg / 20, 5000)
}

test "a counted pool waits just if a lot disagrees, or its filled bins' gains don't fit" (
  seed: u64,
) {
  var rng = random.new(seed)
  for _ in 0..50 {
    var farm = OneCropFarm { guesses: true }
    (last_year, this_year) = farm.crowded_years(edit rng)
    for pool in harvest_of(3, this_year, last_year).pools.filter(pool => pool.harvest_kg > 0) {
      is_wrong = pool.lots.any(lot => lot.disagrees_with_loads)
        or pool.has_unfit_gains(last_year + this_year)
      expect pool.waiting_for == [Wait.correction].filter(_ => is_wrong)
    }
  }
}

// The one field whose grain a span held, if it began empty and no other grain can have reached it.
fn SpanEvidence.only_field(self, history: [Action]) -> Int? {
  var fields = Set<Int>()
  for action in @actions(history) {
    if action is :load(_, ids, _) { fields.extend(ids) }
    if action is :transfer(_, to, kg) and (to == @bin or kg is none) { return none }
  }

  if @opening_kg + @found_kg == 0 and fields.size == 1 { fields.keys()[0] } else { none }
}

test "where several fields fill a pool's bins, none is paid for what was measured in its own" (
  seed: u64,
) {
  var rng = random.new(seed)
  for _ in 0..50 {
    var farm = OneCropFarm { guesses: true }
    (last_year, this_year) = farm.crowded_years(edit rng)
    (found, history) = (harvest_of(3, this_year, last_year), last_year + this_year)
    paid = found.results.filter(finding => finding.waiting_for.is_empty())
    for pool in found.pools {
      if pool.rival_gains(history).is_empty() { continue }
      for span in pool.spans {
        id = span.only_field(history) else continue
        finding = paid.first_where(one => one.fields.any(field => field.id == id)) else continue
        seen_kg = (span.closing_kg else 0) + span.sold_kg + span.fed_kg
        expect finding.harvest_kg >= seen_kg - max(pool.harvest_kg / 20, 5000) - 1
      }
    }
  }
}

test "true records give each field its yield, however large the farm and its bins' gains" (
  seed: u64,
) {
  var rng = random.new(seed)
  for _ in 0..50 {
    var farm = OneCropFarm { guesses: false }
    (last_year, this_year) = farm.crowded_years(edit rng)
    for finding in harvest_of(3, this_year, last_year).results {
      kg = finding.fields.sum(field => farm.produced[field.id - 1]) * scale
      expect finding.harvest_kg == kg
      expect finding.waiting_for.is_empty() or (kg == 0 and finding.waiting_for == [:load_records])
    }
  }
}

// ## What joins fields

test "an unweighed load joins nothing in a lot of one field, even one that's joined elsewhere" {
  found = harvest_of(3, [
    :delivery([2, 3], 5),
    load(1, 7, none),
    :load(8, [1, 2], 10),
    measure(7, 9),
    measure(8, 10),
  ])
  expect found.results.map(finding => copy finding.joined_by) == [[1, 3]]
}

// Whether the lot that cites a load has several fields.
fn Harvest.is_in_mixed_lot(self, record: Int) -> Bool {
  @pools.flat_map(pool => copy pool.lots).any(lot => {
    lot.shares.any(share => share.records.has(record))
      and Set.of(lot.shares.flat_map(share => copy share.fields)).size > 1
  })
}

test "waiting or not, a result lists its shared records, and its unweighed loads in mixed lots" (
  seed: u64,
) {
  var rng = random.new(seed)
  for _ in 0..20 {
    records = season_with_shared_loads(edit rng)
    found = harvest_of(3, records)
    for finding in found.results {
      var expected = List<Int>()
      for at, action in records {
        (fields, is_joining) = match action {
          :load(_, ids, kg) => (ids, ids.size > 1 or (kg is none and found.is_in_mixed_lot(at + 1)))
          :delivery(ids, _) => (ids, ids.size > 1)
          else => continue
        }

        if is_joining and finding.fields.any(field => fields.has(field.id)) {
          expected.push(at + 1)
        }
      }

      expect finding.joined_by == expected
    }
  }
}

// ## Grain that leaves a bin with no record

test "whatever is forgotten in harvest, no yield is given on a harvest that's over 5% too high" (
  before: List<Step>,
  in_harvest: List<CarelessStep>,
  afterward: List<Step>,
) {
  var farm = OneCropFarm { guesses: false }
  last_year = farm.season(before)
  farm.produced = [0; 3]
  farm.act(:deliver(1, 1))
  for careless in in_harvest {
    match careless {
      :recorded(step) => farm.act(step)
      :forgotten(from, to, kg) => _ = farm.forget(from, to, kg)
    }
  }

  farm.act(:deliver(1, 1))
  produced = farm.produced.sum()
  found = harvest_of(3, farm.season(without_loads(afterward)), last_year)
  if has_any_yield(found) {
    expect (found.harvest_kg - produced) * 20 <= found.harvest_kg
  }
}

test "a loss in harvest counts in full, however its grain was moved or measured before and after" (
  before: List<Step>,
  filling: List<Step>,
  moving: List<Step>,
  in_harvest: List<LossyStep>,
  afterward: List<Step>,
  in_winter: List<LossyStep>,
) {
  var farm = OneCropFarm { guesses: false }
  last_year = farm.season(before)
  filled = farm.season(filling)
  for step in without_loads(moving) { farm.act(step) }
  farm.act(:deliver(1, 1))
  lost_kg = farm.lose(in_harvest)

  until_last_load = filled + farm.take_records()
  var since = farm.season(without_loads(afterward))
  _ = farm.lose(in_winter)
  since += farm.season([])

  whole_year = until_last_load + [:delivery([1], 1)] + since
  expect harvest_of(3, whole_year, last_year).missing_in_harvest_kg == lost_kg

  // The last load brings the loss to exactly 5% of the harvest, or leaves it just over.
  needed_kg = lost_kg * 20 - harvest_of(3, until_last_load, last_year).harvest_kg
  for kg in [needed_kg, needed_kg - 1].filter(kg => kg > 0) {
    found = harvest_of(3, until_last_load + [:delivery([1], kg)] + since, last_year)
    expect has_any_yield(found) == (kg == needed_kg)
  }
}

test "true records show nothing missing in harvest, whichever bins are still to be measured" (
  before: List<Step>,
  before_harvest: List<LossyStep>,
  steps: List<Step>,
) {
  var farm = OneCropFarm { guesses: false }
  last_year = farm.season(before)
  _ = farm.lose(before_harvest)
  found_early = farm.season([])
  for step in steps {
    farm.act(step)
    expect harvest_of(3, found_early + farm.actions, last_year).missing_in_harvest_kg == 0
  }
}

// ## A bin that loses its own stock

// What the measurement that ends `actions` lacks of its bin's own stock, and the position of the
// first action in that span. Each bin began the year with `opening_kg`.
fn own_loss_of(actions: [Action], opening_kg: Int) -> (Size, Size)? {
  :stocktake(bin, closing_kg) = try actions.last() else return none
  var own_kg = some(opening_kg), start = 0
  for at, action in actions[..actions.size - 1] {
    match action {
      :stocktake(measured, kg) if measured == bin => {
        own_kg = kg
        start = at + 1
      }
      :load(other, _, _) | :transfer(other, _, _) if other == bin => own_kg = none
      :removal(from, _, kg) if from == bin => own_kg = own_kg.map(held => held - kg)
      else => {}
    }
  }

  (try Size.of((try own_kg) - closing_kg), start)
}

test "a bin's loss of its own stock is missing, and otherwise counts as a feeding would" (
  seed: u64,
) {
  var rng = random.new(seed)
  for _ in 0..50 {
    var farm = OneCropFarm { guesses: false, stocks: [200, 200, 200] }
    last_year = farm.season([])
    records = farm.careless_season(edit rng)
    found = harvest_of(3, records, last_year)
    with_loads = found.pools.filter(pool => not pool.lots.is_empty())
    their_records = with_loads.flat_map(pool => pool.spans.flat_map(span => copy span.records))

    // Each feeding begins its span, so that it takes the bin's own grain, and none that came later.
    var feedings = List.filled(records.size, List<Action>()), lost_kg = 0, in_harvest_kg = 0
    for at, action in records {
      :stocktake(bin, _) = action else continue
      (kg, start) = own_loss_of(records[..at + 1], 200) else continue
      if not their_records.has(last_year.size + at + 1) { continue }
      feedings[start].push(feeding(bin, kg))
      lost_kg += kg
      if has_load(records[..at]) and has_load(records[start..]) { in_harvest_kg += kg }
    }

    with_feedings = List.filled_by(records.size, at => feedings[at] + [copy records[at]])
    fed = harvest_of(3, with_feedings.flat_map(actions => copy actions), last_year)
    expect found.results.map(finding => finding.harvest_kg)
      == fed.results.map(finding => finding.harvest_kg)
    expect found.unexplained_kg == fed.unexplained_kg
    expect found.missing_kg == fed.missing_kg + lost_kg
    expect found.missing_in_harvest_kg == fed.missing_in_harvest_kg + in_harvest_kg
  }
}
