// Sets a crop's harvest against what the pretend farm truly grew.
import random
import /src/books { Action }
import /src/harvest { Harvest, reconstruct }
import /src/history { events_of, fields_of, harvest_of, has_any_yield, measure }
import ./one_crop { OneCropFarm, Step, busy_steps, without_loads }

test "true records give each reported field or group what it truly produced" (
  before: List<Step>,
  steps: List<Step>,
) {
  var farm = OneCropFarm { guesses: false }
  last_year = farm.season(before)
  found = harvest_of(3, farm.season(steps), last_year)
  expect found.harvest_kg == farm.produced.sum()
  expect found.unexplained_kg == 0 and found.missing_kg == 0
  for finding in found.results {
    truth = finding.fields.sum(field => farm.produced[field.id - 1])
    expect finding.harvest_kg == truth
    expect finding.waiting_for.is_empty() or (truth == 0 and finding.waiting_for == [:load_records])
  }
}

test "however wrong the transfers' weights are, old grain never raises the harvest" (
  before: List<Step>,
  steps: List<Step>,
) {
  var farm = OneCropFarm { guesses: true }
  last_year = farm.season(before)
  found = harvest_of(3, farm.season(steps), last_year)
  expect found.harvest_kg <= farm.produced.sum()
}

test "nor does old grain raise it when some bins weren't measured last year" (seed: u64) {
  var rng = random.new(seed)
  for _ in 0..20 {
    var farm = OneCropFarm { guesses: false }
    for step in busy_steps(edit rng) { farm.act(step) }
    last_year = farm.take_records()

    farm.guesses = true
    found = harvest_of(3, farm.season(busy_steps(edit rng)), last_year)
    expect found.harvest_kg <= farm.produced.sum()
  }
}

// Unless a pool is waiting, all that the harvest lacks counts toward withholding its yields.
fn expect_no_hidden_grain(found: Harvest, farm: OneCropFarm) {
  if found.pools.all(pool => pool.waiting_for.is_empty()) {
    expect farm.produced.sum() - found.harvest_kg <= found.unexplained_kg
  }
}

test "however wrong the transfers' weights are, what they take off the harvest is unexplained" (
  seed: u64,
) {
  var rng = random.new(seed)
  for _ in 0..20 {
    var farm = OneCropFarm { guesses: true }
    last_year = farm.season(busy_steps(edit rng))
    before_harvest = without_loads(busy_steps(edit rng))
    found = harvest_of(3, farm.season(before_harvest + busy_steps(edit rng)), last_year)
    expect_no_hidden_grain(found, farm)
  }
}

test "so is what last spring's wrong weights take off it, and they never raise it" (seed: u64) {
  var rng = random.new(seed)
  for _ in 0..20 {
    var farm = OneCropFarm { guesses: true }
    var last_year = farm.season(busy_steps(edit rng))
    for step in without_loads(busy_steps(edit rng)) { farm.act(step) }
    last_year += farm.take_records()

    found = harvest_of(3, farm.season(busy_steps(edit rng)), last_year)
    expect_no_hidden_grain(found, farm)
    expect found.harvest_kg <= farm.produced.sum()
  }
}

test "no yield rests on the weight of a transfer in any earlier year" (seed: u64) {
  var rng = random.new(seed)
  for _ in 0..20 {
    var farm = OneCropFarm { guesses: true, stocks: [200, 200, 200] }
    var earlier = farm.season([])
    for step in without_loads(busy_steps(edit rng)) { farm.act(step) }
    earlier += farm.take_records()

    farm.guesses = false
    var events = events_of(farm.season(busy_steps(edit rng)), earlier)
    for edit event in events[..rng.below(earlier.size + 1)] { event.year = 2023 }
    for finding in reconstruct(fields_of(3), events, 2026).results {
      if finding.waiting_for.is_empty() {
        expect finding.harvest_kg == finding.fields.sum(field => farm.produced[field.id - 1])
      }
    }
  }
}

test "in a farm's first year, old grain that's measured before harvest never counts" (seed: u64) {
  var rng = random.new(seed)
  for _ in 0..20 {
    var farm = OneCropFarm { guesses: false }
    for edit kg in farm.stocks { kg = rng.below(3) * 100 }
    for step in without_loads(busy_steps(edit rng)) { farm.act(step) }
    skips_empty_bins = rng.below(2) == 0
    for bin in 0..3 {
      if farm.stocks[bin] > 0 or not skips_empty_bins { farm.act(:visit(bin)) }
    }

    // If a bin was skipped, harvest begins before a transfer can leave old grain in it unmeasured.
    if skips_empty_bins { farm.act(:deliver(1, 1)) }
    for step in busy_steps(edit rng) { farm.act(step) }
    produced = farm.produced.sum()
    found = harvest_of(3, farm.season([]))
    is_waiting = found.pools.any(pool => not pool.waiting_for.is_empty())
    expect found.harvest_kg == produced or (is_waiting and found.harvest_kg < produced)
    expect found.missing_kg == 0 and found.missing_in_harvest_kg == 0
    expect skips_empty_bins or (not is_waiting and found.unexplained_kg == 0)
  }
}

test "bins that began empty never need a carryover, however wrong the weights are" (seed: u64) {
  var rng = random.new(seed)
  for _ in 0..20 {
    var farm = OneCropFarm { guesses: true, stocks: [200, 0, 0] }
    found = harvest_of(3, farm.season(busy_steps(edit rng)), last_year: [measure(0, 200)])
    expect found.results.all(finding => not finding.waiting_for.has(:carryover))
    expect found.harvest_kg <= farm.produced.sum()
    expect_no_hidden_grain(found, farm)
  }
}

// Whether any record could have brought this year's grain to a bin.
fn is_reached_by_a_load(bin: Int, actions: [Action]) -> Bool {
  var reached = Set<Int>()
  for action in actions {
    if action is :load(to, _, _) { reached.add(to) }
    if action is :transfer(from, to, _) and reached.has(from) { reached.add(to) }
  }

  reached.has(bin)
}

test "a heap of old grain in a bin that no load reached is never taken for harvest" (seed: u64) {
  // This is far more than all of the farm's other grain.
  heap_kg = 1_000_000_000
  var rng = random.new(seed)
  for _ in 0..20 {
    var farm = OneCropFarm { guesses: true, stocks: [100, 100, 100] }
    (last_year, bin) = (farm.season([]), rng.below(3))
    for step in busy_steps(edit rng) { farm.act(step) }
    if is_reached_by_a_load(bin, farm.actions) { continue }

    farm.act(:deliver(1, 1))
    farm.stocks[bin] += heap_kg
    found = harvest_of(3, farm.season([]), last_year)
    expect found.harvest_kg < heap_kg / 100 and not has_any_yield(found)
  }
}

test "once the bins are measured, nothing done with their grain changes a field's harvest" (
  steps: List<Step>,
  afterward: List<Step>,
) {
  var farm = OneCropFarm { guesses: true }
  counted = farm.season(steps)
  later = farm.season(without_loads(afterward))
  (first, second) = (harvest_of(3, counted), harvest_of(3, counted + later))
  expect first.results.map(finding => finding.harvest_kg)
    == second.results.map(finding => finding.harvest_kg)
}
