// What's unexplained or missing when the pretend farm's grain turns up or leaves with no record.
import random
import /src/books { Action }
import /src/harvest { SpanEvidence }
import /src/history {
  feeding, harvest_of, has_any_yield, has_load, is_load, measure, other_totals, sale,
}
import ./one_crop {
  CarelessStep, LossyStep, OneCropFarm, Step, garbled_season, reweighed, scale, scaled,
  without_loads,
}

// ## Grain that turns up in a bin of known stock

// What turned up in a span before the first load, if its stock was known and that's over 5,000 kg.
pub fn large_early_find_kg(span: SpanEvidence, records: [Action], last_year: [Action]) -> Int {
  before_harvest = records[..records.find_where(action => is_load(action)) else records.size]
  early = harvest_of(3, before_harvest, last_year).pools.flat_map(pool => copy pool.spans)
  same = early.first_where(other => {
    other.bin == span.bin and other.opening_record == span.opening_record
  })

  kg = same?.found_kg else 0
  if span.opening_basis is :measured | :books and kg > 5000 { kg } else { 0 }
}

test "whether grain turns up in a known bin before the first load or after, as much is unexplained" (
  seed: u64,
) {
  var rng = random.new(seed)
  for _ in 0..20 {
    // No bin is loaded, and any amount that turns up is over 5,000 kg.
    records = garbled_season(edit rng)
      .filter(action => not is_load(action))
      .map(action => reweighed(action, kg => kg * 5001))
    var last_year = List.filled_by(3, bin => measure(bin, rng.below(3) * 5001))
    if rng.below(2) == 0 { last_year.push(sale(rng.below(3), 5001)) }

    first_load: List<Action> = [:delivery([1], 1)]
    unexplained_kg = harvest_of(1, first_load + records, last_year).unexplained_kg
    for this_year in [records + first_load, records + [:crop_failure(1)]] {
      found = harvest_of(1, this_year, last_year)
      expect found.unexplained_kg == unexplained_kg
      expect has_any_yield(found) == (unexplained_kg == 0)
    }
  }
}

test "over 5,000 kg that turns up early in a known bin is unexplained, and changes no other weight" (
  seed: u64,
) {
  var rng = random.new(seed)
  for _ in 0..20 {
    // Less than that turns up on the small farm, so its report shows the other weights.
    small_before = garbled_season(edit rng)
    small_records =
      garbled_season(edit rng).filter(action => not is_load(action)) + garbled_season(edit rng)
    (last_year, records) = (scaled(small_before), scaled(small_records))
    (small, found) = (harvest_of(3, small_records, small_before), harvest_of(3, records, last_year))
    expect other_totals(found) == other_totals(small).map(kg => kg * scale)

    for at, pool in found.pools {
      var added_kg = 0, undoubted_kg = 0
      for i, span in pool.spans {
        (kg, small_span) = (large_early_find_kg(span, records, last_year), small.pools[at].spans[i])
        expect span.found_kg == small_span.found_kg * scale
        expect span.doubted_kg == if kg > 0 { 0 } else { small_span.doubted_kg * scale }
        added_kg += kg
        undoubted_kg += small_span.doubted_kg * scale - span.doubted_kg
      }

      // What was doubted may have counted already. With no loads, the pool's losses cancel a find.
      otherwise_kg = small.pools[at].unexplained_kg * scale
      expect otherwise_kg <= pool.unexplained_kg <= otherwise_kg + added_kg
      if not pool.lots.is_empty() {
        expect pool.unexplained_kg >= added_kg + max(otherwise_kg - undoubted_kg, 0)
      }
    }
  }
}

// ## Grain that leaves a bin with no record

test "whatever is forgotten in harvest, no yield is given on a harvest that's over 5% too high" (
  before: List<Step>,
  in_harvest: List<CarelessStep>,
  afterward: List<Step>,
) {
  var farm = OneCropFarm { guesses: false }
  last_year = farm.season(before)
  farm.produced = [0; 3]
  farm.act(:deliver(1, 1))
  for careless in in_harvest {
    match careless {
      :recorded(step) => farm.act(step)
      :forgotten(from, to, kg) => _ = farm.forget(from, to, kg)
    }
  }

  farm.act(:deliver(1, 1))
  produced = farm.produced.sum()
  found = harvest_of(3, farm.season(without_loads(afterward)), last_year)
  if has_any_yield(found) {
    expect (found.harvest_kg - produced) * 20 <= found.harvest_kg
  }
}

test "a loss in harvest counts in full, however its grain was moved or measured before and after" (
  before: List<Step>,
  filling: List<Step>,
  moving: List<Step>,
  in_harvest: List<LossyStep>,
  afterward: List<Step>,
  in_winter: List<LossyStep>,
) {
  var farm = OneCropFarm { guesses: false }
  last_year = farm.season(before)
  filled = farm.season(filling)
  for step in without_loads(moving) { farm.act(step) }
  farm.act(:deliver(1, 1))
  lost_kg = farm.lose(in_harvest)

  until_last_load = filled + farm.take_records()
  var since = farm.season(without_loads(afterward))
  _ = farm.lose(in_winter)
  since += farm.season([])

  whole_year = until_last_load + [:delivery([1], 1)] + since
  expect harvest_of(3, whole_year, last_year).missing_in_harvest_kg == lost_kg

  // The last load brings the loss to exactly 5% of the harvest, or leaves it just over.
  needed_kg = lost_kg * 20 - harvest_of(3, until_last_load, last_year).harvest_kg
  for kg in [needed_kg, needed_kg - 1].filter(kg => kg > 0) {
    found = harvest_of(3, until_last_load + [:delivery([1], kg)] + since, last_year)
    expect has_any_yield(found) == (kg == needed_kg)
  }
}

test "true records show nothing missing in harvest, whichever bins are still to be measured" (
  before: List<Step>,
  before_harvest: List<LossyStep>,
  steps: List<Step>,
) {
  var farm = OneCropFarm { guesses: false }
  last_year = farm.season(before)
  _ = farm.lose(before_harvest)
  found_early = farm.season([])
  for step in steps {
    farm.act(step)
    expect harvest_of(3, found_early + farm.actions, last_year).missing_in_harvest_kg == 0
  }
}

// ## A bin that loses its own stock

// What the measurement that ends `actions` lacks of its bin's own stock, and the position of the
// first action in that span. Each bin began the year with `opening_kg`.
fn own_loss_of(actions: [Action], opening_kg: Int) -> (Size, Size)? {
  :stocktake(bin, closing_kg) = try actions.last() else return none
  var own_kg = some(opening_kg), start = 0
  for at, action in actions[..actions.size - 1] {
    match action {
      :stocktake(measured, kg) if measured == bin => {
        own_kg = kg
        start = at + 1
      }
      :load(other, _, _) | :transfer(other, _, _) if other == bin => own_kg = none
      :removal(from, _, kg) if from == bin => own_kg = own_kg.map(held => held - kg)
      else => {}
    }
  }

  (try Size.of((try own_kg) - closing_kg), start)
}

test "a bin's loss of its own stock is missing, and otherwise counts as a feeding would" (
  seed: u64,
) {
  var rng = random.new(seed)
  for _ in 0..50 {
    var farm = OneCropFarm { guesses: false, stocks: [200, 200, 200] }
    last_year = farm.season([])
    records = farm.careless_season(edit rng)
    found = harvest_of(3, records, last_year)
    with_loads = found.pools.filter(pool => not pool.lots.is_empty())
    their_records = with_loads.flat_map(pool => pool.spans.flat_map(span => copy span.records))

    // Each feeding begins its span, so that it takes the bin's own grain, and none that came later.
    var feedings = List.filled(records.size, List<Action>()), lost_kg = 0, in_harvest_kg = 0
    for at, action in records {
      :stocktake(bin, _) = action else continue
      (kg, start) = own_loss_of(records[..at + 1], 200) else continue
      if not their_records.has(last_year.size + at + 1) { continue }
      feedings[start].push(feeding(bin, kg))
      lost_kg += kg
      if has_load(records[..at]) and has_load(records[start..]) { in_harvest_kg += kg }
    }

    with_feedings = List.filled_by(records.size, at => feedings[at] + [copy records[at]])
    fed = harvest_of(3, with_feedings.flat_map(actions => copy actions), last_year)
    expect found.results.map(finding => finding.harvest_kg)
      == fed.results.map(finding => finding.harvest_kg)
    expect found.unexplained_kg == fed.unexplained_kg
    expect found.missing_kg == fed.missing_kg + lost_kg
    expect found.missing_in_harvest_kg == fed.missing_in_harvest_kg + in_harvest_kg
  }
}
