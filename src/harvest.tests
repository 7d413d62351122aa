import ./books { Action }
import ./history { harvest_of, load, measure, sale, transfer }

test "a field's harvest is its share of each bin, and what it delivered directly" {
  found = harvest_of(
    3,
    [load(1, 7, 30), load(2, 7, 10), :delivery([2], 7), :crop_failure(3), measure(7, 100)],
    last_year: [measure(7, 20), measure(8, 0)],
  )
  expect found.harvest_kg == 87 and found.carryover_kg == 20
  expect found.results.map(finding => finding.yield?.shortfall_kg)
    == [some(40), some(73), some(100)]
  expect found.results[1].sources == [Source { kg: 20, pool: 0 }, Source { kg: 7, record: 5 }]
  expect found.pools.flat_map(pool => pool.spans.map(span => span.bin)) == [7, 7]
}

test "a range never becomes a yield, even if its ends meet" {
  found = harvest_of(2, [:delivery([1], 30), :delivery([2], 120), :delivery([1, 2], 0)])
  expect found.results[0].ranges.map(range => (range.least_kg, range.most_kg))
    == [(30, 30), (120, 120)]
  expect found.results[0].yield is none and found.results[0].least_shortfall_kg == 70
}

test "a field whose crop failed has a range of nothing" {
  expect harvest_of(1, [:crop_failure(1)]).results[0].ranges == [
    yields.Range {
      field: 1,
      least_kg: 0,
      most_kg: 0,
      least_shortfall_kg: 100,
      most_shortfall_kg: 100,
    },
  ]
}

test "yields are withheld while over 5% more grain is unexplained" {
  counted = [load(1, 7, 90), measure(7, 100)]
  expect harvest_of(1, counted + [sale(7, 105)]).results[0].yield?.kg_per_acre == 100

  found = harvest_of(1, counted + [sale(7, 106)])
  expect found.harvest_kg == 100 and found.unexplained_kg == 6
  expect found.results[0].yield is none and found.results[0].waiting_for == [:explanation]
  expect found.results[0].ranges.is_empty() and found.results[0].least_shortfall_kg is none
}

test "yields are withheld if old grain vanished during harvest, since it may be in with the new" {
  old_grain = [measure(8, 20)]
  filled: List<Action> = [load(1, 7, 100), measure(7, 120)]
  found = harvest_of(1, filled + [measure(8, 0)], old_grain)
  expect found.missing_in_harvest_kg == 20 and found.results[0].waiting_for == [:explanation]

  // It's explained, it went before harvest, or it went after the new grain was counted.
  this_year = each(
    filled + [sale(8, 20), measure(8, 0)],
    [measure(8, 0)] + filled,
    filled + [measure(8, 20), measure(8, 0), measure(7, 0)],
  )
  expect harvest_of(1, this_year, old_grain).results[0].yield?.kg_per_acre == 120
}

test "a transfer from a bin that held an unknown amount waits for that bin's carryover" {
  // All 40 kg of last year's grain moved, and 100 kg grew.
  (last_year, this_year) =
    ([load(1, 7, 40)], [transfer(7, 8, 10), load(1, 8, 100), measure(7, 0), measure(8, 140)])
  found = harvest_of(1, this_year, last_year)
  expect found.harvest_kg == 0 and found.results[0].waiting_for == [:carryover]
  expect harvest_of(1, this_year, last_year + [measure(7, 40)]).results[0].yield?.kg_per_acre == 100
}

test "a transfer's wrong weight can't take new grain off the harvest unnoticed" {
  // Bin 7 had 40 kg of old grain, and the load brought 100.
  (harvest_begins, refill) = (Action.delivery([1], 0), load(1, 7, 100))
  seasons: List<(List<Action>, Int)> = [
    ([transfer(7, 8, 100), load(1, 8, 100), measure(7, 0), measure(8, 140)], 60),
    ([transfer(7, 8, 40), measure(7, 30), load(1, 8, 100), measure(8, 110)], 30),
    ([transfer(7, 8, 10), sale(8, 40), refill, measure(7, 100)], 30),
    ([harvest_begins, transfer(7, 8, 100), refill, measure(7, 100), measure(8, 40)], 60),
  ]
  (this_year, hidden_kg) = each(seasons)
  found = harvest_of(1, this_year, last_year: [measure(7, 40), measure(8, 0)])
  expect found.harvest_kg == 100 - hidden_kg and found.unexplained_kg == hidden_kg
  expect found.results[0].waiting_for == [:explanation]
}

test "nor can one that's dated before July 1" {
  last_year = [measure(7, 40), transfer(7, 8, 100), measure(7, 0)]
  this_year = [load(1, 8, 100), measure(8, 140)]
  found = harvest_of(1, this_year, last_year[..each(2, 3)])
  expect found.harvest_kg == 0 and found.unexplained_kg == 0
  expect found.results[0].waiting_for == [:carryover]

  // The filled bin's own carryover settles it.
  expect harvest_of(1, this_year, last_year + [measure(8, 40)]).results[0].yield?.kg_per_acre == 100
}

test "an unconfirmed stock is carryover and can go missing, but holds up no other pool" {
  (last_year, filled) = ([measure(7, 40), transfer(7, 8, 10)], [load(1, 9, 100), measure(9, 100)])
  found = harvest_of(1, filled + [measure(8, 6)], last_year)
  expect found.carryover_kg == 40 and found.missing_kg == 4 and found.missing_in_harvest_kg == 4
  expect found.results[0].yield?.kg_per_acre == 100
}

test "old grain that turns up withholds nothing, if no transfer can have taken it off the harvest" {
  this_year = each(
    [sale(7, 70), transfer(8, 7, 10), load(1, 7, 100), measure(7, 110)],
    [transfer(8, 9, 10), measure(9, 70), load(1, 8, 100), measure(8, 100)],
  )
  found = harvest_of(1, this_year, last_year: [measure(7, 40), measure(8, 10)])
  expect found.unexplained_kg == 0 and found.results[0].yield?.kg_per_acre == 100
}

test "old grain that turns up before harvest is carryover, even after an unweighed transfer" {
  // Bin 7 is cleaned out into bin 8, whose own 50 kg had no record.
  (before_harvest, left_kg) = each((measure(8, 60), 60), (sale(8, 60), 0))
  filled = each(7, 9)
  in_harvest = [load(1, filled, 100), measure(filled, 100), measure(8, left_kg)]
  found =
    harvest_of(1, [transfer(7, 8, none), before_harvest] + in_harvest, last_year: [measure(7, 10)])
  expect found.harvest_kg == 100

  // If bin 7 was filled, nothing says how much it had kept.
  expect (found.results[0].yield is none) == (filled == 7)
}

test "grain that no load leads to isn't harvest, even after an unweighed transfer" {
  // Bin 7 is cleaned out before it's filled, so no more than its 10 kg can have reached bin 8.
  (kg, stray_kg) = each((some(10), 0), (none, 50))
  this_year = [transfer(7, 8, kg), load(1, 7, 100), measure(7, 100), measure(8, 60)]
  found = harvest_of(1, this_year, last_year: [measure(7, 10)])
  expect found.harvest_kg == 100 and found.unexplained_kg == 50
  expect found.pools[0].spans.map(span => span.stray_kg) == [0, stray_kg]
}

test "old grain stays old when it's measured and moved back before harvest" {
  before_harvest = [transfer(7, 8, none), measure(8, 200), transfer(8, 7, 100)]
  found = harvest_of(1, before_harvest + [load(1, 7, 100), measure(7, 200)], [measure(7, 100)])
  expect found.harvest_kg == 100 and found.carryover_kg == 200
}

test "a new bin needs no carryover when it gives a little more than it was said to get" {
  this_year = [transfer(7, 8, 40), sale(8, 41), load(1, 8, 100), measure(8, 100)]
  found = harvest_of(1, this_year, last_year: [measure(7, 41)])
  expect found.results[0].yield?.kg_per_acre == 100
}

test "a crop with no records has no harvest and no yields" {
  found = harvest_of(2, [])
  expect found.harvest_kg == 0 and found.carryover_kg is none
  expect found.results.map(finding => copy finding.waiting_for)
    == [[:load_records], [:load_records]]
}
