import ./books { Action }
import ./history { books_of, feeding, load, measure, sale, transfer }

fn pools(this_year: [Action], last_year: [Action] = []) -> List<Pool> {
  of_books(books_of(this_year, last_year))
}

fn shares_in(found: [Pool]) -> List<(List<Int>, Int)> {
  all = found.flat_map(pool => pool.lots.flat_map(lot => copy lot.shares))
  all.map(share => (copy share.fields, share.kg))
}

fn waits_in(found: [Pool]) -> List<Wait> { found.flat_map(pool => copy pool.waits) }

test "grain that's measured and then sold, fed, moved or measured again counts once" {
  found = pools([
    load(1, 7, 90),
    sale(7, 10),
    measure(7, 100),
    sale(7, 40),
    feeding(7, 5),
    transfer(7, 8, 30),
    measure(8, 30),
    measure(7, 22),
    sale(8, 30),
  ])
  expect shares_in(found) == [([1], 110)] and waits_in(found).is_empty()
  expect found.sum(pool => pool.missing_kg) == 3
}

test "a measurement keeps two fillings of a bin apart" {
  found = pools([load(1, 7, none), measure(7, 100), sale(7, 70), load(2, 7, none), measure(7, 80)])
  expect shares_in(found) == [([1], 100), ([2], 50)]
}

test "new grain is followed to the bin where it's measured" (guess: u8) {
  found =
    pools([load(1, 7, 60), load(2, 7, 30), transfer(7, 8, guess), measure(7, 0), measure(8, 120)])
  expect shares_in(found) == [([1], 80), ([2], 40)]
}

test "a weighed transfer keeps two bins' fields apart, and an unweighed one doesn't" {
  filled = [load(1, 7, none), load(2, 8, none)]
  measured = [measure(7, 50), measure(8, 130)]
  expect shares_in(pools(filled + [transfer(7, 8, 10)] + measured)) == [([1], 60), ([2], 120)]
  expect shares_in(pools(filled + [transfer(7, 8, none)] + measured)) == [([1, 2], 180)]

  // Bin 8 can't have been given more than it holds.
  expect shares_in(pools(filled + [transfer(7, 8, 140)] + measured)) == [([1, 2], 180)]
}

test "old grain that's moved in with the new isn't harvest, even if its weight was understated" {
  guess = each(some(20), some(15), some(0), none)
  found = pools(
    [load(1, 8, 90), transfer(7, 8, guess), measure(7, 0), measure(8, 120)],
    last_year: [measure(7, 20)],
  )
  expect shares_in(found) == [([1], 100)]
}

test "grain that no load leads to isn't harvest" {
  found = pools([measure(6, 9), load(1, 8, 90), measure(8, 100), measure(7, 50), sale(8, 104)])
  expect found.sum(pool => pool.harvest_kg) == 100
  expect found.sum(pool => pool.unexplained_kg) == 54
}

test "a pool waits for what it lacks, and has no harvest until then" {
  (found, wait) = each(
    (pools([load(1, 7, 90), sale(7, 90)]), Wait.measurement),
    (pools([load(1, 7, 90), transfer(7, 8, 40), measure(7, 50)]), Wait.measurement),
    (pools([load(2, 7, 90), measure(7, 150)], last_year: [load(1, 7, 60)]), Wait.carryover),
    (pools([sale(7, 5), load(1, 7, 90), measure(7, 150)]), Wait.carryover),
    (pools([load(1, 7, 90), measure(7, 50)], last_year: [measure(7, 60)]), Wait.correction),
  )
  expect waits_in(found) == [wait] and found.all(pool => pool.harvest_kg == 0)
}

// ## Grain that's missing in harvest

// A whole harvest, which leaves the bins alone.
fn harvest() -> Action { :delivery([1], 1000) }

// Bin 1 has a carryover of 40 kg.
fn missing_in_harvest(this_year: [Action]) -> Int {
  pools(this_year, last_year: [measure(1, 40)]).sum(pool => pool.missing_in_harvest_kg)
}

test "nothing is missing in harvest without a load, or until a measurement shows it" {
  expect missing_in_harvest([:crop_failure(1), measure(1, 0)]) == 0
  expect missing_in_harvest([harvest()]) == 0
  expect missing_in_harvest([harvest(), measure(1, 10), harvest()]) == 30

  // A transfer's weight is believed until the bin that it left is measured.
  understated = [load(1, 2, 100), transfer(1, 2, 10), measure(2, 140)]
  expect missing_in_harvest(understated) == 0
  expect shares_in(pools(understated, [measure(1, 40)])) == [([1], 130)]
  expect shares_in(pools(understated + [measure(1, 0)], [measure(1, 40)])) == [([1], 100)]
}

test "a loss is left out as far as it comes off its pool's harvest" {
  emptied = [load(1, 2, none), transfer(1, 2, 10), measure(1, 0)]
  expect missing_in_harvest(emptied + [measure(2, 140)]) == 0
  expect missing_in_harvest(emptied + [measure(2, 15)]) == 25
  expect missing_in_harvest(emptied) == 30

  // The bin was emptied with no record, and refilled with less.
  expect missing_in_harvest([load(1, 2, 100), measure(2, 100), load(2, 2, 30), measure(2, 30)])
    == 70
}

test "a gain cancels a loss in its own pool, and only once" {
  expect missing_in_harvest([harvest(), transfer(1, 2, 10), measure(1, 0), measure(2, 35)]) == 5
  expect missing_in_harvest([harvest(), measure(1, 0), measure(2, 35)]) == 40

  // Only 10 kg of the 50 moved, which doesn't explain the carryover.
  overstated = [harvest(), measure(2, 100), transfer(2, 1, 50)]
  expect missing_in_harvest(overstated + [measure(1, 10), measure(2, 90)]) == 40
}

test "a transfer doesn't bring a loss from before or after harvest into it" {
  expect missing_in_harvest([transfer(1, 2, 10), measure(1, 0), harvest(), measure(2, 10)]) == 0

  checked: List<Action> = [harvest(), measure(2, 100)]
  expect missing_in_harvest(checked + [transfer(2, 1, 1), measure(1, 41), measure(2, 69)]) == 0
  expect missing_in_harvest(checked + [sale(1, 40), transfer(2, 1, 30), measure(1, 0)]) == 0

  passed_on = [transfer(2, 1, 1), transfer(2, 3, none), transfer(3, 4, 99)]
  measured = [measure(1, 41), measure(2, 0), measure(3, 0), measure(4, 69)]
  expect missing_in_harvest(checked + passed_on + measured) == 0
}

test "grain is followed to the measurement that should next find it" {
  (first, second) = (each(some(40), none), each(some(40), none))
  var moved: List<Action> = [
    transfer(1, 2, first),
    measure(1, 0),
    transfer(2, 3, second),
    measure(2, 0),
  ]
  moved.insert(each(0..5), harvest())
  expect missing_in_harvest(moved) == 0
  expect missing_in_harvest(moved + [measure(3, 40), measure(3, 0)]) == 0
  expect missing_in_harvest(moved + [measure(3, 10)]) == 30
}

test "a loss from mixed grain counts up to the amount that was unchecked" {
  checked: List<Action> = [harvest(), measure(2, 100)]
  mixed = checked + [transfer(1, 2, each(some(1), none)), measure(1, 39)]
  expect missing_in_harvest(mixed + [measure(2, 71)]) == 1

  refilled = checked + [transfer(2, 1, each(some(50), none)), measure(2, 50)]
  expect missing_in_harvest(refilled + [measure(1, 50)]) == 40
  expect missing_in_harvest(refilled + [sale(1, 50), measure(1, 0)]) == 40

  passed_on = checked + [transfer(2, 1, none), transfer(1, 3, 70), transfer(1, 3, 70)]
  expect missing_in_harvest(passed_on + [measure(1, 0), measure(2, 0), measure(3, 0)]) == 40
}

test "an unmeasured bin hides no loss, unless an unweighed transfer may have taken it there" {
  expect missing_in_harvest([harvest(), transfer(1, 2, none), measure(1, 0)]) == 0
  expect missing_in_harvest([harvest(), transfer(2, 1, none), measure(1, 0)]) == 40
  expect missing_in_harvest([harvest(), transfer(1, 2, 10), transfer(2, 3, none), measure(1, 0)])
    == 30
}

test "grain is followed when a bin is emptied and refilled, both with no weight" {
  shifted: List<Action> = [
    measure(2, 40),
    transfer(2, 3, none),
    transfer(1, 2, none),
    measure(1, 0),
  ]
  expect missing_in_harvest(shifted + [harvest(), measure(2, 40)]) == 0
  expect missing_in_harvest(shifted + [harvest(), measure(2, 10)]) == 30
  expect missing_in_harvest(shifted + [measure(2, 40), harvest(), measure(3, 10)]) == 30
}

// ## A bin that loses its own stock

// The harvest, and what's unexplained, missing and missing in harvest. Bin 1 has a carryover of 40
// kg, and bin 2 has one of 10 kg.
fn weights(this_year: [Action]) -> List<Int> {
  found = pools(this_year, last_year: [measure(1, 40), measure(2, 10)])
  [
    found.sum(pool => pool.harvest_kg),
    found.sum(pool => pool.unexplained_kg),
    found.sum(pool => pool.missing_kg),
    found.sum(pool => pool.missing_in_harvest_kg),
  ]
}

test "no gain cancels the loss of a bin's own stock, if its pool has loads" {
  moved: List<Action> = [
    transfer(2, 1, 5),
    transfer(2, 3, 5),
    harvest(),
    measure(1, 20),
    measure(3, 30),
  ]
  expect weights(moved + [load(1, 2, none), measure(2, 100)]) == [100, 20, 20, 20]
  expect weights(moved + [measure(2, 0)]) == [0, 0, 0, 0]
}

test "that loss is missing in harvest only if its dates put it there" {
  (cleaned, filled) = (transfer(2, 1, 10), load(1, 2, none))
  expect weights([cleaned, filled, measure(2, 50), measure(1, 20)]) == [40, 0, 30, 20]
  expect weights([cleaned, measure(1, 20), filled, measure(2, 50)]) == [40, 0, 30, 0]
  expect weights([filled, measure(1, 40), cleaned, measure(2, 50), measure(1, 20)])
    == [40, 0, 20, 0]
}

test "a loss still comes off the harvest if its bin gave a transfer, with a weight or not" {
  swapped = [transfer(2, 1, 10), transfer(1, 2, each(some(1), none))]
  expect weights(swapped[..] + [load(1, 2, none), measure(2, 50), measure(1, 20)])[0] == 20
}

test "that loss doesn't hide old grain that turns up before harvest" {
  // Bin 2 had 10 kg to give, but bins 3 and 4 have 20 kg.
  cleaned = [1, 3, 4].map(bin => transfer(2, bin, none))
  before_harvest = [measure(1, 20), measure(3, 10), measure(4, 10)]
  expect weights(cleaned + before_harvest + [load(1, 2, none), measure(2, 100)]) == [100, 10, 20, 0]
  expect weights(cleaned + before_harvest + [harvest(), measure(2, 0)]) == [0, 0, 10, 10]
}
