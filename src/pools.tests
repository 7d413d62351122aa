import ./books { Action }
import ./history { books_of, feeding, load, measure, sale, transfer }

fn pools(this_year: [Action], last_year: [Action] = []) -> List<Pool> {
  of_books(books_of(this_year, last_year))
}

fn shares_in(found: [Pool]) -> List<(List<Int>, Int)> {
  all = found.flat_map(pool => pool.lots.flat_map(lot => copy lot.shares))
  all.map(share => (copy share.fields, share.kg))
}

fn waits_in(found: [Pool]) -> List<Wait> { found.flat_map(pool => copy pool.waits) }

test "grain that's measured and then sold, fed, moved or measured again counts once" {
  found = pools([
    load(1, 7, 90),
    sale(7, 10),
    measure(7, 100),
    sale(7, 40),
    feeding(7, 5),
    transfer(7, 8, 30),
    measure(8, 30),
    measure(7, 22),
    sale(8, 30),
  ])
  expect shares_in(found) == [([1], 110)] and waits_in(found).is_empty()
  expect found.sum(pool => pool.missing_kg) == 3
}

test "a measurement keeps two fillings of a bin apart" {
  found = pools([load(1, 7, none), measure(7, 100), sale(7, 70), load(2, 7, none), measure(7, 80)])
  expect shares_in(found) == [([1], 100), ([2], 50)]
}

test "new grain is followed to the bin where it's measured" (guess: u8) {
  found =
    pools([load(1, 7, 60), load(2, 7, 30), transfer(7, 8, guess), measure(7, 0), measure(8, 120)])
  expect shares_in(found) == [([1], 80), ([2], 40)]
}

test "a weighed transfer keeps two bins' fields apart, and an unweighed one doesn't" {
  filled = [load(1, 7, none), load(2, 8, none)]
  measured = [measure(7, 50), measure(8, 130)]
  expect shares_in(pools(filled + [transfer(7, 8, 10)] + measured)) == [([1], 60), ([2], 120)]
  expect shares_in(pools(filled + [transfer(7, 8, none)] + measured)) == [([1, 2], 180)]

  // Bin 8 can't have been given more than it holds.
  expect shares_in(pools(filled + [transfer(7, 8, 140)] + measured)) == [([1, 2], 180)]
}

test "old grain that's moved in with the new isn't harvest, even if its weight was understated" {
  guess = each(some(20), some(15), some(0), none)
  found = pools(
    [load(1, 8, 90), transfer(7, 8, guess), measure(7, 0), measure(8, 120)],
    last_year: [measure(7, 20)],
  )
  expect shares_in(found) == [([1], 100)]
}

test "grain that no load leads to isn't harvest" {
  found = pools([measure(6, 9), load(1, 8, 90), measure(8, 100), measure(7, 50), sale(8, 104)])
  expect found.sum(pool => pool.harvest_kg) == 100
  expect found.sum(pool => pool.unexplained_kg) == 54
}

test "a pool waits for what it lacks, and has no harvest until then" {
  (found, wait) = each(
    (pools([load(1, 7, 90), sale(7, 90)]), Wait.measurement),
    (pools([load(1, 7, 90), transfer(7, 8, 40), measure(7, 50)]), Wait.measurement),
    (pools([load(2, 7, 90), measure(7, 150)], last_year: [load(1, 7, 60)]), Wait.carryover),
    (pools([sale(7, 5), load(1, 7, 90), measure(7, 150)]), Wait.carryover),
    (pools([load(1, 7, 90), measure(7, 50)], last_year: [measure(7, 60)]), Wait.correction),
  )
  expect waits_in(found) == [wait] and found.all(pool => pool.harvest_kg == 0)
}
