import ./history { books_of, events_of, load, measure, sale, transfer }

test "each measurement begins a new span" {
  books = books_of([load(1, 7, 90), measure(7, 100), sale(7, 100), load(2, 7, 50), measure(7, 60)])
  expect books.spans.map(span => span.gain_kg()) == [some(100), some(60), none]
  expect books.spans.map(span => span.records) == [[1, 2], [3, 4, 5], []]
}

test "carryover is what's left of earlier years' grain when harvest begins" {
  last_year = [load(1, 7, 90), measure(7, 100), sale(7, 60)]
  expect books_of([sale(7, 10)], last_year).carryover_kg is none

  books = books_of([sale(7, 10), measure(8, 5), load(2, 7, 50), sale(7, 1)], last_year)
  expect books.carryover_kg == 35
  expect books.spans[0].basis == :books and books.spans[0].opening_kg == 40
}

test "carryover counts once, whichever end of an unweighed transfer is measured before harvest" {
  (since, expected_kg) = each(
    ([measure(8, 15)], 20),
    ([measure(7, 5)], 20),
    ([sale(8, 15)], 5),
    ([measure(8, 25)], 25),
    ([sale(8, 25)], 0),
  )
  books = books_of([transfer(7, 8, none)] + since + [load(1, 9, 50)], last_year: [measure(7, 20)])
  expect books.carryover_kg == expected_kg
}

test "carryover is what was measured, once both ends of an unweighed transfer have been" {
  this_year = [transfer(7, 8, none), measure(7, 5), measure(8, 12), load(1, 9, 50)]
  expect books_of(this_year, last_year: [measure(7, 20)]).carryover_kg == 17
}

test "a year with no records still has its carryover, and later years are left out" {
  events = events_of([measure(7, 30)], last_year: [measure(7, 100)])
  expect Books.of_year(events, 2024).spans.is_empty()
  expect Books.of_year(events, 2025).spans.last()?.opening_kg == 100
  expect Books.of_year(events, 2030).spans.map(span => span.opening_kg) == [30]
}

test "grain that hasn't been counted stays so when it's moved" {
  books = books_of([measure(7, 10), transfer(7, 8, 10), load(1, 7, 50), transfer(7, 9, 20)])
  expect books.spans.filter(span => span.is_uncounted).map(span => span.bin) == [7, 9]
  expect books.moves.size == 2

  unweighed = books_of([measure(7, 10), transfer(7, 8, none)])
  expect unweighed.spans.filter(span => span.is_uncounted).map(span => span.bin) == [7, 8]
}

fn openings(events: [Event], year: Int) -> List<(spans.Basis, Size)> {
  Books.of_year(events, year).spans.map(span => (span.basis, span.opening_kg))
}

test "a transfer leaves both bins unconfirmed from year to year, until each is measured" {
  events = events_of([sale(8, 70)], last_year: [measure(7, 40), transfer(7, 8, 100)])
  expect openings(events, 2026) == [(:unconfirmed, 0), (:unconfirmed, 100)]
  expect openings(events, each(2027, 2030)) == [(:unconfirmed, 0), (:unconfirmed, 30)]

  measured = events + [Event { record: 4, year: 2026, action: measure(8, 30) }]
  expect openings(measured, 2027) == [(:unconfirmed, 0), (:measured, 30)]

  sold = measured + [Event { record: 5, year: 2026, action: sale(8, 5) }]
  expect openings(sold, 2027) == [(:unconfirmed, 0), (:books, 25)]
}

test "grain that turns up after an unweighed transfer is doubted, but not the grain that it moved" {
  (shown_kg, doubted_kg) = each((90, 50), (40, 0))
  this_year = [
    transfer(7, 8, 60),
    transfer(7, 9, none),
    each(sale(9, shown_kg), measure(9, shown_kg)),
  ]
  books = books_of(this_year, last_year: [measure(7, 100), measure(9, 0)])
  expect books.spans.sum(span => span.found.doubted_kg) == doubted_kg
}
