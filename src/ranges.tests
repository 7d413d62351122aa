import random
import ./books { Action }
import ./history { books_of, load, measure }

// The least and the most of fields 1 to `count`.
fn ends_of(count: Size, actions: [Action]) -> List<(Int, Int)> {
  books = books_of(actions)
  found = by_field(pools.of_books(books), books.deliveries)
  List
    .filled_by(count, at => found.get(at + 1) else Bounds {})
    .map(bounds => (bounds.least_kg, bounds.most_kg))
}

test "a lot of one field is all its own, whichever loads were weighed" {
  expect ends_of(1, [load(1, 7, 33), load(1, 7, none), measure(7, 100)]) == [(100, 100)]
}

test "each lot is rounded by itself, and only once" {
  // Field 1 has 17.85 to 24.15 kg in each bin.
  filled = [7, 8].flat_map(bin => {
    [load(1, bin, 10), load(1, bin, 11), load(2, bin, none), measure(bin, 100)]
  })

  expect ends_of(2, filled) == [(34, 50), (150, 166)]
}

test "the heaviest lots don't overflow" {
  kg = 30_000_000_000_000
  expect ends_of(2, [load(1, 7, kg), load(2, 7, kg), load(2, 7, none), measure(7, 2 * kg)])
    == [(kg / 100 * 85, kg), (kg, kg / 100 * 115)]
}

data Truck { fields: List<Int>, kg: Size? }

// The rule as it's worded. It tries every amount that the weighed loads may hold, in hundredths.
fn slow_ends(field: Int, trucks: [Truck], lot_kg: Int) -> (Int, Int) {
  weighed_kg = trucks.sum(truck => truck.kg else 0)
  alone_kg = trucks.sum(truck => if truck.fields == [field] { truck.kg else 0 } else { 0 })
  named_kg = trucks.sum(truck => if truck.fields.has(field) { truck.kg else 0 } else { 0 })
  rest_fields = trucks.filter(truck => truck.kg is none).flat_map(truck => copy truck.fields)

  // These amounts are in parts of a kilogram.
  var amounts = List<Int>()
  parts = 100 * max(weighed_kg, 1)
  for held in min(85 * weighed_kg, 100 * lot_kg)..=min(115 * weighed_kg, 100 * lot_kg) {
    rest = lot_kg * parts - held * weighed_kg
    amounts.push(held * alone_kg + if rest_fields.all(id => id == field) { rest } else { 0 })
    amounts.push(held * named_kg + if rest_fields.has(field) { rest } else { 0 })
  }

  sorted = amounts.sorted()
  (sorted[0].floor_div(parts), sorted[sorted.size - 1].ceil_div(parts))
}

test "in a lot with unweighed loads, each field gets the least and the most that's allowed" (
  seed: u64,
) {
  var rng = random.new(seed)
  for _ in 0..20 {
    var trucks = List<Truck>()
    for at in 0..=rng.below(6) {
      first = rng.below(3) + 1
      fields = [first] + [first % 3 + 1].filter(_ => rng.below(4) == 0)
      kg: Size? = if at == 0 or rng.below(6) == 0 { none } else { rng.below(20) }
      trucks.push(Truck { fields, kg })
    }

    lot_kg = rng.below(80) + 1
    loads = trucks.map(truck => Action.load(7, truck.fields, truck.kg))
    expect ends_of(3, loads + [measure(7, lot_kg)])
      == List.filled_by(3, at => slow_ends(at + 1, trucks, lot_kg))
  }
}
