// The least and the most that each field can have grown, even where it can't be told from others.
import ./books { Delivery }
import ./pools { Lot, Pool, load_tolerance_percent }

pub data Bounds { least_kg: Int = 0, most_kg: Int = 0 }

// Each field's bounds, by its id. A field that no load, sale or feeding names has none.
pub fn by_field(settled: [Pool], deliveries: [Delivery]) -> Map<Int, Bounds> {
  var totals = Map<Int, Bounds>()
  for pool in settled {
    for lot in pool.lots { add_lot(edit totals, lot) }
  }

  for delivery in deliveries { add_grain(edit totals, delivery.fields, delivery.kg) }
  totals
}

fn add_lot(edit totals: Map<Int, Bounds>, lot: Lot) {
  if lot.loads.all(load => load.kg is not none) {
    for share in lot.shares { add_grain(edit totals, share.fields, share.kg) }
    return
  }

  var weighed = Map<Int, Bounds>(), weighed_kg = 0, with_rest = Set<Int>()
  for load in lot.loads {
    add_grain(edit weighed, load.fields, load.kg else 0)
    if load.kg is some(kg) { weighed_kg += kg } else { with_rest.extend(load.fields) }
  }

  for field, own in weighed {
    rest: Rest = if not with_rest.has(field) {
      :others
    } else if with_rest.size == 1 {
      :own
    } else {
      :joint
    }

    totals.get_or_insert(field, Bounds {}).add(beside_unweighed(lot.kg, weighed_kg, own, rest))
  }
}

// Whose a lot's unweighed loads are, as one of its fields sees it.
type Rest = own | joint | others

// A field's bounds in a lot that has unweighed loads. The others weigh `weighed_kg`, and `own` is
// the field's part of that.
fn beside_unweighed(lot_kg: Int, weighed_kg: Int, own: Bounds, rest: Rest) -> Bounds {
  // What the weighed loads may hold, in hundredths of a kilogram so that nothing is rounded yet.
  low = min(weighed_kg * (100 - load_tolerance_percent), lot_kg * 100)
  high = min(weighed_kg * (100 + load_tolerance_percent), lot_kg * 100)

  // A field that takes the rest has all of the lot but the other fields' part of those loads.
  Bounds {
    least_kg: if rest == :own {
      lot_kg - part_kg(high, weighed_kg - own.least_kg, weighed_kg, :ceiling)
    } else {
      part_kg(low, own.least_kg, weighed_kg, :floor)
    },
    most_kg: if rest == :others {
      part_kg(high, own.most_kg, weighed_kg, :ceiling)
    } else {
      lot_kg - part_kg(low, weighed_kg - own.most_kg, weighed_kg, :floor)
    },
  }
}

// What loads of `kg` hold, if loads of `whole_kg` hold `hundredths`.
fn part_kg(hundredths: Int, kg: Int, whole_kg: Int, rounding: Round) -> Int {
  if whole_kg == 0 { return 0 }
  hundredths.mul_div(kg, whole_kg * 100, rounding) else panic("a part is no more than its whole")
}

// Grain that several fields have jointly may be all one's, or none of it.
fn add_grain(edit totals: Map<Int, Bounds>, fields: [Int], kg: Int) {
  bounds = Bounds { least_kg: if fields.size == 1 { kg } else { 0 }, most_kg: kg }
  for field in fields { totals.get_or_insert(field, Bounds {}).add(bounds) }
}

fn Bounds.add(edit self, more: Bounds) {
  @least_kg += more.least_kg
  @most_kg += more.most_kg
}
