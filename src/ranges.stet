// The least and the most that each field can have grown, even where it can't be told from others.
import ./books { Delivery }
import ./pools { Lot, Pool }

pub data Bounds { least_kg: Int = 0, most_kg: Int = 0 }

// Each field's bounds, by its id. A field that no load, sale or feeding names has none.
pub fn by_field(settled: [Pool], deliveries: [Delivery]) -> Map<Int, Bounds> {
  var totals = Map<Int, Bounds>()
  for pool in settled {
    for lot in pool.lots { add_lot(edit totals, lot) }
  }

  for delivery in deliveries { add_grain(edit totals, delivery.fields, delivery.kg) }
  totals
}

fn add_lot(edit totals: Map<Int, Bounds>, lot: Lot) {
  for share in lot.shares { add_grain(edit totals, share.fields, share.kg) }
}

// Grain that several fields have jointly may be all one's, or none of it.
fn add_grain(edit totals: Map<Int, Bounds>, fields: [Int], kg: Int) {
  bounds = Bounds { least_kg: if fields.size == 1 { kg } else { 0 }, most_kg: kg }
  for field in fields { totals.get_or_insert(field, Bounds {}).add(bounds) }
}

fn Bounds.add(edit self, more: Bounds) {
  @least_kg += more.least_kg
  @most_kg += more.most_kg
}
