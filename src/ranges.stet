// The least and the most that each field can have grown, even where it can't be told from others.
part proofs/ranges

import ./books { Delivery }
import ./lots { Lot, load_tolerance }
import ./pools { Pool }
import ./spans { Load }

pub data Bounds { least_kg: Int = 0, most_kg: Int = 0 }

// Each field's bounds, by its id. A field that no load, sale or feeding names has none.
pub fn by_field(settled: [Pool], deliveries: [Delivery]) -> Map<Int, Bounds> {
  var totals = Map<Int, Bounds>()
  for pool in settled {
    for lot in pool.lots { add_lot(edit totals, lot) }
  }

  for delivery in deliveries { add_grain(edit totals, delivery.fields, delivery.kg) }
  totals
}

fn add_lot(edit totals: Map<Int, Bounds>, lot: Lot) {
  if lot.loads.all(load => load.kg is not none) {
    for share in lot.shares { add_grain(edit totals, share.fields, share.kg) }
  } else {
    for field, bounds in with_unweighed(lot.kg, lot.loads) {
      totals.get_or_insert(field, Bounds {}).add(bounds)
    }
  }
}

// Each field's bounds in a lot that has unweighed loads.
fn with_unweighed(lot_kg: Int, loads: [Load]) -> Map<Int, Bounds> {
  claim every load in loads {
    every field in load.fields { result.has(field) }
  }

  // If the weights are true, what each field put in the lot is within its bounds.
  spec is_true = have_true_weights(loads) and lot_kg == loads.sum(load => load.true_kg)
  claim if is_true {
    every field, bounds in result { bounds.hold(loads, field) }
  }

  var weighed = Map<Int, Bounds>(), weighed_kg = 0, with_rest = Set<Int>()
  for at, load in loads {
    invariant every done in loads[..at] {
      every field in done.fields { weighed.has(field) }
    }

    invariant weighed_kg >= 0 and unweighed_kg(loads[..at]) >= 0
    invariant if have_true_weights(loads) {
      weighed_kg + unweighed_kg(loads[..at]) == loads[..at].sum(done => done.true_kg)
    }

    invariant every field: Int {
      0 <= least_of(weighed, field) <= weighed_kg and most_of(weighed, field) >= 0
    }

    invariant every field: Int {
      if have_true_weights(loads) { least_of(weighed, field) <= alone_kg(loads[..at], field) }
    }

    invariant every field: Int {
      if have_true_weights(loads) and (every id in with_rest { id == field }) {
        least_of(weighed, field) + unweighed_kg(loads[..at]) <= alone_kg(loads[..at], field)
      }
    }

    invariant every field: Int {
      if have_true_weights(loads) {
        named_kg(loads[..at], field)
          <= min(most_of(weighed, field), weighed_kg)
            + if with_rest.has(field) { unweighed_kg(loads[..at]) } else { 0 }
      }
    }

    add_grain(edit weighed, load.fields, load.kg else 0)
    if load.kg is some(kg) { weighed_kg += kg } else { with_rest.extend(load.fields) }
  }

  var found = Map<Int, Bounds>()
  for field, own in weighed {
    invariant every done, _ in weighed { _rest.has(done) or found.has(done) }
    invariant if is_true {
      every done, bounds in found { bounds.hold(loads, done) }
    }

    rest: Rest = if not with_rest.has(field) {
      :others
    } else if with_rest.size == 1 {
      :own
    } else {
      :joint
    }

    found[field] = beside_unweighed(lot_kg, weighed_kg, own, rest)
  }

  found
}

// Whose a lot's unweighed loads are, as one of its fields sees it.
type Rest = own | joint | others

// A field's bounds in a lot that has unweighed loads. The others weigh `weighed_kg`, and `own` is
// the field's part of that.
fn beside_unweighed(lot_kg: Int, weighed_kg: Int, own: Bounds, rest: Rest) -> Bounds {
  // The bounds allow for the weighed loads holding just what they weighed, if the lot has room.
  claim if 0 <= weighed_kg <= lot_kg and 0 <= own.least_kg <= weighed_kg {
    result.least_kg <= own.least_kg + if rest == :own { lot_kg - weighed_kg } else { 0 }
  }

  claim if 0 <= weighed_kg <= lot_kg and 0 <= own.most_kg {
    result.most_kg
      >= min(own.most_kg, weighed_kg) + if rest == :others { 0 } else { lot_kg - weighed_kg }
  }

  // What the weighed loads may hold, in hundredths of a kilogram so that nothing is rounded yet.
  low = min(weighed_kg * (100 - load_tolerance.percent), lot_kg * 100)
  high = min(weighed_kg * (100 + load_tolerance.percent), lot_kg * 100)

  // A field that takes the rest has all of the lot but the other fields' part of those loads.
  Bounds {
    least_kg: if rest == :own {
      lot_kg - part_kg(high, weighed_kg - own.least_kg, weighed_kg, :ceiling)
    } else {
      part_kg(low, own.least_kg, weighed_kg, :floor)
    },
    most_kg: if rest == :others {
      part_kg(high, own.most_kg, weighed_kg, :ceiling)
    } else {
      lot_kg - part_kg(low, weighed_kg - own.most_kg, weighed_kg, :floor)
    },
  }
}

// What loads of `kg` hold, if loads of `whole_kg` hold `hundredths`.
fn part_kg(hundredths: Int, kg: Int, whole_kg: Int, rounding: Round) -> Int {
  if whole_kg == 0 { return 0 }
  hundredths.mul_div(kg, whole_kg * 100, rounding) else panic("a part is no more than its whole")
}

// Grain that several fields have jointly may be all one's, or none of it.
fn add_grain(edit totals: Map<Int, Bounds>, fields: [Int], kg: Int) {
  claim every field: Int {
    least_of(totals, field) == least_of(old totals, field) + if fields == [field] { kg } else { 0 }
  }

  claim every field: Int {
    most_of(totals, field) == most_of(old totals, field) + kg * fields.count_of(field)
  }

  claim every field: Int {
    totals.has(field) == ((old totals).has(field) or fields.has(field))
  }

  bounds = Bounds { least_kg: if fields.size == 1 { kg } else { 0 }, most_kg: kg }
  for field in fields { totals.get_or_insert(field, Bounds {}).add(bounds) }
}

fn Bounds.add(edit self, more: Bounds) {
  @least_kg += more.least_kg
  @most_kg += more.most_kg
}
