// Divides a weight of grain by the records of the loads that it came in.
import json { Json }
import ./spans { Load, loads_name }

type Kg = Decimal(0)

// Splits `kg` in proportion to `weights`. Returns none if they can't divide anything.
pub fn split(kg: Size, weights: [Int]) -> List<Int>? {
  spec whole = weights.sum()
  claim (result is not none) == (weights.all(weight => weight >= 0) and whole > 0)
  claim if result is some(parts) { parts.size == weights.size and parts.sum() == kg }

  // Each part is within a kilogram of its exact proportion.
  claim if result is some(parts) {
    every i in 0..weights.size { -whole < parts[i] * whole - kg * weights[i] < whole }
  }

  (try Kg.units(kg).split_by_weights(weights)).map(part => part.units)
}

// Grain that belongs to `fields` jointly, and the loads that say so.
pub data Share is Json { fields: List<Int>, kg: Int, load_kg: Int?, records: List<Int> }

pub spec fn shares_name(shares: [Share], a: Int, b: Int) -> Bool {
  shares.any(share => share.fields.has(a) and share.fields.has(b))
}

// Fields that share a load share a share, and a field with no load has none.
spec fn follow_loads(shares: [Share], loads: [Load]) -> Bool {
  every a: Int {
    every b: Int {
      if loads_name(loads, a, b) { shares_name(shares, a, b) }
    } and (if shares_name(shares, a, a) { loads_name(loads, a, a) })
  }
}

// Loads from the same fields share in proportion to their weight. But if any load has no weight,
// nothing says how much of the grain is its own, so all of the fields get one share.
pub fn by_loads(kg: Size, loads: [Load]) -> List<Share> {
  claim result.sum(share => share.kg) == kg
  claim follow_loads(result, loads)
  claim if loads.any(load => load.kg is none) {
    result.size == 1 and every load in loads {
      every field in load.fields { result[0].fields.has(field) }
    }
  }

  var shares = by_source(loads) else return [joint_share(kg, loads)]
  parts = split(kg, shares.map(share => share.kg)) else return [joint_share(kg, loads)]
  for at, part in parts {
    invariant shares.size == parts.size and shares[..at].sum(share => share.kg) == parts[..at].sum()

    shares[at].kg = part
  }

  shares
}

// A share for each list of fields, at its loads' own weight. Returns none if a load has no weight.
fn by_source(loads: [Load]) -> List<Share>? {
  claim (result is none) == loads.any(load => load.kg is none)
  claim if result is some(shares) {
    every load in loads { shares.any(share => share.fields == load.fields) }
  }

  claim if result is some(shares) {
    every share in shares { loads.any(load => load.fields == share.fields) }
  }

  var sources = Map<List<Int>, Share>()
  for done, load in loads {
    invariant every one in loads[..done] { sources.has(one.fields) and one.kg is not none }
    invariant every fields, share in sources {
      share.fields == fields and loads.any(one => one.fields == fields)
    }

    kg = try load.kg
    edit share = sources.get_or_insert(load.fields, Share {
      fields: load.fields,
      kg: 0,
      load_kg: 0,
      records: [],
    })

    share.kg += kg
    share.load_kg = share.kg
    share.records.push(load.record)
  }

  sources.values()
}

fn joint_share(kg: Size, loads: [Load]) -> Share {
  claim result.kg == kg
  claim every load in loads {
    every field in load.fields { result.fields.has(field) }
  }

  claim every field in result.fields { loads_name(loads, field, field) }

  var fields = Set<Int>()
  for load in loads { fields.extend(load.fields) }
  var records = loads.map(load => load.record)
  records.dedup()  // A divided load's parts come one after another.
  Share { fields: fields.keys(), kg, load_kg: none, records }
}
