// Divides a pool's harvest into a lot for each filled bin, and checks that the records bear it out.
part proofs/lots

import json { Json }
import ./gains { has_loads, is_true_part, true_gains, uncounted_gain_kg }
import ./shares { Share, shares_name }
import ./spans { Load, Span, spans_name }

// A weight is too far from what was expected only if it's past both of these.
pub data Tolerance { percent: Int, kg: Int }

fn Tolerance.is_exceeded(self, kg: Int, expected_kg: Int) -> Bool {
  difference_kg = (kg - expected_kg).abs()
  difference_kg > @kg and difference_kg * 100 > expected_kg * @percent
}

// Loads' weights are often estimates, and so are the transfers' weights that gains rest on.
pub const load_tolerance = Tolerance { percent: 15, kg: 5000 }
const gain_tolerance = Tolerance { percent: 5, kg: 5000 }

// The grain of one span, or of several that no weights keep apart.
pub data Lot {
  bins: List<Int>,
  kg: Int,
  disagrees_with_loads: Bool,
  shares: List<Share>,
  loads: List<Load> = [],
}

pub Lot is Json { skip loads }

// Until its pool has a harvest, a lot has no weight to set against its loads.
pub fn Lot.of(kg: Size, spans: [Span], has_harvest: Bool) -> Lot {
  claim result.shares.sum(share => share.kg) == kg
  claim result.follows_loads(spans)
  claim result.disagrees_with_loads == (has_harvest and result.is_contradicted())

  bins = Set.of(spans.map(span => span.bin)).keys()
  loads = spans.flat_map(span => copy span.loads)
  Lot {
    bins,
    kg,
    disagrees_with_loads: has_harvest and disagrees(kg, loads),
    shares: shares.by_loads(kg, loads),
    loads,
  }
}

// A load with no weight can explain any excess, but no shortage.
fn disagrees(kg: Size, loads: [Load]) -> Bool {
  weighed_kg = loads.sum(load => load.kg else 0)
  if kg > weighed_kg and loads.any(load => load.kg is none) { return false }
  load_tolerance.is_exceeded(kg, expected_kg: weighed_kg)
}

// The parts of a pool that took loads, and what each gained. Bins that unweighed transfers mixed
// are one part, so they count as one filled bin.
pub type FilledBins {
  pub readonly all_parts: [List<Span>],
  filled: List<List<Span>>,
  gains: List<Int>,
}
  claim identical(@filled, @all_parts.filter(part => has_loads(part)))
  claim @gains.size == @filled.size
  claim every at, part in @filled { is_true_gain(@gains[at], part) }

pub fn FilledBins.of(parts: [List<Span>]) -> FilledBins {
  claim identical(result.all_parts, parts)
  claim result.has_own_gains()

  filled = parts.filter(part => has_loads(part))
  gains = filled.map(part => uncounted_gain_kg(part))
  prove every at, part in filled { is_true_gain(gains[at], part) } by {
    if is_true_with_known_ends(part) { true_gains(part) }
  }

  FilledBins { all_parts: parts, filled, gains }
}

pub fn FilledBins.is_empty(self) -> Bool {
  claim result == not @all_parts.any(part => has_loads(part))

  @filled.is_empty()
}

// If one of them gained nothing, the transfers' weights can't be right.
fn FilledBins.have_all_gained(self) -> Bool { @gains.all(gain => gain > 0) }

// A lot for each, in proportion to its gain. Returns none if the gains can't divide the harvest.
pub fn FilledBins.lots(self, harvest_kg: Size) -> List<Lot>? {
  claim if result is some(lots) {
    lots.sum(lot => lot.shares.sum(share => share.kg)) == harvest_kg
  }

  claim if result is some(lots) { follow_loads(lots, @all_parts) }
  claim if result is some(lots) {
    every lot in lots {
      lot.disagrees_with_loads == (harvest_kg > 0 and lot.is_contradicted())
    }
  }

  claim if harvest_kg == 0 and not @all_parts.any(part => has_loads(part)) {
    result is some(lots) and lots.is_empty()
  }

  if @is_empty() and harvest_kg == 0 { return List<Lot>() }
  if not @have_all_gained() { return none }

  amounts = try shares.split(harvest_kg, @gains)
  var lots = List<Lot>()
  for at, amount in amounts {
    invariant lots.sum(lot => lot.shares.sum(share => share.kg)) == amounts[..at].sum()
    invariant lots.size == at and every i, lot in lots { lot.follows_loads(@filled[i]) }

    lots.push(Lot.of(amount, @filled[at], has_harvest: harvest_kg > 0))
  }

  lots
}

// Whether the gains don't fit the harvest, where that would share one bin's error among the fields
// of all.
pub fn FilledBins.disagree_with(self, harvest_kg: Size) -> Bool {
  claim if @has_own_gains() { result == contradict_harvest(@all_parts, harvest_kg) }

  // True records never do.
  spec are_true = @all_parts.all(part => is_true_with_known_ends(part))
  spec loaded_kg = @all_parts.sum(part => part.sum(span => span.loaded_kg()))
  claim if are_true and harvest_kg == loaded_kg { not result }

  prove @filled.sum(part => part.sum(span => span.loaded_kg())) == loaded_kg
  prove if are_true {
    every at, part in @filled {
      @gains[at] == part.sum(span => span.loaded_kg()) and @gains[at] > 0
    }
  }

  if @filled.size < 2 or not has_several_fields(@all_parts) { return false }
  not @have_all_gained() or gain_tolerance.is_exceeded(@gains.sum(), expected_kg: harvest_kg)
}

fn has_several_fields(parts: [List<Span>]) -> Bool {
  claim result == name_several_fields(parts)

  var fields = Set<Int>()
  for at, part in parts {
    invariant every id: Int {
      fields.has(id) == parts[..at].any(done => spans_name(done, id, id))
    }

    fields.extend(part.flat_map(span => span.loads.flat_map(load => copy load.fields)))
  }

  fields.size > 1
}
