// What the claims about pools mean, and the lemmas that they need. None of this is built.
part of pools

pub spec fn Pool.shared_kg(self) -> Int { @lots.sum(lot => lot.shares.sum(share => share.kg)) }

// Grain that's old, or was counted before, never raises the harvest.
pub spec fn Pool.counts_only_new_grain(self) -> Bool {
  if @spans.all(span => span.loads.is_empty()) { return @harvest_kg == 0 }
  @harvest_kg <= max(@spans.sum(span => most_new_kg(span)), 0)
}

// New grain is never counted on top of a stock that's unknown, or that rests on an old transfer.
pub spec fn Pool.checks_openings(self) -> Bool {
  if not @lots.is_empty() and @spans.any(span => span.basis is :unconfirmed | :unknown) {
    @waits.has(:carryover)
  }
}

pub spec fn pools_name(pools: [Pool], a: Int, b: Int) -> Bool {
  pools.any(pool => lots_name(pool.lots, a, b))
}

// Whether a pool waits if one of its lots is too far from its loads, and marks those lots unless it
// has no harvest yet.
pub spec fn checks_loads(lots: [Lot], waits: [Wait], harvest_kg: Int) -> Bool {
  every lot in lots {
    lot.disagrees_with_loads == (harvest_kg > 0 and lot.is_contradicted())
      and (if lot.disagrees_with_loads { waits is [:correction] })
      and (if lot.is_contradicted() { not waits.is_empty() })
  }
}

// Whether a pool waits for nothing, unless for a lot that disagrees with its loads.
pub spec fn has_no_other_wait(lots: [Lot], waits: [Wait]) -> Bool {
  waits.is_empty() or (waits is [:correction] and lots.any(lot => lot.disagrees_with_loads))
}

// Such a pool keeps its weights, whether or not it waits.
pub spec fn Pool.has_full_harvest(self) -> Bool { has_no_other_wait(@lots, @waits) }

// Whether its harvest is what its loads truly weighed, or nothing while it has another wait.
spec fn Pool.harvests(self, loaded_kg: Int) -> Bool {
  loaded_kg >= 0 and @harvest_kg == if @has_full_harvest() { loaded_kg } else { 0 }
}

pub spec fn Pool.is_in_order(self) -> Bool {
  @has_full_harvest() and @unexplained_kg == 0 and @missing_kg == 0 and @missing_in_harvest_kg == 0
}

proof fn harvests_add_up(pools: [Pool], loads: [Int]) {
  require pools.size == loads.size, every i, pool in pools { pool.harvests(loads[i]) }
  claim pools.sum(pool => pool.harvest_kg) <= loads.sum()
  claim if pools.all(pool => pool.has_full_harvest()) {
    pools.sum(pool => pool.harvest_kg) == loads.sum()
  }

  if pools.size > 0 {
    harvests_add_up(pools[..pools.size - 1], loads[..pools.size - 1])
  }
}

spec fn Pool.is_blank(self) -> Bool {
  @lots.is_empty()
    and @harvest_kg == 0
    and @waits.is_empty()
    and @unexplained_kg == 0
    and @missing_in_harvest_kg == 0
}
