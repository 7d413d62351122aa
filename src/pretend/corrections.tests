// When the pretend farm's pools wait for a correction. The models here work from a report's
// evidence, and have to stay apart from the code that they check.
import random
import /src/books { Action }
import /src/harvest { PoolEvidence, SpanEvidence }
import /src/history { harvest_of, has_load, other_totals }
import /src/lots { Lot }
import /src/pools { Wait }
import ./explanations { large_early_find_kg }
import ./one_crop { OneCropFarm, garbled_season, scale, scaled }

// ## Filled bins whose gains don't fit their pool's harvest

// What a span's records mean. `history` has both years', which are numbered from 1.
fn SpanEvidence.actions(self, history: [Action]) -> List<Action> {
  @records.map(record => copy history[record - 1])
}

// What a measured span adds to its filled bin's gain, by README.md.
fn SpanEvidence.new_kg(self, history: [Action]) -> Int {
  (some(gain_kg), some(closing_kg)) = (@gain_kg, @closing_kg) else panic("it was measured")
  has_own_stock = not @actions(history).any(action => {
    action is :load(..) or (action is :transfer(from, _, _) and from == @bin)
  })

  own_loss_kg = if has_own_stock {
    max(@opening_kg - @sold_kg - @fed_kg - closing_kg, 0)
  } else {
    0
  }

  gain_kg - @stray_kg + own_loss_kg
}

// The gain of each filled bin, or of several that unweighed transfers mixed. It's empty unless
// there are several such gains, and the loads name several fields.
fn PoolEvidence.rival_gains(self, history: [Action]) -> List<Int> {
  var labels = List.filled_by(@spans.size, at => at), fields = Set<Int>()
  for at, span in @spans {
    for record in span.records {
      if history[record - 1] is :load(_, ids, _) { fields.extend(ids) }
      if history[record - 1] is not :transfer(_, _, none) { continue }
      other = @spans.find_where(one => one.records.has(record)) else panic("this span has it")
      (from, to) = (labels[at], labels[other])
      labels = labels.map(label => if label == from { to } else { label })
    }
  }

  mixed = List.filled_by(@spans.size, at => at).group_by(at => labels[at]).values()
  filled = mixed.filter(group => group.any(at => has_load(@spans[at].actions(history))))
  if filled.size < 2 or fields.size < 2 { return [] }
  filled.map(group => group.sum(at => @spans[at].new_kg(history)))
}

// `self` has a harvest.
fn PoolEvidence.has_unfit_gains(self, history: [Action]) -> Bool {
  gains = @rival_gains(history)
  least_kg = gains.min() else return false
  least_kg <= 0 or (gains.sum() - @harvest_kg).abs() > max(@harvest_kg / 20, 5000)
}

test "a pool with a harvest waits just if a lot disagrees, or its filled bins' gains don't fit" (
  seed: u64,
) {
  var rng = random.new(seed)
  for _ in 0..50 {
    var farm = OneCropFarm { guesses: true }
    (last_year, this_year) = farm.crowded_years(edit rng)
    for pool in harvest_of(3, this_year, last_year).pools.filter(pool => pool.harvest_kg > 0) {
      is_wrong = pool.lots.any(lot => lot.disagrees_with_loads)
        or pool.has_unfit_gains(last_year + this_year)
      expect pool.waiting_for == [Wait.correction].filter(_ => is_wrong)
    }
  }
}

// The one field whose grain a span held, if it began empty and no other grain can have reached it.
fn SpanEvidence.only_field(self, history: [Action]) -> Int? {
  var fields = Set<Int>()
  for action in @actions(history) {
    if action is :load(_, ids, _) { fields.extend(ids) }
    if action is :transfer(_, to, kg) and (to == @bin or kg is none) { return none }
  }

  if @opening_kg + @found_kg == 0 and fields.size == 1 { fields.keys()[0] } else { none }
}

test "where several fields fill a pool's bins, none is paid for what was measured in its own" (
  seed: u64,
) {
  var rng = random.new(seed)
  for _ in 0..50 {
    var farm = OneCropFarm { guesses: true }
    (last_year, this_year) = farm.crowded_years(edit rng)
    (found, history) = (harvest_of(3, this_year, last_year), last_year + this_year)
    paid = found.results.filter(finding => finding.waiting_for.is_empty())
    for pool in found.pools {
      if pool.rival_gains(history).is_empty() { continue }
      for span in pool.spans {
        id = span.only_field(history) else continue
        finding = paid.first_where(one => one.fields.any(field => field.id == id)) else continue
        seen_kg = (span.closing_kg else 0) + span.sold_kg + span.fed_kg
        expect finding.harvest_kg >= seen_kg - max(pool.harvest_kg / 20, 5000) - 1
      }
    }
  }
}

test "true records give each field its yield, however large the farm and its bins' gains" (
  seed: u64,
) {
  var rng = random.new(seed)
  for _ in 0..50 {
    var farm = OneCropFarm { guesses: false }
    (last_year, this_year) = farm.crowded_years(edit rng)
    for finding in harvest_of(3, this_year, last_year).results {
      kg = finding.fields.sum(field => farm.produced[field.id - 1]) * scale
      expect finding.harvest_kg == kg
      expect finding.waiting_for.is_empty() or (kg == 0 and finding.waiting_for == [:load_records])
    }
  }
}

// ## Loads that disagree with their bin

// Whether a lot is too far from the loads that it cites, whose records are numbered from 1.
fn is_far_from_loads(lot: Lot, actions: [Action]) -> Bool {
  var total_kg = 0, is_all_weighed = true
  for record in lot.shares.flat_map(share => copy share.records) {
    :load(_, _, weight) = actions[record - 1] else panic("a share cites only loads")
    if weight is some(kg) { total_kg += kg } else { is_all_weighed = false }
  }

  allowed_kg = max(total_kg * 3 / 20, 5000)
  lot.kg < total_kg - allowed_kg or (is_all_weighed and lot.kg > total_kg + allowed_kg)
}

test "whichever record is wrong, a lot that's far from its loads holds up just its pool's fields" (
  seed: u64,
) {
  var rng = random.new(seed)
  for _ in 0..20 {
    // The small farm's report shows all the other waits.
    small_records = garbled_season(edit rng)
    records = scaled(small_records)
    (small, found) = (harvest_of(3, small_records), harvest_of(3, records))
    expect other_totals(found) == other_totals(small).map(kg => kg * scale)

    spans = found.pools.flat_map(pool => copy pool.spans)
    expect found.unexplained_kg == small.unexplained_kg * scale
      or spans.any(span => large_early_find_kg(span, records, last_year: []) > 0)
    is_explained = (found.unexplained_kg + found.missing_in_harvest_kg) * 20 <= found.harvest_kg

    var held_up = Set<Int>()
    for at, pool in found.pools {
      for lot in pool.lots {
        disagrees = small.pools[at].harvest_kg > 0 and is_far_from_loads(lot, records)
        expect lot.disagrees_with_loads == disagrees
        if disagrees { held_up.add(at) }
      }

      if pool.harvest_kg > 0 and pool.has_unfit_gains(records) { held_up.add(at) }
    }

    for at, finding in found.results {
      var waits = Set.of(small.results[at].waiting_for)
      if not is_explained { waits.add(:explanation) }
      if finding.sources.any(source => source.pool is some(pool) and held_up.has(pool)) {
        waits.add(:correction)
      }

      expect Set.of(finding.waiting_for) == waits
      expect ((finding.yield else finding.combined_yield) is not none) == waits.is_empty()
    }
  }
}
