// A pool is the spans that transfers connect. Its harvest is worked out as a whole, so a transfer's
// weight, which is often a guess, is taken from one span and given to another and cancels out.
part proofs/pools

import json { Json }
import ./books { Books, Tally, shifts_cancel, true_books_have_true_spans }
import ./discrepancies { Discrepancy }
import ./gains {
  has_loads, is_balanced, is_measured, is_true_part, most_new_kg, new_grain_kg, true_gains,
}
import ./lots { FilledBins, Lot, contradict_harvest, follow_loads, lots_name }
import ./spans { Span, loads_name, spans_name }

// What has to be recorded before a yield can be given.
pub type Wait =
  | measurement   // New grain is in a bin that hasn't been measured since.
  | carryover     // New grain may be in with an unknown amount of old.
  | correction    // No new grain was found, or what was doesn't fit its loads or its bins' gains.
  | load_records  // Nothing says where the field's grain went.
  | explanation   // Too much grain has turned up, or has vanished in harvest, with no record.

pub Wait is Json

pub data Pool {
  spans: List<Span>,
  harvest_kg: Size,
  lots: List<Lot>,
  waits: List<Wait>,
  unexplained_kg: Int,
  missing_kg: Int,
  missing_in_harvest_kg: Int,
}

// Leaves out the pools whose bins never held this crop.
pub fn of_books(books: Books) -> List<Pool> {
  claim every pool in result { pool.shared_kg() == pool.harvest_kg }
  claim every pool in result { pool.counts_only_new_grain() and pool.checks_openings() }
  claim every pool in result { checks_loads(pool.lots, pool.waits, pool.harvest_kg) }
  claim every a: Int {
    every b: Int {
      if spans_name(books.spans, a, b) { pools_name(result, a, b) }
    }
  }

  claim every a: Int {
    if pools_name(result, a, a) { spans_name(books.spans, a, a) }
  }

  // True records lead to what the loads truly weighed, less any whose pool has no harvest yet.
  spec harvest_kg = result.sum(pool => pool.harvest_kg)
  spec loaded_kg = books.spans.sum(span => span.loaded_kg())
  claim if books.are_true() { harvest_kg <= loaded_kg }
  claim if books.are_true() and result.all(pool => pool.has_full_harvest()) {
    harvest_kg == loaded_kg
  }

  claim if books.are_true() and books.are_settled() { result.all(pool => pool.is_in_order()) }

  // All that turned up in a quiet bin is unexplained, and all that went in harvest is missing.
  claim result.sum(pool => pool.unexplained_kg) >= books.spans.sum(span => span.appeared_kg())
  claim result.sum(pool => pool.missing_in_harvest_kg)
    >= books.spans.sum(span => span.vanished_in_harvest_kg())

  pool_of = books.linked(only_unweighed: false)
  part_of = books.linked(only_unweighed: true)
  positions = List.filled_by(books.spans.size, at => at)
  prove every at in 0..books.spans.size { positions[at] == at and positions.has(at) }
  members_by_pool = books.grouped(positions, pool_of)
  prove every members in members_by_pool { books.is_group(members, only_unweighed: false) }
  pools = members_by_pool.map(members => settle_members(members, books, part_of))
  prove every a: Int {
    every b: Int {
      if spans_name(books.spans, a, b) { pools_name(pools, a, b) }
    }
  }

  prove every a: Int {
    if pools_name(pools, a, a) { spans_name(books.spans, a, a) }
  }

  prove books.tally(:loaded, positions) == loaded_kg
  spec loads = members_by_pool.map(members => books.tally(:loaded, members))
  prove loads.sum() == loaded_kg
  prove if books.are_true() {
    every i, pool in pools { pool.harvests(loads[i]) }
  }

  proof if books.are_true() { harvests_add_up(pools, loads) }
  prove if books.are_true() { pools.sum(pool => pool.harvest_kg) <= loaded_kg }
  prove if books.are_true() and pools.all(pool => pool.has_full_harvest()) {
    pools.sum(pool => pool.harvest_kg) == loaded_kg
  }

  prove books.tally(:appeared, positions) == books.spans.sum(span => span.appeared_kg())
  prove books.tally(:vanished_in_harvest, positions)
    == books.spans.sum(span => span.vanished_in_harvest_kg())
  prove pools.sum(pool => pool.unexplained_kg)
    >= members_by_pool.sum(members => books.tally(:appeared, members))
  prove pools.sum(pool => pool.missing_in_harvest_kg)
    >= members_by_pool.sum(members => books.tally(:vanished_in_harvest, members))
  prove every pool in pools { pool.has_seen_grain() or pool.is_blank() }
  pools.filter(pool => pool.has_seen_grain())
}

fn Pool.has_seen_grain(self) -> Bool { @spans.any(span => span.has_seen_grain()) }

// The pool of the spans at these positions.
fn settle_members(members: [Int], books: Books, part_of: [Int]) -> Pool {
  proved require books.is_group(members, only_unweighed: false)
    and books.are_links(part_of, only_unweighed: true)
  claim result.shared_kg() == result.harvest_kg and result.counts_only_new_grain()
  claim checks_loads(result.lots, result.waits, result.harvest_kg) and result.checks_openings()
  claim result.has_seen_grain() or result.is_blank()
  claim every a: Int {
    every b: Int {
      if members.any(at => loads_name(books.spans[at].loads, a, b)) { lots_name(result.lots, a, b) }
    }
  }

  claim every a: Int {
    if lots_name(result.lots, a, a) { spans_name(books.spans, a, a) }
  }

  claim if books.are_true() { result.harvests(books.tally(:loaded, members)) }
  claim if books.are_true() and books.are_settled() { result.is_in_order() }
  claim result.unexplained_kg >= books.tally(:appeared, members)
  claim result.missing_in_harvest_kg >= books.tally(:vanished_in_harvest, members)

  // These are the parts that weighed transfers keep apart.
  groups = books.grouped(members, part_of)
  prove every group in groups { books.is_group(group, only_unweighed: true) }
  parts = groups.map(group => spans_of(group, books))
  prove parts.sum(part => part.sum(span => span.loaded_kg())) == books.tally(:loaded, members)
  prove every a: Int {
    every b: Int {
      if members.any(at => loads_name(books.spans[at].loads, a, b)) {
        parts.any(part => spans_name(part, a, b))
      }
    }
  }

  prove members.size == 1 or members.all(at => not books.spans[at].is_quiet())
  prove if members.size == 1 {
    parts.size == 1 and parts[0].size == 1 and identical(parts[0][0], books.spans[members[0]])
  }

  settle(parts)
}

fn spans_of(part: [Int], books: Books) -> List<Span> {
  proved require books.is_group(part, only_unweighed: true)
  claim result.size == part.size and every i, at in part { identical(result[i], books.spans[at]) }
  claim result.sum(span => span.loaded_kg()) == books.tally(:loaded, part)
  claim if books.are_true() { is_true_part(result) }
  claim if books.are_settled() { result.all(span => span.is_settled()) }

  proof shifts_cancel(books, part)
  proof if books.are_true() { true_books_have_true_spans(books) }
  part.map(at => copy books.spans[at])
}

// Each of `parts` is one span, or several that unweighed transfers mixed.
fn settle(parts: [List<Span>]) -> Pool {
  claim result.shared_kg() == result.harvest_kg
  claim result.counts_only_new_grain()
  claim checks_loads(result.lots, result.waits, result.harvest_kg) and result.checks_openings()
  claim follow_loads(result.lots, parts)
  claim result.has_seen_grain() or result.is_blank()
  claim result.unexplained_kg >= 0 and result.missing_in_harvest_kg >= 0
  claim if parts is [[span]] {
    result.unexplained_kg >= span.appeared_kg()
      and result.missing_in_harvest_kg >= span.vanished_in_harvest_kg()
  }

  spec are_true = parts.all(part => is_true_part(part))
  claim if are_true {
    result.harvests(parts.sum(part => part.sum(span => span.loaded_kg())))
  }

  claim if are_true and parts.all(part => part.all(span => span.is_settled())) {
    result.is_in_order()
  }

  // No yield can rest on a harvest that the filled bins' own gains contradict.
  claim if contradict_harvest(parts, result.harvest_kg) { not result.waits.is_empty() }

  spans = parts.flat_map(part => copy part)
  proof sum_by_pieces(spans, parts, span => span.loaded_kg())
  proof sum_by_pieces(spans, parts, span => span.shifted_kg.value)
  prove if are_true { is_balanced(spans) }
  prove if are_true { spans.sum(span => span.loaded_kg()) >= 0 } by { true_gains(spans) }
  proof if are_true { true_gains(spans) }
  prove every part in parts {
    every span in part { spans.any(other => identical(other, span)) }
  }

  prove if parts is [[span]] { spans.size == 1 and identical(spans[0], span) }
  prove if parts.all(part => part.all(span => span.is_settled())) {
    spans.all(span => span.is_settled())
  }

  prove has_loads(spans) == parts.any(part => has_loads(part))
  var waits = records_lacking(spans)
  harvest_kg = if waits.is_empty() { new_grain_kg(spans) } else { 0 }
  filled = FilledBins.of(parts)
  lots = filled.lots(harvest_kg) else [Lot.of(harvest_kg, spans, has_harvest: harvest_kg > 0)]
  prove follow_loads(lots, parts)
  prove has_loads(spans) or (harvest_kg == 0 and lots.is_empty() and filled.is_empty())
  if waits.is_empty() and needs_correction(harvest_kg, lots, filled) { waits.push(:correction) }

  Discrepancy { unexplained_kg, missing_kg } = Discrepancy.of(spans, harvest_kg)
  missing_in_harvest_kg = discrepancies.missing_in_harvest_kg(parts)
  Pool { spans, harvest_kg, lots, waits, unexplained_kg, missing_kg, missing_in_harvest_kg }
}

// What has to be entered before a pool's harvest can be worked out. A bin needs its carryover even
// if it got no new grain, or nothing could check its transfers.
fn records_lacking(spans: [Span]) -> List<Wait> {
  claim if has_loads(spans) and result.is_empty() {
    every span in spans { span.has_known_ends() }
  }

  claim if spans.all(span => span.is_settled()) { result.is_empty() }
  claim if has_loads(spans) and spans.any(span => span.basis is :unconfirmed | :unknown) {
    result.has(:carryover)
  }

  var waits = List<Wait>()
  if not has_loads(spans) { return waits }
  if not is_measured(spans) { waits.push(:measurement) }
  if spans.any(span => span.basis.needs_carryover()) { waits.push(:carryover) }
  waits
}

// Whether a pool that lacks no measurement or carryover must have a wrong or missing record.
fn needs_correction(harvest_kg: Size, lots: [Lot], filled: FilledBins) -> Bool {
  if harvest_kg == 0 { return not filled.is_empty() }  // Loads went in, and nothing came of them.
  lots.any(lot => lot.disagrees_with_loads) or filled.disagree_with(harvest_kg)
}
