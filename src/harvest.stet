// Reconstructs one crop's harvest for one year, with the evidence behind it.
import json { Json }
import ./books { Books, Event, true_books_have_true_spans, events_name }
import ./joins { Joins }
import ./lots { Lot, lots_name }
import ./pools { Pool, Wait, checks_loads, has_no_other_wait, pools_name }
import ./ranges
import ./spans { Basis, Span }
import ./truth
import ./yields { Finding, InsuredField, Portion, Source, has_field }

// Two measurements of the same grain differ a little. Beyond this share of the harvest, grain that
// no load leads to, or that vanished in harvest, probably means that records are missing.
const max_unexplained_percent = 5

pub data Harvest {
  harvest_kg: Int,
  carryover_kg: Int?,
  unexplained_kg: Int,
  missing_kg: Int,
  missing_in_harvest_kg: Int,
  results: List<Finding>,
  pools: List<PoolEvidence>,
}

pub Harvest is Json { writes_null = true }

// `fields` are this crop's in `year`, and `events` are its whole history, in order.
pub fn reconstruct(fields: [InsuredField], events: [Event], year: Int) -> Harvest {
  // The fields' shares add up exactly to the farm's harvest.
  claim result.results.sum(finding => finding.harvest_kg) == result.harvest_kg

  // No yield is given while over 5% of the harvest is unexplained, or missing in harvest.
  claim if (result.unexplained_kg + result.missing_in_harvest_kg) * 20 > result.harvest_kg {
    every finding in result.results { finding.yield is none and finding.combined_yield is none }
  }

  // If the records are true, the harvest is what grew this year, however often that grain was
  // measured, moved or sold, and whatever was left from last year. It's less while a pool waits,
  // unless that's only for a lot that disagrees with its loads, whose weights needn't be true.
  spec grown_kg = truth.since(events, year).sum(event => truth.grown_kg(event))
  claim if truth.are_true(events, year) { result.harvest_kg <= grown_kg }
  claim if truth.are_true(events, year)
      and result.pools.all(pool => has_no_other_wait(pool.lots, pool.waiting_for)) {
    result.harvest_kg == grown_kg
  }

  // If each bin was also measured at the end of both years, nothing else waits or is amiss.
  claim if truth.are_complete(events, year) {
    result.pools.all(pool => has_no_other_wait(pool.lots, pool.waiting_for))
      and result.unexplained_kg == 0
      and result.missing_kg == 0
      and result.missing_in_harvest_kg == 0
  }

  // Whatever the records are, grain that turns up in a quiet bin is unexplained, if harvest has
  // begun or it's over 5,000 kg. Grain that goes from one in harvest is missing. Nothing elsewhere
  // cancels either.
  spec start = truth.before(events, year).size
  claim if events.all(event => event.year <= year) {
    result.unexplained_kg >= truth.appeared_kg(events, start)
      and result.missing_in_harvest_kg >= truth.vanished_in_harvest_kg(events, start)
  }

  // Up to 5%, fields that have records do get a yield, unless a pool is waiting.
  claim if (result.unexplained_kg + result.missing_in_harvest_kg) * 20 <= result.harvest_kg
      and result.pools.all(pool => pool.waiting_for.is_empty()) {
    every finding in result.results {
      if finding.fields.all(field => events_name(events, year, field.id, field.id)) {
        if finding.fields.size == 1 {
          finding.yield is not none
        } else {
          finding.combined_yield is not none
        }
      }
    }
  }

  // A pool waits if one of its lots disagrees with its loads.
  claim every pool in result.pools { checks_loads(pool.lots, pool.waiting_for, pool.harvest_kg) }

  // So does one with loads, if one of its spans opened with a stock that nothing vouches for.
  claim every pool in result.pools {
    if not pool.lots.is_empty()
        and pool.spans.any(span => span.opening_basis is :unconfirmed | :unknown) {
      pool.waiting_for.has(:carryover)
    }
  }

  // No yield rests on a pool that's waiting.
  claim every finding in result.results {
    if finding.yield is not none or finding.combined_yield is not none {
      every pool in result.pools {
        pool.waiting_for.is_empty()
          or finding.fields.all(field => not lots_name(pool.lots, field.id, field.id))
      }
    }
  }

  // A field that's reported with others has no yield of its own.
  claim every finding in result.results { finding.yield is none or finding.fields.size == 1 }

  // Each field is in one result.
  claim every field: InsuredField {
    result.results.sum(finding => finding.fields.count_of(field)) == fields.count_of(field)
  }

  // Fields that share a load, a sale or a feeding are in the same result.
  claim every finding in result.results {
    every a: Int {
      every b: Int {
        if has_field(finding.fields, a) and events_name(events, year, a, b) {
          has_field(finding.fields, b)
        }
      }
    }
  }

  // A field with no records gets no yield, even together with others.
  claim every finding in result.results {
    if finding.fields.any(field => not events_name(events, year, field.id, field.id)) {
      finding.yield is none and finding.combined_yield is none
    }
  }

  // A yield is its fields' harvest over their acres, set against what they're insured for.
  claim every finding in result.results { finding.has_right_figures() }

  // Unless a result waits, each of its fields has a range, set against its own insured weight.
  claim every finding in result.results { finding.has_right_ranges() }

  books = Books.of_year(events, year)
  settled = pools.of_books(books)
  prove if truth.are_true(events, year) { books.are_true() }
  prove if truth.are_true(events, year) {
    books.this_year().sum(event => truth.grown_kg(event)) == grown_kg
  }

  proof if books.are_true() { true_books_have_true_spans(books) }
  prove if truth.are_complete(events, year) { settled.all(pool => pool.is_in_order()) }

  // The books count what vanished once they know the last load. With no load, nothing did.
  prove books.spans.sum(span => span.vanished_in_harvest_kg())
    >= truth.vanished_in_harvest_kg(books.history, books.year_start.value)

  harvest_kg = settled.sum(pool => pool.harvest_kg) + books.deliveries.sum(delivery => delivery.kg)
  unexplained_kg = settled.sum(pool => pool.unexplained_kg)
  missing_in_harvest_kg = settled.sum(pool => pool.missing_in_harvest_kg)
  is_explained =
    (unexplained_kg + missing_in_harvest_kg) * 100 <= harvest_kg * max_unexplained_percent

  // Each kilogram of the harvest is in one portion, and each portion is in one group.
  portions = portions_of(settled, books)
  prove settled.sum(pool => pool.shared_kg()) == settled.sum(pool => pool.harvest_kg)
  groups = yields.gather(fields, portions)
  prove groups.sum(group => group.kg) == harvest_kg
  prove every a: Int {
    every b: Int {
      if events_name(events, year, a, b) { portions_name(portions, a, b) }
    }
  }

  prove every a: Int {
    if portions_name(portions, a, a) { events_name(events, year, a, a) }
  }

  prove every group in groups {
    every a: Int {
      every b: Int {
        if has_field(group.fields, a) and portions_name(portions, a, b) {
          has_field(group.fields, b)
        }
      }
    }
  }

  prove every group in groups {
    every field in group.fields {
      group.waits.has(:load_records) or portions_name(portions, field.id, field.id)
    }
  }

  prove every group in groups {
    every field in group.fields {
      if is_waited_on(portions, field.id) { not group.waits.is_empty() }
    }
  }

  bounds = ranges.by_field(settled, books.deliveries)
  joins = Joins.of(settled, books.deliveries, events)
  Harvest {
    harvest_kg,
    carryover_kg: books.carryover_kg,
    unexplained_kg,
    missing_kg: settled.sum(pool => pool.missing_kg),
    missing_in_harvest_kg,
    results: groups.map(group => group.finding(is_explained, bounds, joins)),
    pools: List.filled_by(settled.size, at => evidence_of(at, settled[at])),
  }
}

spec fn portions_name(portions: [Portion], a: Int, b: Int) -> Bool {
  portions.any(portion => portion.fields.has(a) and portion.fields.has(b))
}

// Whether some of a field's grain is still to be counted.
spec fn is_waited_on(portions: [Portion], id: Int) -> Bool {
  portions.any(portion => portion.fields.has(id) and not portion.waits.is_empty())
}

fn portions_of(settled: [Pool], books: Books) -> List<Portion> {
  claim result.sum(portion => portion.source.kg)
    == settled.sum(pool => pool.shared_kg()) + books.deliveries.sum(delivery => delivery.kg)
  claim every a: Int {
    every b: Int {
      portions_name(result, a, b) == (pools_name(settled, a, b) or books.name_outside_bins(a, b))
    }
  }

  claim if settled.all(pool => pool.waits.is_empty()) {
    result.all(portion => portion.waits.is_empty())
  }

  claim every pool in settled {
    every id: Int {
      if lots_name(pool.lots, id, id) and not pool.waits.is_empty() { is_waited_on(result, id) }
    }
  }

  var portions = List<Portion>()
  for at, pool in settled {
    invariant every done in settled[..at] {
      every id: Int {
        if lots_name(done.lots, id, id) and not done.waits.is_empty() { is_waited_on(portions, id) }
      }
    }

    invariant portions.sum(portion => portion.source.kg)
      == settled[..at].sum(done => done.shared_kg())
    invariant every a: Int {
      every b: Int {
        portions_name(portions, a, b) == pools_name(settled[..at], a, b)
      }
    }

    portions.append(portions_in(at, pool))
  }

  delivered = books.deliveries.map(delivery => Portion {
    fields: delivery.fields,
    source: Source { kg: delivery.kg, record: delivery.record },
  })

  failed = books.failures.map(failure => Portion {
    fields: [failure.field],
    source: Source { kg: 0, record: failure.record },
  })

  portions + delivered + failed
}

fn portions_in(number: Int, pool: Pool) -> List<Portion> {
  claim result.sum(portion => portion.source.kg) == pool.shared_kg()
  claim every portion in result { portion.waits == pool.waits }
  claim every a: Int {
    every b: Int { portions_name(result, a, b) == lots_name(pool.lots, a, b) }
  }

  var portions = List<Portion>()
  for lot in pool.lots {
    portions.append(lot.shares.map(share => Portion {
      fields: share.fields,
      source: Source { kg: share.kg, pool: number },
      waits: pool.waits,
    }))
  }

  portions
}

// ## Evidence

pub data PoolEvidence is Json {
  pool: Int,
  harvest_kg: Int,
  unexplained_kg: Int,
  missing_kg: Int,
  waiting_for: List<Wait>,
  spans: List<SpanEvidence>,
  lots: List<Lot>,
}

pub data SpanEvidence {
  bin: Int,
  opening_basis: Basis,
  opening_record: Int?,
  earlier_records: List<Int>,
  opening_kg: Int,
  found_kg: Int,
  doubted_kg: Int,
  moved_in_kg: Int,
  moved_out_kg: Int,
  sold_kg: Int,
  fed_kg: Int,
  closing_kg: Int?,
  gain_kg: Int?,
  stray_kg: Int,
  has_uncounted_grain: Bool,
  records: List<Int>,
}

pub SpanEvidence is Json { writes_null = true }

fn evidence_of(number: Int, pool: Pool) -> PoolEvidence {
  PoolEvidence {
    pool: number,
    harvest_kg: pool.harvest_kg,
    unexplained_kg: pool.unexplained_kg,
    missing_kg: pool.missing_kg,
    waiting_for: pool.waits,
    spans: pool.spans.map(span => span_evidence(span)),
    lots: pool.lots,
  }
}

fn span_evidence(span: Span) -> SpanEvidence {
  SpanEvidence {
    bin: span.bin,
    opening_basis: span.basis,
    opening_record: span.opened_by,
    earlier_records: span.earlier_records,
    opening_kg: span.opening_kg,
    found_kg: span.found.kg(),
    doubted_kg: span.found.doubted_kg,
    moved_in_kg: span.moved_in_kg,
    moved_out_kg: span.moved_out_kg,
    sold_kg: span.sold_kg,
    fed_kg: span.fed_kg,
    closing_kg: span.closing_kg,
    gain_kg: span.gain_kg(),
    stray_kg: span.stray_kg(),
    has_uncounted_grain: span.is_uncounted,
    records: span.records,
  }
}
