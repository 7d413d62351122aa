// Counts the new grain in a pool's spans, from what their measurements found beyond their accounts.
// Grain is uncounted from the time that it's loaded until a measurement finds it. After that it's
// counted, as old grain is.
part proofs/gains

import ./spans { Span }

pub fn has_loads(spans: [Span]) -> Bool { spans.any(span => not span.loads.is_empty()) }

// Whether each span that has uncounted grain has been measured.
pub fn is_measured(spans: [Span]) -> Bool {
  spans.all(span => not span.is_uncounted or span.closing_kg is not none)
}

// What the measurements of the spans with uncounted grain found beyond their accounts. A span that
// hasn't been measured is taken as empty, which is the least that it could hold. Stray grain is
// left out, and so is a loss of a span's own stock.
pub fn uncounted_gain_kg(spans: [Span]) -> Int {
  spans.sum(span => if span.is_uncounted {
    (span.closing_kg else 0) - span.stock_kg() - span.stray_kg() + span.own_loss().kg
  } else {
    0
  })
}

// The same for the other spans, whose grain is old or was counted before. Until one is measured,
// its account stands. Stray grain goes with these, since it isn't new either.
pub fn counted_gain_kg(spans: [Span]) -> Int {
  spans.sum(span => if span.is_uncounted {
    span.stray_kg()
  } else {
    (span.gain_kg() else 0) + span.own_loss().kg
  })
}

// If a bin of counted grain lost more than its transfers say, the rest may have gone with them. So
// that loss comes off the harvest, but such a bin's gain is never added.
pub fn new_grain_kg(spans: [Span]) -> Size {
  claim if spans.all(span => span.loads.is_empty()) { result == 0 }
  claim result <= max(uncounted_gain_kg(spans), 0)
  claim result <= max(spans.sum(span => most_new_kg(span)), 0)
  claim if has_loads(spans) and is_measured(spans) {
    result >= spans.sum(span => least_new_kg(span))
  }

  claim result <= max(uncounted_gain_kg(spans) + counted_gain_kg(spans), 0)
  claim if has_loads(spans) and counted_gain_kg(spans) == 0 {
    result == max(uncounted_gain_kg(spans), 0)
  }

  if not has_loads(spans) { return 0 }
  max(uncounted_gain_kg(spans) + min(counted_gain_kg(spans), 0), 0)
}
