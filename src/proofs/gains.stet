// What the claims about gains mean, and the lemma that they need. None of this is built.
part of gains

// Whether a span has closed with no load, and gave no transfer.
spec fn only_received(span: Span) -> Bool {
  span.closing_kg is not none and span.loads.is_empty() and not span.gave_transfer
}

// The most that can be new in a span: all that it was seen to hold or give, less what it opened
// with and what it was given. A span whose grain was all counted before has nothing new. One that
// took no load and gave no transfer can take off a harvest only what it was given.
pub spec fn most_new_kg(span: Span) -> Int {
  if not span.is_uncounted { return 0 }
  held = span.closing_kg else 0
  beyond_opening = held + span.sold_kg + span.fed_kg + span.moved_out_kg - span.opening_kg
  (if only_received(span) { max(beyond_opening, 0) } else { beyond_opening }) - span.moved_in_kg
}

// The least that a span adds to its pool's harvest, which is negative if it may take some off. One
// that only received can take off no more than it got, however little its measurement found.
spec fn least_new_kg(span: Span) -> Int {
  gain_kg = (span.gain_kg() else 0) - span.stray_kg()
  got_kg = span.moved_in_kg + span.found.old_kg + span.found.unexplained_kg
  least_kg = if only_received(span) { max(gain_kg, -got_kg - span.stray_kg()) } else { gain_kg }
  if span.is_uncounted { least_kg } else { min(least_kg, 0) }
}

// Whether these spans, which no weights keep apart, are accounts of a true history.
pub spec fn is_true_part(part: [Span]) -> Bool {
  part.all(span => span.is_true())
    and part.sum(span => span.shifted_kg.value) == 0
    and (part.size == 1 or part.all(span => span.is_uncounted))
}

pub spec fn is_balanced(spans: [Span]) -> Bool {
  spans.all(span => span.is_true()) and spans.sum(span => span.shifted_kg.value) == 0
}

pub proof fn true_gains(spans: [Span]) {
  require is_balanced(spans)

  spec loaded_kg = spans.sum(span => span.loaded_kg())
  claim if spans.all(span => span.loads.is_empty()) { loaded_kg == 0 } else { loaded_kg > 0 }
  claim if spans.all(span => not span.is_uncounted or span.has_known_ends()) {
    uncounted_gain_kg(spans) == loaded_kg
  }

  claim counted_gain_kg(spans) >= 0
  claim if spans.all(span => span.is_settled()) {
    counted_gain_kg(spans) == 0 and spans.sum(span => span.found.unexplained_kg) == 0
  }

  prove every span in spans {
    if not span.is_uncounted {
      span.loaded_kg() + span.shifted_kg.value == 0
    } else if span.has_known_ends() {
      (span.closing_kg else 0) - span.stock_kg() == span.loaded_kg() + span.shifted_kg.value
    }
  }
}
