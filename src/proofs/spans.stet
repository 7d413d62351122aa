// What the claims about spans mean. None of this is built.
part of spans

// Whether one of `loads` has grain from both fields, which may be the same.
pub spec fn loads_name(loads: [Load], a: Int, b: Int) -> Bool {
  loads.any(load => load.fields.has(a) and load.fields.has(b))
}

pub spec fn spans_name(spans: [Span], a: Int, b: Int) -> Bool {
  spans.any(span => loads_name(span.loads, a, b))
}

// What its loads truly weighed.
pub spec fn Span.loaded_kg(self) -> Int {
  claim if @loads.is_empty() { result == 0 } else { result > 0 }

  @loads.sum(load => load.true_kg)
}

// What the bin holds, if its opening stock and its records are true.
pub spec fn Span.true_stock_kg(self) -> Int { @stock_kg() + @loaded_kg() + @shifted_kg.value }

// Whether the account agrees with a bin that truly holds `kg`.
pub spec fn Span.agrees_with(self, kg: Int) -> Bool {
  if @basis == :unknown { return kg >= 0 and (@is_uncounted or kg >= @stock_kg()) }
  kg >= 0 and kg == @true_stock_kg() and @found.unexplained_kg == 0 and kg <= (@most_kg() else kg)
}

// Whether the account agrees with its closing measurement, or else with some amount.
pub spec fn Span.adds_up(self) -> Bool { @agrees_with(@closing_kg else max(@true_stock_kg(), 0)) }

pub spec fn Span.is_true(self) -> Bool { @adds_up() and @found.hidden_kg == 0 }

// Whether the span has had no load and no transfer, and so is a pool by itself.
pub spec fn Span.is_quiet(self) -> Bool { not @has_transfer and not @is_uncounted }

// What had turned up in a quiet span by its closing measurement, and didn't pass for old grain.
pub spec fn Span.appeared_kg(self) -> Int {
  if @is_quiet() and @closing_kg is some(kg) {
    max(@found.unexplained_kg + kg - @stock_kg(), 0)
  } else {
    0
  }
}

// What it found gone, if harvest had begun.
pub spec fn Span.vanished_kg(self) -> Int {
  if @is_quiet() and @when_measured == :since_harvest_began and @closing_kg is some(kg) {
    max(@stock_kg() - kg, 0)
  } else {
    0
  }
}

// As much of its stock as it has held since the last load.
pub spec fn Span.at_risk_kg(self) -> Int { max(min(@unchecked.kg, @unfound_at_last_load_kg), 0) }

pub spec fn Span.vanished_in_harvest_kg(self) -> Int { min(@vanished_kg(), @at_risk_kg()) }

// Whether it's known what the bin opened with, and what it ended with.
pub spec fn Span.has_known_ends(self) -> Bool {
  @basis is not :unconfirmed | :unknown and (not @is_uncounted or @closing_kg is not none)
}

// Whether nothing about the span is still to be found out.
pub spec fn Span.is_settled(self) -> Bool { @has_known_ends() and @found.doubted_kg == 0 }

// Whether this is `earlier` after one end of a transfer. `kg` is what that truly brought, which is
// negative for the giving end.
spec fn Span.follows_transfer(self, earlier: Span, kg: Int, is_weighed: Bool) -> Bool {
  @has_transfer
    and @bin == earlier.bin
    and @closing_kg == earlier.closing_kg
    and identical(@loads, earlier.loads)
    and @shifted_kg.value == earlier.shifted_kg.value + (if is_weighed { 0 } else { kg })
    and (@is_uncounted or (is_weighed and not earlier.is_uncounted))
}

// Whether this is a new year's empty account, which opens with what `last` left in its bin.
pub spec fn Span.takes_over_from(self, last: Span) -> Bool {
  is_known = last.basis != :unknown and not last.is_uncounted
  @bin == last.bin
    and @loads.is_empty()
    and @is_quiet()
    and @closing_kg is none
    and @found.unexplained_kg == 0
    and (@basis != :unknown) == is_known
    and @stock_kg() == (if is_known { last.stock_kg() } else { 0 })
    and (if last.is_quiet() and last.basis is :measured | :books { @basis is :measured | :books })
    and (if last.is_quiet() and last.basis != :unconfirmed { @basis != :unconfirmed })
    and @found.doubted_kg == 0
}
