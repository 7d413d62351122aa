// What the claims about lots mean. None of this is built.
part of lots

pub spec fn lots_name(lots: [Lot], a: Int, b: Int) -> Bool {
  lots.any(lot => shares_name(lot.shares, a, b))
}

pub spec fn Lot.follows_loads(self, spans: [Span]) -> Bool {
  every a: Int {
    every b: Int {
      if spans_name(spans, a, b) { shares_name(@shares, a, b) }
    } and (if shares_name(@shares, a, a) { spans_name(spans, a, a) })
  }
}

// Fields that share a load share a share, and a field with no load has none.
pub spec fn follow_loads(lots: [Lot], parts: [List<Span>]) -> Bool {
  every a: Int {
    every b: Int {
      if parts.any(part => spans_name(part, a, b)) { lots_name(lots, a, b) }
    } and (if lots_name(lots, a, a) { parts.any(part => spans_name(part, a, a)) })
  }
}

// Whether it's over 15% and over 5,000 kg from its weighed loads. If there are others too, only a
// shortage counts.
pub spec fn Lot.is_contradicted(self) -> Bool {
  total_kg = @loads.sum(load => load.kg else 0)
  is_short = @kg * 100 < total_kg * 85 and @kg < total_kg - 5000
  is_over = @kg * 100 > total_kg * 115 and @kg > total_kg + 5000
  is_short or (is_over and @loads.all(load => load.kg is not none))
}

// Whether several fields filled several of these parts, and either one of those gained nothing, or
// their gains together are over 5% and over 5,000 kg from the pool's harvest.
pub spec fn contradict_harvest(parts: [List<Span>], harvest_kg: Int) -> Bool {
  filled = parts.filter(part => has_loads(part))
  gains = filled.map(part => uncounted_gain_kg(part))
  gained_kg = gains.sum()
  is_short = gained_kg * 100 < harvest_kg * 95 and gained_kg < harvest_kg - 5000
  is_over = gained_kg * 100 > harvest_kg * 105 and gained_kg > harvest_kg + 5000
  filled.size > 1
    and name_several_fields(parts)
    and (is_short or is_over or not gains.all(kg => kg > 0))
}

spec fn name_several_fields(parts: [List<Span>]) -> Bool {
  any a: Int {
    any b: Int {
      a != b
        and parts.any(part => spans_name(part, a, a))
        and parts.any(part => spans_name(part, b, b))
    }
  }
}

spec fn is_true_with_known_ends(part: [Span]) -> Bool {
  is_true_part(part) and part.all(span => not span.is_uncounted or span.has_known_ends())
}

// Whether `kg` is what a filled part's loads truly weighed, or else its records aren't true.
spec fn is_true_gain(kg: Int, part: [Span]) -> Bool {
  if is_true_with_known_ends(part) { kg == part.sum(span => span.loaded_kg()) and kg > 0 }
}

// This isn't a claim of the type, or every proof that used one would assume that the sums don't
// overflow.
pub spec fn FilledBins.has_own_gains(self) -> Bool {
  identical(@gains, @filled.map(part => uncounted_gain_kg(part)))
}
