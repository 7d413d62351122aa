// The grain in a pool that turned up with no load behind it, or left with no record.
import ./gains {
  counted_gain_kg, has_loads, is_balanced, is_measured, is_true_part, true_gains, uncounted_gain_kg,
}
import ./spans { OwnLoss, Span }

pub data Discrepancy { unexplained_kg: Int, missing_kg: Int }

pub fn Discrepancy.of(spans: [Span], harvest_kg: Size) -> Discrepancy {
  claim result.unexplained_kg >= 0
  claim if spans is [span] { result.unexplained_kg >= span.appeared_kg() }
  claim if spans.all(span => not span.has_seen_grain()) { result.unexplained_kg == 0 }
  claim if is_balanced(spans) and spans.all(span => span.is_settled()) {
    result.unexplained_kg == 0 and result.missing_kg == 0
  }

  proof if is_balanced(spans) { true_gains(spans) }
  found_kg = spans.sum(span => span.found.unexplained_kg)
  own_loss_kg = spans.sum(span => span.own_loss().kg)
  if has_loads(spans) {
    // A loss has come off the harvest, so it can't also cancel what was found.
    gain_kg = counted_gain_kg(spans)
    in_doubt_kg = if harvest_kg > 0 { doubted_kg(spans, harvest_kg) } else { 0 }
    return Discrepancy {
      unexplained_kg: found_kg + max(gain_kg, 0) + in_doubt_kg,
      missing_kg: max(-gain_kg, 0) + own_loss_kg,
    }
  }

  gain_kg = counted_gain_kg(spans) + uncounted_gain_kg(spans) - own_loss_kg
  Discrepancy {
    unexplained_kg: max(found_kg + gain_kg, 0),
    missing_kg: if is_measured(spans) { max(-gain_kg, 0) } else { 0 },
  }
}

// The old grain that came off the harvest, and may never have been there.
fn doubted_kg(spans: [Span], harvest_kg: Size) -> Int {
  claim result >= 0
  claim if spans.all(span => span.is_settled()) { result == 0 }

  gross_kg = spans.sum(span => {
    if span.is_uncounted { (span.closing_kg else 0) + span.sold_kg + span.fed_kg } else { 0 }
  })

  deducted_kg = max(gross_kg - harvest_kg, 0)
  min(spans.sum(span => span.found.doubted_kg), deducted_kg)
}

// Grain that vanished between the first and last loads may have been counted as new in another
// pool. This pool's gains cancel its losses, and that includes the new grain that they come off.
// But where there are loads, nothing cancels a loss of a span's own stock.
pub fn missing_in_harvest_kg(parts: [List<Span>]) -> Int {
  claim if parts.all(part => is_true_part(part) and part.all(span => span.is_settled())) {
    result == 0
  }

  claim result >= 0
  claim if parts.all(part => part.all(span => not span.has_seen_grain())) { result == 0 }
  claim if parts is [[span]] { result >= span.vanished_in_harvest_kg() }

  losses = if parts.any(part => has_loads(part)) {
    parts.map(part => PartLoss.of(part, set_apart: own_loss_of(part)))
  } else {
    parts.map(part => PartLoss.of(part, set_apart: OwnLoss {}))
  }

  gone_kg = losses.sum(loss => loss.most_gone_in_harvest_kg)
  net_kg = losses.sum(loss => loss.shown_kg)

  // Unweighed transfers can leave the same unchecked grain in the accounts of several parts.
  held_kg = losses.sum(loss => loss.held_by_last_load_kg)
  losses.sum(loss => loss.set_apart.in_harvest_kg) + max(min(gone_kg, min(net_kg, held_kg)), 0)
}

fn own_loss_of(part: [Span]) -> OwnLoss {
  OwnLoss {
    kg: part.sum(span => span.own_loss().kg),
    held_by_last_load_kg: part.sum(span => span.own_loss().held_by_last_load_kg),
    in_harvest_kg: part.sum(span => span.own_loss().in_harvest_kg),
  }
}

// What's gone from spans that no weights keep apart. The three weights leave out `set_apart`, which
// no gain can cancel.
data PartLoss {
  shown_kg: Int,  // what they're known to have lost, which is negative for a gain
  most_gone_in_harvest_kg: Int,
  held_by_last_load_kg: Int,
  set_apart: OwnLoss,
}

fn PartLoss.of(part: [Span], set_apart: OwnLoss) -> PartLoss {
  claim if is_true_part(part) and part.all(span => span.is_settled()) { result.shown_kg <= 0 }
  claim if part.all(span => not span.has_seen_grain()) { result.shown_kg <= 0 }
  claim if part is [span] and span.when_measured != :not_yet {
    result.shown_kg == span.unfound_kg() - set_apart.kg
  }

  // Grain that may be in a bin that hasn't been measured isn't lost.
  most_kg = part.sum(span => span.unfound_kg()) - set_apart.kg
  least_kg = part.sum(span => span.least_unfound_kg()) - set_apart.kg
  shown_kg = min(max(least_kg, 0), most_kg)

  unchecked_kg = part.sum(span => span.most_gone_in_harvest_kg()) - set_apart.in_harvest_kg
  held_kg = part.sum(span => span.unfound_at_last_load_kg) - set_apart.held_by_last_load_kg
  PartLoss {
    shown_kg,
    most_gone_in_harvest_kg: min(max(shown_kg, 0), unchecked_kg),
    held_by_last_load_kg: held_kg,
    set_apart,
  }
}
