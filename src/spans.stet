// A span is one bin's account of one crop, from one measurement to the next. New grain is whatever
// the closing measurement finds beyond what the account explains. The next span opens with that
// measurement, so nothing that later happens to the same grain can count it again.
//
// Every weight here is in standard kilograms.
part proofs/spans

import json { Json }
import ./found_grain { FoundGrain }
import ./truth { Total, TrueKg }
import ./unchecked { Unchecked }

// Grain from one or more fields, which may not have been weighed.
pub data Load {
  record: Int,
  fields: List<Int>,
  kg: Size?,
  true_kg: ProofOnly<TrueKg> = proof_only(1),
}

// How a span's opening stock is known.
pub type Basis =
  | assumed_empty  // Nothing was ever recorded in this bin.
  | measured       // An adjuster measured it, or gave its carryover.
  | books          // It's what last year's records left in the bin.
  | unconfirmed    // The same, but it rests on a transfer's weight, which nothing has checked.
  | unknown        // The bin held old grain, and nothing says how much.

pub Basis is Json

// Whether no harvest can be counted on top of such a stock.
pub fn Basis.needs_carryover(self) -> Bool { self is :unconfirmed | :unknown }

pub type Use = sale | feeding | transfer

// When a span's grain is next measured, from the earliest to the latest.
pub type Timing = before_harvest | since_harvest_began | not_yet

pub type Span {
  pub readonly bin: Int,
  pub readonly basis: Basis,
  pub readonly opened_by: Int? = none,  // the record of the opening measurement
  pub readonly opening_kg: Size = 0,

  // What earlier years recorded after that measurement.
  pub readonly earlier_records: List<Int> = [],

  pub readonly found: FoundGrain = FoundGrain {},

  pub readonly has_transfer: Bool = false,
  pub readonly gave_transfer: Bool = false,
  pub readonly moved_in_kg: Size = 0,
  pub readonly moved_out_kg: Size = 0,
  pub readonly sold_kg: Size = 0,
  pub readonly fed_kg: Size = 0,
  pub readonly closing_kg: Size? = none,

  // This is later than the span's own closing if unweighed transfers took its grain elsewhere.
  pub readonly when_measured: Timing = :not_yet,

  // These are set at the year's last load, and `unchecked` then follows the grain.
  pub readonly unfound_at_last_load_kg: Int = 0,
  pub readonly unchecked: Unchecked = Unchecked {},

  // Whether an amount came or went that only a measurement can tell.
  pub readonly is_uncounted: Bool = false,
  was_given_unweighed: Bool = false,
  pub readonly loads: List<Load> = [],
  pub readonly records: List<Int> = [],

  // The most that the bin can hold beyond its stock, or none once a load or an unknown amount of
  // old grain may have reached it.
  pub readonly leeway_kg: Size? = 0,

  // What its unweighed transfers truly brought, less what they took.
  pub readonly shifted_kg: ProofOnly<Total> = proof_only(Total {}),
}
  // A bin never gives more than it had, unless some of what it had hasn't been counted yet.
  claim @is_uncounted or (@stock_kg() >= 0 and @loads.is_empty())
  claim not (@has_no_history() and @has_seen_grain())
  claim @closing_kg is not none or @when_measured == :not_yet
  claim @is_uncounted or @leeway_kg == 0
  claim @is_uncounted or @shifted_kg.value == 0
  claim @gave_transfer or (@moved_out_kg == 0 and @shifted_kg.value >= 0)
  claim @opening_kg == 0 or @basis is not :assumed_empty | :unknown

  // However grain turns up on top of a known stock, no more than 5,000 kg of it passes for old.
  claim @basis is not :measured | :books or @found.old_kg <= 5000

pub fn Span.new(bin: Int) -> Span { Span { bin, basis: :assumed_empty } }

// What the bin would hold if no load had gone into it.
pub fn Span.stock_kg(self) -> Int {
  @opening_kg + @found.kg() + @moved_in_kg - @moved_out_kg - @sold_kg - @fed_kg
}

// What the closing measurement found beyond that, or none if there hasn't been one.
pub fn Span.gain_kg(self) -> Int? { (try @closing_kg) - @stock_kg() }

// The most that the records can have put in the bin, or none if they set no limit.
pub fn Span.most_kg(self) -> Int? {
  if @is_uncounted and @basis == :unknown { return none }
  @stock_kg() + try @leeway_kg
}

// What an uncounted span was seen to hold or give beyond that, and any found grain that was hidden.
// No load can have brought either.
pub fn Span.stray_kg(self) -> Int {
  claim result >= 0 and (@is_uncounted or result == 0)
  claim if @is_true() { result == 0 }

  if not @is_uncounted { return 0 }
  @found.hidden_kg + if @most_kg() is some(most) { max((@closing_kg else 0) - most, 0) } else { 0 }
}

// What's gone of a span's own stock, which is what it opened with, less its sales and feedings.
pub data OwnLoss {
  kg: Size = 0,
  held_by_last_load_kg: Size = 0,  // all of it, unless the span opened after that load
  in_harvest_kg: Size = 0,         // the same, unless it was found gone before the first load
}

// Only a span that took no load and gave no transfer has one, since no record can have taken its
// grain into a harvest.
pub fn Span.own_loss(self) -> OwnLoss {
  claim result.in_harvest_kg <= result.held_by_last_load_kg <= result.kg
  claim if @is_true() or not @has_seen_grain() { result.kg == 0 }

  if @gave_transfer or not @loads.is_empty() { return OwnLoss {} }
  closing_kg = @closing_kg else return OwnLoss {}
  kg = max(@opening_kg - @sold_kg - @fed_kg - closing_kg, 0)
  held_by_last_load_kg = if @unfound_at_last_load_kg > 0 { kg } else { 0 }
  in_harvest_kg = if @when_measured == :since_harvest_began { held_by_last_load_kg } else { 0 }
  OwnLoss { kg, held_by_last_load_kg, in_harvest_kg }
}

// The stock that no measurement has found.
pub fn Span.unfound_kg(self) -> Int { @stock_kg() - (@closing_kg else 0) }

// The same, leaving out any stock that may be in a bin that hasn't been measured. What such a span
// was seen to hold or give may still be another's grain, if some came with no weight.
pub fn Span.least_unfound_kg(self) -> Int {
  if @when_measured != :not_yet { return @unfound_kg() }
  held_kg = @closing_kg else return 0
  if @was_given_unweighed { -(held_kg + @moved_out_kg + @sold_kg + @fed_kg) } else { 0 }
}

// The most that can be gone of what this span held between the first and last loads.
pub fn Span.most_gone_in_harvest_kg(self) -> Size {
  if @when_measured == :since_harvest_began { @unchecked.most_gone_kg(@unfound_kg()) } else { 0 }
}

// False if the bin was empty of this crop throughout, as when it held another.
pub fn Span.has_seen_grain(self) -> Bool {
  @is_uncounted
    or @opening_kg + @found.kg() + @moved_in_kg > 0
    or (@closing_kg is some(kg) and kg > 0)
}

pub fn Span.add_load(edit self, take load: Load) {
  // A load's own weight only divides the harvest, and never adds to it.
  claim @is_uncounted and @stock_kg() == (old self).stock_kg()

  @is_uncounted = true
  @leeway_kg = none

  // A divided load's parts come one after another.
  if @records.last() != load.record { @records.push(load.record) }
  @loads.push(load)
}

// Such a bin is taken as empty. If grain comes out of it, it wasn't, and there may be more.
fn Span.has_no_history(self) -> Bool { @basis == :assumed_empty and @records.is_empty() }

fn Span.add_found(edit self, kg: Size, has_harvest_begun: Bool) {
  proved require not @has_no_history()

  if has_harvest_begun {
    @found.add_since_harvest_began(kg)
  } else {
    is_stock_known = @basis is :measured | :books
    @found.add_before_harvest(kg, is_stock_known, is_after_transfer: @has_transfer)
  }
}

// Grain that turned up before harvest among an unweighed transfer's spans, of which this is one.
pub fn Span.add_found_among_mixed(edit self, kg: Size) {
  require @is_uncounted

  @add_found(kg, has_harvest_begun: false)
}

pub fn Span.add_hidden(edit self, kg: Size) { @found.add_hidden(kg) }

// Returns what's unchecked of the grain that left.
pub fn Span.take_out(
  edit self,
  record: Int,
  use: Use,
  kg: Size,
  has_harvest_begun: Bool,
) -> Unchecked {
  claim @is_uncounted == old @is_uncounted and identical(@loads, old @loads)
  spec beyond_kg = max(kg - ((old @most_kg()) else kg), 0)
  claim @stock_kg()
    == (old self).stock_kg() - kg + if @is_uncounted and has_harvest_begun { 0 } else { beyond_kg }
  claim @loaded_kg() == (old self).loaded_kg()

  if not (@is_uncounted and has_harvest_begun) and @most_kg() is some(most) and kg > most {
    if @has_no_history() { @basis = :unknown }
    @add_found(kg - most, has_harvest_begun)
  }

  taken = @unchecked.take_out(kg, @stock_kg())
  match use {
    :sale => @sold_kg += kg
    :feeding => @fed_kg += kg
    :transfer => {
      @gave_transfer = true
      @moved_out_kg += kg
    }
  }

  @records.push(record)
  taken
}

// The giving end of a transfer. Returns what's unchecked of the grain that left.
pub fn Span.move_out(
  edit self,
  record: Int,
  kg: Size?,
  has_harvest_begun: Bool,
  true_kg: ProofOnly<TrueKg>,
) -> Unchecked {
  spec moved_kg = kg else true_kg
  claim @follows_transfer(old self, -moved_kg, kg is not none)
  claim if moved_kg <= (old self).true_stock_kg() or old @basis == :unknown { @basis == old @basis }
  claim if moved_kg <= (old self).true_stock_kg() and moved_kg <= ((old @most_kg()) else moved_kg) {
    @true_stock_kg() == (old self).true_stock_kg() - moved_kg
      and @found.unexplained_kg == old @found.unexplained_kg
      and @found.doubted_kg == old @found.doubted_kg
  }

  claim @is_uncounted or @stock_kg() == max((old self).stock_kg() - moved_kg, 0)

  @has_transfer = true
  if kg is some(weight) {
    return @take_out(record, :transfer, weight, has_harvest_begun)
  }

  if @has_no_history() { @basis = :unknown }
  @gave_transfer = true
  @is_uncounted = true
  @records.push(record)
  @shifted_kg = proof_only(Total { value: @shifted_kg.value - true_kg })
  @unchecked.unweighed(@stock_kg())
}

// The receiving end of a transfer. `is_uncounted` and `most_kg` are the giving end's, after it has
// given.
pub fn Span.move_in(
  edit self,
  record: Int,
  kg: Size?,
  is_uncounted: Bool,
  most_kg: Int?,
  moved: Unchecked,
  true_kg: ProofOnly<TrueKg>,
) {
  proved require is_uncounted or kg is not none
  spec moved_kg = kg else true_kg
  claim @follows_transfer(old self, moved_kg, kg is not none) and @basis == old @basis
  claim @true_stock_kg() == (old self).true_stock_kg() + moved_kg
    and @found.unexplained_kg == old @found.unexplained_kg
    and @found.doubted_kg == old @found.doubted_kg

  @has_transfer = true
  if is_uncounted {
    @is_uncounted = true
    @leeway_kg = widened(@leeway_kg, most_kg)
  }

  if kg is some(weight) {
    @moved_in_kg += weight
  } else {
    @was_given_unweighed = true
    @shifted_kg = proof_only(Total { value: @shifted_kg.value + true_kg })
  }

  @unchecked.add(moved)
  @records.push(record)
}

// Transfers back and forth can double a leeway each time, until it's as good as no limit.
fn widened(leeway_kg: Size?, by_kg: Int?) -> Size? { Size.of((try leeway_kg) + max(try by_kg, 0)) }

// This is for every span that has opened by the year's last load, even one that has closed.
pub fn Span.end_harvest(edit self) {
  // It makes no difference when the span opened, or how its grain got there.
  claim @unchecked.kg == max(@stock_kg(), 0)

  @unfound_at_last_load_kg = @unfound_kg()

  // A measurement before harvest may have found another bin's grain in place of this one's.
  has_more_checked = @was_given_unweighed and @when_measured == :before_harvest
  @unchecked = Unchecked {
    kg: max(@stock_kg(), 0),
    has_more_unchecked: @is_uncounted,
    has_more_checked,
  }
}

// Some of this span's grain may be in another, whose grain is next measured at `other`.
pub fn Span.wait_for(edit self, other: Timing) {
  if Int(other) > Int(@when_measured) { @when_measured = other }
}

// Ends this span with a measurement, and returns the next.
pub fn Span.close(edit self, record: Int, kg: Size, has_harvest_begun: Bool) -> Span {
  // The next span starts with all of this grain already counted.
  claim @closing_kg == kg and result.stock_kg() == kg and not result.is_uncounted

  @records.push(record)
  if not has_harvest_begun and @most_kg() is some(most) and kg > most {
    @add_found(kg - most, has_harvest_begun)
  }

  @closing_kg = kg
  @when_measured = if has_harvest_begun { :since_harvest_began } else { :before_harvest }
  Span { bin: @bin, basis: :measured, opened_by: record, opening_kg: kg }
}

// The span that takes over from this open one in a new crop year.
pub fn Span.carried_over(self) -> Span {
  // Last year's grain is either in the opening stock, or is known to be unknown.
  claim result.basis == :unknown or (not @is_uncounted and result.stock_kg() == @stock_kg())
  claim result.takes_over_from(self)
  claim every kg: Int {
    if @agrees_with(kg) { result.agrees_with(kg) }
  }

  claim if @is_settled() and @is_quiet() { result.is_settled() }

  // However many years pass, a transfer's weight never comes to vouch for a bin's stock.
  claim (result.basis is :unconfirmed | :unknown)
    == (not @is_quiet() or @basis is :unconfirmed | :unknown)

  if @is_uncounted or @basis == :unknown { return Span { bin: @bin, basis: :unknown } }
  is_unconfirmed = @has_transfer or @basis == :unconfirmed
  basis: Basis = if is_unconfirmed {
    :unconfirmed
  } else if @records.is_empty() {
    @basis
  } else {
    :books
  }

  Span {
    bin: @bin,
    basis,
    opened_by: @opened_by,
    opening_kg: @stock_kg(),
    earlier_records: @earlier_records + @records,
  }
}
