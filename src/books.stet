// Replays a farm's history of one crop, to give the spans of all its bins for one crop year.
part proofs/books

import graph { UnionFind }
import ./spans { Load, Span, Use, spans_name }
import ./truth { Total, TrueKg }

// What a record means for one crop, in standard kilograms.
pub type Action =
  | load(bin: Int, fields: List<Int>, kg: Size?)
  | delivery(fields: List<Int>, kg: Size)  // sold or fed straight from the field
  | transfer(from: Int, to: Int, kg: Size?)
  | removal(bin: Int, use: Use, kg: Size)
  | stocktake(bin: Int, kg: Size)
  | crop_failure(field: Int)

pub data Event {
  record: Int,
  year: Int,
  action: Action,
  division: Int? = none,  // the division that makes this one part of its record
  true_kg: ProofOnly<TrueKg> = proof_only(1),  // See truth.stet.
}

pub data Delivery { record: Int, fields: List<Int>, kg: Size }
pub data Failure { record: Int, field: Int }

// A transfer, by the positions of its two spans.
pub data Move { from: Size, to: Size, is_weighed: Bool, true_kg: ProofOnly<TrueKg> }

pub type Books {
  pub readonly spans: List<Span> = [],
  pub readonly moves: List<Move> = [],
  pub readonly deliveries: List<Delivery> = [],
  pub readonly failures: List<Failure> = [],

  // The old grain that was known to be in the bins when harvest began, or none until it has.
  pub readonly carryover_kg: Int? = none,

  // The position of each bin's open span.
  open: Map<Int, Size> = Map(),

  // The events so far, and the position of this year's first.
  pub readonly history: ProofOnly<List<Event>> = proof_only([]),
  pub readonly year_start: ProofOnly<Total> = proof_only(Total {}),

  // Whether the spans were told of the last load so far.
  pub readonly has_harvest_ended: ProofOnly<Bool> = proof_only(false),
}
  claim 0 <= @year_start.value <= @history.size
  claim every bin, at in @open {
    at < @spans.size and @spans[at].bin == bin and @spans[at].closing_kg is none
  }
  claim every at, span in @spans {
    if span.closing_kg is none { @open.get(span.bin) == at }
  }
  claim every move in @moves {
    move.from < @spans.size
      and move.to < @spans.size
      and (move.is_weighed or (@spans[move.from].is_uncounted and @spans[move.to].is_uncounted))
  }
  claim every at, span in @spans {
    span.shifted_kg.value == @moves.sum(move => move.shifted_kg(at))
  }

  // The books have each of this year's loads, with its fields.
  claim every a: Int {
    every b: Int {
      @name(a, b) == @this_year().any(event => event.action.names(a) and event.action.names(b))
    }
  }
  claim @spans.sum(span => span.loaded_kg()) + @deliveries.sum(delivery => delivery.kg)
    == @this_year().sum(event => truth.grown_kg(event))

  // If the records are true, so is each span's account.
  claim if truth.are_possible(@history) {
    every bin: Int { @agree_on(bin) }
  }
  claim if @are_true() {
    every span in @spans {
      span.found.hidden_kg == 0 and if span.closing_kg is some(kg) { span.agrees_with(kg) }
    }
  }
  claim if @are_true() and truth.are_all_measured(@history[..@year_start.value]) {
    every span in @spans {
      not span.basis.needs_carryover() and span.found.doubted_kg == 0
    }
  }

  // True or not, what turns up in a quiet bin or goes from it is in its span's account.
  claim every move in @moves {
    @spans[move.from].has_transfer and @spans[move.to].has_transfer
  }
  claim (@carryover_kg is not none) == truth.has_harvest_begun(@history, @year_start.value)
  claim @carryover_kg is not none or every span in @spans { span.loads.is_empty() }
  claim every bin: Int { @expect_of(bin) }
  claim @spans.sum(span => span.appeared_kg()) >= truth.appeared_kg(@history, @year_start.value)
  claim @spans.sum(span => span.vanished_kg()) >= truth.vanished_kg(@history, @year_start.value)
  claim if @has_harvest_ended {
    @spans.sum(span => span.vanished_in_harvest_kg())
      >= truth.vanished_in_harvest_kg(@history, @year_start.value)
  }

// `events` are in the order that they happened. Those after `year` are ignored.
pub fn Books.of_year(events: [Event], year: Int) -> Books {
  require every i in 1..events.size { events[i - 1].year <= events[i].year }
  claim every a: Int {
    every b: Int { result.name(a, b) == events_name(events, year, a, b) }
  }

  claim if events.all(event => event.year <= year) {
    identical(result.history, events) and result.year_start.value == truth.before(events, year).size
  }

  claim result.has_harvest_ended or result.carryover_kg is none

  var books = Books {}, start = 0
  while start < events.size and events[start].year < year {
    invariant identical(books.history, events[..start]) and books.year_start.value == start
    invariant every event in events[..start] { event.year < year }

    end = end_of_year(events, start, events[start].year)
    books.replay(events[start..end])
    books = books.next_year()
    start = end
  }

  books.replay(events[start..end_of_year(events, start, year)])
  books
}

// The position of the first event after `year`, looking from `start`.
fn end_of_year(events: [Event], start: Size, year: Int) -> Size {
  start + (events[start..].find_where(event => event.year > year) else events.size - start)
}

// For each span, the first that transfers connect it with.
pub fn Books.linked(self, only_unweighed: Bool) -> List<Size> {
  claim @are_links(result, only_unweighed)

  var sets = UnionFind()
  for done, move in @moves {
    invariant every one in @moves[..done] {
      if not (only_unweighed and one.is_weighed) {
        sets.smallest_in_set(one.from) == sets.smallest_in_set(one.to)
      }
    }

    invariant every a: Size {
      every b: Size {
        if a != b and sets.smallest_in_set(a) == sets.smallest_in_set(b) {
          @is_linked(a, only_unweighed)
        }
      }
    }

    if not (only_unweighed and move.is_weighed) { _ = sets.union(move.from, move.to) }
  }

  sets.labels(@spans.size)
}

// The positions that have each label.
pub fn Books.grouped(self, positions: [Int], labels: [Int]) -> List<List<Int>> {
  proved require @are_whole(positions) and @keep_unweighed_together(labels)
  claim every group in result { @are_whole(group) }
  claim if positions.size == 1 { result.size == 1 and result[0] == positions }
  claim every at in positions { result.any(group => group.has(at)) }
  claim every group in result {
    every at in group { positions.has(at) and labels[at] == labels[group[0]] }
  }

  claim result.sum(group => @tally(:loaded, group)) == @tally(:loaded, positions)
  claim result.sum(group => @tally(:appeared, group)) == @tally(:appeared, positions)
  claim result.sum(group => @tally(:vanished_in_harvest, group))
    == @tally(:vanished_in_harvest, positions)

  groups = positions.group_by(at => labels[at])
  proof tallies_add_up(:loaded, positions, labels, groups, self)
  proof tallies_add_up(:appeared, positions, labels, groups, self)
  proof tallies_add_up(:vanished_in_harvest, positions, labels, groups, self)
  groups.values()
}

// The positions of each set of spans that no weights keep apart. An unweighed transfer leaves its
// grain in the giver's account, so only their total means anything.
fn Books.parts(self) -> List<List<Int>> {
  claim every part in result { @are_whole(part) }

  part_of = @linked(only_unweighed: true)
  positions = List.filled_by(@spans.size, at => at)
  prove every at in 0..@spans.size { positions[at] == at and positions.has(at) }
  @grouped(positions, part_of)
}

fn Books.unfound_kg(self, part: [Int]) -> Int { part.sum(at => @spans[at].unfound_kg()) }

// `events` are all of one year's.
fn Books.replay(edit self, events: [Event]) {
  claim identical(@history, old @history + events) and @year_start == old @year_start
  claim @has_harvest_ended or not events.any(event => truth.is_load(event))
  claim (@carryover_kg is none)
    == (old @carryover_kg is none and not events.any(event => truth.is_load(event)))

  last_load = events.find_last_where(event => event.action is :load(..) | :delivery(..))
  for at, event in events {
    invariant identical(@history, old @history + events[..at]) and @year_start == old @year_start
    invariant if last_load is some(last) and at > last { @has_harvest_ended }
    invariant (@carryover_kg is none)
      == (old @carryover_kg is none and not events[..at].any(done => truth.is_load(done)))

    if event.action is :load(..) | :delivery(..) and not @has_harvest_begun() {
      @add_found_before_harvest()
    }

    @apply(event)
    if at == last_load { @end_harvest() }
  }

  if not @has_harvest_begun() { @add_found_before_harvest() }
  @follow_unweighed()
}

// No load has come in yet, so none can have brought what has turned up beyond the accounts. After
// an unweighed transfer, that may show only in the total of several spans.
fn Books.add_found_before_harvest(edit self) {
  proved require @carryover_kg is none

  parts = @parts()
  for part in parts {
    @add_found_in(part)
    @add_hidden_in(part)
  }
}

fn Books.add_found_in(edit self, part: [Int]) {
  proved require @carryover_kg is none and @are_whole(part)
  claim @spans.size == old @spans.size

  extra_kg = -@unfound_kg(part)
  if extra_kg <= 0 { return }

  // It goes to a bin whose stock wasn't known, or else to one that was measured.
  finder = part.first_where(at => @spans[at].basis == :unknown)
    else part.first_where(at => @spans[at].closing_kg is not none)
    else part[0]
  proof nothing_turns_up(self, part)
  proof if @are_true() { true_books_have_true_spans(self) }
  prove @spans[finder].basis == :unknown or not @are_true()
  prove @spans[finder].basis == :unknown
    or @spans[finder].closing_kg is not none
    or not truth.are_possible(@history)
  @spans[finder].add_found_among_mixed(extra_kg)
}

// A bin's loss of its own stock can hide more such grain in that total. The loss won't come off a
// harvest, so the grain has to be kept out of it. With an unknown stock, there'll be no harvest.
fn Books.add_hidden_in(edit self, part: [Int]) {
  proved require @are_whole(part)
  claim @spans.size == old @spans.size

  hidden_kg = part.sum(at => @spans[at].own_loss().kg) - max(@unfound_kg(part), 0)
  if hidden_kg <= 0 or part.any(at => @spans[at].basis == :unknown) { return }

  finder = part.min_by(at => @spans[at].unfound_kg()) else panic("one of them has a loss")
  proof if @are_true() { true_books_have_true_spans(self) }
  prove not @are_true()
  @spans[finder].add_hidden(hidden_kg)
}

fn Books.end_harvest(edit self) {
  proved require @history.size > @year_start.value and truth.is_load(@history[@history.size - 1])
  claim @has_harvest_ended

  for edit span in @spans { span.end_harvest() }
  @has_harvest_ended = proof_only(true)
}

fn Books.follow_unweighed(edit self) {
  // Going backward follows grain along a chain of unweighed transfers.
  for move in reverse @moves {
    if not move.is_weighed { @spans[move.from].wait_for(@spans[move.to].when_measured) }
  }
}

fn Books.next_year(self) -> Books {
  claim identical(result.history, @history) and result.year_start.value == @history.size

  var spans = List<Span>(), open = Map<Int, Size>()
  for bin, at in @open {
    invariant every done, position in open {
      position < spans.size
        and @open.get(done) is some(was)
        and not _rest.has(done)
        and spans[position].takes_over_from(@spans[was])
    }

    invariant every position, span in spans { open.get(span.bin) == position }
    invariant every other, _ in @open { _rest.has(other) or open.has(other) }

    open[bin] = spans.size
    spans.push(@spans[at].carried_over())
  }

  prove every bin: Int {
    if truth.are_possible(@history) and @open.get(bin) is some(was) {
      @agree_on(bin) and open.get(bin) is some(at) and spans[at].takes_over_from(@spans[was])
    }
  }

  prove every bin: Int {
    if truth.expected_kg(@history, bin) is some(kg) {
      @expect_of(bin)
        and @open.get(bin) is some(was)
        and open.get(bin) is some(at)
        and spans[at].takes_over_from(@spans[was])
        and spans[at].is_quiet()
        and spans[at].basis is :measured | :books
        and spans[at].stock_kg() == kg
    }
  }

  Books { spans, open, history: @history, year_start: proof_only(Total { value: @history.size }) }
}

fn Books.open_span(edit self, bin: Int) -> Size {
  claim @open.get(bin) == result
  claim every other, at in old @open { @open.get(other) == at }

  if @open.get(bin) is some(at) { return at }
  @open[bin] = @spans.size
  @spans.push(Span(bin))
  @spans.size - 1
}

// The grain that's known to be in the bins, before any load. What a measurement found in one span
// of a part is in the next span's account instead.
fn Books.stock_kg(self) -> Int {
  claim result >= 0

  open_parts = @parts().filter(part => part.any(at => @spans[at].closing_kg is none))
  open_parts.sum(part => Size(@unfound_kg(part)))
}

fn Books.apply(edit self, event: Event) {
  claim @is_next(old self, event)

  match event.action {
    :load(bin, fields, kg) => @add_load(event, bin, fields, kg)
    :delivery(fields, kg) => {
      @carryover_kg = @carryover_kg else @stock_kg()
      @deliveries.push(Delivery { record: event.record, fields, kg })
      @has_harvest_ended = proof_only(false)
      @history = extended(@history, @year_start, event)
    }
    :transfer(from_bin, to_bin, kg) => @transfer(event, from_bin, to_bin, kg)
    :removal(bin, use, kg) => @take_out(event, bin, use, kg)
    :stocktake(bin, kg) => @measure(event, bin, kg)
    :crop_failure(field) => {
      @failures.push(Failure { record: event.record, field })
      @history = extended(@history, @year_start, event)
    }
  }
}

fn Books.has_harvest_begun(self) -> Bool { @carryover_kg is not none }

fn Books.add_load(edit self, event: Event, bin: Int, fields: List<Int>, kg: Size?) {
  proved require event.action == :load(bin, fields, kg)
  claim @is_next(old self, event)

  at = @open_span(bin)
  @carryover_kg = @carryover_kg else @stock_kg()
  @has_harvest_ended = proof_only(false)
  @spans[at].add_load(Load { record: event.record, fields, kg, true_kg: event.true_kg })
  @history = extended(@history, @year_start, event)
}

fn Books.transfer(edit self, event: Event, from_bin: Int, to_bin: Int, kg: Size?) {
  proved require event.action == :transfer(from_bin, to_bin, kg)
  claim @is_next(old self, event)

  has_harvest_begun = @has_harvest_begun()
  from = @open_span(from_bin)
  to = @open_span(to_bin)
  spec opened = self
  spec moved_kg = kg else event.true_kg
  spec from_kg = truth.held_kg(@history, from_bin)
  spec to_kg = truth.held_kg(@history, to_bin)
  moved = @spans[from].move_out(event.record, kg, has_harvest_begun, event.true_kg)
  (is_uncounted, most_kg) = (@spans[from].is_uncounted, @spans[from].most_kg())
  @spans[to].move_in(event.record, kg, is_uncounted, most_kg, moved, event.true_kg)
  @moves.push(Move { from, to, is_weighed: kg is not none, true_kg: event.true_kg })
  @history = extended(@history, @year_start, event)

  // Only these two spans have changed, and they still agree with their bins.
  prove every at, span in @spans { at == from or at == to or identical(span, opened.spans[at]) }
  prove if truth.are_possible(@history) {
    truth.are_possible(opened.history)
      and from != to
      and moved_kg <= from_kg
      and opened.agree_on(from_bin)
      and opened.agree_on(to_bin)
      and opened.spans[from].agrees_with(from_kg)
      and opened.spans[to].agrees_with(to_kg)
  }

  prove if truth.are_possible(@history) {
    @spans[from].agrees_with(from_kg - moved_kg) and @spans[to].agrees_with(to_kg + moved_kg)
  }

  prove if truth.are_possible(@history) {
    (@spans[from].basis != :unknown or opened.spans[from].basis == :unknown)
      and @spans[to].basis == opened.spans[to].basis
  }

  prove if truth.are_possible(@history) { @agree_on(from_bin) and @agree_on(to_bin) }
  prove every bin: Int {
    if bin != from_bin and bin != to_bin {
      @agree_on(bin) == opened.agree_on(bin) and @expect_of(bin) == opened.expect_of(bin)
    }
  }

  prove if @are_true() { opened.are_true() }
}

fn Books.take_out(edit self, event: Event, bin: Int, use: Use, kg: Size) {
  proved require event.action == :removal(bin, use, kg)
  claim @is_next(old self, event)

  has_harvest_begun = @has_harvest_begun()
  at = @open_span(bin)
  _ = @spans[at].take_out(event.record, use, kg, has_harvest_begun)
  @history = extended(@history, @year_start, event)
}

fn Books.measure(edit self, event: Event, bin: Int, kg: Size) {
  proved require event.action == :stocktake(bin, kg)
  claim @is_next(old self, event)

  has_harvest_begun = @has_harvest_begun()
  at = @open_span(bin)
  next = @spans[at].close(event.record, kg, has_harvest_begun)
  @open[bin] = @spans.size
  @spans.push(next)
  @history = extended(@history, @year_start, event)
}
