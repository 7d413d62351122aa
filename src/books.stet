// Replays a farm's history of one crop, to give the spans of all its bins for one crop year.
import graph { UnionFind }
import ./spans { Load, Span, Use, spans_name }

// What a record means for one crop, in standard kilograms.
pub type Action =
  | load(bin: Int, fields: List<Int>, kg: Size?)
  | delivery(fields: List<Int>, kg: Size)  // sold or fed straight from the field
  | transfer(from: Int, to: Int, kg: Size?)
  | removal(bin: Int, use: Use, kg: Size)
  | stocktake(bin: Int, kg: Size)
  | crop_failure(field: Int)

pub data Event { record: Int, year: Int, action: Action }

pub data Delivery { record: Int, fields: List<Int>, kg: Size }
pub data Failure { record: Int, field: Int }

// A transfer, by the positions of its two spans.
pub data Move { from: Size, to: Size, is_weighed: Bool }

pub type Books {
  pub readonly spans: List<Span> = [],
  pub readonly moves: List<Move> = [],
  pub readonly deliveries: List<Delivery> = [],
  pub readonly failures: List<Failure> = [],

  // The old grain that was known to be in the bins when harvest began, or none until it has.
  pub readonly carryover_kg: Int? = none,

  // The position of each bin's open span.
  open: Map<Int, Size> = Map(),
}

pub spec fn Action.names(self, field: Int) -> Bool {
  match self {
    :load(_, fields, _) | :delivery(fields, _) => fields.has(field)
    :crop_failure(failed) => failed == field
    :transfer(..) | :removal(..) | :stocktake(..) => false
  }
}

// Whether one of `year`'s events names both fields, which may be the same.
pub spec fn events_name(events: [Event], year: Int, a: Int, b: Int) -> Bool {
  events.any(event => event.year == year and event.action.names(a) and event.action.names(b))
}

pub spec fn Books.name(self, a: Int, b: Int) -> Bool {
  spans_name(@spans, a, b) or @name_outside_bins(a, b)
}

pub spec fn Books.name_outside_bins(self, a: Int, b: Int) -> Bool {
  @deliveries.any(delivery => delivery.fields.has(a) and delivery.fields.has(b))
    or @failures.any(failure => failure.field == a and a == b)
}

// `events` are in the order that they happened. Those after `year` are ignored.
pub fn Books.of_year(events: [Event], year: Int) -> Books {
  require every i in 1..events.size { events[i - 1].year <= events[i].year }
  claim every a: Int {
    every b: Int { result.name(a, b) == events_name(events, year, a, b) }
  }

  var books = Books {}, start = 0
  while start < events.size and events[start].year < year {
    invariant books.is_new()
    invariant every event in events[..start] { event.year < year }

    end = end_of_year(events, start, events[start].year)
    books.replay(events[start..end])
    books = books.next_year()
    start = end
  }

  books.replay(events[start..end_of_year(events, start, year)])
  books
}

// The position of the first event after `year`, looking from `start`.
fn end_of_year(events: [Event], start: Size, year: Int) -> Size {
  start + (events[start..].find_where(event => event.year > year) else events.size - start)
}

// Nothing has happened yet in this year.
spec fn Books.is_new(self) -> Bool {
  @spans.all(span => span.loads.is_empty()) and @deliveries.is_empty() and @failures.is_empty()
}

// For each span, the first that transfers connect it with.
pub fn Books.linked(self, only_unweighed: Bool) -> List<Size> {
  claim result.size == @spans.size

  var sets = UnionFind()
  for move in @moves {
    if not (only_unweighed and move.is_weighed) { _ = sets.union(move.from, move.to) }
  }

  sets.labels(@spans.size)
}

// `events` are all of one year's.
fn Books.replay(edit self, events: [Event]) {
  claim every a: Int {
    every b: Int {
      @name(a, b)
        == ((old self).name(a, b)
          or events.any(event => event.action.names(a) and event.action.names(b)))
    }
  }

  last_load = events.find_last_where(event => event.action is :load(..) | :delivery(..))
  for at, event in events {
    invariant every a: Int {
      every b: Int {
        @name(a, b)
          == ((old self).name(a, b)
            or events[..at].any(done => done.action.names(a) and done.action.names(b)))
      }
    }

    @apply(event)
    if at == last_load { @end_harvest() }
  }

  @follow_unweighed()
}

fn Books.end_harvest(edit self) {
  claim every a: Int {
    every b: Int { @name(a, b) == (old self).name(a, b) }
  }

  for edit span in @spans { span.end_harvest() }
}

fn Books.follow_unweighed(edit self) {
  claim every a: Int {
    every b: Int { @name(a, b) == (old self).name(a, b) }
  }

  // Going backward follows grain along a chain of unweighed transfers.
  for move in reverse @moves {
    if not move.is_weighed { @spans[move.from].wait_for(@spans[move.to].measured) }
  }
}

fn Books.next_year(self) -> Books {
  claim result.is_new()

  var next = Books {}
  for bin, at in @open {
    next.open[bin] = next.spans.size
    next.spans.push(@spans[at].carried_over())
  }

  next
}

fn Books.open_span(edit self, bin: Int) -> Size {
  if @open.get(bin) is some(at) { return at }
  @open[bin] = @spans.size
  @spans.push(Span(bin))
  @spans.size - 1
}

fn Books.begin_harvest(edit self) {
  if @carryover_kg is none { @carryover_kg = @stock_kg() }
}

// The grain that's known to be in the bins, before any load. An unweighed transfer leaves its grain
// in the giver's account, so spans that those connect are taken together. What a measurement found
// in one of them is in the next span's account instead.
fn Books.stock_kg(self) -> Int {
  claim result >= 0

  part_of = @linked(only_unweighed: true)
  var unfound_kg = Map<Int, Int>()
  for at, span in @spans {
    unfound_kg.get_or_insert(part_of[at], 0) += span.unfound_kg()
  }

  open_parts = Set.of(@open.values().map(at => part_of[at]))
  open_parts.keys().sum(part => max(unfound_kg[part], 0))
}

fn Books.apply(edit self, event: Event) {
  claim every a: Int {
    every b: Int {
      @name(a, b) == ((old self).name(a, b) or (event.action.names(a) and event.action.names(b)))
    }
  }

  (record, has_harvest_begun) = (event.record, @carryover_kg is not none)
  match event.action {
    :load(bin, fields, kg) => {
      @begin_harvest()
      at = @open_span(bin)
      @spans[at].add_load(Load { record, fields, kg })
    }
    :delivery(fields, kg) => {
      @begin_harvest()
      @deliveries.push(Delivery { record, fields, kg })
    }
    :transfer(from_bin, to_bin, kg) => {
      from = @open_span(from_bin)
      to = @open_span(to_bin)
      moved = match kg {
        some(weight) => @spans[from].take_out(record, :transfer, weight, has_harvest_begun)
        none => @spans[from].take_out_unweighed(record)
      }

      is_uncounted = @spans[from].is_uncounted
      @spans[to].move_in(record, kg, is_uncounted, moved)
      @moves.push(Move { from, to, is_weighed: kg is not none })
    }
    :removal(bin, use, kg) => {
      at = @open_span(bin)
      _ = @spans[at].take_out(record, use, kg, has_harvest_begun)
    }
    :stocktake(bin, kg) => {
      at = @open_span(bin)
      next = @spans[at].close(record, kg, has_harvest_begun)
      @open[bin] = @spans.size
      @spans.push(next)
    }
    :crop_failure(field) => @failures.push(Failure { record, field })
  }
}
