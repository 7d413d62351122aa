// What the claims about the books mean, and the lemmas that they need. None of this is built.
part of books

// Whether a quiet bin's open span has the stock that's expected of it.
spec fn Books.expect_of(self, bin: Int) -> Bool {
  expected_kg = truth.expected_kg(@history, bin) else return true
  at = @open.get(bin) else return false
  span = @spans.get(at) else return false
  span.is_quiet()
    and span.basis is :measured | :books
    and span.stock_kg() == expected_kg
    and if @has_harvest_ended and not truth.is_checked(@history, bin) {
      span.at_risk_kg() >= expected_kg
    }
}

pub spec fn Books.this_year(self) -> [Event] {
  @history[@year_start.value.clamp(0, @history.size)..]
}

pub spec fn Books.are_true(self) -> Bool {
  truth.are_possible(@history) and truth.measure_truly(@history, @year_start.value)
}

// Whether a bin's open span agrees with what the bin truly holds.
spec fn Books.agree_on(self, bin: Int) -> Bool {
  held_kg = truth.held_kg(@history, bin)
  at = @open.get(bin) else return held_kg == 0
  span = @spans.get(at) else return false
  span.agrees_with(held_kg)
    and ((span.is_settled() and span.is_quiet()) or not truth.is_measured(@history, bin))
}

// What a transfer with no weight truly gave the span at `at`, less what it took.
pub spec fn Move.shifted_kg(self, at: Int) -> Int {
  if @is_weighed { return 0 }
  (if @to == at { @true_kg } else { 0 }) - (if @from == at { @true_kg } else { 0 })
}

pub spec fn Action.names(self, field: Int) -> Bool {
  match self {
    :load(_, fields, _) | :delivery(fields, _) => fields.has(field)
    :crop_failure(failed) => failed == field
    :transfer(..) | :removal(..) | :stocktake(..) => false
  }
}

// Whether one of `year`'s events names both fields, which may be the same.
pub spec fn events_name(events: [Event], year: Int, a: Int, b: Int) -> Bool {
  events.any(event => event.year == year and event.action.names(a) and event.action.names(b))
}

// Whether one load, delivery or crop failure in the books names both fields.
pub spec fn Books.name(self, a: Int, b: Int) -> Bool {
  spans_name(@spans, a, b) or @name_outside_bins(a, b)
}

pub spec fn Books.name_outside_bins(self, a: Int, b: Int) -> Bool {
  @deliveries.any(delivery => delivery.fields.has(a) and delivery.fields.has(b))
    or @failures.any(failure => failure.field == a and a == b)
}

// Whether a transfer begins or ends at this span.
pub spec fn Books.is_linked(self, at: Int, only_unweighed: Bool) -> Bool {
  @moves.any(
    move => not (only_unweighed and move.is_weighed) and (move.from == at or move.to == at)
  )
}

// Whether each transfer's spans have the same label, and a span with none has its own.
pub spec fn Books.are_links(self, labels: [Int], only_unweighed: Bool) -> Bool {
  labels.size == @spans.size
    and every move in @moves {
      (only_unweighed and move.is_weighed) or labels.get(move.from) == labels.get(move.to)
    }
    and every a, label in labels {
      every b, other in labels { a == b or label != other or @is_linked(a, only_unweighed) }
    }
}

// Whether `positions` are of different spans, with both ends of any unweighed transfer of theirs.
pub spec fn Books.are_whole(self, positions: [Int]) -> Bool {
  every at in positions { 0 <= at < @spans.size }
    and positions.all_distinct(at => at)
    and every move in @moves {
      move.is_weighed or positions.has(move.from) == positions.has(move.to)
    }
}

// Whether each unweighed transfer's spans have the same label.
pub spec fn Books.keep_unweighed_together(self, labels: [Int]) -> Bool {
  labels.size == @spans.size and every move in @moves {
    move.is_weighed or labels.get(move.from) == labels.get(move.to)
  }
}

// Whether these are one span, or several that transfers link.
pub spec fn Books.is_group(self, positions: [Int], only_unweighed: Bool) -> Bool {
  @are_whole(positions)
    and (positions.size == 1 or positions.all(at => @is_linked(at, only_unweighed)))
}

// The weights that claims add up over the spans.
pub type Tally = loaded | appeared | vanished_in_harvest

pub spec fn Books.tally(self, what: Tally, positions: [Int]) -> Int {
  positions.sum(at => @tally_at(what, at))
}

pub spec fn Books.tally_at(self, what: Tally, at: Int) -> Int {
  span = @spans.get(at) else return 0
  match what {
    :loaded => span.loaded_kg()
    :appeared => span.appeared_kg()
    :vanished_in_harvest => span.vanished_in_harvest_kg()
  }
}

proof fn tallies_add_up(
  what: Tally,
  positions: [Int],
  labels: [Int],
  groups: Map<Int, List<Int>>,
  books: Books,
) {
  require every at in positions { groups.has(labels.get(at) else 0) }
  require every label, group in groups {
    identical(group, positions.filter(at => (labels.get(at) else 0) == label))
  }

  claim groups.values().sum(group => books.tally(what, group)) == books.tally(what, positions)

  sum_by_groups(positions, at => labels.get(at) else 0, groups, at => books.tally_at(what, at))
}

pub spec fn Books.are_settled(self) -> Bool { @spans.all(span => span.is_settled()) }

// Unweighed transfers among some spans bring them as much as they take.
pub proof fn shifts_cancel(books: Books, positions: [Int]) {
  require books.are_whole(positions)
  claim positions.map(at => books.spans[at]).sum(span => span.shifted_kg.value) == 0

  sum_by_rows_or_columns(
    positions,
    books.moves,
    (at, move) => move.shifted_kg(at),
    at => books.spans.get(at)?.shifted_kg.value else 0,
    move => 0,
  )
}

// Before any load, spans whose accounts are true can't be seen to have more than those say.
proof fn nothing_turns_up(books: Books, part: [Int]) {
  require books.are_whole(part) and books.carryover_kg is none
  claim if part.all(at => books.spans[at].adds_up() and books.spans[at].basis != :unknown) {
    part.sum(at => books.spans[at].unfound_kg()) >= 0
  }

  shifts_cancel(books, part)
  prove part.sum(at => books.spans[at].shifted_kg.value) == 0
  prove every at in part {
    span = books.spans[at]
    if span.adds_up() and span.basis != :unknown { span.unfound_kg() + span.shifted_kg.value >= 0 }
  }
}

pub proof fn true_books_have_true_spans(books: Books) {
  require books.are_true()
  claim every span in books.spans { span.is_true() }
  claim if truth.are_all_measured(books.history[..books.year_start.value])
      and truth.are_all_measured(books.history) {
    every span in books.spans { span.is_settled() }
  }
}

// Whether these are the `earlier` books, with `event` applied.
spec fn Books.is_next(self, earlier: Books, event: Event) -> Bool {
  identical(@history, earlier.history + [event])
    and @year_start == earlier.year_start
    and (truth.is_load(event) or @has_harvest_ended == earlier.has_harvest_ended)
}

// Adds `event` to a history, and says what that does to its two years.
fn extended(
  history: ProofOnly<List<Event>>,
  start: ProofOnly<Total>,
  event: Event,
) -> ProofOnly<List<Event>> {
  proved require 0 <= start.value <= history.size
  claim identical(result, history + [event]) and identical(result[..history.size], history)
  claim identical(result[..start.value], history[..start.value])
  claim identical(result[start.value..], history[start.value..] + [event])

  proof_only(history + [event])
}
