// What really happened to a farm's grain, for claims to set beside what the records lead to. None
// of this is built. It knows nothing of spans or pools, and just adds up what's in each bin.
//
// The records don't say what a load truly weighed, or what a transfer with no weight moved. That's
// an event's `true_kg`, which no code can read. A claim holds whatever those are.
import ./books { Event }

pub type TrueKg = Int where it > 0

// A number with no limit, for a field that only proofs read.
pub spec data Total { value: Int = 0 }

// What came off the fields.
pub spec fn grown_kg(event: Event) -> Int {
  match event.action {
    :load(..) => event.true_kg
    :delivery(_, kg) => kg
    :transfer(..) | :removal(..) | :stocktake(..) | :crop_failure(_) => 0
  }
}

// What's in a bin after `events`. It began empty.
pub spec fn held_kg(events: [Event], bin: Int) -> Int {
  last = events.last() else return 0
  before_kg = held_kg(events[..events.size - 1], bin)
  match last.action {
    :load(to, _, _) if to == bin => before_kg + last.true_kg
    :transfer(_, to, kg) if to == bin => before_kg + (kg else last.true_kg)
    :transfer(from, _, kg) if from == bin => before_kg - (kg else last.true_kg)
    :removal(from, _, kg) if from == bin => before_kg - kg
    :stocktake(measured, kg) if measured == bin => kg
    else => before_kg
  }
}

// Whether nothing has gone into or out of a bin since it was last measured.
pub spec fn is_measured(events: [Event], bin: Int) -> Bool {
  last = events.last() else return true
  was_measured = is_measured(events[..events.size - 1], bin)
  match last.action {
    :load(other, _, _) | :removal(other, _, _) => was_measured and other != bin
    :transfer(from, to, _) => was_measured and from != bin and to != bin
    :stocktake(measured, _) => was_measured or measured == bin
    :delivery(..) | :crop_failure(_) => was_measured
  }
}

pub spec fn are_all_measured(events: [Event]) -> Bool {
  every bin: Int { is_measured(events, bin) }
}

// Whether no bin gave more than it held, or gave to itself.
pub spec fn are_possible(events: [Event]) -> Bool {
  last = events.last() else return true
  earlier = events[..events.size - 1]
  are_possible(earlier) and match last.action {
    :transfer(from, to, kg) => from != to and (kg else last.true_kg) <= held_kg(earlier, from)
    :removal(from, _, kg) => kg <= held_kg(earlier, from)
    else => true
  }
}

// Whether each measurement from position `start` on found just what was in its bin.
pub spec fn measure_truly(events: [Event], start: Int) -> Bool {
  if events.size <= max(start, 0) { return true }
  earlier = events[..events.size - 1]
  measure_truly(earlier, start)
    and if events[events.size - 1].action is :stocktake(bin, kg) { kg == held_kg(earlier, bin) }
}

// The events of the years before `year`.
pub spec fn before(events: [Event], year: Int) -> [Event] {
  events[..events.find_where(event => event.year >= year) else events.size]
}

// The rest.
pub spec fn since(events: [Event], year: Int) -> [Event] { events[before(events, year).size..] }

// Whether `events` are a true history that ends with `year`. An earlier year's measurement may find
// any amount, since that's how grain from before the records comes to be known.
pub spec fn are_true(events: [Event], year: Int) -> Bool {
  events.all(event => event.year <= year)
    and are_possible(events)
    and measure_truly(events, before(events, year).size)
}

// The same, with every bin measured at the end of `year`, and at the end of the one before.
pub spec fn are_complete(events: [Event], year: Int) -> Bool {
  are_true(events, year) and are_all_measured(before(events, year)) and are_all_measured(events)
}

// A slip above could leave no history true, and every claim about them empty. This one has old
// grain, a load whose ticket is wrong, a transfer with no weight, and a sale of measured grain.
pub proof fn some_history_is_complete(events: [Event]) {
  require events.size == 7
  require events[0].year == 2025 and events[1..].all(event => event.year == 2026)
  require events[0].action is :stocktake(1, 20)
  require events[1].action is :load(1, _, some(90)) and events[1].true_kg == 100
  require events[2].action is :transfer(1, 2, none) and events[2].true_kg == 50
  require events[3].action is :stocktake(1, 70)
  require events[4].action is :stocktake(2, 50)
  require events[5].action is :removal(2, :sale, 30)
  require events[6].action is :stocktake(2, 20)
  claim are_complete(events, 2026)
  claim since(events, 2026).sum(event => grown_kg(event)) == 100
}

// ## Records that needn't be true
// A bin is quiet if no load or transfer has touched it since it was last measured. These add up
// what turns up in quiet bins, and what goes from them. `start` is the position of the year's first
// event.

pub spec fn is_load(event: Event) -> Bool { event.action is :load(..) | :delivery(..) }

// What a quiet bin should hold: its last measurement, less what was sold or fed since.
pub spec fn expected_kg(events: [Event], bin: Int) -> Int? {
  last = events.last() else return none
  before_kg = expected_kg(events[..events.size - 1], bin)
  match last.action {
    :load(to, _, _) if to == bin => none
    :transfer(from, to, _) if from == bin or to == bin => none
    :removal(from, _, kg) if from == bin => if before_kg is some(held) {
      some(max(held - kg, 0))
    } else {
      none
    }
    :stocktake(measured, kg) if measured == bin => some(kg)
    else => before_kg
  }
}

pub spec fn has_harvest_begun(events: [Event], start: Int) -> Bool {
  if events.size <= max(start, 0) { return false }
  is_load(events[events.size - 1]) or has_harvest_begun(events[..events.size - 1], start)
}

// What the last event found beyond that, if it's a measurement. Before the year's first load, only
// a gain of over 5,000 kg counts.
pub spec fn excess_kg(events: [Event], start: Int) -> Int {
  last = events.last() else return 0
  :stocktake(bin, kg) = last.action else return 0
  earlier = events[..events.size - 1]
  extra_kg = kg - (expected_kg(earlier, bin) else kg)
  if has_harvest_begun(earlier, start) or extra_kg > 5000 { extra_kg } else { 0 }
}

// All that those measurements found extra.
pub spec fn appeared_kg(events: [Event], start: Int) -> Int {
  if events.size <= max(start, 0) { return 0 }
  appeared_kg(events[..events.size - 1], start) + max(excess_kg(events, start), 0)
}

// All that they found gone.
pub spec fn vanished_kg(events: [Event], start: Int) -> Int {
  if events.size <= max(start, 0) { return 0 }
  vanished_kg(events[..events.size - 1], start) + max(-excess_kg(events, start), 0)
}

// Whether a bin has been measured since the last load, into any bin or none.
pub spec fn is_checked(events: [Event], bin: Int) -> Bool {
  last = events.last() else return false
  if last.action is :stocktake(measured, _) and measured == bin { return true }
  not is_load(last) and is_checked(events[..events.size - 1], bin)
}

// All that was found gone up to the last load, and by each bin's first measurement after it.
pub spec fn vanished_in_harvest_kg(events: [Event], start: Int) -> Int {
  claim has_harvest_begun(events, start) or result == 0

  if events.size <= max(start, 0) { return 0 }
  (earlier, last) = (events[..events.size - 1], events[events.size - 1])
  if is_load(last) { return vanished_kg(events, start) }
  is_first_look = last.action is :stocktake(bin, _) and not is_checked(earlier, bin)
  vanished_in_harvest_kg(earlier, start)
    + if is_first_look { max(-excess_kg(events, start), 0) } else { 0 }
}

// A slip above could leave these totals always 0. Here a carryover of 40 kg is measured between the
// loads, 10 kg of it is sold, and 25 kg goes with no record. Later, 2 kg more goes, and 9 turn up.
pub proof fn some_grain_vanishes(events: [Event]) {
  require events.size == 8
  require events[0].action is :stocktake(1, 40)
  require events[1].action is :load(2, _, _)
  require events[2].action is :stocktake(1, 40)
  require events[3].action is :delivery(..)
  require events[4].action is :removal(1, :sale, 10)
  require events[5].action is :stocktake(1, 5)
  require events[6].action is :stocktake(1, 3)
  require events[7].action is :stocktake(1, 12)
  claim vanished_in_harvest_kg(events, 1) == 25 and appeared_kg(events, 1) == 9
}
