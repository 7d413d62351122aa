// Turns a farm's saved records into each crop's events. Records count in the order that they
// happened, whatever order they were entered in.
import ./books { Event }
import ./crop_year
import ./entries { Division, Fact }
import ./grain { Crop }
import ./records { Stored }

pub type Timeline { steps: List<Step> }

// A live record's fact, and the year whose books it belongs in.
data Step { record: Int, year: Int, fact: Fact, division: LiveDivision? }
data LiveDivision { id: Int, entry: Division }

pub fn Timeline.of(history: [Stored]) -> Timeline {
  var steps = List<Step>(), divisions = live_divisions(history)
  for stored in history {
    if stored.voided_at is not none { continue }
    :fact(fact) = stored.entry.value.meaning() else continue

    // A carryover is the last measurement of the year before, and so what its own year opens with.
    year = if fact.kind == :carryover { stored.year - 1 } else { stored.year }
    steps.push(Step { record: stored.id, year, fact, division: divisions.swap_remove(stored.id) })
  }

  // All of a spring's crop failures count from July 1, so their own dates keep them in order.
  steps.sort_by(step => (step.counts_from(), Int(step.fact.kind), step.fact.at, step.record))
  Timeline { steps }
}

// They're listed by the record that each divides.
fn live_divisions(history: [Stored]) -> Map<Int, LiveDivision> {
  var divisions = Map<Int, LiveDivision>()
  for stored in history {
    if stored.voided_at is none and stored.entry.value is :division(entry) {
      divisions[entry.record] = LiveDivision { id: stored.id, entry }
    }
  }

  divisions
}

// A crop failure in spring has to come after all of the year before.
fn Step.counts_from(self) -> Moment {
  if @fact.kind == :crop_failure { max(@fact.at, crop_year.start_of(@year)) } else { @fact.at }
}

pub fn Timeline.events(self, crop: Crop) -> List<Event> {
  @steps.flat_map(step => step.events(crop))
}

// A divided record is an event for each of its fields.
fn Step.events(self, crop: Crop) -> List<Event> {
  if @fact.crop != crop {
    // A bin holds one crop at a time, so measuring one there finds none of any other.
    :stocktake(bin, _) = @fact.action else return []
    return [Event { record: @record, year: @year, action: :stocktake(bin, 0) }]
  }

  division = @division else return [Event { record: @record, year: @year, action: @fact.action }]
  division.entry.actions(@fact.action).map(action => {
    Event { record: @record, year: @year, action, division: division.id }
  })
}
