// Short ways for a test to write a crop's history, and to see what it leads to.
import ./books { Action, Books, Event }
import ./harvest { Harvest }
import ./yields { InsuredField }

pub fn load(field: Int, bin: Int, kg: Size?) -> Action { :load(bin, [field], kg) }
pub fn transfer(from: Int, to: Int, kg: Size?) -> Action { :transfer(from, to, kg) }
pub fn sale(bin: Int, kg: Size) -> Action { :removal(bin, :sale, kg) }
pub fn feeding(bin: Int, kg: Size) -> Action { :removal(bin, :feeding, kg) }
pub fn measure(bin: Int, kg: Size) -> Action { :stocktake(bin, kg) }

pub fn is_load(action: Action) -> Bool { action is :load(..) | :delivery(..) }
pub fn has_load(actions: [Action]) -> Bool { actions.any(action => is_load(action)) }

// The records are numbered from 1, and `this_year` is 2026.
pub fn events_of(this_year: [Action], last_year: [Action] = []) -> List<Event> {
  var events = List<Event>()
  for action in last_year {
    events.push(Event { record: events.size + 1, year: 2025, action })
  }

  for action in this_year {
    events.push(Event { record: events.size + 1, year: 2026, action })
  }

  events
}

pub fn books_of(this_year: [Action], last_year: [Action] = []) -> Books {
  Books.of_year(events_of(this_year, last_year), 2026)
}

// Each is one acre, and is insured for 100 kg.
pub fn fields_of(count: Size) -> List<InsuredField> {
  List.filled_by(count, at => InsuredField {
    id: at + 1,
    name: "",
    acres: 1,
    insured_kg_per_acre: 100,
  })
}

pub fn harvest_of(field_count: Size, this_year: [Action], last_year: [Action] = []) -> Harvest {
  harvest.reconstruct(fields_of(field_count), events_of(this_year, last_year), 2026)
}

pub fn has_any_yield(found: Harvest) -> Bool {
  found.results.any(finding => finding.yield is not none or finding.combined_yield is not none)
}

// All but what's unexplained.
pub fn other_totals(found: Harvest) -> List<Int> {
  [found.harvest_kg, found.carryover_kg else 0, found.missing_kg, found.missing_in_harvest_kg]
}
