// Short ways for a test to write a crop's history.
import ./books { Action, Books, Event }

pub fn load(field: Int, bin: Int, kg: Size?) -> Action { :load(bin, [field], kg) }
pub fn transfer(from: Int, to: Int, kg: Size?) -> Action { :transfer(from, to, kg) }
pub fn sale(bin: Int, kg: Size) -> Action { :removal(bin, :sale, kg) }
pub fn feeding(bin: Int, kg: Size) -> Action { :removal(bin, :feeding, kg) }
pub fn measure(bin: Int, kg: Size) -> Action { :stocktake(bin, kg) }

// The records are numbered from 1, and `this_year` is 2026.
pub fn events_of(this_year: [Action], last_year: [Action] = []) -> List<Event> {
  var events = List<Event>()
  for action in last_year {
    events.push(Event { record: events.size + 1, year: 2025, action })
  }

  for action in this_year {
    events.push(Event { record: events.size + 1, year: 2026, action })
  }

  events
}

pub fn books_of(this_year: [Action], last_year: [Action] = []) -> Books {
  Books.of_year(events_of(this_year, last_year), 2026)
}
