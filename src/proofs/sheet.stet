// What the claims about the sheet mean, and what follows from them. Nothing here is called.
part of sheet

spec fn Outcome.agrees_with(self, finding: Finding) -> Bool {
  match self {
    :own(figures) => finding.waiting_for.is_empty()
      and finding.yield is some(given)
      and figures.harvest_kg == finding.harvest_kg
      and figures.kg_per_acre == given.kg_per_acre
      and figures.shortfall_kg == given.shortfall_kg
    :waiting(waits) => not waits.is_empty() and waits == finding.waiting_for
    :reported_together => finding.waiting_for.is_empty() and finding.yield is none
  }
}

// What matters to those who pay from a crop's rows, whatever its records are.
pub fn rows_from_records(
  crop: Crop,
  fields: [InsuredField],
  events: [Event],
  year: Int,
) -> List<Row> {
  // No field is left out, or could be paid twice.
  claim every field: InsuredField {
    result.count(row => row.field == field) == fields.count_of(field)
  }

  // A field's figures are on its own acres and its own insured weight, and never a group's.
  claim every row in result {
    if row.outcome is :own(figures) {
      is_rounded(figures.kg_per_acre.units, figures.harvest_kg * 100 * 10, row.field.acres.units)
        and figures.shortfall_kg == max(row.insured_kg - figures.harvest_kg, 0)
    }
  }

  // A field has figures only if it has records, and shares no undivided one with another field.
  claim every row in result {
    if row.outcome is :own(_) {
      every other: Int {
        events_name(events, year, row.field.id, other) == (other == row.field.id)
      }
    }
  }

  rows_of(crop, harvest.reconstruct(fields, events, year).results)
}
