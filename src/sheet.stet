// A report's results as a spreadsheet, with a row for each field. Claims are paid from it, so it
// gives a field no figure that the report doesn't give that field alone.
part proofs/sheet

import ./books { Event, events_name }
import ./grain { Crop, is_rounded }
import ./harvest
import ./pools { Wait }
import ./yields { Finding, InsuredField, KgPerAcre }

pub data Row { field: InsuredField, crop: Crop, insured_kg: Int, outcome: Outcome }

// A field's own figures, or why it has none.
pub type Outcome = own(Figures) | waiting(List<Wait>) | reported_together
pub data Figures { harvest_kg: Int, kg_per_acre: KgPerAcre, shortfall_kg: Int }

pub fn rows_of(crop: Crop, results: [Finding]) -> List<Row> {
  // A field has a row for each time that it's in a result.
  claim every field: InsuredField {
    result.count(row => row.field == field)
      == results.sum(finding => finding.fields.count_of(field))
  }

  // Each row says what a result with its field does.
  claim every row in result {
    results.any(finding => finding.fields.has(row.field) and row.outcome.agrees_with(finding))
  }

  // Its insured weight is its own field's, rounded half up.
  claim every row in result {
    row.insured_kg == (row.field.acres.units * row.field.insured_kg_per_acre.units + 500) / 1000
  }

  claim every row in result { row.crop == crop }

  var rows = List<Row>()
  for finding in results {
    outcome = outcome_of(finding)
    for field in finding.fields {
      rows.push(Row { field, crop, insured_kg: field.insured_kg(), outcome })
    }
  }

  rows
}

fn outcome_of(finding: Finding) -> Outcome {
  if not finding.waiting_for.is_empty() { return :waiting(finding.waiting_for) }
  given = finding.yield else return :reported_together
  :own(Figures {
    harvest_kg: finding.harvest_kg,
    kg_per_acre: given.kg_per_acre,
    shortfall_kg: given.shortfall_kg,
  })
}

// ## The rows as CSV

const header: Str = "field,name,crop,acres,insured_kg,harvest_kg,kg_per_acre,shortfall_kg,note"

pub fn text(take rows: List<Row>) -> Text {
  rows.sort_by(row => row.field.id)
  var out = "{header}\r\n"
  for Row { field, crop, insured_kg, outcome } in rows {
    out.add("{field.id},{name_cell(field.name)},{crop.name},{field.acres},{insured_kg},")
    out.add("{outcome.cells()}\r\n")
  }

  out
}

// The three figures and the note.
fn Outcome.cells(self) -> Text {
  match self {
    :own(figures) => "{figures.harvest_kg},{figures.kg_per_acre},{figures.shortfall_kg},"
    :waiting(waits) => ",,," + waits.map(wait => wait.name).join(" ")
    :reported_together => ",,,reported_together"
  }
}

const formula_signs = ascii_set("=+-@")
const needs_quotes = ascii_set(",\"\r\n")

// No other cell can hold any of those. The csv library isn't used, since its writers mark and quote
// more cells than this sheet may: even the plainest quotes one that begins with a byte order mark.
fn name_cell(name: Str) -> Text {
  is_formula = name.get(0) is some(first) and formula_signs.has(first)
  cell = if is_formula { "'{name}" } else { "{name}" }
  if cell.find_in(needs_quotes) is none { return cell }
  "\"{cell.replace(`"`, `""`)}\""
}
