import csv
import ./harvest
import ./history { events_of, load, measure }
import ./books { Action }

fn field(id: Int, name: Str = "Home") -> InsuredField {
  InsuredField { id, name, acres: 75.25, insured_kg_per_acre: 612.5 }
}

fn wheat_sheet(fields: [InsuredField], this_year: [Action] = []) -> Text {
  text(rows_of(:wheat, harvest.reconstruct(fields, events_of(this_year), 2026).results))
}

test "a field has figures only if it has a yield of its own, and the rows are in order of id" {
  shown = wheat_sheet(
    [field(1), field(2), field(3), field(4), field(10)],
    [
      :load(1, [1, 10], 9000),
      measure(1, 9000),
      load(2, 2, 40_000),
      measure(2, 40_000),
      load(3, 3, 5),
    ],
  )
  expect shown.lines()[1..] == [
    "1,Home,wheat,75.25,46091,,,,reported_together",
    "2,Home,wheat,75.25,46091,40000,531.6,6091,",
    "3,Home,wheat,75.25,46091,,,,measurement",
    "4,Home,wheat,75.25,46091,,,,load_records",
    "10,Home,wheat,75.25,46091,,,,reported_together",
  ]
}

test "a name that could run gets an apostrophe, and is then quoted if it has to be" {
  for name in ["=1+1", "+1", "-1", "@home", "-"] { expect name_cell(name) == "'{name}" }
  expect name_cell("-west, flat") == `"'-west, flat"`
  expect name_cell(`North, "low" end`) == `"North, ""low"" end"`
  expect name_cell(`"=1`) == `"""=1"`
  for name in ["a\nb", "a\rb", "\r\n=1", "a,=1"] { expect name_cell(name) == "\"{name}\"" }
}

test "any other name is written as it is" {
  for name in ["Côté", "1-2", "007", "'=1", " =1 ", "\t=1", "a;=1", "\u{feff}Home", `\.`] {
    expect name_cell(name) == name
  }
}

// Any text, or one of the characters that mean something in a sheet.
type Piece = other(Text) | awkward(Position)
type Position = Int where 0 <= it < 10

fn name_of(pieces: [Piece]) -> Text {
  awkward: List<Text> = [",", `"`, "\r", "\n", "=", "+", "-", "@", "'", "\u{feff}"]
  pieces
    .map(piece => match piece {
      :other(any_text) => any_text
      :awkward(at) => awkward[at]
    })
    .join("")
}

test "another CSV reader finds one whole row for each field, whatever its name" (
  spellings: List<List<Piece>>,
) {
  fields = List.filled_by(spellings.size, at => field(at + 1, name_of(spellings[at])))
  found = csv.rows(wheat_sheet(fields), ',')
  expect found.size == 1 + fields.size
  for at, cells in found[1..] {
    name = fields[at].name
    mark = if ["=", "+", "-", "@"].any(sign => name.starts_with(sign)) { "'" } else { "" }
    expect cells == ["{at + 1}", mark + name, "wheat", "75.25", "46091", "", "", "", "load_records"]
  }
}
