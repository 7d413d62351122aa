fn entry(kind: Str, members: Str) -> Entry {
  json.decode<Entry>(
    "\{\"kind\":\"{kind}\",\"at\":\"2026-09-01T12:00:00Z\",\"crop\":\"wheat\",{members}}"
  )
}

fn Entry.action(self) -> Action? {
  if @meaning() is :fact(fact) { fact.action } else { none }
}

const wet: Str = `"weight":{"kg":10000,"moisture_percent":18}`

fn sale(buyer: Str, receipt: Str, from: Str = `{"bin":7}`) -> Entry {
  entry("sale", "\"from\":{from},\"buyer\":\"{buyer}\",\"receipt\":\"{receipt}\",{wet}")
}

test "entries reach the books in standard kilograms" {
  expect entry("load", `"fields":[2,1,2],"bin":7,` + wet).action() == :load(7, [1, 2], 9591)
  expect entry("transfer", `"from_bin":7,"to_bin":8,` + wet).action() == :transfer(7, 8, 9591)
  expect entry("transfer", `"from_bin":7,"to_bin":8`).action() == :transfer(7, 8, none)
  expect entry("feeding", `"from":{"bin":7},` + wet).action() == :removal(7, :feeding, 9591)
  expect sale("Mill", "1").action() == :removal(7, :sale, 9591)
  expect sale("Mill", "1", from: `{"fields":[3]}`).action() == :delivery([3], 9591)
  expect entry("carryover", `"year":2026,"bin":7,` + wet).action() == :stocktake(7, 9591)

  floor = `"floor":{"shape":"rectangular","length_m":5,"width_m":2.5}`
  rest = `"depth_m":1,"test_weight_kg_per_hl":80,"moisture_percent":18`
  expect entry("measurement", "\"bin\":7,\"grain\":\{{floor},{rest}}").action()
    == :stocktake(7, 9591)
}

test "an entry that can't be true isn't read" {
  expect entry("transfer", `"from_bin":7,"to_bin":7`) fails json.Error { .. }
  expect entry("load", `"fields":[],"bin":7`) fails json.Error { .. }
  expect entry("load", `"fields":[1],"bin":7,` + wet.replace("10000", "0")) fails json.Error { .. }
}

test "a receipt is known by its buyer and number, however they're typed" {
  expect sale("Prairie Mill", "a1").receipt_key() == sale("prairie mill ", "A1").receipt_key()
  expect sale("Mill 1", "1").receipt_key() != sale("Mill", "1 1").receipt_key()
}

test "a division splits a record's standard weight in proportion, and loses none of it" (
  amounts: [PartKg; 3],
  kg: GrossKg,
  is_load: Bool,
) {
  parts = List.filled_by(3, at => Part { field: 3 - at, kg: amounts[at] })
  whole: Action = if is_load { :load(7, [1, 2, 3], kg) } else { :delivery([1, 2, 3], kg) }
  whole_kg = amounts.sum(amount => Int(amount))

  var total_kg = 0
  for at, action in (Division { record: 1, parts, reason: "a scale" }).actions(whole) {
    (:load(7, [field], some(part_kg)) | :delivery([field], part_kg)) =
      action else panic("it's one field's")
    expect field == parts[at].field and (action is :load(..)) == is_load
    expect (part_kg * whole_kg - kg * parts[at].kg).abs() < whole_kg
    total_kg += part_kg
  }

  expect total_kg == kg
}
