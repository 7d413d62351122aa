fn entry(kind: Str, members: Str) -> Entry {
  json.decode<Entry>(
    "\{\"kind\":\"{kind}\",\"at\":\"2026-09-01T12:00:00Z\",\"crop\":\"wheat\",{members}}"
  )
}

const wet: Str = `"weight":{"kg":10000,"moisture_percent":18}`

fn sale(buyer: Str, receipt: Str, from: Str = `{"bin":7}`) -> Entry {
  entry("sale", "\"from\":{from},\"buyer\":\"{buyer}\",\"receipt\":\"{receipt}\",{wet}")
}

test "entries reach the books in standard kilograms" {
  expect entry("load", `"fields":[2,1,2],"bin":7,` + wet).action() == :load(7, [1, 2], 9591)
  expect entry("transfer", `"from_bin":7,"to_bin":8,` + wet).action() == :transfer(7, 8, 9591)
  expect entry("transfer", `"from_bin":7,"to_bin":8`).action() == :transfer(7, 8, none)
  expect entry("feeding", `"from":{"bin":7},` + wet).action() == :removal(7, :feeding, 9591)
  expect sale("Mill", "1").action() == :removal(7, :sale, 9591)
  expect sale("Mill", "1", from: `{"fields":[3]}`).action() == :delivery([3], 9591)
  expect entry("carryover", `"year":2026,"bin":7,` + wet).action() == :stocktake(7, 9591)

  floor = `"floor":{"shape":"rectangular","length_m":5,"width_m":2.5}`
  rest = `"depth_m":1,"test_weight_kg_per_hl":80,"moisture_percent":18`
  expect entry("measurement", "\"bin\":7,\"grain\":\{{floor},{rest}}").action()
    == :stocktake(7, 9591)
}

test "an entry that can't be true isn't read" {
  expect entry("transfer", `"from_bin":7,"to_bin":7`) fails json.Error { .. }
  expect entry("load", `"fields":[],"bin":7`) fails json.Error { .. }
  expect entry("load", `"fields":[1],"bin":7,` + wet.replace("10000", "0")) fails json.Error { .. }
}

test "a receipt is known by its buyer and number, however they're typed" {
  expect sale("Prairie Mill", "a1").receipt_key() == sale("prairie mill ", "A1").receipt_key()
  expect sale("Mill 1", "1").receipt_key() != sale("Mill", "1 1").receipt_key()
}
