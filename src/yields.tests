fn field(id: Int, acres: Acres = 100, insured_kg_per_acre: InsuredLevel = 900) -> InsuredField {
  InsuredField { id, name: "Field {id}", acres, insured_kg_per_acre }
}

fn portion(take fields: List<Int>, kg: Int) -> Portion { Portion { fields, source: Source { kg } } }

fn findings(
  fields: [InsuredField],
  portions: [Portion],
  bounds: Map<Int, Bounds> = Map(),
) -> List<Finding> {
  gather(fields, portions)
    .map(group => group.finding(is_explained: true, bounds, Joins.of([], [], [])))
}

test "a field's yield is set against its insured level" {
  found = findings(
    [field(1, acres: 160), field(2, acres: 75.25, insured_kg_per_acre: 612.5)],
    [portion([1], 100_000), portion([2], 50_000), portion([1], 10_010)],
  )
  expect found[0].yield == Yield {
    kg_per_acre: 687.6,
    insured_kg_per_acre: 900,
    insured_kg: 144_000,
    shortfall_kg: 33_990,
  }

  expect found[1].yield
    == Yield { kg_per_acre: 664.5, insured_kg_per_acre: 612.5, insured_kg: 46_091, shortfall_kg: 0 }
}

test "fields that share grain have only a combined yield, however they're linked" {
  found = findings(
    [field(1), field(2), field(3, acres: 200, insured_kg_per_acre: 500), field(4)],
    [portion([3, 4], 70_000), portion([2], 5), portion([1], 10_000), portion([1, 4], 120_000)],
  )
  expect found.map(finding => finding.fields.map(each => each.id)) == [[1, 3, 4], [2]]
  expect found[0].yield is none and found[1].combined_yield is none
  expect found[0].combined_yield == Yield {
    kg_per_acre: 500,
    insured_kg_per_acre: 700,
    insured_kg: 280_000,
    shortfall_kg: 80_000,
  }
}

test "a field with no records has no yield, and not a yield of zero" {
  found = findings([field(1), field(2)], [portion([2], 0)])
  expect found[0].yield is none and found[0].waiting_for == [:load_records]
  expect found[1].yield?.shortfall_kg == 90_000
}

test "a field has no yield while some of its grain is still to be counted" {
  found =
    findings([field(1)], [portion([1], 500), Portion { ..portion([1], 0), waits: [:measurement] }])
  expect found[0].harvest_kg == 500 and found[0].yield is none
  expect found[0].waiting_for == [:measurement]
}

test "a range's shortfalls are against its own field's insured weight, rounded as for a yield" {
  fields = [field(1, acres: 75.25, insured_kg_per_acre: 612.5), field(2, insured_kg_per_acre: 0)]
  bounds = Map.of_pairs([
    (1, Bounds { least_kg: 40_000, most_kg: 46_090 }),
    (2, Bounds { least_kg: 1000, most_kg: 7090 }),
  ])

  found = findings(fields, [portion([1, 2], 47_090)], bounds)[0]
  expect found.ranges.map(range => (range.least_shortfall_kg, range.most_shortfall_kg))
    == [(1, 6091), (0, 0)]
  expect found.combined_yield?.shortfall_kg == 0 and found.least_shortfall_kg == 1
}

type FieldId = Int where 1 <= it <= 6

test "each field is in one group, with every field that it shares grain with" (
  pairs: List<(FieldId, FieldId)>,
) {
  groups = gather(List.filled_by(6, at => field(at + 1)), pairs.map(((a, b)) => portion([a, b], 1)))
  members = groups.map(group => group.fields.map(each => each.id))
  expect members.flat_map(ids => copy ids).sorted() == [1, 2, 3, 4, 5, 6]
  for at, ids in members {
    expect pairs.all(((a, b)) => ids.has(a) == ids.has(b))
    expect groups[at].kg == pairs.count(((a, _)) => ids.has(a))
  }
}
