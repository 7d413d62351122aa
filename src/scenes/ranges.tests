// What a report says of fields that the records can't separate.
import keys
import server/scenarios
import /src/main { test_keys, with_server }
import ./helpers/readings { ends, needs_measurement, outcomes, ranges, result_at }
import ./helpers/requests { cut_day, load, measurement, visit_day }
import ./helpers/yard { Yard, add_yard }

with scenarios, Keys, keys.KeyChecks = test_keys()

test "one shared load doesn't hide a field's loss behind its neighbour's good crop" {
  with_server(() => {
    yard = add_yard()
    Yard { farm, home, far, b, .. } = yard
    shared_load = yard.share_one_load()
    waiting = farm.report()
    expect outcomes(waiting)[0] == needs_measurement
    expect ranges(waiting).is_empty() and result_at(waiting, 0, "least_shortfall_kg") == "null"
    expect result_at(waiting, 0, "joined_by") == "[{shared_load}]"

    _ = farm.enter(measurement(visit_day, b, "6"))
    report = farm.report()
    expect report.int_at("crops.0.results.size") == 1 and result_at(report, 0, "yield") == "null"
    expect result_at(report, 0, "harvest_kg") == "238000"
    expect result_at(report, 0, "combined_yield.shortfall_kg") == "50000"
    expect ranges(report) == [[home, 170_000, 178_000, 0, 0], [far, 60_000, 68_000, 76_000, 84_000]]
    expect result_at(report, 0, "least_shortfall_kg") == "76000"
    expect result_at(report, 0, "joined_by") == "[{shared_load}]"
    expect result_at(report, 0, "divided_by") == "[]"
  })
}

test "ranges go by the bin's measurement, and the least shortfall may be the combined one" {
  with_server(() => {
    yard = add_yard()
    Yard { farm, home, far, .. } = yard
    _ = yard.share_one_bin()
    report = farm.report()
    expect ranges(report)
      == [[home, 95_000, 104_500, 39_500, 49_000], [far, 85_500, 95_000, 49_000, 58_500]]
    expect result_at(report, 0, "least_shortfall_kg") == "98000"
  })
}

test "a load with no weight leaves the weighed ones 15% either way, within their bin" {
  with_server(() => {
    Yard { farm, home, far, a, .. } = add_yard()
    _ = farm.enter(load(cut_day, [home], a, 140_000))
    unweighed = farm.enter(load(cut_day, [home], a, none)).int_at("id")
    _ = farm.enter(load(cut_day, [far], a, 50_000))
    _ = farm.enter(measurement(visit_day, a, "20"))

    report = farm.report()
    expect ranges(report)
      == [[home, 147_368, 157_500, 0, 0], [far, 42_500, 52_632, 91_368, 101_500]]
    expect result_at(report, 0, "least_shortfall_kg") == "91368"
    expect result_at(report, 0, "joined_by") == "[{unweighed}]"
  })
}

test "the rest of a bin belongs jointly to the fields of its unweighed loads" {
  with_server(() => {
    Yard { farm, home, far, a, .. } = add_yard()
    weighed = farm.enter(load(cut_day, [home], a, 100_000)).int_at("id")
    _ = farm.enter(load(cut_day, [far], a, none))
    _ = farm.enter(measurement(visit_day, a, "15"))
    expect ends(farm.report()) == [(85_000, 115_000), (35_000, 65_000)]

    _ = farm.enter(load(cut_day, [home], a, none))
    expect ends(farm.report()) == [(85_000, 150_000), (0, 65_000)]

    _ = farm.void(farm.farmer, weighed)
    expect ends(farm.report()) == [(0, 150_000), (0, 150_000)]
  })
}

test "a sale straight from two fields may be all of either's" {
  with_server(() => {
    yard = add_yard()
    Yard { farm, home, far, .. } = yard
    sold = yard.share_one_sale()
    report = farm.report()
    expect ranges(report)
      == [[home, 0, 28_884, 115_116, 144_000], [far, 0, 28_884, 115_116, 144_000]]
    expect result_at(report, 0, "joined_by") == "[{sold}]"
  })
}
