// Grain that vanishes or turns up with no record, which makes yields wait for an explanation.
import keys
import server/scenarios
import /src/main { test_keys, with_server }
import ./helpers/clients { add_farm }
import ./helpers/readings { Totals, needs_explanation, outcomes, result_at, totals }
import ./helpers/requests {
  carryover, crop_failure, cut_day, feeding, load, measurement, sale, transfer, visit_day,
}
import ./helpers/yard { Yard, add_yard }

with scenarios, Keys, keys.KeyChecks = test_keys()

// ## Grain that goes missing in harvest

// The grain that vanished has also left a bin with far more than its loads.
const needs_both: Str = `["correction","explanation"]`

// Home fills B, and A's carryover is measured between the two loads. Returns that measurement.
fn Yard.measure_carryover_between_loads(self) -> Int {
  _ = @farm.enter(carryover(2026, @a, 40_000))
  for day in [cut_day, "2026-09-10"] { _ = @farm.enter(load(day, [@home], @b, 50_000)) }
  @farm.enter(measurement("2026-09-02", @a, "4")).int_at("id")
}

test "carryover that vanishes withholds yields, even if it was measured between the loads" {
  with_server(() => {
    yard = add_yard()
    Yard { farm, a, b, .. } = yard
    september = yard.measure_carryover_between_loads()
    _ = farm.enter(measurement(visit_day, a, "0"))
    _ = farm.enter(measurement(visit_day, b, "14"))

    measured = farm.report()
    expect farm.void(farm.adjuster, september).status() == 204
    for report in [measured, farm.report()] {
      expect outcomes(report)[0] == needs_both
      expect report.int_at("crops.0.harvest_kg") == 140_000
      expect report.int_at("crops.0.missing_kg") == 40_000
      expect report.int_at("crops.0.missing_in_harvest_kg") == 40_000
      expect not report.contains("missing_carryover_kg")
    }
  })
}

test "this year's measured grain that vanishes withholds yields, until its transfer is entered" {
  with_server(() => {
    Yard { farm, home, far, a, b, .. } = add_yard()
    _ = farm.enter(load(cut_day, [home], a, 100_000))
    _ = farm.enter(measurement("2026-09-02", a, "10"))
    _ = farm.enter(load("2026-09-10", [far], b, 50_000))
    _ = farm.enter(measurement(visit_day, a, "0"))
    _ = farm.enter(measurement(visit_day, b, "15"))

    doubled = farm.report()
    expect outcomes(doubled) == [needs_explanation, needs_both]
    expect doubled.int_at("crops.0.harvest_kg") == 250_000
    expect doubled.int_at("crops.0.missing_in_harvest_kg") == 100_000

    _ = farm.enter(transfer("2026-09-05", a, b, none))
    explained = farm.report()
    expect outcomes(explained) == ["625.0", "312.5"]
    expect explained.int_at("crops.0.harvest_kg") == 150_000
    expect explained.int_at("crops.0.missing_kg") == 0
    expect explained.int_at("crops.0.missing_in_harvest_kg") == 0
  })
}

test "carryover that vanishes from the bin that it was moved to withholds yields" {
  with_server(() => {
    Yard { farm, home, a, b, c, .. } = add_yard()
    _ = farm.enter(carryover(2026, a, 40_000))
    _ = farm.enter(transfer("2026-08-01", a, c, 40_000))
    _ = farm.enter(load(cut_day, [home], b, 100_000))
    _ = farm.enter(measurement(visit_day, b, "14"))
    _ = farm.enter(measurement(visit_day, c, "0"))

    report = farm.report()
    expect outcomes(report)[0] == needs_both
    expect report.int_at("crops.0.harvest_kg") == 140_000
    expect report.int_at("crops.0.missing_in_harvest_kg") == 40_000
  })
}

test "exactly 5% of the harvest may vanish" {
  (depth_m, missing_kg, expected) = each(("3.49", 5100, needs_explanation), ("3.5", 5000, "625.0"))
  with_server(() => {
    yard = add_yard()
    Yard { farm, a, b, .. } = yard
    _ = yard.measure_carryover_between_loads()
    _ = farm.enter(measurement(visit_day, a, depth_m))
    _ = farm.enter(measurement(visit_day, b, "10"))

    report = farm.report()
    expect outcomes(report)[0] == expected
    expect report.int_at("crops.0.missing_in_harvest_kg") == missing_kg
  })
}

test "grain that's measured after the last load, and vanishes later, withholds nothing" {
  with_server(() => {
    Yard { farm, home, far, a, b, .. } = add_yard()
    _ = farm.enter(load(cut_day, [home], a, 100_000))
    _ = farm.enter(load("2026-09-10", [far], b, 50_000))
    _ = farm.enter(measurement("2026-10-15T10:00:00Z", a, "10"))
    _ = farm.enter(measurement("2026-10-15T11:00:00Z", b, "5"))
    _ = farm.enter(measurement("2026-12-15", a, "7"))

    report = farm.report()
    expect outcomes(report) == ["625.0", "312.5"]
    expect report.int_at("crops.0.missing_kg") == 30_000
    expect report.int_at("crops.0.missing_in_harvest_kg") == 0
  })
}

test "grain that's found to have vanished before the first load withholds nothing" {
  with_server(() => {
    Yard { farm, home, a, b, .. } = add_yard()
    _ = farm.enter(carryover(2026, a, 40_000))
    _ = farm.enter(measurement("2026-08-01", a, "0"))
    _ = farm.enter(load(cut_day, [home], b, 100_000))
    _ = farm.enter(measurement(visit_day, b, "10"))

    report = farm.report()
    expect outcomes(report)[0] == "625.0"
    expect report.int_at("crops.0.missing_kg") == 40_000
    expect report.int_at("crops.0.missing_in_harvest_kg") == 0
  })
}

// ## A bin that loses its own stock

test "old grain that's fed with no record doesn't come off the harvest in another bin" {
  (moved_kg, missing_kg) = each((some(10_000), 30_000), (none, 20_000))
  with_server(() => {
    farm = add_farm()
    home = farm.add_field("Home")
    (x, y, _) = farm.add_three_bins()
    _ = farm.enter(carryover(2026, x, 40_000))
    _ = farm.enter(carryover(2026, y, 10_000))
    _ = farm.enter(transfer("2026-08-01", y, x, moved_kg))
    _ = farm.enter(load(cut_day, [home], y, none))
    _ = farm.enter(measurement(visit_day, y, "5"))
    _ = farm.enter(measurement("2026-12-15", x, "2"))

    // The transfer's 10 t may have stayed in Y.
    report = farm.report()
    expect totals(report)
      == Totals { harvest_kg: 40_000, missing_kg, missing_in_harvest_kg: 20_000 }
    expect outcomes(report)[0] == needs_explanation

    _ = farm.enter(feeding("2026-11-15", :bin(x), 30_000))
    explained = farm.report()
    expect totals(explained) == Totals { harvest_kg: 50_000 }
    expect outcomes(explained)[0] == "500.0"
  })
}

// ## Grain that turns up in a bin of known stock

test "grain that turns up in a sale from an empty bin withholds yields, until its load is entered" {
  with_server(() => {
    Yard { farm, home, a, .. } = add_yard()
    _ = farm.enter(carryover(2026, a, 0))
    _ = farm.enter(sale("2026-08-25", :bin(a), 140_000, "A1"))
    _ = farm.enter(sale(cut_day, :fields([home]), 10_000, "F1"))
    _ = farm.enter(measurement(visit_day, a, "0"))

    report = farm.report()
    expect totals(report) == Totals { harvest_kg: 10_000, unexplained_kg: 140_000 }
    expect outcomes(report)[0] == needs_explanation
    expect report.int_at("crops.0.carryover_kg") == 0
    expect farm.sheet().contains("1,Home,wheat,160.00,144000,,,,explanation\r\n")

    _ = farm.enter(load("2026-08-20", [home], a, none))
    explained = farm.report()
    expect totals(explained) == Totals { harvest_kg: 150_000 }
    expect outcomes(explained)[0] == "937.5"
  })
}

test "grain that turns up in an empty bin's measurement withholds yields, but is still carryover" {
  with_server(() => {
    Yard { farm, home, a, .. } = add_yard()
    _ = farm.enter(carryover(2026, a, 0))
    _ = farm.enter(measurement(visit_day, a, "14"))
    _ = farm.enter(sale("2026-10-20", :fields([home]), 10_000, "F1"))

    report = farm.report()
    expect totals(report) == Totals { harvest_kg: 10_000, unexplained_kg: 140_000 }
    expect outcomes(report)[0] == needs_explanation
    expect report.int_at("crops.0.carryover_kg") == 140_000
  })
}

test "a crop failure has no yield if over 5,000 kg turns up in a bin that was found empty" {
  (has_carryover, depth_m, unexplained_kg, expected) = each(
    (true, "14", 140_000, needs_explanation),
    (true, "0.51", 5100, needs_explanation),
    (true, "0.5", 0, "0.0"),
    (false, "14", 0, "0.0"),
  )
  with_server(() => {
    Yard { farm, home, a, .. } = add_yard()
    if has_carryover { _ = farm.enter(carryover(2026, a, 0)) }
    _ = farm.enter(crop_failure("2026-08-01", home))
    _ = farm.enter(measurement(visit_day, a, depth_m))

    report = farm.report()
    expect totals(report) == Totals { harvest_kg: 0, unexplained_kg }
    expect outcomes(report)[0] == expected
  })
}

test "grain that turns up beyond last year's books withholds yields, until the bin has a carryover" {
  with_server(() => {
    Yard { farm, home, a, .. } = add_yard()
    _ = farm.enter(measurement("2025-10-15", a, "5"))
    _ = farm.enter(sale("2026-06-16", :bin(a), 40_000, "A1"))
    _ = farm.enter(sale("2026-07-11", :bin(a), 30_000, "A2"))
    _ = farm.enter(load(cut_day, [home], a, none))
    _ = farm.enter(measurement(visit_day, a, "12"))

    report = farm.report()
    expect totals(report) == Totals { harvest_kg: 120_000, unexplained_kg: 20_000 }
    expect outcomes(report)[0] == needs_explanation

    _ = farm.enter(carryover(2026, a, 50_000))
    explained = farm.report()
    expect totals(explained) == Totals { harvest_kg: 100_000 }
    expect outcomes(explained)[0] == "625.0"
  })
}

test "among bins with no loads, one's loss cancels what turned up in another" {
  with_server(() => {
    Yard { farm, home, a, b, .. } = add_yard()
    _ = farm.enter(carryover(2026, a, 20_000))
    _ = farm.enter(carryover(2026, b, 0))
    _ = farm.enter(transfer("2026-08-01", a, b, 2000))
    _ = farm.enter(measurement("2026-08-10", b, "1.2"))
    _ = farm.enter(sale(cut_day, :fields([home]), 100_000, "A1"))

    report = farm.report()
    expect totals(report) == Totals { harvest_kg: 100_000, unexplained_kg: 10_000 }
    expect report.int_at("crops.0.carryover_kg") == 30_000
    expect outcomes(report)[0] == needs_explanation

    _ = farm.enter(measurement("2026-08-11", a, "0.8"))
    explained = farm.report()
    expect totals(explained) == Totals { harvest_kg: 100_000, missing_kg: 10_000 }
    expect explained.int_at("crops.0.carryover_kg") == 20_000 and outcomes(explained)[0] == "625.0"
  })
}

test "a farmer's transfer from a bin with no history clears an explanation" {
  with_server(() => {
    Yard { farm, home, a, b, c, .. } = add_yard()
    _ = farm.enter(carryover(2026, c, 0))
    _ = farm.enter(load(cut_day, [home], b, 10_000))
    _ = farm.enter(measurement(visit_day, b, "1"))
    _ = farm.enter(measurement(visit_day, c, "14"))

    report = farm.report()
    expect totals(report) == Totals { harvest_kg: 10_000, unexplained_kg: 140_000 }
    expect outcomes(report)[0] == needs_explanation

    _ = farm.enter(transfer("2026-07-05", a, c, 140_000))
    cleared = farm.report()
    expect totals(cleared) == Totals { harvest_kg: 10_000 }
    expect cleared.int_at("crops.0.carryover_kg") == 140_000 and outcomes(cleared)[0] == "62.5"
    expect result_at(cleared, 0, "yield.shortfall_kg") == "134000"
  })
}
