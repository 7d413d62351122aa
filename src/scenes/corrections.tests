// Records that contradict each other, which make a pool wait for a correction.
import keys
import server/scenarios
import /src/main { test_keys, with_server }
import ./helpers/clients { add_farm }
import ./helpers/readings {
  harvests_kg, has_lot_that_disagrees, needs_correction, outcomes, result_at,
}
import ./helpers/requests { carryover, cut_day, load, measurement, sale, transfer, visit_day }
import ./helpers/yard { Yard, add_yard }

with scenarios, Keys, keys.KeyChecks = test_keys()

// ## Loads that disagree with their bin

test "a bin may differ from its loads by 15% or by 5,000 kg, and holds up only its own fields" {
  (load_kg, depth_m, harvest_kg, expected) = each(
    (100_000, "8.5", 85_000, "850.0"),
    (100_000, "11.5", 115_000, "1150.0"),
    (100_000, "8.49", 84_900, needs_correction),
    (100_000, "11.51", 115_100, needs_correction),
    (10_000, "0.5", 5000, "50.0"),
    (10_000, "0.49", 4900, needs_correction),
  )
  with_server(() => {
    farm = add_farm()
    (home, far) = (farm.add_field("Home"), farm.add_field("Far"))
    (x, y, _) = farm.add_three_bins()
    _ = farm.enter(load(cut_day, [home], x, load_kg))
    _ = farm.enter(load(cut_day, [far], y, 50_000))
    _ = farm.enter(measurement(visit_day, x, depth_m))
    _ = farm.enter(measurement(visit_day, y, "5"))

    report = farm.report()
    expect outcomes(report) == [expected, "500.0"]
    expect report.int_at("crops.0.results.0.harvest_kg") == harvest_kg
    expect report.json_at("crops.0.pools.0.lots.0.disagrees_with_loads")
      == "{expected == needs_correction}"
  })
}

test "a mistyped transfer can't give one field's grain to another's yield" {
  with_server(() => {
    farm = add_farm()
    (home, far) = (farm.add_field("Home"), farm.add_field("Far"))
    (x, y, z) = farm.add_three_bins()
    _ = farm.enter(load(cut_day, [home], x, 100_000))
    _ = farm.enter(load(cut_day, [far], y, 100_000))
    mistyped = farm.enter(transfer("2026-09-10", x, z, 10_000)).int_at("id")
    _ = farm.enter(transfer("2026-09-10", y, z, 100_000))
    for (bin, depth_m) in [(x, "0"), (y, "0"), (z, "20")] {
      _ = farm.enter(measurement(visit_day, bin, depth_m))
    }

    report = farm.report()
    expect outcomes(report) == [needs_correction, needs_correction]
    expect report.int_at("crops.0.results.0.harvest_kg") == 18_182
    expect report.int_at("crops.0.results.1.harvest_kg") == 181_818

    _ = farm.void(farm.farmer, mistyped)
    _ = farm.enter(transfer("2026-09-10", x, z, 100_000))
    corrected = farm.report()
    expect outcomes(corrected) == ["1000.0", "1000.0"]
  })
}

test "a load with no weight can explain any gain, but no shortage" {
  (depth_m, expected) = each(("8.49", needs_correction), ("20", "2000.0"))
  with_server(() => {
    farm = add_farm()
    (home, x) = (farm.add_field("Home"), farm.add_bin("X"))
    _ = farm.enter(load(cut_day, [home], x, 100_000))
    _ = farm.enter(load("2026-09-02", [home], x, none))
    _ = farm.enter(measurement(visit_day, x, depth_m))
    expect outcomes(farm.report())[0] == expected
  })
}

// ## Filled bins whose gains don't fit their pool's harvest

// All of A's carryover of 50 t moves to B, and is entered as `moved_kg`. Home then puts 150 t into
// B, and `second` 150 t into C, which gives B 5 t. Returns the first transfer.
fn Yard.move_old_grain_and_fill(self, moved_kg: Int, second: Int, load_kg: Int? = 150_000) -> Int {
  _ = @farm.enter(carryover(2026, @a, 50_000))
  guessed = @farm.enter(transfer("2026-08-01", @a, @b, moved_kg)).int_at("id")
  _ = @farm.enter(load(cut_day, [@home], @b, load_kg))
  _ = @farm.enter(load(cut_day, [second], @c, load_kg))
  _ = @farm.enter(transfer("2026-09-05", @c, @b, 5000))
  for (bin, depth_m) in [(@a, "0"), (@b, "20.5"), (@c, "14.5")] {
    _ = @farm.enter(measurement(visit_day, bin, depth_m))
  }

  guessed
}

test "old grain that raised one bin's gain can't come off another bin's field" {
  load_kg = each(some(150_000), none)
  with_server(() => {
    yard = add_yard()
    guessed = yard.move_old_grain_and_fill(10_000, yard.far, load_kg)
    report = yard.farm.report()
    expect harvests_kg(report) == [167_647, 132_353]
    expect outcomes(report) == [needs_correction, needs_correction]
    expect report.int_at("crops.0.harvest_kg") == 300_000 and not has_lot_that_disagrees(report)
    expect yard.farm.sheet().contains("2,Far,wheat,160.00,144000,,,,correction\r\n")

    _ = yard.farm.void(yard.farm.farmer, guessed)
    _ = yard.farm.enter(transfer("2026-08-01", yard.a, yard.b, none))
    corrected = yard.farm.report()
    expect harvests_kg(corrected) == [150_000, 150_000]
    expect outcomes(corrected) == ["937.5", "937.5"]
  })
}

test "the bins' gains may come to 5% more than their pool's harvest" {
  (moved_kg, is_allowed) = each((35_000, true), (34_900, false))
  with_server(() => {
    yard = add_yard()
    _ = yard.move_old_grain_and_fill(moved_kg, yard.far)
    report = yard.farm.report()
    if is_allowed {
      expect harvests_kg(report) == [157_143, 142_857]
      expect outcomes(report) == ["982.1", "892.9"]
    } else {
      expect outcomes(report) == [needs_correction, needs_correction]
    }
  })
}

test "the bins' gains may come to 5,000 kg less than their pool's harvest" {
  (in_a, in_c, is_allowed) = each(("4.5", "1.5", true), ("4.51", "1.49", false))
  with_server(() => {
    Yard { farm, home, far, a, b, c } = add_yard()
    for (field, bin) in [(home, b), (far, c)] {
      _ = farm.enter(load(cut_day, [field], bin, 40_000))
      _ = farm.enter(transfer("2026-09-05", bin, a, 20_000))
    }

    for (bin, depth_m) in [(a, in_a), (b, "2"), (c, in_c)] {
      _ = farm.enter(measurement(visit_day, bin, depth_m))
    }

    report = farm.report()
    if is_allowed {
      expect harvests_kg(report) == [42_667, 37_333]
      expect outcomes(report) == ["266.7", "233.3"]
    } else {
      expect outcomes(report) == [needs_correction, needs_correction]
    }
  })
}

test "the bins' gains hold up no pool whose loads are all one field's" {
  with_server(() => {
    yard = add_yard()
    _ = yard.move_old_grain_and_fill(10_000, yard.home)
    report = yard.farm.report()
    expect harvests_kg(report)[0] == 300_000 and outcomes(report)[0] == "1875.0"
  })
}

test "a filled bin that gained nothing can't take its neighbour's grain" {
  is_weighed = each(true, false)
  with_server(() => {
    Yard { farm, home, far, b, c, .. } = add_yard()
    _ = farm.enter(load(cut_day, [home], b, if is_weighed { some(150_000) } else { none }))
    _ = farm.enter(load(cut_day, [far], c, if is_weighed { some(25_000) } else { none }))
    _ = farm.enter(transfer("2026-09-05", b, c, 1000))
    _ = farm.enter(measurement(visit_day, b, "14.9"))
    _ = farm.enter(measurement(visit_day, c, "0"))

    report = farm.report()
    if is_weighed {
      expect harvests_kg(report) == [127_714, 21_286]
      expect outcomes(report) == [needs_correction, needs_correction]
    } else {
      expect harvests_kg(report) == [149_000]
      expect outcomes(report) == [needs_correction]
      expect result_at(report, 0, "combined_yield") == "null"
    }

    expect not has_lot_that_disagrees(report)

    _ = farm.enter(sale("2026-10-01", :bin(c), 26_000, "A1"))
    corrected = farm.report()
    expect harvests_kg(corrected) == [150_000, 25_000]
    expect outcomes(corrected) == ["937.5", "156.3"]
  })
}

test "a bin that's filled again is another filled bin, whose gain has to fit too" {
  (in_a, in_b, expected_kg, of_home, of_far) = each(
    ("2", "7", [40_000, 50_000], "250.0", "312.5"),
    ("3.2", "5.8", [46_154, 43_846], needs_correction, needs_correction),
  )
  with_server(() => {
    Yard { farm, home, far, a, b, .. } = add_yard()
    _ = farm.enter(load(cut_day, [home], b, none))
    _ = farm.enter(transfer("2026-09-02", b, a, 10_000))
    _ = farm.enter(measurement("2026-09-03", b, "3"))
    _ = farm.enter(load("2026-09-05", [far], b, none))
    _ = farm.enter(transfer("2026-09-06", b, a, 10_000))
    _ = farm.enter(measurement(visit_day, a, in_a))
    _ = farm.enter(measurement(visit_day, b, in_b))

    report = farm.report()
    expect harvests_kg(report) == expected_kg and outcomes(report) == [of_home, of_far]
    expect not has_lot_that_disagrees(report)
  })
}
