test "grain at its standard moisture keeps its weight" (kg: GrossKg, crop: Crop) {
  expect Weight { kg, moisture_percent: crop.standard_moisture }.standard_kg(crop) == kg
}

test "water and dockage aren't grain" {
  expect Weight { kg: 10_000, moisture_percent: 18 }.standard_kg(:wheat) == 9591
  expect Weight { kg: 10_000, moisture_percent: 10, dockage_percent: 2.5 }.standard_kg(:canola)
    == 9750
  expect Weight { kg: 10_000, moisture_percent: 19, dockage_percent: 10 }.standard_kg(:canola)
    == 8100
}

test "drying grain doesn't change its standard weight" {
  // Each has 7,200 kg of dry matter.
  expect Weight { kg: 9000, moisture_percent: 20 }.standard_kg(:wheat) == 8421
  expect Weight { kg: 8000, moisture_percent: 10 }.standard_kg(:wheat) == 8421
}

fn kg_in(take floor: Floor, depth_m: Height, peak_m: Peak = 0, hopper_m: Height = 0) -> Int? {
  standing = Standing {
    floor,
    depth_m,
    peak_m,
    hopper_m,
    test_weight_kg_per_hl: 80,
    moisture_percent: 14,
  }

  (try standing.weight()).kg
}

test "a bin's grain weighs its volume times its test weight" {
  round = Floor.round(Round { diameter_m: 6 })
  expect kg_in(round, 5) == 113_097  // 141.372 cubic metres
  expect kg_in(round, 4, peak_m: 1.2, hopper_m: 1.8) == 113_097
  expect kg_in(round, 5.5, peak_m: -1.5) == 113_097
  expect kg_in(round, 0, peak_m: 3) == 22_619
  expect kg_in(round, 0) == 0
  expect kg_in(:rectangular(Rectangular { length_m: 10, width_m: 4 }), 2.5) == 80_000
}

test "a funnel can't be deeper than the grain" {
  expect kg_in(:round(Round { diameter_m: 6 }), 1, peak_m: -1.01) is none
}

test "the largest bin has a weight" {
  floor = Floor.rectangular(Rectangular { length_m: 80, width_m: 80 })
  expect kg_in(floor, 40, peak_m: 20, hopper_m: 40) == 307_200_000
}

test "any measurement has a weight, unless its funnel is too deep" (standing: Standing) {
  is_possible = standing.depth_m.units + standing.hopper_m.units >= -standing.peak_m.units
  expect (standing.weight() is not none) == is_possible
}
