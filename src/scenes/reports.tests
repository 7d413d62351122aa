// Reports on farms whose records are in order, or only lack a measurement or a carryover.
import keys
import server/scenarios
import /src/main { test_keys, with_server }
import ./helpers/clients { add_farm, admin }
import ./helpers/readings { needs_carryover, needs_measurement, opening, outcomes, result_at }
import ./helpers/requests {
  carryover, crop_failure, cut_day, feeding, load, measurement, sale, transfer, visit_day,
}

with scenarios, Keys, keys.KeyChecks = test_keys()

// ## One year's grain

test "a mixed bin is divided among its fields, without the carryover or a later sale" {
  with_server(() => {
    farm = add_farm()
    (home, far, bin) = (farm.add_field("Home"), farm.add_field("Far"), farm.add_bin("East"))

    // The paperwork arrives in no particular order.
    _ = farm.enter(sale("2026-12-01", :bin(bin), 90_000, "A2"))
    _ = farm.enter(measurement(visit_day, bin, "15"))
    _ = farm.enter(load("2026-09-02", [far], bin, 45_000))
    _ = farm.enter(sale("2026-09-20", :bin(bin), 25_000, "A1"))
    _ = farm.enter(feeding("2026-10-01", :bin(bin), 5000))
    _ = farm.enter(load(cut_day, [home], bin, 135_000))
    _ = farm.enter(carryover(2026, bin, 20_000))

    report = farm.report()
    expect report.int_at("crops.0.harvest_kg") == 160_000
    expect report.int_at("crops.0.carryover_kg") == 20_000
    expect report.json_at("crops.0.results.0.yield.kg_per_acre") == "1200.0"
    expect report.int_at("crops.0.results.0.yield.shortfall_kg") == 0
    expect report.json_at("crops.0.results.1.yield.kg_per_acre") == "400.0"
    expect report.int_at("crops.0.results.1.yield.shortfall_kg") == 50_000

    expect report.json_at("crops.0.results.1.sources") == `[{"kg":40000,"pool":0}]`
    expect report.json_at("crops.0.pools.0.spans.0.records") == "[6,3,4,5,2]"
    expect report.int_at("crops.0.pools.0.spans.0.opening_record") == 7
    expect report.int_at("crops.0.pools.0.spans.0.sold_kg") == 25_000
    expect report.int_at("crops.0.pools.0.spans.0.fed_kg") == 5000
    expect report.int_at("records.size") == 7
  })
}

test "fields are reported together until a corrected record separates them" {
  with_server(() => {
    farm = add_farm()
    (home, far, bin) = (farm.add_field("Home"), farm.add_field("Far"), farm.add_bin("East"))
    _ = farm.enter(load(cut_day, [home], bin, 30_000))
    unweighed = farm.enter(load("2026-09-02", [far], bin, none)).int_at("id")
    expect result_at(farm.report(), 0, "waiting_for") == needs_measurement

    _ = farm.enter(measurement(visit_day, bin, "4"))
    together = farm.report()
    expect together.int_at("crops.0.results.size") == 1
    expect together.json_at("crops.0.results.0.yield") == "null"
    expect together.json_at("crops.0.results.0.combined_yield.kg_per_acre") == "200.0"

    _ = farm.void(farm.farmer, unweighed, "found the ticket")
    _ = farm.enter(load("2026-09-02", [far], bin, 10_000))
    apart = farm.report()
    expect apart.int_at("crops.0.results.1.harvest_kg") == 10_000
    expect apart.text_at("records.1.void_reason") == "found the ticket"
  })
}

test "two crops that take turns in a bin are kept apart" {
  with_server(() => {
    farm = add_farm()
    (home, far, bin) =
      (farm.add_field("Home"), farm.add_field("Far", crop: "rye"), farm.add_bin("East"))
    _ = farm.enter(load("2026-08-10", [home], bin, none))
    _ = farm.enter(sale("2026-08-20", :bin(bin), 60_000, "A1"))
    rye_load = load(cut_day, [far], bin, none).in_crop("rye")
    _ = farm.enter(rye_load.replacing(`,"weight":null`, ""))  // It may be left out.
    _ = farm.enter(measurement(visit_day, bin, "8.6").in_crop("rye"))

    report = farm.report()
    expect report.text_at("crops.0.crop") == "rye" and report.int_at("crops.0.harvest_kg") == 85_500
    expect report.int_at("crops.1.results.0.yield.shortfall_kg") == 30_000
  })
}

test "grain that goes straight from the field needs no measurement" {
  with_server(() => {
    farm = add_farm()
    (home, far) = (farm.add_field("Home"), farm.add_field("Far"))
    expect farm.enter(sale(cut_day, :fields([home]), 10_000, "A1")).status() == 201
    expect farm.enter(feeding(cut_day, :fields([home]), 10_000)).status() == 201
    expect farm.report().json_at("crops.0.results.0.yield.kg_per_acre") == "200.0"

    expect farm.enter(sale("2026-09-02", :fields([home, far]), 5000, "A2")).status() == 201
    expect farm.enter(feeding("2026-09-02", :fields([home, far]), 5000)).status() == 201
    expect farm.report().json_at("crops.0.results.0.combined_yield.kg_per_acre") == "150.0"
  })
}

test "land that isn't insured takes its share of a bin, and has no shortfall" {
  with_server(() => {
    farm = add_farm()
    (home, far, bin) = (farm.add_field("Home"), farm.add_field("Far"), farm.add_bin("East"))
    _ = admin().put("{farm.path}/fields/{far}/coverage", `{"acres":10,"insured_kg_per_acre":0}`)
    for field in [home, far] { _ = farm.enter(load(cut_day, [field], bin, 5000)) }
    _ = farm.enter(measurement(visit_day, bin, "1"))
    expect farm.report().int_at("crops.0.results.0.yield.shortfall_kg") == 85_000
    expect farm.report().int_at("crops.0.results.1.yield.shortfall_kg") == 0
  })
}

test "a field yields nothing only if an adjuster says so" {
  with_server(() => {
    farm = add_farm()
    field = farm.add_field("Home")
    expect result_at(farm.report(), 0, "waiting_for") == `["load_records"]`
    _ = farm.enter(crop_failure("2026-08-01", field))
    expect farm.report().int_at("crops.0.results.0.yield.shortfall_kg") == 90_000
  })
}

// ## Last year's grain

test "last year's grain is carried over with no new entry" {
  with_server(() => {
    farm = add_farm()
    (before, now, bin) =
      (farm.add_field("Home", 2025), farm.add_field("Home"), farm.add_bin("East"))
    _ = farm.enter(load("2025-09-01", [before], bin, none))
    _ = farm.enter(measurement("2025-10-15", bin, "9"))
    _ = farm.enter(sale("2026-07-20", :bin(bin), 60_000, "A1"))
    _ = farm.enter(load(cut_day, [now], bin, none))
    _ = farm.enter(measurement(visit_day, bin, "10"))
    expect farm.report(2025).int_at("crops.0.harvest_kg") == 90_000
    expect farm.report().int_at("crops.0.harvest_kg") == 70_000
    expect farm.report().int_at("records.0.id") == 2  // what the year opened with
    expect farm.report(2024).int_at("crops.size") == 0
  })
}

test "a report has the records of last year that its opening stock rests on" {
  with_server(() => {
    farm = add_farm()
    (home, bin) = (farm.add_field("Home"), farm.add_bin("East"))
    _ = farm.enter(measurement("2025-10-15", bin, "9"))
    sale = farm.enter(sale("2026-02-01", :bin(bin), 60_000, "A1")).int_at("id")
    _ = farm.enter(load(cut_day, [home], bin, none))
    _ = farm.enter(measurement(visit_day, bin, "10"))

    report = farm.report()
    expect report.int_at("crops.0.pools.0.spans.0.opening_kg") == 30_000
    expect report.int_at("records.size") == 4 and report.int_at("records.1.id") == sale
  })
}

test "a carryover settles both years of a bin that wasn't measured between them" {
  with_server(() => {
    farm = add_farm()
    (before, now, bin) =
      (farm.add_field("Home", 2025), farm.add_field("Home"), farm.add_bin("East"))
    _ = farm.enter(load("2025-09-01", [before], bin, 80_000))
    _ = farm.enter(sale("2026-02-01", :bin(bin), 60_000, "A1"))
    _ = farm.enter(load(cut_day, [now], bin, 70_000))
    _ = farm.enter(measurement(visit_day, bin, "10"))
    expect result_at(farm.report(2025), 0, "waiting_for") == needs_measurement
    expect result_at(farm.report(), 0, "waiting_for") == needs_carryover

    _ = farm.enter(carryover(2026, bin, 25_000))
    expect farm.report(2025).int_at("crops.0.harvest_kg") == 85_000
    expect farm.report().int_at("crops.0.harvest_kg") == 75_000
  })
}

test "a bin that got a transfer last spring waits until an adjuster says what it held" {
  has_carryover = each(true, false)
  with_server(() => {
    farm = add_farm()
    home = farm.add_field("Home")
    (x, y, _) = farm.add_three_bins()
    _ = farm.enter(measurement("2025-10-15", x, "4"))
    _ = farm.enter(measurement("2025-10-15", y, "0"))
    _ = farm.enter(transfer("2026-06-16", x, y, 10_000))
    _ = farm.enter(measurement("2026-08-01", x, "0"))
    _ = farm.enter(load(cut_day, [home], y, none))
    _ = farm.enter(measurement(visit_day, y, "14"))

    report = farm.report()
    expect outcomes(report)[0] == needs_carryover and report.int_at("crops.0.harvest_kg") == 0
    expect opening(report, y) == ("unconfirmed", 10_000)

    _ = if has_carryover {
      farm.enter(carryover(2026, y, 40_000))
    } else {
      farm.enter(measurement("2026-08-01", y, "4"))
    }

    expect outcomes(farm.report())[0] == "1000.0"
  })
}

test "a bin that gave a transfer last spring waits too, but not one that made a sale" {
  (is_sold, basis, expected) =
    each((false, "unconfirmed", needs_carryover), (true, "books", "1000.0"))
  with_server(() => {
    farm = add_farm()
    home = farm.add_field("Home")
    (x, y, _) = farm.add_three_bins()
    _ = farm.enter(measurement("2025-10-15", x, "8"))
    day = "2026-06-16"
    _ = if is_sold {
      farm.enter(sale(day, :bin(x), 10_000, "A1"))
    } else {
      farm.enter(transfer(day, x, y, 10_000))
    }

    _ = farm.enter(load(cut_day, [home], x, none))
    _ = farm.enter(measurement(visit_day, x, "17"))

    report = farm.report()
    expect outcomes(report)[0] == expected and opening(report, x) == (basis, 70_000)
  })
}
