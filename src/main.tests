// These tests run the real server beside an empty database, on a simulated network and clock.
import keys { FakeKeys }
import tasks
import server/access_test { Customer }
import server/db { Schema }
import server/scenarios { Reply, anonymous }
import server/test_db
import server/two_worlds
import ./scenes/helpers/clients { TestFarm, add_farm, add_person, admin, join, named }
import ./scenes/helpers/direct_sql { refusal_of }
import ./scenes/helpers/readings {
  ends, harvests_kg, needs_measurement, outcomes, ranges, reported_together, result_at,
}
import ./scenes/helpers/requests {
  carryover, crop_failure, cut_day, division, feeding, load, measurement, sale, transfer, visit_day,
}
import ./scenes/helpers/yard { Yard, add_yard }

with scenarios, Keys, KeyChecks = test_keys()

pub const admin_token: Str = "the admin's token for tests"

// The test database accepts any client, so its password is empty.
pub fn test_keys() -> FakeKeys {
  FakeKeys.with_keys([("DATABASE_URL", "".bytes), ("ADMIN_TOKEN", admin_token.bytes)])
}

pub fn with_server(scene: fn()) { test_db.run(main, database.Migrations.steps, scene) }

// ## Ranges

test "one shared load doesn't hide a field's loss behind its neighbour's good crop" {
  with_server(() => {
    yard = add_yard()
    Yard { farm, home, far, b, .. } = yard
    shared_load = yard.share_one_load()
    waiting = farm.report()
    expect outcomes(waiting)[0] == needs_measurement
    expect ranges(waiting).is_empty() and result_at(waiting, 0, "least_shortfall_kg") == "null"
    expect result_at(waiting, 0, "joined_by") == "[{shared_load}]"

    _ = farm.enter(measurement(visit_day, b, "6"))
    report = farm.report()
    expect report.int_at("crops.0.results.size") == 1 and result_at(report, 0, "yield") == "null"
    expect result_at(report, 0, "harvest_kg") == "238000"
    expect result_at(report, 0, "combined_yield.shortfall_kg") == "50000"
    expect ranges(report) == [[home, 170_000, 178_000, 0, 0], [far, 60_000, 68_000, 76_000, 84_000]]
    expect result_at(report, 0, "least_shortfall_kg") == "76000"
    expect result_at(report, 0, "joined_by") == "[{shared_load}]"
    expect result_at(report, 0, "divided_by") == "[]"
  })
}

test "ranges go by the bin's measurement, and the least shortfall may be the combined one" {
  with_server(() => {
    yard = add_yard()
    Yard { farm, home, far, .. } = yard
    _ = yard.share_one_bin()
    report = farm.report()
    expect ranges(report)
      == [[home, 95_000, 104_500, 39_500, 49_000], [far, 85_500, 95_000, 49_000, 58_500]]
    expect result_at(report, 0, "least_shortfall_kg") == "98000"
  })
}

test "a load with no weight leaves the weighed ones 15% either way, within their bin" {
  with_server(() => {
    Yard { farm, home, far, a, .. } = add_yard()
    _ = farm.enter(load(cut_day, [home], a, 140_000))
    unweighed = farm.enter(load(cut_day, [home], a, none)).int_at("id")
    _ = farm.enter(load(cut_day, [far], a, 50_000))
    _ = farm.enter(measurement(visit_day, a, "20"))

    report = farm.report()
    expect ranges(report)
      == [[home, 147_368, 157_500, 0, 0], [far, 42_500, 52_632, 91_368, 101_500]]
    expect result_at(report, 0, "least_shortfall_kg") == "91368"
    expect result_at(report, 0, "joined_by") == "[{unweighed}]"
  })
}

test "the rest of a bin belongs jointly to the fields of its unweighed loads" {
  with_server(() => {
    Yard { farm, home, far, a, .. } = add_yard()
    weighed = farm.enter(load(cut_day, [home], a, 100_000)).int_at("id")
    _ = farm.enter(load(cut_day, [far], a, none))
    _ = farm.enter(measurement(visit_day, a, "15"))
    expect ends(farm.report()) == [(85_000, 115_000), (35_000, 65_000)]

    _ = farm.enter(load(cut_day, [home], a, none))
    expect ends(farm.report()) == [(85_000, 150_000), (0, 65_000)]

    _ = farm.void(farm.farmer, weighed)
    expect ends(farm.report()) == [(0, 150_000), (0, 150_000)]
  })
}

test "a sale straight from two fields may be all of either's" {
  with_server(() => {
    yard = add_yard()
    Yard { farm, home, far, .. } = yard
    sold = yard.share_one_sale()
    report = farm.report()
    expect ranges(report)
      == [[home, 0, 28_884, 115_116, 144_000], [far, 0, 28_884, 115_116, 144_000]]
    expect result_at(report, 0, "joined_by") == "[{sold}]"
  })
}

// ## Divisions

test "a division is an adjuster's record, under its record's year and fields, and no bin" {
  with_server(() => {
    yard = add_yard()
    Yard { farm, home, far, a, .. } = yard
    shared_load = yard.share_one_load()
    added = yard.divide_load(shared_load)
    expect added.status() == 201 and added.int_at("year") == 2026

    id = added.int_at("id")
    shown = farm.reviewer.get("{farm.path}/records/{id}")
    expect shown.json_at("entry").replace(`"kind":"division",`, "")
      == division(shared_load, [(home, 3000), (far, 5000)]).body
    for (query, count) in [
      ("year=2026", 1),
      ("field={home}", 1),
      ("field={far}", 1),
      ("year=2025", 0),
      ("bin={a}", 0),
    ] {
      expect farm.reviewer.get("{farm.path}/records?{query}").body.count("division") == count
    }

    expect farm.report().int_at("records.4.id") == id
    expect farm.report(2027).int_at("records.size") == 0

    second = farm.enter(division(shared_load, [(home, 1), (far, 7999)]))
    expect second.status() == 409 and second.text_at("code") == "already_divided"
    expect farm.void(farm.farmer, id).status() == 403
    expect farm.void(farm.adjuster, id).status() == 204
    expect yard.divide_load(shared_load).status() == 201
  })
}

test "a division's parts have to be its record's fields, and add up to its weight" {
  with_server(() => {
    yard = add_yard()
    Yard { farm, home, far, .. } = yard
    (shared_load, third) = (yard.share_one_load(), farm.add_field("Third"))
    wrong: List<List<(Int, Int)>> = [
      [(home, 3000), (far, 4999)],
      [(home, 3000), (far, 5001)],
      [(home, 8000), (far, 0)],
      [(home, 8001), (far, -1)],
      [(home, Int.max_value()), (far, Int.max_value())],
      [],
      [(home, 8000)],
      [(home, 3000), (home, 5000)],
      [(home, 3000), (third, 5000)],
      [(home, 1000), (home, 2000), (far, 5000)],
      [(home, 1000), (third, 2000), (far, 5000)],
    ]
    for parts in wrong {
      expect farm.enter(division(shared_load, parts)).status() == 400
    }

    right = division(shared_load, [(far, 5000), (home, 3000)])
    for new in [right.replacing("000}", "000.5}"), right.replacing("the cart's scale", " ")] {
      expect farm.enter(new).status() == 400
    }

    for client in [copy farm.farmer, copy farm.reviewer, admin()] {
      expect client.post("{farm.path}/divisions", right.body).status() == 403
    }

    expect farm.enter(right).status() == 201
    expect farm.enter(division(shared_load, wrong[0])).status() == 400
  })
}

test "only this farm's live, weighed and shared records can be divided" {
  with_server(() => {
    yard = add_yard()
    Yard { farm, home, far, a, b, .. } = yard
    voided = farm.enter(load(cut_day, [home, far], a, 8000)).int_at("id")
    earlier_division = yard.divide_load(voided)
    expect farm.void(farm.farmer, voided).status() == 204
    expect yard.divide_load(voided).status() == 400
    for added in [
      earlier_division,
      farm.enter(load(cut_day, [home, far], a, none)),
      farm.enter(measurement(visit_day, a, "0.8")),
      farm.enter(transfer(cut_day, a, b, 8000)),
      farm.enter(sale(cut_day, :bin(a), 8000, "A1")),
    ] {
      expect yard.divide_load(added.int_at("id")).status() == 400
    }

    for fields in [List.filled(1, home), List.filled(2, home)] {
      own = farm.enter(load(cut_day, fields, a, 170_000)).int_at("id")
      expect farm.enter(division(own, [(home, 170_000)])).status() == 400
      expect farm.enter(division(own, [(home, 100_000), (home, 70_000)])).status() == 400
      expect farm.enter(division(own, [(home, 100_000), (far, 70_000)])).status() == 400
    }

    other = add_farm("Slough")
    (near, hill) = (other.add_field("Near"), other.add_field("Hill"))
    theirs = other.enter(load(cut_day, [near, hill], other.add_bin("A"), 8000)).int_at("id")
    parts = [(near, 3000), (hill, 5000)]
    (refusal, unknown) = (farm.enter(division(theirs, parts)), farm.enter(division(9999, parts)))
    expect refusal.status() == 400 and unknown.status() == 400 and refusal.body == unknown.body
  })
}

test "a division gives each field its own yield, until it or its record is voided" {
  with_server(() => {
    yard = add_yard()
    Yard { farm, far, b, .. } = yard
    shared_load = yard.share_one_load()
    _ = farm.enter(measurement(visit_day, b, "6"))
    undivided = farm.report().json_at("crops")

    id = yard.divide_load(shared_load).int_at("id")
    report = farm.report()
    expect harvests_kg(report) == [173_000, 65_000] and outcomes(report) == ["1081.3", "406.3"]
    expect ranges(report, 1) == [[far, 65_000, 65_000, 79_000, 79_000]]
    expect result_at(report, 1, "least_shortfall_kg") == "79000"
    for position in 0..2 {
      expect result_at(report, position, "joined_by") == "[]"
      expect result_at(report, position, "divided_by") == "[{id}]"
    }

    _ = farm.void(farm.adjuster, id)
    expect farm.report().json_at("crops") == undivided

    again = yard.divide_load(shared_load).int_at("id")
    expect farm.void(farm.farmer, shared_load).status() == 204
    unloaded = farm.report()
    expect harvests_kg(unloaded) == [178_000, 60_000] and outcomes(unloaded) == ["1112.5", "375.0"]
    for position in 0..2 { expect result_at(unloaded, position, "divided_by") == "[]" }
    expect farm.void(farm.adjuster, again).status() == 204
  })
}

test "a division frees one field's yield while the other waits" {
  with_server(() => {
    yard = add_yard()
    id = yard.divide_load(yard.share_one_load()).int_at("id")
    report = yard.farm.report()
    expect harvests_kg(report) == [173_000, 5000]
      and outcomes(report) == ["1081.3", needs_measurement]
    expect result_at(report, 1, "divided_by") == "[{id}]"
  })
}

test "a divided load's parts share their bin as any loads do" {
  with_server(() => {
    yard = add_yard()
    Yard { farm, home, far, .. } = yard
    _ = farm.enter(division(yard.share_one_bin(), [(home, 4000), (far, 6000)]))
    divided = farm.report()
    expect harvests_kg(divided) == [98_800, 91_200] and outcomes(divided) == ["617.5", "570.0"]
  })
}

test "a damp sale is divided by its own kilograms, and its standard weight follows" {
  with_server(() => {
    yard = add_yard()
    Yard { farm, home, far, .. } = yard
    sold = yard.share_one_sale()
    expect farm.enter(division(sold, [(home, 9628), (far, 19_256)])).status() == 400
    expect farm.enter(division(sold, [(far, 20_000), (home, 10_000)])).status() == 201
    divided = farm.report()
    expect harvests_kg(divided) == [9628, 19_256] and outcomes(divided) == ["60.2", "120.4"]
  })
}

test "a feeding straight from two fields is divided as a sale is" {
  with_server(() => {
    Yard { farm, home, far, .. } = add_yard()
    sold = farm.enter(sale(cut_day, :fields([home, far]), 900, "A1")).int_at("id")
    fed = farm.enter(feeding(cut_day, :fields([home, far]), 900)).int_at("id")
    _ = farm.enter(division(fed, [(home, 100), (far, 800)]))
    report = farm.report()
    expect ends(report) == [(100, 1000), (800, 1700)]
    expect result_at(report, 0, "joined_by") == "[{sold}]"

    _ = farm.enter(division(sold, [(home, 200), (far, 700)]))
    divided = farm.report()
    expect harvests_kg(divided) == [300, 1500] and outcomes(divided) == ["1.9", "9.4"]
  })
}

test "a division narrows the ranges of fields that an unweighed load still joins" {
  with_server(() => {
    Yard { farm, home, far, a, .. } = add_yard()
    shared_load = farm.enter(load(cut_day, [home, far], a, 100_000)).int_at("id")
    unweighed = farm.enter(load(cut_day, [far], a, none)).int_at("id")
    visit = farm.enter(measurement(visit_day, a, "15")).int_at("id")
    expect ends(farm.report()) == [(0, 115_000), (35_000, 150_000)]

    id = farm.enter(division(shared_load, [(home, 60_000), (far, 40_000)])).int_at("id")
    report = farm.report()
    expect outcomes(report) == [reported_together]
    expect ends(report) == [(51_000, 69_000), (81_000, 99_000)]
    expect result_at(report, 0, "joined_by") == "[{unweighed}]"
    expect result_at(report, 0, "divided_by") == "[{id}]"
    expect report.json_at("crops.0.pools.0.lots.0.shares.0.records")
      == "[{shared_load},{unweighed}]"
    expect report.json_at("crops.0.pools.0.spans.0.records")
      == "[{shared_load},{unweighed},{visit}]"
  })
}

test "of two divisions that are sent at once, one is kept" {
  with_server(() => {
    yard = add_yard()
    shared_load = yard.share_one_load()
    expect tasks.map_index(2, _ => yard.divide_load(shared_load).status()).sorted() == [201, 409]
  })
}

// ## The sheet

fn sheet_with(rows: [Str]) -> Text {
  var text = "field,name,crop,acres,insured_kg,harvest_kg,kg_per_acre,shortfall_kg,note\r\n"
  for row in rows { text.add("{row}\r\n") }
  text
}

// Home fills A, which is measured, and Far fills B, which isn't yet.
fn Yard.fill_apart(self) {
  _ = @farm.enter(load(cut_day, [@home], @a, 170_000))
  _ = @farm.enter(load(cut_day, [@far], @b, 60_000))
  _ = @farm.enter(measurement(visit_day, @a, "17"))
}

// Their rows, once B has measured 60 t.
const home_row: Str = "1,Home,wheat,160.00,144000,170000,1062.5,0,"
const far_row: Str = "2,Far,wheat,160.00,144000,60000,375.0,84000,"

test "the sheet has a field's figures once its bin is measured" {
  with_server(() => {
    yard = add_yard()
    yard.fill_apart()
    expect yard.farm.sheet().body
      == sheet_with([home_row, "2,Far,wheat,160.00,144000,,,,measurement"])

    _ = yard.farm.enter(measurement(visit_day, yard.b, "6"))
    sheet = yard.farm.sheet()
    expect sheet.header("content-type") == "text/csv; charset=utf-8"
    expect sheet.bytes() == sheet_with([home_row, far_row]).bytes
  })
}

test "the sheet has each field's share of a mixed bin" {
  with_server(() => {
    Yard { farm, home, far, a, .. } = add_yard()
    _ = farm.enter(load(cut_day, [home], a, 150_000))
    _ = farm.enter(load(cut_day, [far], a, 50_000))
    _ = farm.enter(measurement(visit_day, a, "19"))
    expect farm.sheet().body == sheet_with([
      "1,Home,wheat,160.00,144000,142500,890.6,1500,",
      "2,Far,wheat,160.00,144000,47500,296.9,96500,",
    ])
  })
}

test "the sheet says all that a field waits for, in the report's order" {
  with_server(() => {
    yard = add_yard()
    yard.fill_apart()
    _ = yard.farm.enter(measurement(visit_day, yard.b, "10"))
    _ = yard.farm.enter(measurement(visit_day, yard.c, "3"))
    expect yard.farm.sheet().body == sheet_with([
      "1,Home,wheat,160.00,144000,,,,explanation",
      "2,Far,wheat,160.00,144000,,,,correction explanation",
    ])
  })
}

test "the sheet has every crop's fields in order of id, and zeros only after a crop failure" {
  with_server(() => {
    yard = add_yard()
    Yard { farm, b, .. } = yard
    yard.fill_apart()
    _ = farm.enter(measurement(visit_day, b, "6"))
    north = farm.add_field(`North, "low" end`, crop: "oats")
    _ = admin()
      .put("{farm.path}/fields/{north}/coverage", `{"acres":1.5,"insured_kg_per_acre":333.3}`)
    expect farm.sheet().body
      == sheet_with([home_row, far_row, `3,"North, ""low"" end",oats,1.50,500,,,,load_records`])

    _ = farm.enter(crop_failure("2026-08-01", north).in_crop("oats"))
    expect farm.sheet().body
      == sheet_with([home_row, far_row, `3,"North, ""low"" end",oats,1.50,500,0,0.0,500,`])
  })
}

test "a name reaches the sheet whole, and can't run as a formula" {
  with_server(() => {
    farm = add_farm()
    for name in ["=1+1", "-west, flat", "Côté", "Low\nend"] { _ = farm.add_field(name) }
    expect farm.sheet().body == sheet_with([
      "1,'=1+1,wheat,100.00,90000,,,,load_records",
      `2,"'-west, flat",wheat,100.00,90000,,,,load_records`,
      "3,Côté,wheat,100.00,90000,,,,load_records",
      "4,\"Low\nend\",wheat,100.00,90000,,,,load_records",
    ])
  })
}

test "the sheet gives fields that share a load no figures, until it's divided" {
  with_server(() => {
    yard = add_yard()
    Yard { farm, b, .. } = yard
    shared_load = yard.share_one_load()
    expect farm.sheet().body == sheet_with([
      "1,Home,wheat,160.00,144000,,,,measurement",
      "2,Far,wheat,160.00,144000,,,,measurement",
    ])

    _ = farm.enter(measurement(visit_day, b, "6"))
    expect farm.sheet().body == sheet_with([
      "1,Home,wheat,160.00,144000,,,,reported_together",
      "2,Far,wheat,160.00,144000,,,,reported_together",
    ])

    _ = yard.divide_load(shared_load)
    expect farm.sheet().body == sheet_with([
      "1,Home,wheat,160.00,144000,173000,1081.3,0,",
      "2,Far,wheat,160.00,144000,65000,406.3,79000,",
    ])
  })
}

test "the sheet gives fields that are reported together no figures, even if their ranges' ends meet" {
  with_server(() => {
    yard = add_yard()
    Yard { farm, home, far, b, .. } = yard
    yard.fill_apart()
    _ = farm.enter(load(cut_day, [home, far], b, 1).with_sample("14.5", dockage_percent: "90"))
    _ = farm.enter(measurement(visit_day, b, "6"))
    expect ends(farm.report()) == [(170_000, 170_000), (60_000, 60_000)]
    expect farm.sheet().body == sheet_with([
      "1,Home,wheat,160.00,144000,,,,reported_together",
      "2,Far,wheat,160.00,144000,,,,reported_together",
    ])
  })
}

test "everyone on the farm gets the same sheet, and it's refused just as the report is" {
  with_server(() => {
    yard = add_yard()
    Yard { farm, b, .. } = yard
    yard.fill_apart()
    _ = farm.enter(measurement(visit_day, b, "6"))
    for client in [copy farm.farmer, copy farm.adjuster, copy farm.reviewer, admin()] {
      expect client.get("{farm.path}/harvests/2026/fields.csv").body
        == sheet_with([home_row, far_row])
    }

    expect farm.sheet(2025).body == sheet_with([])
    for (client, path, status) in [
      (copy farm.reviewer, "{farm.path}/harvests/1800", 404),
      (copy farm.reviewer, "{farm.path}/harvests/last", 404),
      (admin(), "/farms/99/harvests/2026", 404),
      (add_person("stranger").client, "{farm.path}/harvests/2026", 404),
      (anonymous(), "{farm.path}/harvests/2026", 401),
    ] {
      (sheet, report) = (client.get("{path}/fields.csv"), client.get(path))
      expect sheet.status() == status and report.status() == status
      expect sheet.body == report.body
    }
  })
}

// ## Access

// Enters each kind of record, and returns the last reply. All of the text begins with `name`, so
// farms that are filled under one name have the same names, receipts and times.
fn TestFarm.fill(self, name: Str) -> Reply {
  (home, far) = (@add_field("{name} home"), @add_field("{name} far"))
  spare = @add_field("{name} spare")
  (east, west) = (@add_bin("{name} east"), @add_bin("{name} west"))
  for new in [
    carryover(2026, east, 1000),
    load(cut_day, [home], east, 30_000),
    transfer("2026-09-02", east, west, 5000),
    sale("2026-09-03", :bin(west), 4000, "{name} ticket"),
    feeding("2026-09-04", :bin(west), 1000),
    sale("2026-09-05", :fields([home]), 500, "{name} direct"),
    feeding("2026-09-05", :fields([home]), 500),
    measurement("2026-10-01", east, "2.6"),
  ] {
    expect @enter(new).status() == 201
  }

  shared_load = @enter(load(cut_day, [home, far], east, 800)).int_at("id")
  failure = @enter(crop_failure("2026-08-01", spare, "{name} hail")).int_at("id")
  expect @void(@adjuster, failure, name).status() == 204
  divided = @enter(division(shared_load, [(home, 300), (far, 500)]))
  expect divided.status() == 201
  divided
}

fn add_customer(name: Str) -> Customer {
  farm = add_farm(name)
  leaver = join(farm.path, "{name} relief", "adjuster")
  _ = [farm.report(), farm.sheet()]  // These show the test which year to ask for.

  // Its division only works once, so the test needs that to come last.
  _ = farm.fill(name)
  Customer {
    people: [copy farm.farmer, copy farm.adjuster, copy farm.reviewer],
    staff: [admin()],
    staff_only: [
      "/accounts/*",
      "POST /farms",
      "/farms/:farm/members/:account",
      "POST /farms/:farm/fields",
      "/farms/:farm/fields/:id/*",
    ],
    refused: [(copy farm.reviewer, "POST PUT DELETE /farms/*")],
    leavers: [
      (copy leaver.client, admin().new_request("DELETE", "{farm.path}/members/{leaver.id}", "")),
    ],
  }
}

// This finds each route by itself, and fails if one farm's people can see or change another's data.
test "each route keeps farms apart" {
  set_time_limit(10m)
  access_test.run(with_server, add_customer)
}

// Every farm's ids come from the same counters (NOTES.md). This moves them to the same place in
// both worlds, so that replies can be compared whole.
fn align_ids() {
  expect refusal_of("""
    select setval(name || '_id_seq', 1000) from unnest(array['bin', 'field', 'record']) name
    """)
    is none
}

// The hidden farm is number 2. Its field, its first bin and its carryover are each number 1, and
// its load is record 2, and its shared load record 9. This tries them on both farms, in each write
// that `own`'s people may send.
fn pry(own: TestFarm) {
  (field, bin) = (1001, 1001)
  for farm in [copy own, TestFarm { ..copy own, path: "/farms/2" }] {
    _ = farm.farmer.post("{farm.path}/bins", named("Same east"))
    _ = farm.enter(load("2026-10-01", [field], 1, 5))
    _ = farm.enter(load(cut_day, [1], bin, 5))
    _ = farm.enter(transfer("2026-10-01", bin, 1, 5))
    _ = farm.enter(sale("2026-09-03", :bin(1), 5, "Same ticket"))
    _ = farm.enter(feeding("2026-10-01", :bin(1), 5))
    _ = farm.enter(measurement(cut_day, 1, "1"))
    _ = farm.enter(carryover(2026, 1, 5))
    _ = farm.enter(crop_failure("2026-08-01", 1))
    _ = [
      farm.enter(division(9, [(1, 300), (2, 500)])),
      farm.enter(division(9, [(field, 300), (field + 1, 500)])),
    ]
    _ = [farm.void(farm.adjuster, 1), farm.void(farm.farmer, 2)]
  }
}

// The scene sends these itself, with inputs that agree. Each other write is tried for it.
const sent_by_the_scene: List<Text> = [
  "POST /farms/:farm/bins",
  "POST /farms/:farm/loads",
  "POST /farms/:farm/transfers",
  "POST /farms/:farm/sales",
  "POST /farms/:farm/feedings",
  "POST /farms/:farm/measurements",
  "POST /farms/:farm/carryovers",
  "POST /farms/:farm/crop-failures",
  "POST /farms/:farm/divisions",
  "POST /farms/:farm/records/:id/void",
]

test "no reply or refusal depends on another farm's data, or on whether it exists" {
  set_time_limit(10m)
  two_worlds.run(with_server, except: sent_by_the_scene.map(route => route[..]), worlds => {
    own = add_farm()
    _ = worlds.secretly(
      owner: admin(),
      outsiders: [copy own.farmer, copy own.adjuster],
      () => add_farm("Slough").fill("Same"),
    )

    align_ids()
    _ = own.fill("Same")
    pry(own)
    worlds.also_get(["{own.path}/records?bin=1", "{own.path}/records?field=1"])
  })
}
