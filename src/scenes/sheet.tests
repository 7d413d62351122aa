// The sheet that claims are paid from, as a reviewer downloads it.
import keys
import server/scenarios { anonymous }
import /src/main { test_keys, with_server }
import ./helpers/clients { add_farm, add_person, admin }
import ./helpers/readings { ends, reported_together }
import ./helpers/requests { crop_failure, cut_day, load, measurement, sale, visit_day }
import ./helpers/yard { Yard, add_yard }

with scenarios, Keys, keys.KeyChecks = test_keys()

fn sheet_with(rows: [Str]) -> Text {
  var text = "field,name,crop,acres,insured_kg,harvest_kg,kg_per_acre,shortfall_kg,note\r\n"
  for row in rows { text.add("{row}\r\n") }
  text
}

// Home fills A, which is measured, and Far fills B, which isn't yet.
fn Yard.fill_apart(self) {
  _ = @farm.enter(load(cut_day, [@home], @a, 170_000))
  _ = @farm.enter(load(cut_day, [@far], @b, 60_000))
  _ = @farm.enter(measurement(visit_day, @a, "17"))
}

// Their rows, once B has measured 60 t.
const home_row: Str = "1,Home,wheat,160.00,144000,170000,1062.5,0,"
const far_row: Str = "2,Far,wheat,160.00,144000,60000,375.0,84000,"

test "the sheet has a field's figures once its bin is measured" {
  with_server(() => {
    yard = add_yard()
    yard.fill_apart()
    expect yard.farm.sheet().body
      == sheet_with([home_row, "2,Far,wheat,160.00,144000,,,,measurement"])

    _ = yard.farm.enter(measurement(visit_day, yard.b, "6"))
    sheet = yard.farm.sheet()
    expect sheet.header("content-type") == "text/csv; charset=utf-8"
    expect sheet.bytes() == sheet_with([home_row, far_row]).bytes
  })
}

test "the sheet has each field's share of a mixed bin" {
  with_server(() => {
    Yard { farm, home, far, a, .. } = add_yard()
    _ = farm.enter(load(cut_day, [home], a, 150_000))
    _ = farm.enter(load(cut_day, [far], a, 50_000))
    _ = farm.enter(measurement(visit_day, a, "19"))
    expect farm.sheet().body == sheet_with([
      "1,Home,wheat,160.00,144000,142500,890.6,1500,",
      "2,Far,wheat,160.00,144000,47500,296.9,96500,",
    ])
  })
}

test "the sheet says all that a field waits for, in the report's order" {
  with_server(() => {
    yard = add_yard()
    yard.fill_apart()
    _ = yard.farm.enter(measurement(visit_day, yard.b, "10"))
    _ = yard.farm.enter(measurement(visit_day, yard.c, "3"))
    expect yard.farm.sheet().body == sheet_with([
      "1,Home,wheat,160.00,144000,,,,explanation",
      "2,Far,wheat,160.00,144000,,,,correction explanation",
    ])
  })
}

test "the sheet has every crop's fields in order of id, and zeros only after a crop failure" {
  with_server(() => {
    yard = add_yard()
    Yard { farm, b, .. } = yard
    yard.fill_apart()
    _ = farm.enter(measurement(visit_day, b, "6"))
    north = farm.add_field(`North, "low" end`, crop: "oats")
    _ = admin()
      .put("{farm.path}/fields/{north}/coverage", `{"acres":1.5,"insured_kg_per_acre":333.3}`)
    expect farm.sheet().body
      == sheet_with([home_row, far_row, `3,"North, ""low"" end",oats,1.50,500,,,,load_records`])

    _ = farm.enter(crop_failure("2026-08-01", north).in_crop("oats"))
    expect farm.sheet().body
      == sheet_with([home_row, far_row, `3,"North, ""low"" end",oats,1.50,500,0,0.0,500,`])
  })
}

test "a name reaches the sheet whole, and can't run as a formula" {
  with_server(() => {
    farm = add_farm()
    for name in ["=1+1", "-west, flat", "Côté", "Low\nend"] { _ = farm.add_field(name) }
    expect farm.sheet().body == sheet_with([
      "1,'=1+1,wheat,100.00,90000,,,,load_records",
      `2,"'-west, flat",wheat,100.00,90000,,,,load_records`,
      "3,Côté,wheat,100.00,90000,,,,load_records",
      "4,\"Low\nend\",wheat,100.00,90000,,,,load_records",
    ])
  })
}

test "the sheet gives fields that share a load no figures, until it's divided" {
  with_server(() => {
    yard = add_yard()
    Yard { farm, b, .. } = yard
    shared_load = yard.share_one_load()
    expect farm.sheet().body == sheet_with([
      "1,Home,wheat,160.00,144000,,,,measurement",
      "2,Far,wheat,160.00,144000,,,,measurement",
    ])

    _ = farm.enter(measurement(visit_day, b, "6"))
    expect farm.sheet().body == sheet_with([
      "1,Home,wheat,160.00,144000,,,,reported_together",
      "2,Far,wheat,160.00,144000,,,,reported_together",
    ])

    _ = yard.divide_load(shared_load)
    expect farm.sheet().body == sheet_with([
      "1,Home,wheat,160.00,144000,173000,1081.3,0,",
      "2,Far,wheat,160.00,144000,65000,406.3,79000,",
    ])
  })
}

test "the sheet gives fields that are reported together no figures, even if their ranges' ends meet" {
  with_server(() => {
    yard = add_yard()
    Yard { farm, home, far, b, .. } = yard
    yard.fill_apart()
    _ = farm.enter(load(cut_day, [home, far], b, 1).with_sample("14.5", dockage_percent: "90"))
    _ = farm.enter(measurement(visit_day, b, "6"))
    expect ends(farm.report()) == [(170_000, 170_000), (60_000, 60_000)]
    expect farm.sheet().body == sheet_with([
      "1,Home,wheat,160.00,144000,,,,reported_together",
      "2,Far,wheat,160.00,144000,,,,reported_together",
    ])
  })
}

test "a shortfall shows from the first counted grain, and a sale under the wrong crop leaves it" {
  with_server(() => {
    Yard { farm, home, a, .. } = add_yard()
    _ = farm.enter(load(cut_day, [home], a, none))
    _ = farm.enter(measurement(visit_day, a, "3"))
    short = "\r\n1,Home,wheat,160.00,144000,30000,187.5,114000,\r\n"
    expect farm.sheet().body.contains(short)

    sold = sale("2026-09-19", :bin(a), 120_000, "A1")
    as_durum = farm.enter(sold.in_crop("durum")).int_at("id")
    expect farm.sheet().body.contains(short)

    _ = farm.void(farm.farmer, as_durum)
    _ = farm.enter(sold)
    expect farm.sheet().body.contains("\r\n1,Home,wheat,160.00,144000,150000,937.5,0,\r\n")
  })
}

test "everyone on the farm gets the same sheet, and it's refused just as the report is" {
  with_server(() => {
    yard = add_yard()
    Yard { farm, b, .. } = yard
    yard.fill_apart()
    _ = farm.enter(measurement(visit_day, b, "6"))
    for client in [copy farm.farmer, copy farm.adjuster, copy farm.reviewer, admin()] {
      expect client.get("{farm.path}/harvests/2026/fields.csv").body
        == sheet_with([home_row, far_row])
    }

    expect farm.sheet(2025).body == sheet_with([])
    for (client, path, status) in [
      (copy farm.reviewer, "{farm.path}/harvests/1800", 404),
      (copy farm.reviewer, "{farm.path}/harvests/last", 404),
      (admin(), "/farms/99/harvests/2026", 404),
      (add_person("stranger").client, "{farm.path}/harvests/2026", 404),
      (anonymous(), "{farm.path}/harvests/2026", 401),
    ] {
      (sheet, report) = (client.get("{path}/fields.csv"), client.get(path))
      expect sheet.status() == status and report.status() == status
      expect sheet.body == report.body
    }
  })
}
