// Nobody sees or changes a farm that they aren't assigned to.
import keys
import server/access_test { Customer }
import server/scenarios { Reply }
import server/two_worlds
import /src/main { test_keys, with_server }
import ./helpers/clients { TestFarm, add_farm, admin, join, named }
import ./helpers/direct_sql { refusal_of }
import ./helpers/requests {
  carryover, crop_failure, cut_day, division, feeding, load, measurement, sale, transfer,
}

with scenarios, Keys, keys.KeyChecks = test_keys()

// Enters each kind of record, and returns the last reply. All of the text begins with `name`, so
// farms that are filled under one name have the same names, receipts and times.
fn TestFarm.fill(self, name: Str) -> Reply {
  (home, far) = (@add_field("{name} home"), @add_field("{name} far"))
  spare = @add_field("{name} spare")
  (east, west) = (@add_bin("{name} east"), @add_bin("{name} west"))
  for new in [
    carryover(2026, east, 1000),
    load(cut_day, [home], east, 30_000),
    transfer("2026-09-02", east, west, 5000),
    sale("2026-09-03", :bin(west), 4000, "{name} ticket"),
    feeding("2026-09-04", :bin(west), 1000),
    sale("2026-09-05", :fields([home]), 500, "{name} direct"),
    feeding("2026-09-05", :fields([home]), 500),
    measurement("2026-10-01", east, "2.6"),
  ] {
    expect @enter(new).status() == 201
  }

  shared_load = @enter(load(cut_day, [home, far], east, 800)).int_at("id")
  failure = @enter(crop_failure("2026-08-01", spare, "{name} hail")).int_at("id")
  expect @void(@adjuster, failure, name).status() == 204
  divided = @enter(division(shared_load, [(home, 300), (far, 500)]))
  expect divided.status() == 201
  divided
}

fn add_customer(name: Str) -> Customer {
  farm = add_farm(name)
  leaver = join(farm.path, "{name} relief", "adjuster")
  _ = [farm.report(), farm.sheet()]  // These show the test which year to ask for.

  // Its division only works once, so the test needs that to come last.
  _ = farm.fill(name)
  Customer {
    people: [copy farm.farmer, copy farm.adjuster, copy farm.reviewer],
    staff: [admin()],
    staff_only: [
      "/accounts/*",
      "POST /farms",
      "/farms/:farm/members/:account",
      "POST /farms/:farm/fields",
      "/farms/:farm/fields/:id/*",
    ],
    refused: [(copy farm.reviewer, "POST PUT DELETE /farms/*")],
    leavers: [
      (copy leaver.client, admin().new_request("DELETE", "{farm.path}/members/{leaver.id}", "")),
    ],
  }
}

// This finds each route by itself, and fails if one farm's people can see or change another's data.
test "each route keeps farms apart" {
  set_time_limit(10m)
  access_test.run(with_server, add_customer)
}

// Every farm's ids come from the same counters (NOTES.md). This moves them to the same place in
// both worlds, so that replies can be compared whole.
fn align_ids() {
  expect refusal_of("""
    select setval(name || '_id_seq', 1000) from unnest(array['bin', 'field', 'record']) name
    """)
    is none
}

// The hidden farm is number 2. Its field, its first bin and its carryover are each number 1, and
// its load is record 2, and its shared load record 9. This tries them on both farms, in each write
// that `own`'s people may send.
fn pry(own: TestFarm) {
  (field, bin) = (1001, 1001)
  for farm in [copy own, TestFarm { ..copy own, path: "/farms/2" }] {
    _ = farm.farmer.post("{farm.path}/bins", named("Same east"))
    _ = farm.enter(load("2026-10-01", [field], 1, 5))
    _ = farm.enter(load(cut_day, [1], bin, 5))
    _ = farm.enter(transfer("2026-10-01", bin, 1, 5))
    _ = farm.enter(sale("2026-09-03", :bin(1), 5, "Same ticket"))
    _ = farm.enter(feeding("2026-10-01", :bin(1), 5))
    _ = farm.enter(measurement(cut_day, 1, "1"))
    _ = farm.enter(carryover(2026, 1, 5))
    _ = farm.enter(crop_failure("2026-08-01", 1))
    _ = [
      farm.enter(division(9, [(1, 300), (2, 500)])),
      farm.enter(division(9, [(field, 300), (field + 1, 500)])),
    ]
    _ = [farm.void(farm.adjuster, 1), farm.void(farm.farmer, 2)]
  }
}

// The scene sends these itself, with inputs that agree. Each other write is tried for it.
const sent_by_the_scene: List<Text> = [
  "POST /farms/:farm/bins",
  "POST /farms/:farm/loads",
  "POST /farms/:farm/transfers",
  "POST /farms/:farm/sales",
  "POST /farms/:farm/feedings",
  "POST /farms/:farm/measurements",
  "POST /farms/:farm/carryovers",
  "POST /farms/:farm/crop-failures",
  "POST /farms/:farm/divisions",
  "POST /farms/:farm/records/:id/void",
]

test "no reply or refusal depends on another farm's data, or on whether it exists" {
  set_time_limit(10m)
  two_worlds.run(with_server, except: sent_by_the_scene.map(route => route[..]), worlds => {
    own = add_farm()
    _ = worlds.secretly(
      owner: admin(),
      outsiders: [copy own.farmer, copy own.adjuster],
      () => add_farm("Slough").fill("Same"),
    )

    align_ids()
    _ = own.fill("Same")
    pry(own)
    worlds.also_get(["{own.path}/records?bin=1", "{own.path}/records?field=1"])
  })
}
