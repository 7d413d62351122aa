// Entering, showing and voiding records.
import json
import keys
import tasks
import time
import server/scenarios
import /src/grain
import /src/main { test_keys, with_server }
import ./helpers/clients { TestFarm, add_farm, admin, join }
import ./helpers/direct_sql { insertion_as_sent, refusal_of }
import ./helpers/readings { harvests_kg, outcomes, result_at }
import ./helpers/requests {
  carryover, crop_failure, cut_day, feeding, load, measurement, measurement_of, round_floor, sale,
  transfer, visit_day,
}

with scenarios, Keys, keys.KeyChecks = test_keys()

// ## Every kind of record

test "a record is kept as it was entered, with its author and its standard weight" {
  with_server(() => {
    farm = add_farm()
    (field, east, west) = (farm.add_field("Home"), farm.add_bin("East"), farm.add_bin("West"))
    expect farm.enter(load(cut_day, [field], east, 9000)).int_at("standard_kg") == 9000
    expect farm.enter(transfer("2026-09-02", east, west, none)).status() == 201
    expect farm.enter(carryover(2025, west, 0)).int_at("year") == 2025
    id = farm.enter(measurement("2027-01-05", east, "1.25")).int_at("id")

    shown = farm.reviewer.get("{farm.path}/records/{id}")
    expect shown.text_at("entry.kind") == "measurement" and shown.int_at("entered_by") == 3
    expect shown.json_at("entry.grain.depth_m") == "1.25" and shown.int_at("standard_kg") == 12_500
    for (query, count) in [("", 4), ("year=2026", 3), ("bin={west}", 2), ("field={field}", 1)] {
      expect farm.reviewer.get("{farm.path}/records?{query}").int_at("items.size") == count
    }
  })
}

test "only adjusters say what stands in a bin, and only farmers where the grain went" {
  with_server(() => {
    farm = add_farm()
    (field, bin) = (farm.add_field("Home"), farm.add_bin("East"))
    for client in [copy farm.farmer, copy farm.reviewer, admin()] {
      posing = TestFarm { ..copy farm, adjuster: client }
      expect posing.enter(measurement("2026-10-01", bin, "1")).status() == 403
      expect posing.enter(carryover(2026, bin, 5)).status() == 403
      expect posing.enter(crop_failure("2026-08-01", field)).status() == 403
    }

    for client in [copy farm.adjuster, copy farm.reviewer, admin()] {
      posing = TestFarm { ..copy farm, farmer: client }
      expect posing.enter(load(cut_day, [field], bin, 5)).status() == 403
      expect posing.enter(sale(cut_day, :bin(bin), 5, "1")).status() == 403
    }
  })
}

test "a record has to fit the farm's bins, fields and calendar" {
  with_server(() => {
    (farm, other) = (add_farm(), add_farm("Slough"))
    (field, bin) = (farm.add_field("Home"), farm.add_bin("East"))
    strangers = [
      other.add_field("Home"),
      farm.add_field("Home", 2025),
      farm.add_field("Far", crop: "oats"),
    ]
    for stranger in strangers {
      expect farm.enter(load(cut_day, [field, stranger], bin, 5)).text_at("code") == "unknown_field"
    }

    expect farm.enter(transfer(cut_day, bin, other.add_bin("East"), 5)).text_at("code")
      == "unknown_bin"
    expect farm.enter(transfer(cut_day, bin, bin, 5)).status() == 400
    expect farm.enter(measurement("2027-03-02", bin, "1")).status() == 400
    expect farm.enter(measurement("1999-10-01", bin, "1")).status() == 400
    expect farm.enter(carryover(2027, bin, 5)).status() == 400
    expect farm.reviewer.get("{farm.path}/records").int_at("items.size") == 0
  })
}

test "a record is checked for its role, then its hopper, then its time and then its bin" {
  with_server(() => {
    farm = add_farm()
    (bin, unknown_bin) = (farm.add_bin("X"), 99)
    (too_far_ahead, just_ahead) = ("{Clock.now() + 6m}", "{Clock.now() + 4m}")
    (hopper, no_hopper) = (`"hopper_m":3`, `"hopper_m":0`)

    all_wrong = measurement(too_far_ahead, unknown_bin, "0", hopper)
    expect farm.farmer.post("{farm.path}/measurements", all_wrong.body).status() == 403

    for (new, member, text) in [
      (all_wrong, "error", "hopper_m"),
      (
        measurement(too_far_ahead, unknown_bin, "0", no_hopper),
        "error",
        "its time is in the future",
      ),
      (measurement(just_ahead, unknown_bin, "0", no_hopper), "code", "unknown_bin"),
    ] {
      refusal = farm.enter(new)
      expect refusal.status() == 400 and refusal.text_at(member).contains(text)
    }

    expect farm.enter(measurement(just_ahead, bin, "0", no_hopper)).status() == 201
  })
}

test "a measurement is always before or after its bin's other records" {
  with_server(() => {
    farm = add_farm()
    (east, west) = (farm.add_bin("East"), farm.add_bin("West"))
    expect farm.enter(measurement("2026-10-01", east, "1")).status() == 201
    expect farm.enter(transfer("2026-10-01", west, east, 5)).text_at("code") == "same_time"
    expect farm.enter(feeding("2026-10-01", :bin(west), 5)).status() == 201
    expect farm.enter(feeding("2026-10-01", :bin(west), 5)).status() == 201
    expect farm.enter(measurement("2026-10-01", west, "1")).text_at("code") == "same_time"
    expect farm.enter(carryover(2026, east, 5)).status() == 201
    expect farm.enter(carryover(2026, east, 6)).text_at("code") == "same_time"
  })
}

test "of two clashing records that are sent at once, one is kept" {
  with_server(() => {
    farm = add_farm()
    bin = farm.add_bin("East")
    receipts = tasks.map_index(3, _ => farm.enter(sale(cut_day, :bin(bin), 5, "A1")).status())
    expect receipts.sorted() == [201, 409, 409]

    day = "2026-10-01"
    ties = tasks.map_index(2, i => {
      (if i == 0 {
        farm.enter(measurement(day, bin, "1"))
      } else {
        farm.enter(feeding(day, :bin(bin), 5))
      }).status()
    })

    expect ties.sorted() == [201, 409]
  })
}

// ## Empty hopper bins

test "a hopper under no depth of grain is refused, and isn't saved" {
  with_server(() => {
    farm = add_farm()
    bin = farm.add_bin("X")
    for peak in ["", `,"peak_m":1`, `,"peak_m":-3`] {
      refusal = farm.enter(measurement(visit_day, bin, "0", `"hopper_m":3` + peak, round_floor))
      expect refusal.status() == 400
        and refusal.text_at("error")
          == "an empty bin has no hopper_m, and a cone of grain alone is entered as peak_m"
    }

    expect farm.record_count() == 0
  })
}

test "a bin with no hopper may have no depth, and a hopper counts under any other" {
  (depth_m, cones, kg) = each(
    ("0", "", 0),
    ("0", `"hopper_m":0`, 0),
    ("0", `"peak_m":3`, 22_619),
    ("0.01", `"hopper_m":3`, 22_846),
  )
  with_server(() => {
    farm = add_farm()
    new = measurement(visit_day, farm.add_bin("X"), depth_m, cones, round_floor)
    expect farm.enter(new).int_at("standard_kg") == kg
  })
}

test "no bin that's entered as empty adds any grain, whatever its shape, hopper and sample" (
  shapes: [grain.Standing; 10],
) {
  with_server(() => {
    farm = add_farm()
    bin = farm.add_bin("X")
    for at, shape in shapes {
      empty = json.encode(grain.Standing { ..copy shape, depth_m: 0, peak_m: 0 })
      reply = farm.enter(measurement_of("2026-10-1{at}", bin, empty))
      expect if reply.status() == 201 {
        reply.int_at("standard_kg") == 0
      } else {
        reply.status() == 400 and shape.hopper_m > 0
      }
    }
  })
}

test "a hopper under no depth of grain still counts, if it's already saved" {
  with_server(() => {
    farm = add_farm()
    (home, bin) = (farm.add_field("Home"), farm.add_bin("X"))
    _ = farm.enter(load(cut_day, [home], bin, none))
    refused = measurement(visit_day, bin, "0", `"hopper_m":3`, round_floor)
    expect refusal_of(insertion_as_sent(refused, author: 3, bin_ids: [bin])) is none

    expect farm.reviewer.get("{farm.path}/records/2").int_at("standard_kg") == 22_619
    report = farm.report()
    expect harvests_kg(report) == [22_619]
    expect outcomes(report) == ["226.2"]
    expect farm.void(farm.adjuster, 2).status() == 204
  })
}

// ## A crop failure's dates

test "a crop can fail from April 1, and that leaves last year's report alone" {
  with_server(() => {
    farm = add_farm()
    (before, now, x) = (farm.add_field("Home", 2025), farm.add_field("Home"), farm.add_bin("X"))
    _ = farm.enter(load("2025-09-01", [before], x, none))
    _ = farm.enter(measurement("2025-10-15", x, "4"))
    _ = farm.enter(sale("2026-06-16", :bin(x), 10_000, "A1"))
    last_year = farm.report(2025)
    expect outcomes(last_year)[0] == "400.0"

    expect farm.enter(crop_failure("2026-03-31T23:59:00Z", now)).status() == 400
    added = farm.enter(crop_failure("2026-04-01T00:00:00Z", now))
    expect added.status() == 201 and added.int_at("year") == 2026

    listed = farm.reviewer.get("{farm.path}/records?year=2026")
    expect listed.int_at("items.size") == 1 and listed.int_at("items.0.id") == added.int_at("id")
    expect farm.reviewer.get("{farm.path}/records?year=2025").int_at("items.size") == 3
    expect outcomes(farm.report())[0] == "0.0"
    expect farm.report(2025).body == last_year.body
  })
}

test "a field can fail from its April to the next June, and is loaded only in its crop year" {
  year = each(2000, 2025)
  with_server(() => {
    farm = add_farm()
    (field, bin) = (farm.add_field("Home", year), farm.add_bin("X"))

    // Each month's first moment, and the one before it, from the field's January to the next fall.
    for month in 0..22 {
      first_day = time.Date.of(year + month / 12, month % 12 + 1, 1) else panic("it's a date")
      for moment in [first_day.start_of_day() - 1ms, first_day.start_of_day()] {
        at = "{moment}"
        failure = farm.enter(crop_failure(at, field))
        if "{year}-04" <= at < "{year + 1}-07" {
          expect failure.status() == 201 and failure.int_at("year") == year
        } else {
          expect failure.status() == 400
        }

        is_in_year = "{year}-07" <= at < "{year + 1}-07"
        expect farm.enter(load(at[..10], [field], bin, 5)).status()
          == if is_in_year { 201 } else { 400 }
      }
    }
  })
}

test "crop failures in spring are cited in order of date, whichever was entered first" {
  with_server(() => {
    farm = add_farm()
    field = farm.add_field("Home")
    for day in ["2026-07-01", "2026-06-01", "2026-05-01"] {
      _ = farm.enter(crop_failure(day, field))
    }

    expect result_at(farm.report(), 0, "sources")
      == `[{"kg":0,"record":3},{"kg":0,"record":2},{"kg":0,"record":1}]`
  })
}

// ## Voiding

test "a voided record stays, with who voided it and why, and its receipt can be entered again" {
  with_server(() => {
    farm = add_farm()
    bin = farm.add_bin("East")
    id = farm.enter(sale(cut_day, :bin(bin), 50, "A1")).int_at("id")
    expect farm.enter(sale("2026-09-02", :bin(bin), 500, "a1")).text_at("code")
      == "duplicate_receipt"
    expect farm.void(farm.farmer, id).status() == 204
    expect farm.void(farm.farmer, id, "a better story").status() == 409
    expect farm.enter(sale(cut_day, :bin(bin), 500, "A1")).status() == 201

    shown = farm.reviewer.get("{farm.path}/records/{id}")
    expect shown.text_at("void_reason") == "a slip" and shown.int_at("voided_by") == 2
    expect shown.int_at("entry.weight.kg") == 50
  })
}

test "only an adjuster voids a measurement, and it needn't be the one who made it" {
  with_server(() => {
    farm = add_farm()
    bin = farm.add_bin("East")
    id = farm.enter(measurement("2026-10-01", bin, "1")).int_at("id")
    for client in [copy farm.farmer, copy farm.reviewer, admin()] {
      expect farm.void(client, id).status() == 403
    }

    expect farm.void(join(farm.path, "relief", "adjuster").client, id).status() == 204
    expect farm.enter(measurement("2026-10-01", bin, "2")).status() == 201
  })
}

test "the list of records comes in pages, and keeps the voided ones" {
  with_server(() => {
    farm = add_farm()
    bin = farm.add_bin("X")
    ids = List.filled_by(3, _ => farm.enter(feeding(cut_day, :bin(bin), 5)).int_at("id"))
    expect farm.void(farm.farmer, ids[1]).status() == 204

    first = farm.reviewer.get("{farm.path}/records?limit=2")
    expect first.int_at("items.size") == 2
    expect first.int_at("items.0.id") == ids[0] and first.int_at("items.1.id") == ids[1]

    last = farm.reviewer.get("{farm.path}/records?limit=2&after={first.text_at("next")}")
    expect last.int_at("items.size") == 1 and last.int_at("items.0.id") == ids[2]
    expect not last.body.contains(`"next"`)
  })
}

test "a field can't be removed while a record names it, even one that's being entered" {
  with_server(() => {
    farm = add_farm()
    (home, far, bin) = (farm.add_field("Home"), farm.add_field("Far"), farm.add_bin("East"))
    id = farm.enter(load(cut_day, [home], bin, 5)).int_at("id")
    expect admin().delete("{farm.path}/fields/{home}").status() == 409
    _ = farm.void(farm.farmer, id)
    expect farm.farmer.delete("{farm.path}/fields/{home}").status() == 403
    expect admin().delete("{farm.path}/fields/{home}").status() == 204

    statuses = tasks.map_index(2, i => {
      if i == 0 { return farm.enter(load(cut_day, [far], bin, 5)).status() }
      admin().delete("{farm.path}/fields/{far}").status()
    })

    expect statuses == [201, 409] or statuses == [400, 204]
  })
}
