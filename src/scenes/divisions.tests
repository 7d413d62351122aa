// An adjuster's division of a load, a sale or a feeding among the fields that shared it.
import keys
import tasks
import server/scenarios
import /src/main { test_keys, with_server }
import ./helpers/clients { add_farm, admin }
import ./helpers/readings {
  ends, harvests_kg, needs_measurement, outcomes, ranges, reported_together, result_at,
}
import ./helpers/requests {
  cut_day, division, feeding, load, measurement, sale, transfer, visit_day,
}
import ./helpers/yard { Yard, add_yard }

with scenarios, Keys, keys.KeyChecks = test_keys()

// ## Entering a division

test "a division is an adjuster's record, under its record's year and fields, and no bin" {
  with_server(() => {
    yard = add_yard()
    Yard { farm, home, far, a, .. } = yard
    shared_load = yard.share_one_load()
    added = yard.divide_load(shared_load)
    expect added.status() == 201 and added.int_at("year") == 2026

    id = added.int_at("id")
    shown = farm.reviewer.get("{farm.path}/records/{id}")
    expect shown.json_at("entry").replace(`"kind":"division",`, "")
      == division(shared_load, [(home, 3000), (far, 5000)]).body
    for (query, count) in [
      ("year=2026", 1),
      ("field={home}", 1),
      ("field={far}", 1),
      ("year=2025", 0),
      ("bin={a}", 0),
    ] {
      expect farm.reviewer.get("{farm.path}/records?{query}").body.count("division") == count
    }

    expect farm.report().int_at("records.4.id") == id
    expect farm.report(2027).int_at("records.size") == 0

    second = farm.enter(division(shared_load, [(home, 1), (far, 7999)]))
    expect second.status() == 409 and second.text_at("code") == "already_divided"
    expect farm.void(farm.farmer, id).status() == 403
    expect farm.void(farm.adjuster, id).status() == 204
    expect yard.divide_load(shared_load).status() == 201
  })
}

test "a division's parts have to be its record's fields, and add up to its weight" {
  with_server(() => {
    yard = add_yard()
    Yard { farm, home, far, .. } = yard
    (shared_load, third) = (yard.share_one_load(), farm.add_field("Third"))
    wrong: List<List<(Int, Int)>> = [
      [(home, 3000), (far, 4999)],
      [(home, 3000), (far, 5001)],
      [(home, 8000), (far, 0)],
      [(home, 8001), (far, -1)],
      [(home, Int.max_value()), (far, Int.max_value())],
      [],
      [(home, 8000)],
      [(home, 3000), (home, 5000)],
      [(home, 3000), (third, 5000)],
      [(home, 1000), (home, 2000), (far, 5000)],
      [(home, 1000), (third, 2000), (far, 5000)],
    ]
    for parts in wrong {
      expect farm.enter(division(shared_load, parts)).status() == 400
    }

    right = division(shared_load, [(far, 5000), (home, 3000)])
    for new in [right.replacing("000}", "000.5}"), right.replacing("the cart's scale", " ")] {
      expect farm.enter(new).status() == 400
    }

    for client in [copy farm.farmer, copy farm.reviewer, admin()] {
      expect client.post("{farm.path}/divisions", right.body).status() == 403
    }

    expect farm.enter(right).status() == 201
    expect farm.enter(division(shared_load, wrong[0])).status() == 400
  })
}

test "only this farm's live, weighed and shared records can be divided" {
  with_server(() => {
    yard = add_yard()
    Yard { farm, home, far, a, b, .. } = yard
    voided = farm.enter(load(cut_day, [home, far], a, 8000)).int_at("id")
    earlier_division = yard.divide_load(voided)
    expect farm.void(farm.farmer, voided).status() == 204
    expect yard.divide_load(voided).status() == 400
    for added in [
      earlier_division,
      farm.enter(load(cut_day, [home, far], a, none)),
      farm.enter(measurement(visit_day, a, "0.8")),
      farm.enter(transfer(cut_day, a, b, 8000)),
      farm.enter(sale(cut_day, :bin(a), 8000, "A1")),
    ] {
      expect yard.divide_load(added.int_at("id")).status() == 400
    }

    for fields in [List.filled(1, home), List.filled(2, home)] {
      own = farm.enter(load(cut_day, fields, a, 170_000)).int_at("id")
      expect farm.enter(division(own, [(home, 170_000)])).status() == 400
      expect farm.enter(division(own, [(home, 100_000), (home, 70_000)])).status() == 400
      expect farm.enter(division(own, [(home, 100_000), (far, 70_000)])).status() == 400
    }

    other = add_farm("Slough")
    (near, hill) = (other.add_field("Near"), other.add_field("Hill"))
    theirs = other.enter(load(cut_day, [near, hill], other.add_bin("A"), 8000)).int_at("id")
    parts = [(near, 3000), (hill, 5000)]
    (refusal, unknown) = (farm.enter(division(theirs, parts)), farm.enter(division(9999, parts)))
    expect refusal.status() == 400 and unknown.status() == 400 and refusal.body == unknown.body
  })
}

test "a division keeps its fields from being removed, even once its record is voided" {
  with_server(() => {
    yard = add_yard()
    Yard { farm, home, far, a, .. } = yard
    shared_load = farm.enter(load(cut_day, [home, far], a, 8000)).int_at("id")
    id = yard.divide_load(shared_load).int_at("id")
    expect farm.void(farm.farmer, shared_load).status() == 204

    refusal = admin().delete("{farm.path}/fields/{far}")
    expect refusal.status() == 409 and refusal.text_at("code") == "in_use"
    expect farm.void(farm.adjuster, id).status() == 204
    expect admin().delete("{farm.path}/fields/{far}").status() == 204
  })
}

test "of two divisions that are sent at once, one is kept" {
  with_server(() => {
    yard = add_yard()
    shared_load = yard.share_one_load()
    expect tasks.map_index(2, _ => yard.divide_load(shared_load).status()).sorted() == [201, 409]
  })
}

// ## What a division does to a report

test "a division gives each field its own yield, until it or its record is voided" {
  with_server(() => {
    yard = add_yard()
    Yard { farm, far, b, .. } = yard
    shared_load = yard.share_one_load()
    _ = farm.enter(measurement(visit_day, b, "6"))
    undivided = farm.report().json_at("crops")

    id = yard.divide_load(shared_load).int_at("id")
    report = farm.report()
    expect harvests_kg(report) == [173_000, 65_000] and outcomes(report) == ["1081.3", "406.3"]
    expect ranges(report, 1) == [[far, 65_000, 65_000, 79_000, 79_000]]
    expect result_at(report, 1, "least_shortfall_kg") == "79000"
    for position in 0..2 {
      expect result_at(report, position, "joined_by") == "[]"
      expect result_at(report, position, "divided_by") == "[{id}]"
    }

    _ = farm.void(farm.adjuster, id)
    expect farm.report().json_at("crops") == undivided

    again = yard.divide_load(shared_load).int_at("id")
    expect farm.void(farm.farmer, shared_load).status() == 204
    unloaded = farm.report()
    expect harvests_kg(unloaded) == [178_000, 60_000] and outcomes(unloaded) == ["1112.5", "375.0"]
    for position in 0..2 { expect result_at(unloaded, position, "divided_by") == "[]" }
    expect farm.void(farm.adjuster, again).status() == 204
  })
}

test "a division frees one field's yield while the other waits" {
  with_server(() => {
    yard = add_yard()
    id = yard.divide_load(yard.share_one_load()).int_at("id")
    report = yard.farm.report()
    expect harvests_kg(report) == [173_000, 5000]
      and outcomes(report) == ["1081.3", needs_measurement]
    expect result_at(report, 1, "divided_by") == "[{id}]"
  })
}

test "a divided load's parts share their bin as any loads do" {
  with_server(() => {
    yard = add_yard()
    Yard { farm, home, far, .. } = yard
    _ = farm.enter(division(yard.share_one_bin(), [(home, 4000), (far, 6000)]))
    divided = farm.report()
    expect harvests_kg(divided) == [98_800, 91_200] and outcomes(divided) == ["617.5", "570.0"]
  })
}

test "a damp sale is divided by its own kilograms, and its standard weight follows" {
  with_server(() => {
    yard = add_yard()
    Yard { farm, home, far, .. } = yard
    sold = yard.share_one_sale()
    expect farm.enter(division(sold, [(home, 9628), (far, 19_256)])).status() == 400
    expect farm.enter(division(sold, [(far, 20_000), (home, 10_000)])).status() == 201
    divided = farm.report()
    expect harvests_kg(divided) == [9628, 19_256] and outcomes(divided) == ["60.2", "120.4"]
  })
}

test "a feeding straight from two fields is divided as a sale is" {
  with_server(() => {
    Yard { farm, home, far, .. } = add_yard()
    sold = farm.enter(sale(cut_day, :fields([home, far]), 900, "A1")).int_at("id")
    fed = farm.enter(feeding(cut_day, :fields([home, far]), 900)).int_at("id")
    _ = farm.enter(division(fed, [(home, 100), (far, 800)]))
    report = farm.report()
    expect ends(report) == [(100, 1000), (800, 1700)]
    expect result_at(report, 0, "joined_by") == "[{sold}]"

    _ = farm.enter(division(sold, [(home, 200), (far, 700)]))
    divided = farm.report()
    expect harvests_kg(divided) == [300, 1500] and outcomes(divided) == ["1.9", "9.4"]
  })
}

test "a division narrows the ranges of fields that an unweighed load still joins" {
  with_server(() => {
    Yard { farm, home, far, a, .. } = add_yard()
    shared_load = farm.enter(load(cut_day, [home, far], a, 100_000)).int_at("id")
    unweighed = farm.enter(load(cut_day, [far], a, none)).int_at("id")
    visit = farm.enter(measurement(visit_day, a, "15")).int_at("id")
    expect ends(farm.report()) == [(0, 115_000), (35_000, 150_000)]

    id = farm.enter(division(shared_load, [(home, 60_000), (far, 40_000)])).int_at("id")
    report = farm.report()
    expect outcomes(report) == [reported_together]
    expect ends(report) == [(51_000, 69_000), (81_000, 99_000)]
    expect result_at(report, 0, "joined_by") == "[{unweighed}]"
    expect result_at(report, 0, "divided_by") == "[{id}]"
    expect report.json_at("crops.0.pools.0.lots.0.shares.0.records")
      == "[{shared_load},{unweighed}]"
    expect report.json_at("crops.0.pools.0.spans.0.records")
      == "[{shared_load},{unweighed},{visit}]"
  })
}
