// Requests that are repeated under an Idempotency-Key, at once or long afterward.
import keys
import tasks
import server/scenarios { Reply, kill, move_clock, start, wait }
import /src/entries { Kind }
import /src/main { test_keys, with_server }
import ./helpers/clients { TestFarm, add_farm, admin, join, named }
import ./helpers/readings { harvests_kg, outcomes }
import ./helpers/requests {
  NewRecord, carryover, crop_failure, cut_day, division, feeding, load, measurement, sale, transfer,
  visit_day,
}
import ./helpers/yard { Yard, add_yard }

with scenarios, Keys, keys.KeyChecks = test_keys()

test "a retry doesn't enter a load twice, even if a reply is lost" {
  set_time_limit(120s)
  with_server(() => {
    farm = add_farm()
    (field, bin) = (farm.add_field("Home"), farm.add_bin("East"))
    keyed = farm.with_key("k")
    _ = simulate(only: [:lost_reply], () => keyed.enter(load(cut_day, [field], bin, 5)))
    expect keyed.enter(load(cut_day, [field], bin, 5)).status() == 201
    expect farm.farmer.get("{farm.path}/records").int_at("items.size") == 1
  })
}

// The server has a moment to sweep out the keys that have lapsed.
fn pass(time: Duration) {
  move_clock(time)
  wait(2s)
}

test "a late repeat of a feeding or a crop failure enters no second record" {
  with_server(() => {
    Yard { farm, home, far, .. } = add_yard()
    keyed = farm.with_key("k")
    sent = [feeding(cut_day, :fields([home]), 80_000), crop_failure("2026-08-01", far)]
    ids = sent.map(new => keyed.enter(new).int_at("id"))
    for delay in [25h, 24h * 400] {
      pass(delay)
      for at, new in sent {
        repeat = keyed.enter(new)
        expect repeat.status() == 201 and repeat.int_at("id") == ids[at]
      }
    }

    report = farm.report()
    expect farm.record_count() == 2
    expect harvests_kg(report)[0] == 80_000 and outcomes(report)[0] == "500.0"

    reused = keyed.enter(feeding(cut_day, :fields([home]), 70_000))
    expect reused.status() == 409 and reused.text_at("code") == "key_reused"
  })
}

test "a record's key outlasts its record and its field, but a bin's lapses" {
  with_server(() => {
    Yard { farm, far, .. } = add_yard()
    (fed, bins) = (feeding(cut_day, :fields([far]), 80_000), "{farm.path}/bins")
    (first, second) = (farm.with_key("first"), farm.with_key("second"))
    id = first.enter(fed).int_at("id")
    expect second.farmer.post(bins, named("New")).status() == 201
    expect farm.void(farm.farmer, id).status() == 204
    expect admin().delete("{farm.path}/fields/{far}").status() == 204

    pass(25h)
    repeat = first.enter(fed)
    expect repeat.status() == 201 and repeat.int_at("id") == id and farm.record_count() == 1

    anew = farm.with_key("third").enter(fed)
    expect anew.status() == 400 and anew.text_at("code") == "unknown_field"

    lapsed = second.farmer.post(bins, named("New"))
    expect lapsed.status() == 409 and lapsed.text_at("code") == "name_taken"
  })
}

// A record of this kind. Record 1 is a load from both fields.
fn Yard.record_of(self, kind: Kind) -> NewRecord {
  match kind {
    :carryover => carryover(2026, @a, 5)
    :load => load(cut_day, [@home], @a, none)
    :transfer => transfer(cut_day, @a, @b, 5)
    :sale => sale(cut_day, :bin(@a), 5, "A1")
    :feeding => feeding(cut_day, :bin(@a), 5)
    :measurement => measurement(visit_day, @a, "1")
    :crop_failure => crop_failure("2026-05-01", @far)
    :division => division(1, [(@home, 3), (@far, 2)])
  }
}

// All of a reply that tells a client what became of its request.
fn told(reply: Reply) -> Text {
  marks = reply.header_text.lines().filter(line => {
    line.starts_with("x-already-done") or line.starts_with("x-key-conflict")
  })

  "{reply.status()} {marks} {reply.body}"
}

// Sends several other requests under a kind's key, and then its own. That comes last, since the
// server library then answers for the key for another day.
fn Yard.use_key(self, kind: Kind, other_farm: Str) -> List<Text> {
  client = @farm.with_key(kind.name).author_of(kind)
  (own, other) = (@record_of(kind), @record_of(if kind == :load { :feeding } else { :load }))
  path = "{@farm.path}/{own.route()}"
  [
    client.post(path, own.body + " "),
    client.post("{path}?again=1", own.body),
    client.post("{other_farm}/{own.route()}", own.body),
    client.post("{@farm.path}/{other.route()}", other.body),
    client.post("{@farm.path}/bins", named("More")),
    @farm.void(client, 1),
    client.post(path, own.body),
  ].map(reply => told(reply))
}

test "however late, a key that entered any kind of record gets the replies of its first day" {
  set_time_limit(120s)
  with_server(() => {
    (yard, other_farm) = (add_yard(), add_farm("Slough").path)
    farm = yard.farm
    _ = admin().put("{other_farm}/members/2", `{"role":"farmer"}`)
    _ = admin().put("{other_farm}/members/3", `{"role":"adjuster"}`)
    _ = farm.enter(load(cut_day, [yard.home, yard.far], yard.a, 5))

    kinds = Kind.all
    for kind in kinds {
      expect farm.with_key(kind.name).enter(yard.record_of(kind)).status() == 201
    }

    first_day = kinds.map(kind => yard.use_key(kind, other_farm))
    for replies in first_day {
      expect replies[..6].all(each => each.contains("key_reused")) and replies[6].starts_with("201")
    }

    pass(25h)
    expect kinds.map(kind => yard.use_key(kind, other_farm)) == first_day

    // Once they're void, no other rule keeps the same records from being entered again.
    for at, kind in kinds {
      expect farm.void(farm.author_of(kind), at + 2).status() == 204
    }

    kill()
    start([])
    pass(24h * 365 * 40)
    expect kinds.map(kind => yard.use_key(kind, other_farm)) == first_day
    expect farm.record_count() == kinds.size + 1
  })
}

test "however late, repeats that come at once enter nothing, and another person's key is their own" {
  with_server(() => {
    Yard { farm, home, .. } = add_yard()
    helped = TestFarm { ..copy farm, farmer: join(farm.path, "second", "farmer").client }
    senders = [farm.with_key("k"), helped.with_key("k")]

    // A request that's refused doesn't use up its key.
    expect senders[0].enter(feeding(cut_day, :fields([99]), 5)).status() == 400
    id = senders[0].enter(feeding(cut_day, :fields([home]), 5)).int_at("id")
    pass(25h)
    ids = tasks.map_index(
      6,
      i => senders[i % 2].enter(feeding(cut_day, :fields([home]), 5)).int_at("id"),
    )
    expect ids == List.filled_by(6, i => id + i % 2) and farm.record_count() == 2
  })
}
