import random
import ./harvest { Harvest }
import ./history { harvest_of, load, measure }
import ./pretend/one_crop { season_with_shared_loads }

test "an unweighed load joins nothing in a lot of one field, even one that's joined elsewhere" {
  found = harvest_of(3, [
    :delivery([2, 3], 5),
    load(1, 7, none),
    :load(8, [1, 2], 10),
    measure(7, 9),
    measure(8, 10),
  ])
  expect found.results.map(finding => copy finding.joined_by) == [[1, 3]]
}

// Whether the lot that cites a load has several fields.
fn Harvest.is_in_mixed_lot(self, record: Int) -> Bool {
  @pools.flat_map(pool => copy pool.lots).any(lot => {
    lot.shares.any(share => share.records.has(record))
      and Set.of(lot.shares.flat_map(share => copy share.fields)).size > 1
  })
}

test "waiting or not, a result lists its shared records, and its unweighed loads in mixed lots" (
  seed: u64,
) {
  var rng = random.new(seed)
  for _ in 0..20 {
    records = season_with_shared_loads(edit rng)
    found = harvest_of(3, records)
    for finding in found.results {
      var expected = List<Int>()
      for at, action in records {
        (fields, is_joining) = match action {
          :load(_, ids, kg) => (ids, ids.size > 1 or (kg is none and found.is_in_mixed_lot(at + 1)))
          :delivery(ids, _) => (ids, ids.size > 1)
          else => continue
        }

        if is_joining and finding.fields.any(field => fields.has(field.id)) {
          expected.push(at + 1)
        }
      }

      expect finding.joined_by == expected
    }
  }
}
