// The records that join a result's fields, and the divisions that have parted some.
import ./books { Delivery, Event }
import ./pools { Pool }

// Records are kept by field. One that joins fields is under just its first, since they're all in
// the same result.
pub type Joins { joining: Map<Int, List<Int>> = Map(), dividing: Map<Int, List<Int>> = Map() }

pub fn Joins.of(settled: [Pool], deliveries: [Delivery], events: [Event]) -> Joins {
  var joins = Joins {}
  for pool in settled {
    for lot in pool.lots {
      // A load with no weight puts all of its lot's fields in one share.
      is_mixed = lot.shares.any(share => share.fields.size > 1)
      for load in lot.loads {
        if load.fields.size > 1 or (is_mixed and load.kg is none) {
          joins.joining.get_or_insert(load.fields[0], []).push(load.record)
        }
      }
    }
  }

  for delivery in deliveries {
    if delivery.fields.size > 1 {
      joins.joining.get_or_insert(delivery.fields[0], []).push(delivery.record)
    }
  }

  for event in events {
    if event.division is some(division)
        and event.action is :load(_, [field], _) | :delivery([field], _) {
      joins.dividing.get_or_insert(field, []).push(division)
    }
  }

  joins
}

// `fields` are all of one result's.
pub fn Joins.joined_by(self, fields: [Int]) -> List<Int> { records_of(fields, @joining) }
pub fn Joins.divided_by(self, fields: [Int]) -> List<Int> { records_of(fields, @dividing) }

fn records_of(fields: [Int], by_field: Map<Int, List<Int>>) -> List<Int> {
  var records = List<Int>()
  for field in fields {
    if by_field.get(field) is some(own) { records.extend(own) }
  }

  records.sort()
  records.dedup()
  records
}
