// Gathers each field's grain, and sets its yield against its insured level.
import graph { UnionFind }
import json { Json }
import ./grain { is_rounded }
import ./joins { Joins }
import ./pools { Wait }
import ./ranges { Bounds }

pub type Acres = Decimal(2) where 0 < it <= 100_000
pub type KgPerAcre = Decimal(1)

// It's 0 for land that isn't insured, whose grain still has to be told from the rest.
pub type InsuredLevel = KgPerAcre where 0 <= it <= 20_000

pub data InsuredField is Json {
  id: Int,
  name: Text,
  acres: Acres,
  insured_kg_per_acre: InsuredLevel,
}

// This is exact, since it's hundredths of an acre times tenths of a kilogram.
fn InsuredField.insured_grams(self) -> Int { @acres.units * @insured_kg_per_acre.units }

pub fn InsuredField.insured_kg(self) -> Int { nearest_kg(@insured_grams()) }

// A half is rounded up.
fn nearest_kg(grams: Int) -> Int { (grams + 500) / 1000 }

// Grain that belongs to `fields` jointly. Its evidence is either a pool or a single record.
pub data Portion { fields: List<Int>, source: Source, waits: List<Wait> = [] }
pub data Source is Json { kg: Int, pool: Int? = none, record: Int? = none }

// One field, or several that the records can't separate.
pub data Group {
  fields: List<InsuredField> = [],
  kg: Int = 0,
  sources: List<Source> = [],
  waits: List<Wait> = [],
}

pub spec fn has_field(fields: [InsuredField], id: Int) -> Bool {
  fields.any(field => field.id == id)
}

// Every portion has at least one field, and all of its fields are among `fields`.
pub fn gather(fields: [InsuredField], portions: [Portion]) -> List<Group> {
  claim result.sum(group => group.kg) == portions.sum(portion => portion.source.kg)
  claim every field: InsuredField {
    result.sum(group => group.fields.count_of(field)) == fields.count_of(field)
  }

  // A group has all of a portion's fields, or none of them.
  claim every portion in portions {
    every group in result {
      every a in portion.fields {
        every b in portion.fields {
          if has_field(group.fields, a) { has_field(group.fields, b) }
        }
      }
    }
  }

  // A field with no portion makes its group wait.
  claim every group in result {
    every field in group.fields {
      group.waits.has(:load_records) or portions.any(portion => portion.fields.has(field.id))
    }
  }

  // So does a field whose portion is waiting.
  claim every portion in portions {
    every group in result {
      if not portion.waits.is_empty() and portion.fields.any(id => has_field(group.fields, id)) {
        not group.waits.is_empty()
      }
    }
  }

  // A group waits for nothing else, but what its portions do.
  claim if portions.all(portion => portion.waits.is_empty()) {
    every group in result {
      group.waits.is_empty()
        or group.fields.any(field => not portions.any(portion => portion.fields.has(field.id)))
    }
  }

  group_of = group_numbers(fields, portions)
  var groups = List.filled(Set.of(group_of.values()).size, Group {})
  with_records = Set.of(portions.flat_map(portion => copy portion.fields))
  for done, field in fields {
    invariant groups.sum(group => group.kg) == 0
    invariant every one: InsuredField {
      groups.sum(group => group.fields.count_of(one)) == fields[..done].count_of(one)
    }

    invariant every at, group in groups {
      every one in group.fields { group_of.get(one.id) == at }
    }

    invariant every one in fields[..done] {
      group_of.get(one.id) is some(at) and 0 <= at < groups.size and groups[at].fields.has(one)
    }

    invariant every group in groups {
      group.waits.has(:load_records) or group.fields.all(one => with_records.has(one.id))
    }

    invariant every group in groups {
      group.waits.is_empty() or group.fields.any(one => not with_records.has(one.id))
    }

    at = group_of.get(field.id) else panic("every field has a group")
    groups[at].fields.push(field)
    if not with_records.has(field.id) { groups[at].waits.push(:load_records) }
  }

  spec placed = groups
  for done, portion in portions {
    invariant groups.sum(group => group.kg) == portions[..done].sum(portion => portion.source.kg)
    invariant groups.size == placed.size
    invariant every one in portions[..done] {
      group_of.get(one.fields.first() else 0) is some(at)
        and 0 <= at < groups.size
        and (one.waits.is_empty() or not groups[at].waits.is_empty())
    }

    invariant every one: InsuredField {
      groups.sum(group => group.fields.count_of(one)) == fields.count_of(one)
    }

    invariant every at, group in groups { group.fields == placed[at].fields }
    invariant every at, group in groups {
      if placed[at].waits.has(:load_records) { group.waits.has(:load_records) }
    }

    invariant if portions.all(one => one.waits.is_empty()) {
      every at, group in groups { group.waits == placed[at].waits }
    }

    at = group_of.get(portion.fields[0]) else panic("a record names only this crop's fields")
    groups[at].add(portion)
  }

  groups
}

fn Group.add(edit self, portion: Portion) {
  claim @kg == old @kg + portion.source.kg
  claim every wait in old @waits { @waits.has(wait) }
  claim if portion.waits.is_empty() { @waits == old @waits }
  claim @waits.is_empty() == (portion.waits.is_empty() and (old @waits).is_empty())

  @kg += portion.source.kg
  @sources.push(portion.source)
  for wait in portion.waits { @waits.push_unique(wait) }
}

// Numbers the groups from 0, and returns each field's. Fields that share a portion are in one
// group, and so are any that share another with one of them.
fn group_numbers(fields: [InsuredField], portions: [Portion]) -> Map<Int, Int> {
  claim every portion in portions {
    every id in portion.fields {
      has_field(fields, id) and result.get(id) == result.get(portion.fields[0])
    }
  }

  var positions = Map<Int, Int>(), joined = UnionFind()
  for at, field in fields {
    invariant every id, position in positions { 0 <= position < at and fields[position].id == id }

    positions[field.id] = at
  }

  for done, portion in portions {
    invariant every one in portions[..done] { are_joined(one.fields, positions, joined) }

    members =
      portion.fields.map(id => positions.get(id) else panic("it's one of this crop's fields"))
    for at, member in members {
      invariant every one in portions[..done] { are_joined(one.fields, positions, joined) }
      invariant every other in members[..at] {
        joined.smallest_in_set(other) == joined.smallest_in_set(members[0])
      }

      _ = joined.union(members[0], member)
    }
  }

  roots = joined.labels(fields.size)
  var number_of_root = Map<Int, Int>()
  for root in roots {
    next = number_of_root.size
    _ = number_of_root.get_or_insert(root, next)
  }

  var numbers = Map<Int, Int>()
  for id, at in positions { numbers[id] = number_of_root[roots[at]] }
  numbers
}

spec fn are_joined(ids: [Int], positions: Map<Int, Int>, joined: UnionFind) -> Bool {
  every id in ids {
    positions.get(id) is some(at)
      and positions.get(ids[0]) is some(first)
      and joined.smallest_in_set(at) == joined.smallest_in_set(first)
  }
}

pub data Yield is Json {
  kg_per_acre: KgPerAcre,
  insured_kg_per_acre: KgPerAcre,
  insured_kg: Int,
  shortfall_kg: Int,
}

// Whether this is the yield of `kg` from all of `fields` together, with each figure rounded once.
// An acre is 100 units, and a kilogram an acre is 10.
pub spec fn Yield.is_of(self, fields: [InsuredField], kg: Int) -> Bool {
  acres = fields.sum(field => field.acres.units)
  insured = fields.sum(field => field.acres.units * field.insured_kg_per_acre.units)
  is_rounded(@kg_per_acre.units, kg * 100 * 10, acres)
    and is_rounded(@insured_kg_per_acre.units, insured, acres)
    and is_rounded(@insured_kg, insured, 100 * 10)
    and @insured_kg * 1000 + 500 > insured  // A half is rounded up.
    and @shortfall_kg == max(@insured_kg - kg, 0)
}

fn yield_of(fields: [InsuredField], kg: Int) -> Yield {
  claim result.is_of(fields, kg)

  area = fields.sum(field => field.acres.units)  // in hundredths of an acre
  insured_grams = fields.sum(field => field.insured_grams())
  insured_kg = nearest_kg(insured_grams)
  Yield {
    kg_per_acre: KgPerAcre.from_ratio(kg * 100, area, :half_up) else panic("a group has acres"),
    insured_kg_per_acre: KgPerAcre.from_ratio(insured_grams, area * 10, :half_up)
      else panic("a group has acres"),
    insured_kg,
    shortfall_kg: max(insured_kg - kg, 0),
  }
}

// What the records show of one field. It's never a yield, even if its ends meet.
pub data Range is Json {
  field: Int,
  least_kg: Int,
  most_kg: Int,
  least_shortfall_kg: Int,
  most_shortfall_kg: Int,
}

// Whether its shortfalls are against this field's insured weight, rounded half up.
pub spec fn Range.is_of(self, field: InsuredField) -> Bool {
  insured_kg = (field.acres.units * field.insured_kg_per_acre.units + 500) / 1000
  @field == field.id
    and @least_shortfall_kg == max(insured_kg - @most_kg, 0)
    and @most_shortfall_kg == max(insured_kg - @least_kg, 0)
}

fn range_of(field: InsuredField, bounds: Bounds) -> Range {
  claim result.is_of(field)

  insured_kg = field.insured_kg()
  Range {
    field: field.id,
    least_kg: bounds.least_kg,
    most_kg: bounds.most_kg,
    least_shortfall_kg: max(insured_kg - bounds.most_kg, 0),
    most_shortfall_kg: max(insured_kg - bounds.least_kg, 0),
  }
}

// What a reviewer is told about a group. While it's waiting, `harvest_kg` is only what has been
// counted so far.
pub data Finding {
  fields: List<InsuredField>,
  harvest_kg: Int,
  yield: Yield?,
  combined_yield: Yield?,
  ranges: List<Range>,
  least_shortfall_kg: Int?,
  waiting_for: List<Wait>,
  joined_by: List<Int>,
  divided_by: List<Int>,
  sources: List<Source>,
}

pub Finding is Json { writes_null = true }

pub spec fn Finding.has_right_figures(self) -> Bool {
  (if @yield is some(given) { given.is_of(@fields, @harvest_kg) })
    and (if @combined_yield is some(given) { given.is_of(@fields, @harvest_kg) })
}

// Whether it has a range for each field and a least shortfall, or else is waiting and has neither.
pub spec fn Finding.has_right_ranges(self) -> Bool {
  if not @waiting_for.is_empty() { return @ranges.is_empty() and @least_shortfall_kg is none }
  @ranges.size == @fields.size
    and (every at, range in @ranges { range.is_of(@fields[at]) })
    and (@yield else @combined_yield) is some(given)
    and @least_shortfall_kg is some(kg)
    and kg == max(given.shortfall_kg, @ranges.sum(range => range.least_shortfall_kg))
}

// `is_explained` says whether the crop's grain is accounted for well enough to give any yield.
// `bounds` are by field, and a field with none grew nothing.
pub fn Group.finding(self, is_explained: Bool, bounds: Map<Int, Bounds>, joins: Joins) -> Finding {
  spec is_settled = is_explained and @waits.is_empty()
  claim result.harvest_kg == @kg and result.fields == @fields
  claim (result.yield is not none) == (is_settled and @fields.size == 1)
  claim (result.combined_yield is not none) == (is_settled and @fields.size > 1)
  claim result.waiting_for.is_empty() == is_settled
  claim if is_settled { not @fields.is_empty() }
  claim result.has_right_figures()
  claim result.has_right_ranges()

  var waiting_for = copy @waits
  if not is_explained { waiting_for.push(:explanation) }
  measured = if waiting_for.is_empty() { some(yield_of(@fields, @kg)) } else { none }
  ranges = if waiting_for.is_empty() {
    @fields.map(field => range_of(field, bounds.get(field.id) else Bounds {}))
  } else {
    List<Range>()
  }

  ids = @fields.map(field => field.id)
  least_of_fields_kg = ranges.sum(range => range.least_shortfall_kg)
  Finding {
    fields: @fields,
    harvest_kg: @kg,
    yield: if @fields.size == 1 { measured } else { none },
    combined_yield: if @fields.size > 1 { measured } else { none },
    ranges,
    least_shortfall_kg: measured.map(given => max(given.shortfall_kg, least_of_fields_kg)),
    waiting_for,
    joined_by: joins.joined_by(ids),
    divided_by: joins.divided_by(ids),
    sources: @sources,
  }
}
