// Gathers each field's grain, and sets its yield against its insured level.
import graph { UnionFind }
import json { Json }
import ./grain { is_rounded }
import ./pools { Wait }

pub type Acres = Decimal(2) where 0 < it <= 100_000
pub type KgPerAcre = Decimal(1)

// It's 0 for land that isn't insured, whose grain still has to be told from the rest.
pub type InsuredLevel = KgPerAcre where 0 <= it <= 20_000

pub data InsuredField is Json {
  id: Int,
  name: Text,
  acres: Acres,
  insured_kg_per_acre: InsuredLevel,
}

// Grain that belongs to `fields` jointly. Its evidence is either a pool or a single record.
pub data Portion { fields: List<Int>, source: Source, waits: List<Wait> = [] }
pub data Source is Json { kg: Int, pool: Int? = none, record: Int? = none }

// One field, or several that the records can't separate.
pub data Group {
  fields: List<InsuredField> = [],
  kg: Int = 0,
  sources: List<Source> = [],
  waits: List<Wait> = [],
}

// Every portion has at least one field, and all of its fields are among `fields`.
pub fn gather(fields: [InsuredField], portions: [Portion]) -> List<Group> {
  claim result.sum(group => group.kg) == portions.sum(portion => portion.source.kg)

  group_of = group_numbers(fields, portions)
  var groups = List.filled(Set.of(group_of.values()).size, Group {})
  with_records = Set.of(portions.flat_map(portion => copy portion.fields))
  for field in fields {
    invariant groups.sum(group => group.kg) == 0

    at = group_of.get(field.id) else panic("every field has a group")
    groups[at].fields.push(field)
    if not with_records.has(field.id) { groups[at].waits.push(:load_records) }
  }

  for done, portion in portions {
    invariant groups.sum(group => group.kg) == portions[..done].sum(portion => portion.source.kg)

    at = group_of.get(portion.fields[0]) else panic("a record names only this crop's fields")
    groups[at].add(portion)
  }

  groups
}

fn Group.add(edit self, portion: Portion) {
  claim @kg == old @kg + portion.source.kg

  @kg += portion.source.kg
  @sources.push(portion.source)
  for wait in portion.waits { @waits.push_unique(wait) }
}

// Numbers the groups from 0, and returns each field's. Fields that share a portion are in one
// group, and so are any that share another with one of them.
fn group_numbers(fields: [InsuredField], portions: [Portion]) -> Map<Int, Int> {
  var positions = Map<Int, Int>(), joined = UnionFind()
  for at, field in fields { positions[field.id] = at }
  for portion in portions {
    members =
      portion.fields.map(id => positions.get(id) else panic("it's one of this crop's fields"))
    for member in members { _ = joined.union(members[0], member) }
  }

  var number_of_root = Map<Int, Int>(), numbers = Map<Int, Int>()
  for at, field in fields {
    next = number_of_root.size
    numbers[field.id] = number_of_root.get_or_insert(joined.find(at), next)
  }

  numbers
}

pub data Yield is Json {
  kg_per_acre: KgPerAcre,
  insured_kg_per_acre: KgPerAcre,
  insured_kg: Int,
  shortfall_kg: Int,
}

// Whether this is the yield of `kg` from all of `fields` together, with each figure rounded once.
// An acre is 100 units, and a kilogram an acre is 10.
pub spec fn Yield.is_of(self, fields: [InsuredField], kg: Int) -> Bool {
  acres = fields.sum(field => field.acres.units)
  insured = fields.sum(field => field.acres.units * field.insured_kg_per_acre.units)
  is_rounded(@kg_per_acre.units, kg * 100 * 10, acres)
    and is_rounded(@insured_kg_per_acre.units, insured, acres)
    and is_rounded(@insured_kg, insured, 100 * 10)
    and @shortfall_kg == max(@insured_kg - kg, 0)
}

fn yield_of(fields: [InsuredField], kg: Int) -> Yield {
  claim result.is_of(fields, kg)

  // These are in hundredths of an acre, and thousandths of a kilogram.
  area = fields.sum(field => field.acres.units)
  insured = fields.sum(field => field.acres.units * field.insured_kg_per_acre.units)
  insured_kg = (insured + 500) / 1000
  Yield {
    kg_per_acre: KgPerAcre.from_ratio(kg * 100, area, :half_up) else panic("a group has acres"),
    insured_kg_per_acre: KgPerAcre.from_ratio(insured, area * 10, :half_up)
      else panic("a group has acres"),
    insured_kg,
    shortfall_kg: max(insured_kg - kg, 0),
  }
}

// What a reviewer is told about a group. While it's waiting, `harvest_kg` is only what has been
// counted so far.
pub data Finding {
  fields: List<InsuredField>,
  harvest_kg: Int,
  yield: Yield?,
  combined_yield: Yield?,
  waiting_for: List<Wait>,
  sources: List<Source>,
}

pub Finding is Json { writes_null = true }

pub spec fn Finding.has_right_figures(self) -> Bool {
  (if @yield is some(given) { given.is_of(@fields, @harvest_kg) })
    and (if @combined_yield is some(given) { given.is_of(@fields, @harvest_kg) })
}

// `is_explained` says whether the crop's grain is accounted for well enough to give any yield.
pub fn Group.finding(self, is_explained: Bool) -> Finding {
  spec is_settled = is_explained and @waits.is_empty()
  claim result.harvest_kg == @kg and result.fields == @fields
  claim (result.yield is not none) == (is_settled and @fields.size == 1)
  claim (result.combined_yield is not none) == (is_settled and @fields.size > 1)
  claim result.waiting_for.is_empty() == is_settled
  claim result.has_right_figures()

  var waiting_for = copy @waits
  if not is_explained { waiting_for.push(:explanation) }
  measured = if waiting_for.is_empty() { some(yield_of(@fields, @kg)) } else { none }
  Finding {
    fields: @fields,
    harvest_kg: @kg,
    yield: if @fields.size == 1 { measured } else { none },
    combined_yield: if @fields.size > 1 { measured } else { none },
    waiting_for,
    sources: @sources,
  }
}
