// What farmers and adjusters enter, and what each entry means for the books. Entries are saved as
// they were made, and everything else is worked out from them.
import json { Json }
import sql { Row }
import unicode
import ./books { Action }
import ./crop_year { CropYear }
import ./grain { Crop, GrossKg, Standing, Weight }
import ./names { Name, Note }
import ./shares
import ./spans { Use }

// Several fields mean that their grain was already mixed, in unknown amounts.
pub type FieldIds = List<Int> where 1 <= it.size <= 50, "must have 1 to 50 fields"

// A zero is refused, since it would most likely stand for a weight that isn't known.
pub type Hauled = Weight where it.kg > 0, "must be over 0 kg"

pub type Origin = bin(Int) | fields(FieldIds)

pub data Load is Json { at: Moment, crop: Crop, fields: FieldIds, bin: Int, weight: Hauled? = none }

pub data Transfer is Json {
  at: Moment,
  crop: Crop,
  from_bin: Int,
  to_bin: Int,
  weight: Hauled? = none,
} where from_bin != to_bin, "must be between two different bins"

pub data Sale is Json {
  at: Moment,
  crop: Crop,
  from: Origin,
  buyer: Name,
  receipt: Name,
  weight: Hauled,
}

pub data Feeding is Json { at: Moment, crop: Crop, from: Origin, weight: Hauled }

pub type Possible = Standing where it.weight() is not none, "has a funnel deeper than the grain"
pub data Measurement is Json { at: Moment, crop: Crop, bin: Int, grain: Possible }

// All that the bin held when `year` began.
pub data Carryover is Json { year: CropYear, crop: Crop, bin: Int, weight: Weight }

// The field produced nothing.
pub data CropFailure is Json { at: Moment, crop: Crop, field: Int, cause: Note }

pub type PartKg = GrossKg where it > 0, "must be over 0 kg"
pub data Part { field: Int, kg: PartKg }

// How much of a shared load, sale or feeding came from each of its fields, in its own kilograms.
pub data Division is Json { record: Int, parts: List<Part>, reason: Note }

pub type Entry =
  | load(Load)
  | transfer(Transfer)
  | sale(Sale)
  | feeding(Feeding)
  | measurement(Measurement)
  | carryover(Carryover)
  | crop_failure(CropFailure)
  | division(Division)

pub Entry is Json {
  tag = :member("kind")
  is_saved = true
}

// Entries for the same moment are taken in this order.
pub table Kind | is_adjusters: Bool {
  carryover    | true
  load         | false
  transfer     | false
  sale         | false
  feeding      | false
  measurement  | true
  crop_failure | true
  division     | true
}

pub Kind is Json, Row

// What an entry means for the books. A division has no time, crop or bin of its own, and only
// changes the fact that another record states.
pub type Meaning = fact(Fact) | division(Division)

// Something that happened to one crop, in standard kilograms.
pub data Fact { kind: Kind, at: Moment, crop: Crop, action: Action }

pub fn Entry.meaning(self) -> Meaning {
  match self {
    :load(load) => {
      action = Action.load(load.bin, distinct(load.fields), @standard_kg())
      :fact(Fact { kind: :load, at: load.at, crop: load.crop, action })
    }
    :transfer(move) => {
      action = Action.transfer(move.from_bin, move.to_bin, @standard_kg())
      :fact(Fact { kind: :transfer, at: move.at, crop: move.crop, action })
    }
    :sale(sale) => {
      action = sale.from.action(:sale, sale.weight.standard_kg(sale.crop))
      :fact(Fact { kind: :sale, at: sale.at, crop: sale.crop, action })
    }
    :feeding(feeding) => {
      action = feeding.from.action(:feeding, feeding.weight.standard_kg(feeding.crop))
      :fact(Fact { kind: :feeding, at: feeding.at, crop: feeding.crop, action })
    }
    :measurement(visit) => {
      action = Action.stocktake(visit.bin, visit.standard_kg())
      :fact(Fact { kind: :measurement, at: visit.at, crop: visit.crop, action })
    }
    :carryover(Carryover { year, crop, bin, weight }) => {
      action = Action.stocktake(bin, weight.standard_kg(crop))
      :fact(Fact { kind: :carryover, at: crop_year.start_of(year), crop, action })
    }
    :crop_failure(loss) => {
      action = Action.crop_failure(loss.field)
      :fact(Fact { kind: :crop_failure, at: loss.at, crop: loss.crop, action })
    }
    :division(division) => :division(division)
  }
}

fn Origin.action(self, use: Use, kg: Size) -> Action {
  match self {
    :bin(bin) => :removal(bin, use, kg)
    :fields(fields) => :delivery(distinct(fields), kg)
  }
}

pub fn Meaning.kind(self) -> Kind {
  match self {
    :fact(fact) => fact.kind
    :division(_) => :division
  }
}

pub fn Fact.bins(self) -> List<Int> {
  match @action {
    :load(bin, _, _) | :removal(bin, _, _) | :stocktake(bin, _) => [bin]
    :transfer(from, to, _) => [from, to]
    :delivery(..) | :crop_failure(_) => []
  }
}

pub fn Fact.fields(self) -> List<Int> {
  match @action {
    :load(_, fields, _) | :delivery(fields, _) => fields
    :crop_failure(field) => [field]
    :transfer(..) | :removal(..) | :stocktake(..) => []
  }
}

// The crop years that a fact may belong to. If there are two, its field says which.
pub fn Fact.years(self) -> List<CropYear> {
  seeded = if @kind == :crop_failure { crop_year.seeded_at(@at) } else { none }
  [crop_year.at(@at), seeded].filter_map(year => year)
}

fn distinct(ids: [Int]) -> List<Int> {
  var sorted = ids.sorted()
  sorted.dedup()
  sorted
}

// Returns none if the entry has no weight.
pub fn Entry.standard_kg(self) -> Size? {
  match self {
    :load(load) => (try load.weight).standard_kg(load.crop)
    :transfer(move) => (try move.weight).standard_kg(move.crop)
    :sale(sale) => sale.weight.standard_kg(sale.crop)
    :feeding(feeding) => feeding.weight.standard_kg(feeding.crop)
    :measurement(visit) => visit.standard_kg()
    :carryover(old_grain) => old_grain.weight.standard_kg(old_grain.crop)
    :crop_failure(_) | :division(_) => none
  }
}

fn Measurement.standard_kg(self) -> Size {
  (@grain.weight() else panic("its type says that it has a weight")).standard_kg(@crop)
}

// Grain from several fields, with its weight as it was entered.
pub data Mixed { at: Moment, fields: List<Int>, kg: Int }

// Returns none unless this is a load, a sale or a feeding with a weight and several fields.
pub fn Entry.mixed(self) -> Mixed? {
  weight = match self {
    :load(load) => try load.weight
    :sale(sale) => sale.weight
    :feeding(feeding) => feeding.weight
    :transfer(_) | :measurement(_) | :carryover(_) | :crop_failure(_) | :division(_) => return none
  }

  :fact(fact) = @meaning() else return none
  fields = fact.fields()
  if fields.size > 1 { Mixed { at: fact.at, fields, kg: weight.kg } } else { none }
}

// Whether the parts name each field once, and add up to the weight.
pub fn Division.fits(self, mixed: Mixed) -> Bool {
  @parts.map(part => part.field).sorted() == mixed.fields
    and @parts.sum(part => Int(part.kg)) == mixed.kg
}

// What the divided record means, as one for each field. `whole` is what it means undivided.
pub fn Division.actions(self, whole: Action) -> List<Action> {
  (:load(_, _, some(kg)) | :delivery(_, kg)) = whole else panic("only those can be divided")
  amounts = shares.split(kg, @parts.map(part => Int(part.kg))) else panic("its parts have weights")
  List.filled_by(@parts.size, at => {
    (field, part_kg) = (@parts[at].field, amounts[at])
    if whole is :load(bin, _, _) {
      :load(bin, [field], part_kg)
    } else {
      :delivery([field], part_kg)
    }
  })
}

// Two sales with the same key are the same receipt.
pub fn Entry.receipt_key(self) -> Text? {
  :sale(sale) = self else return none
  json.encode([unicode.name_key(sale.buyer), unicode.name_key(sale.receipt)])
}

// Whether two entries for one bin can't have the same time. Nothing would say whether a measurement
// saw the other's grain, so that grain could count twice. A carryover comes before all of its year.
pub table clashes(a: Kind, b: Kind) -> Bool {
  :carryover   | :carryover   => true
  :carryover   | _            => false
  _            | :carryover   => false
  :measurement | _            => true
  _            | :measurement => true
  _            | _            => false
}

claim every a: Kind {
  every b: Kind { clashes(a, b) == clashes(b, a) }
}
