// A pretend farm with one crop, three fields and three bins. It moves real grain about, so it knows
// what each field truly produced, and writes the actions that its records would mean.
import random
import /src/books { Action }
import /src/history { load, measure, sale }

pub type Bin = Int where 0 <= it <= 2
pub type FieldId = Int where 1 <= it <= 3

pub type Step =
  | haul(field: FieldId, bin: Bin, kg: u8, is_weighed: Bool)
  | deliver(field: FieldId, kg: u8)
  | move(from: Bin, to: Bin, kg: u8, recorded: Recorded)
  | sell(bin: Bin, kg: u8)
  | visit(bin: Bin)

pub type Recorded = exactly | unweighed | guessed(u8)

pub fn Step.is_load(self) -> Bool { self is :haul(..) | :deliver(..) }

pub fn without_loads(steps: [Step]) -> List<Step> { steps.filter(step => not step.is_load()) }

// Only a farm that `guesses` writes a guessed weight in place of a transfer's true one.
pub data OneCropFarm {
  guesses: Bool,
  stocks: [Int; 3] = [0; 3],
  produced: [Int; 3] = [0; 3],
  actions: List<Action> = [],
}

pub fn OneCropFarm.act(edit self, step: Step) {
  match step {
    :haul(field, bin, less_one, is_weighed) => {
      kg = Int(less_one) + 1
      @stocks[bin] += kg
      @produced[field - 1] += kg
      @actions.push(load(field, bin, if is_weighed { some(kg) } else { none }))
    }
    :deliver(field, kg) => {
      @produced[field - 1] += kg
      @actions.push(:delivery([field], kg))
    }
    :move(from, to, wanted, recorded) => {
      kg = min(Int(wanted), @stocks[from])
      if from == to or kg == 0 { return }
      @stocks[from] -= kg
      @stocks[to] += kg
      @actions.push(:transfer(from, to, match recorded {
        :unweighed => none
        :guessed(guess) if @guesses => some(Int(guess))
        else => some(kg)
      }))
    }
    :sell(bin, wanted) => {
      kg = min(Int(wanted), @stocks[bin])
      @stocks[bin] -= kg
      @actions.push(sale(bin, kg))
    }
    :visit(bin) => @actions.push(measure(bin, @stocks[bin]))
  }
}

// Returns the records since the last call.
pub fn OneCropFarm.take_records(edit self) -> List<Action> { replace(edit @actions, []) }

// Takes the steps, has every bin measured, and returns the records that haven't been taken.
pub fn OneCropFarm.season(edit self, steps: [Step]) -> List<Action> {
  @produced = [0; 3]
  for step in steps { @act(step) }
  for bin in 0..3 { @act(:visit(bin)) }
  @take_records()
}

// ## Grain that leaves a bin with no record

// A step that's recorded, or grain that's taken with no record, to another bin or off the farm.
pub type CarelessStep = recorded(Step) | forgotten(from: Bin, to: Bin?, kg: u8)

// Returns how much was taken.
pub fn OneCropFarm.forget(edit self, from: Bin, to: Bin?, wanted: u8) -> Int {
  kg = min(Int(wanted), @stocks[from])
  @stocks[from] -= kg
  if to is some(bin) { @stocks[bin] += kg }
  kg
}

// A step, and then a loss from one bin.
pub data LossyStep { step: Step, bin: Bin, lost_kg: u8 }

// Leaves out the steps that are loads, and returns how much was lost.
pub fn OneCropFarm.lose(edit self, steps: [LossyStep]) -> Int {
  var lost_kg = 0
  for lossy in steps {
    if not lossy.step.is_load() { @act(lossy.step) }
    lost_kg += @forget(lossy.bin, none, lossy.lost_kg)
  }

  lost_kg
}

// ## Changing the weights

pub fn reweighed(action: Action, change: fn(Size) -> Size) -> Action {
  match action {
    :load(bin, fields, some(kg)) => :load(bin, fields, change(kg))
    :delivery(fields, kg) => :delivery(fields, change(kg))
    :transfer(from, to, some(kg)) => :transfer(from, to, change(kg))
    :removal(bin, use, kg) => :removal(bin, use, change(kg))
    :stocktake(bin, kg) => :stocktake(bin, change(kg))
    :load(..) | :transfer(..) | :crop_failure(_) => action
  }
}

// The pretend farm is too small to be 5,000 kg out, until its weights are multiplied by this.
pub const scale = 200

pub fn scaled(actions: [Action]) -> List<Action> {
  actions.map(action => reweighed(action, kg => kg * scale))
}

// ## Ways to draw a season

// Generated lists are mostly short, so this makes one in which the bins' grain does get mixed.
pub fn busy_steps(edit rng: random.Rng) -> List<Step> {
  var steps = List<Step>()
  for _ in 0..rng.below(10) {
    (field, bin, kg) = (rng.below(3) + 1, rng.below(3), u8(rng.below(256)))
    steps.push(match rng.below(10) {
      0 | 1 | 2 => :move(bin, rng.below(3), kg, :guessed(u8(rng.below(256))))
      3 => :move(bin, rng.below(3), kg, :unweighed)
      4 => :sell(bin, kg)
      5 => :visit(bin)
      6 => :deliver(field, kg)
      else => :haul(field, bin, kg, true)
    })
  }

  steps
}

// A season's records, of which any may be lost or mistyped.
pub fn garbled_season(edit rng: random.Rng) -> List<Action> {
  var farm = OneCropFarm { guesses: true }
  farm.season(busy_steps(edit rng)).filter_map(action => match rng.below(12) {
    0 => none
    1 | 2 => some(reweighed(action, _ => rng.below(256)))
    3 | 4 if action is :load(bin, fields, _) => some(Action.load(bin, fields, none))
    else => some(copy action)
  })
}

// A garbled season, with a second field in some of its loads and deliveries.
pub fn season_with_shared_loads(edit rng: random.Rng) -> List<Action> {
  garbled_season(edit rng).map(action => match action {
    :load(bin, [field], kg) if rng.below(4) == 0 => Action.load(bin, [field, field % 3 + 1], kg)
    :delivery([field], kg) if rng.below(4) == 0 => Action.delivery([field, field % 3 + 1], kg)
    else => copy action
  })
}

// Last year's records and this year's, at full scale. Bin 0 may give its old grain to bin 1, and
// bins 1 and 2 are then filled. A farm that guesses may also lose bin 1's grain.
pub fn OneCropFarm.crowded_years(edit self, edit rng: random.Rng) -> (List<Action>, List<Action>) {
  @stocks = [rng.below(256), rng.below(2) * rng.below(256), 0]
  last_year = @season([])
  amounts = List.filled_by(6, _ => u8(rng.below(256)))
  steps: List<Step> = [
    :move(0, 1, amounts[0], :guessed(amounts[1])),
    :haul(1, 1, amounts[2], rng.below(2) == 0),
    :haul(rng.below(3) + 1, 2, amounts[3], rng.below(2) == 0),
    :move(2, rng.below(2), amounts[4] / 8, :guessed(amounts[5] / 8)),
  ]
  for step in steps { @act(step) }
  if @guesses and rng.below(3) == 0 { _ = @forget(1, none, 255) }
  later = if rng.below(4) == 0 { List<Step>() } else { busy_steps(edit rng) }
  for step in later + List.filled_by(3, bin => Step.visit(bin)) { @act(step) }
  (scaled(last_year), scaled(@actions))
}

// Grain may vanish after any step. Once harvest has begun it may also turn up in another bin, and
// transfers' weights are guesses.
pub fn OneCropFarm.careless_season(edit self, edit rng: random.Rng) -> List<Action> {
  for step in busy_steps(edit rng) + without_loads(busy_steps(edit rng)) {
    @act(step)
    if step.is_load() { @guesses = true }
    to: Bin? = if @guesses and rng.below(2) == 0 { rng.below(3) } else { none }
    if rng.below(3) == 0 { _ = @forget(rng.below(3), to, u8(rng.below(256))) }
  }

  @season([])
}
