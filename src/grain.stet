// Crops, and how grain on a scale or in a bin is converted to a standard dry weight.
import json { Json }
import sql { Row }

pub type Percent = Decimal(1)

pub table Crop | standard_moisture: Percent {
  barley       | 14.8
  canola       | 10.0
  corn         | 15.5
  durum        | 14.5
  flax         | 10.0
  lentils      | 14.0
  mustard      | 9.5
  oats         | 13.5
  peas         | 16.0
  rye          | 14.0
  soybeans     | 14.0
  wheat        | 14.5
}

pub Crop is Json, Row

// The ranges below are far beyond any farm's. They catch a slip of units, and keep totals in range.
pub type Moisture = Percent where 0 <= it <= 60
pub type Dockage = Percent where 0 <= it <= 90
pub type GrossKg = Int where 0 <= it <= 500_000_000

// Grain as it stands, with its water and its dockage, which is chaff and weed seeds.
pub data Weight is Json { kg: GrossKg, moisture_percent: Moisture, dockage_percent: Dockage = 0 }

// What the clean grain would weigh at the crop's standard moisture, to the nearest kilogram.
pub fn Weight.standard_kg(self, crop: Crop) -> Int {
  // The result holds the same clean dry matter, to within half a kilogram.
  spec dry_matter = @kg * (1000 - @dockage_percent.units) * (1000 - @moisture_percent.units)
  spec in_each_kg = 1000 * (1000 - crop.standard_moisture.units)
  claim -in_each_kg <= 2 * (result * in_each_kg - dry_matter) <= in_each_kg
  claim result >= 0

  clean_dry_parts = (1000 - @dockage_percent.units) * (1000 - @moisture_percent.units)
  standard_parts = 1000 * (1000 - crop.standard_moisture.units)
  (2 * @kg * clean_dry_parts + standard_parts) / (2 * standard_parts)
}

pub type Metres = Decimal(2)
pub type Across = Metres where 0 < it <= 80
pub type Height = Metres where 0 <= it <= 40
pub type Peak = Metres where -20 <= it <= 20
pub type TestWeight = Decimal(1) where 20 <= it <= 100

pub data Round { diameter_m: Across }
pub data Rectangular { length_m: Across, width_m: Across }
pub type Floor = round(Round) | rectangular(Rectangular)
pub Floor is Json { tag = :member("shape") }

// The grain standing in a bin. A pile on the ground is a round floor with a peak and no depth.
pub data Standing is Json {
  floor: Floor,
  depth_m: Height,       // at the wall
  peak_m: Peak = 0,      // the cone on top, which is negative for a funnel
  hopper_m: Height = 0,  // the cone of grain below the wall
  test_weight_kg_per_hl: TestWeight,
  moisture_percent: Moisture,
  dockage_percent: Dockage = 0,
}

// Whether `kg` is the weight of a prism and two cones of grain, to the nearest kilogram. Their
// floor is `cm2` over `divisor` square centimetres. A cubic metre is 10 hectolitres.
spec fn Standing.weighs(self, kg: Int, cm2: Int, divisor: Int) -> Bool {
  thirds_of_cm3 = 3 * cm2 * @depth_m.units + cm2 * @peak_m.units + cm2 * @hopper_m.units
  kg_per_m3 = @test_weight_kg_per_hl.units
  in_each_m3 = 3 * 1_000_000 * divisor
  is_rounded(kg, thirds_of_cm3 * kg_per_m3, in_each_m3)
}

// Whether no whole number is nearer to `a / b` than `n` is.
pub spec fn is_rounded(n: Int, a: Int, b: Int) -> Bool { b > 0 and -b <= 2 * (n * b - a) <= b }

// Returns none if the funnel is deeper than the grain.
pub fn Standing.weight(self) -> Weight? {
  claim never panics
  claim (result is none) == (-@peak_m.units > @depth_m.units + @hopper_m.units)
  claim if result is some(found) {
    found.moisture_percent == @moisture_percent and found.dockage_percent == @dockage_percent
  }

  claim if result is some(found) {
    match @floor {
      :round(floor) =>
        @weighs(found.kg, 355 * floor.diameter_m.units * floor.diameter_m.units, 113 * 4)
      :rectangular(floor) => @weighs(found.kg, floor.length_m.units * floor.width_m.units, 1)
    }
  }

  if @depth_m.units + @hopper_m.units + @peak_m.units < 0 { return none }

  // The area is in square centimetres, over `area_scale`. Pi is 355/113, to 1 part in 10 million.
  (area, area_scale) = match @floor {
    :round(floor) => (floor.diameter_m.units * floor.diameter_m.units * 355, 4 * 113)
    :rectangular(floor) => (floor.length_m.units * floor.width_m.units, 1)
  }

  // A cone holds a third as much as a cylinder, and a hectolitre is 100,000 cubic centimetres.
  triple_depth = 3 * @depth_m.units + @peak_m.units + @hopper_m.units
  scale = area_scale * 3 * 100_000 * 10
  kg = (area * triple_depth).mul_div(@test_weight_kg_per_hl.units, scale, :half_up)
    else panic("the largest bin's weight fits in an Int")
  Weight { kg, moisture_percent: @moisture_percent, dockage_percent: @dockage_percent }
}
