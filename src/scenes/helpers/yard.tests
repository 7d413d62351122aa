// A farm that's ready for harvest, and the harvests on it that several files' scenes begin with.
import server/scenarios { Reply }
import ./clients { TestFarm, add_farm, admin }
import ./requests { cut_day, division, load, measurement, sale, visit_day }

// A farm with two fields of 160 acres, and three bins.
pub data Yard { farm: TestFarm, home: Int, far: Int, a: Int, b: Int, c: Int }

pub fn add_yard() -> Yard {
  farm = add_farm()
  (home, far) = (farm.add_field("Home"), farm.add_field("Far"))
  coverage = `{"acres":160,"insured_kg_per_acre":900}`
  for field in [home, far] {
    _ = admin().put("{farm.path}/fields/{field}/coverage", coverage)
  }

  (a, b, c) = (farm.add_bin("A"), farm.add_bin("B"), farm.add_bin("C"))
  Yard { farm, home, far, a, b, c }
}

// Home fills A, which is measured, and Far fills B, which isn't yet. One truck is topped up in Far
// on its way to A. Returns that load.
pub fn Yard.share_one_load(self) -> Int {
  _ = @farm.enter(load(cut_day, [@home], @a, 170_000))
  topped_up = @farm.enter(load(cut_day, [@home, @far], @a, 8000)).int_at("id")
  _ = @farm.enter(load(cut_day, [@far], @b, 60_000))
  _ = @farm.enter(measurement(visit_day, @a, "17.8"))
  topped_up
}

// The right division of the load that `share_one_load` returns.
pub fn Yard.divide_load(self, record: Int) -> Reply {
  @farm.enter(division(record, [(@home, 3000), (@far, 5000)]))
}

// Both fields fill A, which measures 5% less than their loads. Returns the one that they share.
pub fn Yard.share_one_bin(self) -> Int {
  _ = @farm.enter(load(cut_day, [@home], @a, 100_000))
  topped_up = @farm.enter(load(cut_day, [@home, @far], @a, 10_000)).int_at("id")
  _ = @farm.enter(load(cut_day, [@far], @a, 90_000))
  _ = @farm.enter(measurement(visit_day, @a, "19"))
  topped_up
}

// Sells 30 t of damp wheat straight from both fields, which is 28,884 kg. Returns that sale.
pub fn Yard.share_one_sale(self) -> Int {
  damp = sale(cut_day, :fields([@home, @far]), 30_000, "A1").with_sample("16", "2")
  @farm.enter(damp).int_at("id")
}
