// What the claims about ranges mean. None of this is built.
part of ranges

// What a field's own loads truly weighed, and the same with those that it shares. However those
// divided, it put between these two amounts in the lot.
spec fn alone_kg(loads: [Load], field: Int) -> Int {
  loads.sum(load => if load.fields.all(id => id == field) { load.true_kg } else { 0 })
}

spec fn named_kg(loads: [Load], field: Int) -> Int {
  loads.sum(load => if load.fields.has(field) { load.true_kg } else { 0 })
}

spec fn have_true_weights(loads: [Load]) -> Bool {
  every load in loads { load.kg is none or load.kg == load.true_kg }
}

spec fn least_of(totals: Map<Int, Bounds>, field: Int) -> Int { totals.get(field)?.least_kg else 0 }
spec fn most_of(totals: Map<Int, Bounds>, field: Int) -> Int { totals.get(field)?.most_kg else 0 }

spec fn unweighed_kg(loads: [Load]) -> Int {
  loads.sum(load => if load.kg is none { load.true_kg } else { 0 })
}

// Whether these bounds hold what the field put in with `loads`.
spec fn Bounds.hold(self, loads: [Load], field: Int) -> Bool {
  @least_kg <= alone_kg(loads, field) and named_kg(loads, field) <= @most_kg
}
