fn holding(kg: Size) -> Span {
  var first = Span(1)
  first.close(1, kg, has_harvest_begun: false)
}

fn load() -> Load { Load { record: 2, fields: [1], kg: 999 } }

test "new grain is what's measured, plus what left, less what was there" {
  var span = holding(20)
  span.add_load(load())
  _ = span.take_out(3, :sale, 30, has_harvest_begun: true)
  _ = span.take_out(4, :feeding, 5, has_harvest_begun: true)
  expect span.gain_kg() is none

  next = span.close(5, 85, has_harvest_begun: true)
  expect span.gain_kg() == 100 and span.records == [2, 3, 4, 5]
  expect next.opened_by == 5 and next.opening_kg == 85
}

test "old grain that weighs more than it measured isn't new grain" {
  var span = holding(20)
  _ = span.take_out(2, :sale, 23, has_harvest_begun: false)
  span.add_load(load())
  _ = span.close(3, 100, has_harvest_begun: true)
  expect span.gain_kg() == 100 and span.found.old_kg == 3
}

test "all that turns up on a known stock before harvest is unexplained, once it's over 5,000 kg" {
  var span = holding(20)
  _ = span.move_out(2, 3020, has_harvest_begun: false, true_kg: proof_only(1))
  _ = span.take_out(3, :sale, 2000, has_harvest_begun: false)
  expect (span.found.old_kg, span.found.doubted_kg, span.found.unexplained_kg) == (5000, 5000, 0)

  _ = span.take_out(4, :feeding, 1, has_harvest_begun: false)
  _ = span.close(5, 1, has_harvest_begun: false)
  expect (span.found.old_kg, span.found.doubted_kg, span.found.unexplained_kg) == (0, 0, 5002)
}

test "grain from a bin that was assumed empty makes its stock unknown" {
  var sold = Span(1), moved = Span(2)
  _ = sold.take_out(1, :sale, 10, has_harvest_begun: true)
  _ = moved.move_out(2, none, has_harvest_begun: true, true_kg: proof_only(10))
  expect sold.basis == :unknown and sold.found.unexplained_kg == 10 and moved.basis == :unknown
}

test "a new year opens with what the last one left" {
  var span = holding(20)
  expect span.carried_over().basis == :measured

  _ = span.take_out(2, :sale, 15, has_harvest_begun: true)
  expect span.carried_over().basis == :books and span.carried_over().opening_kg == 5

  span.add_load(load())
  expect span.carried_over().carried_over().basis == :unknown
}
