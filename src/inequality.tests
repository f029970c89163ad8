import ./examples { inequality_of, wholes }

// Each pair has one, so the three have 1 1/2 in fractions.
test "a sum is divided, and its limit is rounded up" {
  pairs = [inequality_of([1, 1, 0], 1), inequality_of([0, 1, 1], 1), inequality_of([1, 0, 1], 1)]
  expect rounded_sum(pairs, wholes([1, 1, 1]), :small(2), 3) == inequality_of([1, 1, 1], 2).value
  expect rounded_sum(pairs, wholes([2, 0, 4]), :small(2), 3) == inequality_of([3, 1, 2], 3).value
}

test "a negative limit is rounded toward zero, and factors that cancel are left out" {
  given = [inequality_of([-2, 1], -4), inequality_of([0, -1], 1)]
  expect rounded_sum(given, wholes([1, 1]), :small(2), 2) == inequality_of([-1], -1).value
}

test "a sum may outgrow 64 bits on the way" {
  most = Int.max_value()
  given = [inequality_of([most, -3], most)]
  expect rounded_sum(given, wholes([most]), :small(most), 2) == given[0].value
}
