import random
import ./examples { inequality_of, wholes }

fn finished(floors: [Int], inequalities: [Frozen<Inequality>]) -> Cutting {
  var cutting = Cutting(floors, inequalities)
  while cutting.solve(() => false) and cutting.cut(() => false) {}
  cutting
}

// The first variable is at least the sum of two others, which are equal and add up to 1,001 or
// more.
test "a cut proves more than the fractions do" {
  given = [
    inequality_of([1, -1, -1], 0),
    inequality_of([0, 1, -1], 0),
    inequality_of([0, -1, 1], 0),
    inequality_of([0, 1, 1], 1001),
  ]
  var cutting = Cutting([0, 0, 0], given)
  expect not cutting.solve(() => true) and cutting.lower_bound() == 0
  expect cutting.solve(() => false) and cutting.lower_bound() == 1001
  expect finished([0, 0, 0], given).lower_bound() == 1002
  expect finished([0, 0, 0], given).rounded_point() == wholes([1002, 501, 501])
}

fn total_of(factors: [Int], point: [Int]) -> Int {
  List.filled_by(point.size, at => factors[at] * point[at]).sum()
}

test "the answer is the first point that fits, of all those in a box" (seed: u64) {
  var rng = random.new(seed)
  points = List.filled_by(625, n => List.filled_by(4, at => n / 5.pow(3 - at) % 5 - 2))
  known = points[rng.below(points.size)]
  var rows = List.filled_by(4, at => (List.filled_by(4, other => -Int(other == at)), -2))
  for _ in 0..5 {
    factors = List.filled_by(4, _ => rng.between(-5, 5))
    rows.push((factors, total_of(factors, known) - rng.below(4)))
  }

  first = points.first_where(point => rows.all(((factors, low)) => total_of(factors, point) >= low))
    else panic("the known point fits")
  cutting = finished([-2; 4], rows.map(((factors, low)) => inequality_of(factors, low)))
  expect cutting.rounded_point() == wholes(first) and cutting.lower_bound() == first[0]
}

test "the bound stays exact when the fractions outgrow 64 bits" {
  large = 1_000_000_000_000
  var cutting = Cutting(
    [0, 0, 0],
    [
      inequality_of([1, -1, -1], 0),
      inequality_of([0, large, 1], 5 * large),
      inequality_of([0, 1, large], 5 * large),
    ],
  )
  expect cutting.solve(() => false) and cutting.corner.denominator is :large(_)
  expect cutting.lower_bound() == 10
}
