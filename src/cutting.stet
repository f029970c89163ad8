// Finds the lowest whole point that meets some inequalities, by Gomory's method. It solves them in
// fractions, and then adds cuts: inequalities that every whole point meets, but that answer
// doesn't.
//
// Branching would try one count after another, which takes ever longer as the counts grow. A cut
// rules out a fraction at every size at once.
import ./corner { Corner }
import ./inequality { Inequality, Point, Term, all_hold_at, rounded_sum, value_at }
import ./whole { Whole }

pub type Cutting {
  pub readonly given: List<Frozen<Inequality>>,
  cuts: List<Frozen<Inequality>>,  // from the last round alone
  held: List<Frozen<Inequality>>,  // for each of the corner's edges
  corner: Corner,
}
  // No whole point is ever lost.
  claim every point: Point {
    if all_hold_at(point, @given) { all_hold_at(point, @cuts) and all_hold_at(point, @held) }
  }

  claim every method { @given == old @given }

// There's a variable for each floor, which it can't go below. Some whole point has to meet it all.
pub fn Cutting.new(floors: [Int], inequalities: [Frozen<Inequality>]) -> Cutting {
  claim every point: Point {
    if is_above(point, floors) and all_hold_at(point, inequalities) {
      all_hold_at(point, result.given)
    }
  }

  held = List.filled_by(floors.size, variable => floor_of(variable, floors[variable]))
  Cutting { given: held + inequalities, cuts: [], held, corner: Corner(floors) }
}

pub spec fn is_above(point: Point, floors: [Int]) -> Bool {
  every variable, floor in floors { value_at(point, variable) >= floor }
}

fn floor_of(variable: Size, floor: Int) -> Frozen<Inequality> {
  claim every point: Point {
    result.holds_at(point) == (value_at(point, variable) >= floor)
  }

  Frozen.of(Inequality { terms: [Term { variable, factor: :small(1) }], at_least: :small(floor) })
}

// Solves the inequalities in fractions, or returns false if it's stopped first.
pub fn Cutting.solve(edit self, should_stop: fn() -> Bool) -> Bool {
  while @worst_breach() is some(breached) {
    if should_stop() { return false }
    replaced = @corner.pivot(breached)
    @held[replaced] = breached
  }

  true
}

fn Cutting.worst_breach(self) -> Frozen<Inequality>? {
  claim if result is some(breached) { @given.has(breached) or @cuts.has(breached) }

  var worst: Frozen<Inequality>? = none, furthest = 0.0
  for inequality in @given + @cuts {
    distance = @corner.distance(inequality) else continue
    if worst is none or distance > furthest {
      worst = inequality
      furthest = distance
    }
  }

  worst
}

// Makes a cut for each variable that has a fraction. Returns false if none has.
pub fn Cutting.cut(edit self, should_stop: fn() -> Bool) -> Bool {
  denominator = @corner.denominator
  @cuts = []
  for variable in 0..@held.size {
    if @corner.point[variable].divide(denominator).remainder.sign() == 0 { continue }
    weights = @corner.weights(variable).map(weight => weight.divide(denominator).remainder)
    @cuts.push(Frozen.of(rounded_sum(@held, weights, denominator, @held.size)))
    if should_stop() { break }
  }

  not @cuts.is_empty()
}

// The answer so far, with each variable rounded up.
pub fn Cutting.rounded_point(self) -> List<Whole> {
  @corner.point.map(value => value.times(-1).divide(@corner.denominator).quotient.times(-1))
}

// A bound on the first variable, which is true even if solving was stopped.
pub fn Cutting.lower_bound(self) -> Int {
  claim every point: Point {
    if all_hold_at(point, @given) { value_at(point, 0) >= result }
  }

  sum = rounded_sum(@held, @corner.weights(0), @corner.denominator, @held.size)
  if sum.terms != [Term { variable: 0, factor: :small(1) }] {
    panic("the solver's weights don't give a bound")
  }

  sum.at_least.to_integer().to_int() else panic("a bound is at most the answer")
}
