// Solves the covering equations in exact fractions of an officer, by the dual simplex method.
//
// There's a variable for each start (how many take it), and then one for each day (how many are on
// duty). Some are held at a limit, and a row gives each of the others in terms of those. Every
// number in the rows is over one denominator, which a pivot divides out exactly (Bareiss's method).
//
// Nothing here is trusted. It proposes weights and rosters, which proved code then judges.
import big { Nat }
import ./cases { Evidence, Range }
import ./fraction { Fraction }
import ./problem { Problem }
import ./whole { Whole, combine }

// After this many pivots that don't raise the headcount, Bland's rule takes over. It always picks
// the lowest variable, which is slower but can't go round in circles.
const max_stalls = 200

pub type Relaxation {
  limits: List<Limits>,  // for each variable
  held: List<Held>,
  rows: List<Row>,
  headcount: Equation,
  denominator: Whole = :small(1),  // always positive
  stalls: Int = 0,
}

type Limits { low: Int, high: Int? = none }
type Held { variable: Size, at: Int }
type Row { variable: Size, equation: Equation }

// A quantity's present value, and how it changes with each held variable.
type Equation { value: Whole = :small(0), slopes: List<Whole> }

// A row whose value is beyond `limit`, and has to move in `direction`, which is 1 or -1.
type Breach { row: Size, limit: Int, direction: Int, distance: F64 }

// Begins with nobody employed.
pub fn Relaxation.new(problem: Problem) -> Relaxation {
  starts = problem.starts
  Relaxation {
    limits: starts.map(_ => Limits { low: 0 }) + problem.needs.map(need => Limits { low: need }),
    held: List.filled_by(starts.size, variable => Held { variable, at: 0 }),
    rows: List.filled_by(problem.needs.size, day => Row {
      variable: starts.size + day,
      equation: Equation { slopes: starts.map(start => Whole.small(Int(start.works(day)))) },
    }),
    headcount: Equation { slopes: starts.map(_ => Whole.small(1)) },
  }
}

pub type Outcome = solved | stopped | ruled_out(Evidence)

// Ends early if nothing within the limits covers the needs with at most `budget` officers.
pub fn Relaxation.solve(edit self, budget: Int?, should_stop: fn() -> Bool) -> Outcome {
  loop {
    if budget is some(most) and @headcount.value.plus_times(@denominator, -most).sign() > 0 {
      return :ruled_out(Evidence { weights: @weights(), rate: @denominator.to_integer() })
    }

    breach = @choose_breach() else return :solved
    if should_stop() { return :stopped }
    column = @choose_column(breach) else return :ruled_out(@why_stuck(@rows[breach.row]))
    @pivot(breach, column)
  }
}

// Sets new limits on the starts, so that solving goes on from the last answer.
pub fn Relaxation.restrict(edit self, ranges: [Range]) {
  for start, range in ranges { @limits[start] = Limits { low: range.low, high: range.high } }
  @stalls = 0
  for column in 0..@held.size {
    held = @held[column]
    range = ranges.get(held.variable) else continue

    // The method relies on each start being held at whichever limit makes the headcount lower.
    cost = @headcount.slopes[column].sign()
    limit = if cost < 0 or (cost == 0 and held.at >= range.high) { range.high } else { range.low }
    if limit == held.at { continue }
    for edit row in @rows { row.equation.shift(column, limit - held.at) }
    @headcount.shift(column, limit - held.at)
    @held[column].at = limit
  }
}

fn Equation.shift(edit self, column: Size, change: Int) {
  @value = @value.plus_times(@slopes[column], change)
}

pub fn Relaxation.total(self) -> Fraction { @fraction(@headcount.value) }

// How many officers take each start, once the equations are solved.
pub fn Relaxation.shares(self) -> List<Fraction> {
  var values = List.filled(@limits.size, Whole.small(0))
  for held in @held { values[held.variable] = @denominator.times(held.at) }
  for row in @rows { values[row.variable] = row.equation.value }
  values[..@held.size].map(value => @fraction(value))
}

// The weight of a day is what one more officer on it would add to the headcount, times the
// denominator. Once the equations are solved, no other weights give a better bound.
pub fn Relaxation.weights(self) -> List<Nat> { @weights_in(@headcount) }

fn Relaxation.weights_in(self, equation: Equation) -> List<Nat> {
  var weights = List.filled(@rows.size, Nat.zero())
  for column, held in @held {
    if @day_of(held.variable) is some(day) {
      weights[day] = equation.slopes[column].to_integer().magnitude
    }
  }

  weights
}

// A row that nothing can mend is a weighted count of days that comes up short.
fn Relaxation.why_stuck(self, row: Row) -> Evidence {
  var weights = @weights_in(row.equation)
  if @day_of(row.variable) is some(day) { weights[day] = @denominator.to_integer().magnitude }
  Evidence { weights, rate: big.Integer.from_int(0) }
}

fn Relaxation.day_of(self, variable: Size) -> Size? { Size.of(variable - @held.size) }

fn Relaxation.fraction(self, numerator: Whole) -> Fraction {
  Fraction { numerator: numerator.to_integer(), denominator: @denominator.to_integer() }
}

fn Relaxation.choose_breach(self) -> Breach? {
  var breaches = List<Breach>()
  for at, row in @rows {
    limits = @limits[row.variable]
    if @breach(at, limits.low, 1) is some(breach) { breaches.push(breach) }
    if limits.high is some(high) and @breach(at, high, -1) is some(breach) { breaches.push(breach) }
  }

  if @stalls > max_stalls {
    breaches.min_by(breach => @rows[breach.row].variable)
  } else {
    breaches.max_by(breach => breach.distance)
  }
}

fn Relaxation.breach(self, row: Size, limit: Int, direction: Int) -> Breach? {
  excess = @rows[row].equation.value.plus_times(@denominator, -limit)
  if excess.sign() != -direction { return none }
  Breach { row, limit, direction, distance: excess.estimate().abs() }
}

// Returns the held variable that mends the breach for the smallest rise in the headcount.
fn Relaxation.choose_column(self, breach: Breach) -> Size? {
  slopes = @rows[breach.row].equation.slopes
  var best: Size? = none
  for column, held in @held {
    if slopes[column].sign() * @free_direction(held) != breach.direction { continue }
    if best is some(rival) and not @is_cheaper(slopes, column, rival) { continue }
    best = column
  }

  best
}

fn Relaxation.free_direction(self, held: Held) -> Int {
  limits = @limits[held.variable]
  if limits.high == limits.low { 0 } else if held.at == limits.low { 1 } else { -1 }
}

fn Relaxation.is_cheaper(self, slopes: [Whole], column: Size, rival: Size) -> Bool {
  (cost, gain) = (@headcount.slopes[column].abs(), slopes[column].abs())
  (rival_cost, rival_gain) = (@headcount.slopes[rival].abs(), slopes[rival].abs())
  order = combine(cost, rival_gain, rival_cost.times(-1), gain, :small(1)).sign()
  if order != 0 { return order < 0 }
  if @stalls > max_stalls { return @held[column].variable < @held[rival].variable }
  gain.estimate() > rival_gain.estimate()
}

// Holds the breached variable at its limit, and gives its row to the one that was held in `column`.
fn Relaxation.pivot(edit self, breach: Breach, column: Size) {
  @stalls = if @headcount.slopes[column].sign() == 0 { @stalls + 1 } else { 0 }
  breached = @rows[breach.row]
  freed = @held[column]
  sign = breached.equation.slopes[column].sign()
  (before, after) = (@denominator, breached.equation.slopes[column].abs())

  // The breached row, turned round to give how far the freed variable moves.
  var move = Equation {
    value: breached.equation.value.plus_times(before, -breach.limit).times(-sign),
    slopes: breached.equation.slopes.map(slope => slope.times(-sign)),
  }

  move.slopes[column] = before.times(sign)

  for edit row in @rows { row.equation.substitute(column, move, before, after) }
  @headcount.substitute(column, move, before, after)

  move.value = move.value.plus_times(after, freed.at)
  @held[column] = Held { variable: breached.variable, at: breach.limit }
  @rows[breach.row] = Row { variable: freed.variable, equation: move }
  @denominator = after
}

// Puts `move` in place of the variable in `column`, as the denominator goes from `before` to
// `after`.
fn Equation.substitute(edit self, column: Size, move: Equation, before: Whole, after: Whole) {
  factor = replace(edit @slopes[column], :small(0))
  if factor.sign() == 0 and before == after { return }
  @value = combine(@value, after, factor, move.value, before)
  for at in 0..@slopes.size {
    @slopes[at] = combine(@slopes[at], after, factor, move.slopes[at], before)
  }
}
