// The lowest point that meets some inequalities, in exact fractions. Points are compared as words
// are in a dictionary: by the first variable, then by the second, and so on.
//
// This is the dual simplex method again. As many inequalities as there are variables are held
// tight, and each has an edge along which it's loosened. Every edge leads to higher points.
//
// Nothing here is trusted. It proposes weights and points, which proved code then judges.
import ./inequality { Inequality, Term }
import ./whole { Whole, combine }

pub type Corner {
  pub readonly point: List<Whole>,
  edges: List<List<Term>>,  // how the variables change, in order and without the zeros
  pub readonly denominator: Whole = :small(1),  // of the point and the edges, and always positive
}

// Begins with each variable held at its floor.
pub fn Corner.new(floors: [Int]) -> Corner {
  Corner {
    point: floors.map(floor => Whole.small(floor)),
    edges: List.filled_by(floors.size, variable => [Term { variable, factor: :small(1) }]),
  }
}

// By these weights, the held inequalities add up to just this variable, times the denominator.
pub fn Corner.weights(self, variable: Size) -> List<Whole> {
  @edges.map(edge => {
    at = edge.partition_point(term => term.variable < variable)
    if edge.get(at) is some(term) and term.variable == variable { term.factor } else { :small(0) }
  })
}

// Roughly how far the point is from meeting the inequality, or none if it does.
pub fn Corner.distance(self, inequality: Inequality) -> F64? {
  excess = @excess(inequality)
  if excess.sign() >= 0 { return none }
  -excess.estimate() / inequality.terms.sum(term => term.factor.estimate().powi(2)).sqrt()
}

fn Corner.excess(self, inequality: Inequality) -> Whole {
  total(inequality.terms, @point).plus_product(inequality.at_least.times(-1), @denominator)
}

// Rises as little as it can to meet a breached inequality. Returns the position of the held one
// that it replaces.
pub fn Corner.pivot(edit self, breached: Inequality) -> Size {
  factors = spread(breached.terms, @point.size)
  gains = @edges.map(edge => total(edge, factors))
  var best: Size? = none
  for at, gain in gains {
    if gain.sign() <= 0 { continue }
    if best is some(rival) and not rises_less(@edges[at], gain, @edges[rival], gains[rival]) {
      continue
    }

    best = at
  }

  chosen = best else panic("some point meets every inequality")
  (before, after) = (@denominator, gains[chosen])
  taken = @edges[chosen]
  shortfall = @excess(breached).times(-1)
  for variable, slope in spread(taken, @point.size) {
    @point[variable] = combine(@point[variable], after, slope, shortfall, before)
  }

  for at, gain in gains {
    if at == chosen or (gain.sign() == 0 and before == after) { continue }
    @edges[at] = blend(@edges[at], after, taken, gain.times(-1), before)
  }

  @denominator = after
  chosen
}

// Says whether `edge` leads to a lower point than `rival` does, for the same gain.
fn rises_less(edge: [Term], gain: Whole, rival: [Term], rival_gain: Whole) -> Bool {
  for at, term in edge {
    other = rival.get(at) else return term.factor.sign() < 0
    if term.variable < other.variable { return term.factor.sign() < 0 }
    if other.variable < term.variable { return other.factor.sign() > 0 }
    order = combine(term.factor, rival_gain, other.factor.times(-1), gain, :small(1)).sign()
    if order != 0 { return order < 0 }
  }

  rival.get(edge.size) is some(other) and other.factor.sign() > 0
}

// Returns (a * a_times + b * b_times) / divisor.
fn blend(a: [Term], a_times: Whole, b: [Term], b_times: Whole, divisor: Whole) -> List<Term> {
  var terms = List<Term>(), in_a = 0, in_b = 0
  while in_a < a.size or in_b < b.size {
    is_from_a = in_b == b.size or (in_a < a.size and a[in_a].variable <= b[in_b].variable)
    variable = if is_from_a { a[in_a].variable } else { b[in_b].variable }
    (from_a, from_b) = (next_factor(a, edit in_a, variable), next_factor(b, edit in_b, variable))
    factor = combine(from_a, a_times, from_b, b_times, divisor)
    if factor.sign() != 0 { terms.push(Term { variable, factor }) }
  }

  terms
}

// Moves past the term at `at` if it's this variable's.
inline fn next_factor(terms: [Term], edit at: Int, variable: Size) -> Whole {
  if at == terms.size or terms[at].variable != variable { return :small(0) }
  at += 1
  terms[at - 1].factor
}

fn total(terms: [Term], values: [Whole]) -> Whole {
  var sum = Whole.small(0)
  for term in terms { sum = sum.plus_product(term.factor, values[term.variable]) }
  sum
}

fn spread(terms: [Term], variable_count: Size) -> List<Whole> {
  var factors = List.filled(variable_count, Whole.small(0))
  for term in terms { factors[term.variable] = term.factor }
  factors
}
