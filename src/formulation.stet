// Writes a goal as inequalities, whose lowest whole point is the preferred roster of a given size.
//
// The variables are in the order of preference: the number moved, the largest spare, and then minus
// the officers on each start, so that more is lower. Last comes how far each start's count falls.
import ./cutting { Cutting, is_above }
import ./goal { Goal }
import ./inequality {
  Inequality, Point, Term, all_hold_at, dot, product, terms_from, total_at, value_at,
}
import ./pattern { Pattern }
import ./problem { Start }
import ./roster {
  Place, Roster, count_at, is_laid_out_for, list_places, places_of, size_of, staffed, staffed_by,
  working,
}
import ./shapes { FlatRoster }
import ./whole { Whole }

const moved_variable = 0
const spare_variable = 1
const first_start = 2

// Every covering roster of this size is a point, so a bound on the points is a bound on the moves.
pub spec fn stands_for(given: [Frozen<Inequality>], goal: Goal, size: Int) -> Bool {
  every roster: Roster {
    if goal.is_covered_by(roster) and size_of(roster) == size {
      all_hold_at(point_of(goal, roster), given)
    }
  }
}

spec fn hold_at_any_size(given: [Frozen<Inequality>], goal: Goal) -> Bool {
  every roster: Roster {
    if goal.is_covered_by(roster) { all_hold_at(point_of(goal, roster), given) }
  }
}

// No day has more to spare than there are officers, which is all that the proof needs of that.
pub spec fn point_of(goal: Goal, roster: Roster) -> Point {
  claim value_at(result, 0) == goal.moved(roster)

  places = places_of(goal.patterns, goal.patterns.size)
  values = [goal.moved(roster), size_of(roster)]
    + places.map(place => -count_at(roster, place.0, place.1))
    + places.map(place => goal.fall(roster, place.0, place.1))
  Point { values }
}

pub fn formulate(goal: Goal, size: Int) -> Cutting {
  proved require is_laid_out_for(goal.patterns, goal.now)
  claim stands_for(result.given, goal, size)

  places = list_places(goal.patterns)
  var given = moving(goal, places) + employing(goal, places, size)
  for days in alike_days(goal) {
    busiest = days.max_by(day => goal.needs[day]) else panic("a group has a day")
    quietest = days.min_by(day => goal.needs[day]) else panic("a group has a day")
    given += [covering(goal, places, busiest), sparing(goal, places, quietest)]
  }

  floors = [0, 0] + places.map(_ => -size) + places.map(_ => 0)
  prove every roster: Roster {
    if goal.is_covered_by(roster) and size_of(roster) == size {
      is_above(point_of(goal, roster), floors)
    }
  } by {
    reads_back(goal, roster, places)
  }

  Cutting(floors, given)
}

// How many officers take each start at this point.
pub fn flat_at(point: [Whole]) -> FlatRoster {
  start_count = (point.size - first_start) / 2
  by_place = point[first_start..first_start + start_count].map(
    value => value.times(-1).to_integer().to_int() else panic("a count is at most the size")
  )
  FlatRoster { by_place }
}

// Groups the days of the cycle on which every pattern is at the same stage.
pub fn alike_days(goal: Goal) -> List<List<Size>> {
  var period = 1
  for pattern in goal.patterns { period *= pattern.days.size / period.gcd(pattern.days.size) }
  List.filled_by(period, day => List.filled_by(goal.needs.size / period, n => day + n * period))
}

// No count is negative or falls by more than its fall, and the falls add up to the number moved.
fn moving(goal: Goal, places: [Place]) -> List<Frozen<Inequality>> {
  proved require is_listed(goal, places)
  claim hold_at_any_size(result, goal)

  first_fall = first_start + places.size
  var given = List<Frozen<Inequality>>()
  for at, place in places {
    count = Term { variable: first_start + at, factor: :small(-1) }
    fall = Term { variable: first_fall + at, factor: :small(1) }
    more = [at_least([count], 0), at_least([count, fall], goal.now[place.0][place.1])]
    prove every roster: Roster {
      if goal.is_covered_by(roster) { all_hold_at(point_of(goal, roster), more) }
    } by {
      reads_back(goal, roster, places)
    }

    given += more
  }

  factors = places.map(_ => Whole.small(-1))
  moved = Term { variable: moved_variable, factor: :small(1) }
  total = at_least([moved] + terms_from(first_fall, factors), 0)
  prove every roster: Roster {
    if goal.is_covered_by(roster) { total.holds_at(point_of(goal, roster)) }
  } by {
    falls_add_up(goal, roster, places, factors)
  }

  given + [total]
}

// The roster has no fewer officers than `size`, and no more.
fn employing(goal: Goal, places: [Place], size: Int) -> List<Frozen<Inequality>> {
  proved require is_listed(goal, places)
  claim stands_for(result, goal, size)

  [at_least(officers(goal, places, 1), size), at_least(officers(goal, places, -1), -size)]
}

fn covering(goal: Goal, places: [Place], day: Size) -> Frozen<Inequality> {
  proved require is_listed(goal, places)
  claim hold_at_any_size([result], goal)

  at_least(on_duty(goal, places, day, 1), goal.needs[day])
}

fn sparing(goal: Goal, places: [Place], day: Size) -> Frozen<Inequality> {
  proved require is_listed(goal, places)
  claim every roster: Roster {
    if goal.is_covered_by(roster) { result.holds_at(point_of(goal, roster)) }
  } by {
    staffed_at_most_all(goal.patterns, roster, day)
  }

  spare = Term { variable: spare_variable, factor: :small(1) }
  at_least([spare] + on_duty(goal, places, day, -1), -Int(goal.needs[day]))
}

type Sign = Int where it == 1 or it == -1

fn officers(goal: Goal, places: [Place], sign: Sign) -> List<Term> {
  proved require is_listed(goal, places)
  claim every roster: Roster {
    if goal.is_covered_by(roster) {
      total_at(point_of(goal, roster), result) == sign * size_of(roster)
    }
  }

  factors = places.map(_ => Whole.small(-sign))
  prove every roster: Roster {
    if goal.is_covered_by(roster) {
      dot(point_of(goal, roster), first_start, factors, factors.size) == sign * size_of(roster)
    }
  } by {
    counts_add_up(goal, roster, places, factors, sign)
  }

  terms_from(first_start, factors)
}

fn on_duty(goal: Goal, places: [Place], day: Size, sign: Sign) -> List<Term> {
  proved require is_listed(goal, places)
  claim every roster: Roster {
    if goal.is_covered_by(roster) {
      total_at(point_of(goal, roster), result) == sign * staffed(goal.patterns, roster, day)
    }
  }

  factors =
    places.map(place => Whole.small(if works(goal.patterns, place, day) { -sign } else { 0 }))
  prove every roster: Roster {
    if goal.is_covered_by(roster) {
      dot(point_of(goal, roster), first_start, factors, factors.size)
        == sign * staffed(goal.patterns, roster, day)
    }
  } by {
    duties_add_up(goal, roster, places, factors, sign, day)
  }

  terms_from(first_start, factors)
}

fn works(patterns: [Pattern], place: Place, day: Size) -> Bool {
  claim result == is_on_duty(patterns, place, day)

  patterns[place.0].days[(day - place.1).floor_mod(patterns[place.0].days.size)]
}

spec fn is_on_duty(patterns: [Pattern], place: Place, day: Int) -> Bool {
  0 <= place.0 < patterns.size
    and patterns[place.0].days[(day - place.1).floor_mod(patterns[place.0].days.size)]
}

fn at_least(take terms: List<Term>, limit: Int) -> Frozen<Inequality> {
  Frozen.of(Inequality { terms, at_least: :small(limit) })
}

spec fn is_listed(goal: Goal, places: [Place]) -> Bool {
  is_laid_out_for(goal.patterns, goal.now)
    and places == places_of(goal.patterns, goal.patterns.size)
}

// A sum over the starts can be taken a pattern at a time.
proof fn sum_by_pattern(
  patterns: [Pattern],
  count: Int,
  f: fn(Place) -> Int,
  subtotal: fn(Int) -> Int,
) {
  require 0 <= count <= patterns.size
  require every at in 0..count {
    subtotal(at) == range_list(0, patterns[at].days.size).sum(first => f((at, first)))
  }

  decreases count
  claim places_of(patterns, count).sum(f) == range_list(0, count).sum(subtotal)

  if count > 0 { sum_by_pattern(patterns, count - 1, f, subtotal) }
}

proof fn reads_back(goal: Goal, roster: Roster, places: [Place]) {
  require is_listed(goal, places), goal.is_covered_by(roster)
  claim every at, place in places {
    value_at(point_of(goal, roster), first_start + at) == -count_at(roster, place.0, place.1)
      and value_at(point_of(goal, roster), first_start + places.size + at)
        == goal.fall(roster, place.0, place.1)
  }

  claim every place in places { 0 <= count_at(roster, place.0, place.1) <= size_of(roster) }
  claim goal.moved(roster) >= 0 and size_of(roster) >= 0
}

proof fn falls_add_up(goal: Goal, roster: Roster, places: [Place], factors: [Whole]) {
  require is_listed(goal, places), goal.is_covered_by(roster)
  require factors.size == places.size, every factor in factors { factor.value() == -1 }
  claim dot(point_of(goal, roster), first_start + places.size, factors, factors.size)
    == -goal.moved(roster)

  dot_by_place(
    point_of(goal, roster),
    first_start + places.size,
    factors,
    places,
    -1,
    place => goal.fall(roster, place.0, place.1),
  )
  sum_by_pattern(
    goal.patterns,
    goal.patterns.size,
    place => goal.fall(roster, place.0, place.1),
    at => goal.moved_from(roster, at),
  )
}

proof fn counts_add_up(goal: Goal, roster: Roster, places: [Place], factors: [Whole], sign: Sign) {
  require is_listed(goal, places), goal.is_covered_by(roster)
  require factors.size == places.size, every factor in factors { factor.value() == -sign }
  claim dot(point_of(goal, roster), first_start, factors, factors.size) == sign * size_of(roster)

  reads_back(goal, roster, places)
  dot_by_place(
    point_of(goal, roster),
    first_start,
    factors,
    places,
    sign,
    place => count_at(roster, place.0, place.1),
  )
  sum_by_pattern(
    goal.patterns,
    goal.patterns.size,
    place => count_at(roster, place.0, place.1),
    at => subtotal_at(roster, at),
  )
}

spec fn subtotal_at(roster: Roster, at: Int) -> Int {
  if 0 <= at < roster.size { roster[at].sum() } else { 0 }
}

proof fn duties_add_up(
  goal: Goal,
  roster: Roster,
  places: [Place],
  factors: [Whole],
  sign: Sign,
  day: Size,
) {
  require is_listed(goal, places), goal.is_covered_by(roster), factors.size == places.size
  require every at, place in places {
    factors[at].value() == if is_on_duty(goal.patterns, place, day) { -sign } else { 0 }
  }

  claim dot(point_of(goal, roster), first_start, factors, factors.size)
    == sign * staffed(goal.patterns, roster, day)

  dot_by_place(
    point_of(goal, roster),
    first_start,
    factors,
    places,
    sign,
    place => working_at(goal.patterns, roster, place, day),
  )
  sum_by_pattern(
    goal.patterns,
    goal.patterns.size,
    place => working_at(goal.patterns, roster, place, day),
    at => staffed_by(goal.patterns, roster, at, day),
  )
}

spec fn working_at(patterns: [Pattern], roster: Roster, place: Place, day: Int) -> Int {
  if is_on_duty(patterns, place, day) { count_at(roster, place.0, place.1) } else { 0 }
}

proof fn dot_by_place(
  point: Point,
  first: Int,
  factors: [Whole],
  places: [Place],
  sign: Sign,
  f: fn(Place) -> Int,
) {
  require every at, place in places { product(point, first, factors, at) == sign * f(place) }
  decreases places.size
  claim dot(point, first, factors, places.size) == sign * places.sum(f)

  if places.size > 0 {
    dot_by_place(point, first, factors, places[..places.size - 1], sign, f)
  }
}

proof fn staffed_at_most_all(patterns: [Pattern], roster: Roster, day: Int) {
  require is_laid_out_for(patterns, roster)
  claim staffed(patterns, roster, day) <= size_of(roster)
}
