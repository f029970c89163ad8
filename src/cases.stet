// The proved part of the search. It keeps the best roster so far, a lower bound, and the cases in
// which a roster might still meet that bound. Other code only suggests what to do next, so a
// mistake there can leave a wider gap, but can't make a false claim.
import big { Integer, Nat }
import ./counting { earned, earned_by_all, needed, points_earned, points_needed }
import ./problem { Problem }

// A case gives each start a range, for how many officers take it.
pub data Range { low: Int, high: Int }

// A counting argument for one case. Every officer is credited with `rate` points, and the ranges
// limit how far the real earnings can be from that.
pub data Evidence { weights: List<Nat>, rate: Integer }

pub type Cases {
  pub readonly problem: Problem,
  pub readonly tally: List<Int>,
  pub readonly lower_bound: Int,
  open: List<List<Range>>,  // The current case is the last.
}
  claim @problem.is_covered_by(@tally)
  claim @problem.takes_at_least(@lower_bound)
  claim leaves_none_out(@problem, @lower_bound, @open)
  claim every method { @lower_bound >= old @lower_bound }
  claim every method { @tally.sum() <= old @tally.sum() }

spec fn leaves_none_out(problem: Problem, headcount: Int, open: [List<Range>]) -> Bool {
  every tally: List<Int> {
    if problem.is_covered_by(tally) and tally.sum() == headcount {
      any ranges in open { is_within(tally, ranges) }
    }
  }
}

spec fn is_within(tally: [Int], ranges: [Range]) -> Bool {
  tally.size == ranges.size
    and every start, range in ranges { range.low <= tally[start] <= range.high }
}

pub fn Cases.new(problem: Problem, tally: [Int], lower_bound: Int) -> Cases {
  require problem.accepts(tally)
  proved require problem.takes_at_least(lower_bound)
  claim result.problem == problem and result.lower_bound == lower_bound

  Cases { problem, tally, lower_bound, open: [widest_case(problem, lower_bound)] }
}

fn widest_case(problem: Problem, headcount: Int) -> List<Range> {
  claim leaves_none_out(problem, headcount, [result])

  List.filled(problem.starts.size, Range { low: 0, high: headcount })
}

pub fn Cases.gap(self) -> Int { @tally.sum() - @lower_bound }
pub fn Cases.current(self) -> [Range] { @open[@open.size - 1] }

// Keeps the roster if it's the best so far.
pub fn Cases.offer(edit self, tally: [Int]) {
  claim @tally.sum() == min(old @tally.sum(), tally.sum())

  @problem.keep_smaller(edit @tally, tally)
}

// Splits the current case into one where at most `count` officers take `start`, and one where more
// do. The second becomes the current one.
pub fn Cases.split(edit self, start: Size, count: Int) {
  ranges = @open.pop() else panic("a case is always open")
  var fewer = copy ranges, more = copy ranges
  fewer[start].high = count
  more[start].low = count + 1
  prove every tally: List<Int> {
    if is_within(tally, ranges) { is_within(tally, fewer) or is_within(tally, more) }
  }

  @open.push(fewer)
  @open.push(more)
}

// Closes the current case, or returns false if the evidence doesn't rule it out. Closing the last
// one raises the lower bound, and opens the question again for one more officer.
pub fn Cases.close(edit self, evidence: Evidence) -> Bool {
  if not rules_out(@problem, evidence, @current(), @lower_bound) { return false }
  _ = @open.pop()
  if @open.is_empty() {
    @lower_bound += 1
    @open = [widest_case(@problem, @lower_bound)]
  }

  true
}

fn rules_out(problem: Problem, evidence: Evidence, ranges: [Range], headcount: Int) -> Bool {
  require evidence.weights.size == problem.needs.size, ranges.size == problem.starts.size
  claim every tally: List<Int> {
    if result and problem.is_covered_by(tally) and is_within(tally, ranges) {
      tally.sum() != headcount
    }
  } by {
    ranges_limit_earnings(problem, evidence, ranges, tally)
  }

  var most = evidence.rate.mul_int(headcount)
  for start, range in ranges {
    invariant most.value()
      == evidence.rate.value() * headcount + most_extra(problem, evidence, ranges, start)

    extra = points_earned(problem, evidence.weights, start).to_integer().sub(evidence.rate)
    most = most.add(extra.mul_int(if extra.negative { range.low } else { range.high }))
  }

  most.compare(points_needed(problem, evidence.weights).to_integer()) < 0
}

// The most that the officers on the first `count` starts can earn above the rate.
spec fn most_extra(problem: Problem, evidence: Evidence, ranges: [Range], count: Int) -> Int {
  if not (1 <= count <= ranges.size) { return 0 }
  start = count - 1
  extra = earned(problem, evidence.weights, start) - evidence.rate.value()
  most_extra(problem, evidence, ranges, start)
    + extra * (if extra < 0 { ranges[start].low } else { ranges[start].high })
}

proof fn ranges_limit_earnings(
  problem: Problem,
  evidence: Evidence,
  ranges: [Range],
  tally: [Int],
) {
  require evidence.weights.size == problem.needs.size
  require problem.is_covered_by(tally), is_within(tally, ranges)
  claim needed(problem, evidence.weights)
    <= evidence.rate.value() * tally.sum() + most_extra(problem, evidence, ranges, ranges.size)

  counting.cover_earns_enough(problem, evidence.weights, tally)
  first_starts_earn_at_most(problem, evidence, ranges, tally, ranges.size)
}

proof fn first_starts_earn_at_most(
  problem: Problem,
  evidence: Evidence,
  ranges: [Range],
  tally: [Int],
  count: Int,
) {
  require is_within(tally, ranges), 0 <= count <= ranges.size
  decreases count
  claim range_list(0, count)
      .sum(start => (tally.get(start) else 0) * earned(problem, evidence.weights, start))
    <= evidence.rate.value() * tally[..count].sum() + most_extra(problem, evidence, ranges, count)

  if count > 0 {
    spec start = count - 1
    first_starts_earn_at_most(problem, evidence, ranges, tally, start)
    spec extra = earned(problem, evidence.weights, start) - evidence.rate.value()
    prove extra * tally[start]
      <= extra * (if extra < 0 { ranges[start].low } else { ranges[start].high })
    prove tally[..count].sum() == tally[..start].sum() + tally[start]
  }
}
