// The covering problem: a cycle of days, the ways to start in it, and what it means to cover it.
//
// Days count from 0. The solver holds a roster as a tally: a list of how many officers take each of
// the problem's starts.
import ./pattern { Pattern, max_days }

// With this limit, every headcount fits in 64 bits.
pub const max_need = 1_000_000_000

// The solver keeps a number for each day and each start, and this many still fit in memory.
pub const max_table_size = 10_000_000

pub type Need = Int where 0 <= it <= max_need

// One way to employ an officer, for whom `day` is the first day of the pattern.
pub data Start { pattern: Pattern, day: Size }

// The pattern has always been running, so the end of one round covers the days before `@day`.
pub spec fn Start.is_on_duty(self, day: Int) -> Bool {
  @pattern.days[(day - @day).floor_mod(@pattern.days.size)]
}

pub fn Start.works(self, day: Size) -> Bool {
  claim result == @is_on_duty(day)

  @pattern.days[(day - @day).floor_mod(@pattern.days.size)]
}

// `needs` has an entry for each day of the cycle.
pub data Problem { needs: List<Need>, patterns: List<Pattern>, starts: List<Start> }

pub table TooLarge | message: Str {
  cycle            | "the needs and the patterns take more than 100,000 days to line up again"
  table            | "the cycle's days times the patterns' days come to more than 10,000,000"
}

// Repeats the needs until they line up with every pattern.
pub fn Problem.new(needs: [Need], patterns: [Pattern]) -> Problem {
  require needs.size > 0

  // Covering the cycle covers every day for ever, so nothing falls through where it wraps around.
  claim if succeeds {
    every tally: List<Int> {
      if result.is_covered_by(tally) {
        every day: Size { result.cover(tally, day) >= needs[day % needs.size] }
      }
    }
  }

  claim if succeeds { result.poses(needs, patterns) }

  length = cycle_length(needs.size, patterns)
  if patterns.sum(pattern => pattern.days.size) > max_table_size / length { fail TooLarge.table }
  problem = Problem {
    needs: List.filled_by(length, day => needs[day % needs.size]),
    patterns,
    starts: distinct_starts(patterns, length),
  }

  prove every tally: List<Int> {
    if problem.is_covered_by(tally) {
      every day: Size { problem.cover(tally, day) >= needs[day % needs.size] }
    }
  } by {
    cover_repeats(problem, needs, tally)
  }

  problem
}

// The cycle asks for just what the planner did, and ends where the needs and the patterns all do.
// Only the permitted patterns are used, and each of them can be started on any day.
pub spec fn Problem.poses(self, needs: [Need], patterns: [Pattern]) -> Bool {
  needs.size > 0
    and @needs.size > 0
    and @needs.size % needs.size == 0
    and (every day, need in @needs { need == needs[day % needs.size] })
    and @patterns == patterns
    and (every pattern in patterns { @needs.size % pattern.days.size == 0 })
    and lists_starts_of(@starts, patterns, @needs.size)
}

pub spec fn lists_starts_of(starts: [Start], patterns: [Pattern], length: Int) -> Bool {
  (every start in starts { patterns.has(start.pattern) }) and every pattern in patterns {
    every day in 0..pattern.days.size { has_equivalent(starts, Start { pattern, day }, length) }
  }
}

spec fn has_equivalent(starts: [Start], wanted: Start, length: Int) -> Bool {
  any start in starts { start.days_on(length) == wanted.days_on(length) }
}

pub spec fn Start.days_on(self, length: Int) -> [Bool] {
  range_list(0, length).map(day => @is_on_duty(day))
}

fn cycle_length(need_count: Size, patterns: [Pattern]) -> Size {
  require need_count > 0
  claim if succeeds { result > 0 and result % need_count == 0 }
  claim if succeeds {
    every pattern in patterns { result % pattern.days.size == 0 }
  }

  if need_count > max_days { fail TooLarge.cycle }
  var length: Int = need_count
  for pattern in patterns {
    length = common_multiple(length, pattern.days.size)
    if length > max_days { fail TooLarge.cycle }
  }

  length
}

fn common_multiple(a: Size, b: Size) -> Size {
  require a > 0, b > 0
  claim result > 0 and result % b == 0
  claim every divisor: Size {
    if divisor > 0 and a % divisor == 0 { result % divisor == 0 }
  }

  var times = 1
  while a * times % b != 0 { times += 1 }

  a * times
}

// Leaves out a start that works the same days as an earlier one. Otherwise the search would have to
// try every way of sharing officers between the two.
fn distinct_starts(patterns: [Pattern], length: Size) -> List<Start> {
  claim lists_starts_of(result, patterns, length)

  var starts = List<Start>(), seen = Set<List<Bool>>()
  for at, pattern in patterns {
    invariant every duties in seen {
      any start in starts { start.days_on(length) == duties }
    }

    for day in 0..pattern.days.size {
      invariant every start in starts { patterns.has(start.pattern) }
      invariant every duties in seen {
        any start in starts { start.days_on(length) == duties }
      }

      invariant every done in patterns[..at] {
        every first in 0..done.days.size {
          has_equivalent(starts, Start { pattern: done, day: first }, length)
        }
      }

      invariant every earlier in 0..day {
        has_equivalent(starts, Start { pattern, day: earlier }, length)
      }

      start = Start { pattern, day }
      if seen.add(start.duties(length)) { starts.push(start) }
    }
  }

  starts
}

// Says for each of the first `length` days whether this start is on duty.
pub fn Start.duties(self, length: Size) -> List<Bool> {
  claim result == @days_on(length)

  List.filled_by(length, day => @works(day))
}

pub spec fn Problem.cover(self, tally: [Int], day: Int) -> Int {
  range_list(0, @starts.size)
    .sum(start => if @works(start, day) { tally.get(start) else 0 } else { 0 })
}

pub spec fn Problem.works(self, start: Int, day: Int) -> Bool {
  0 <= start < @starts.size and @starts[start].is_on_duty(day)
}

// What it means for a roster to be good enough. All the claims about headcounts rest on this.
pub spec fn Problem.is_covered_by(self, tally: [Int]) -> Bool {
  tally.size == @starts.size
    and (every count in tally { count >= 0 })
    and every day in 0..@needs.size { @cover(tally, day) >= @needs[day] }
}

pub spec fn Problem.takes_at_least(self, headcount: Int) -> Bool {
  every tally: List<Int> {
    if @is_covered_by(tally) { tally.sum() >= headcount }
  }
}

pub fn Problem.on_duty(self, tally: [Int], day: Size) -> Int {
  require tally.size == @starts.size
  claim result == @cover(tally, day)

  var total = 0
  for at, start in @starts {
    if start.works(day) { total += tally[at] }
  }

  total
}

pub fn Problem.accepts(self, tally: [Int]) -> Bool {
  claim result == @is_covered_by(tally)

  if tally.size != @starts.size or tally.any(count => count < 0) { return false }
  for day, need in @needs {
    if @on_duty(tally, day) < need { return false }
  }

  true
}

// Replaces `best` if `tally` has fewer officers.
pub fn Problem.keep_smaller(self, edit best: List<Int>, tally: [Int]) {
  claim best.sum() == min(old best.sum(), tally.sum())
  claim if @is_covered_by(old best) { @is_covered_by(best) }

  if tally.sum() >= best.sum() { return }
  if not @accepts(tally) { panic("a proposed roster leaves a day short") }
  best = tally
}

pub proof fn cover_repeats(problem: Problem, needs: [Need], tally: [Int]) {
  spec length = problem.needs.size

  require needs.size > 0, length > 0, length % needs.size == 0
  require every day in 0..length { problem.needs[day] == needs[day % needs.size] }
  require every start in problem.starts { length % start.pattern.days.size == 0 }
  require problem.is_covered_by(tally)

  claim every day: Size { problem.cover(tally, day) >= needs[day % needs.size] } by {
    prove every start in problem.starts { start.is_on_duty(day) == start.is_on_duty(day % length) }

    prove problem.cover(tally, day) == problem.cover(tally, day % length)
  }
}
