// The covering problem: a cycle of days, the ways to start in it, and what it means to cover it.
//
// Days count from 0. A roster is a list of how many officers take each of the problem's starts.
import ./pattern { Pattern, max_days }

// With this limit, every headcount fits in 64 bits.
pub const max_need = 1_000_000_000

// The solver keeps a number for each day and each start, and this many still fit in memory.
pub const max_table_size = 10_000_000

pub type Need = Int where 0 <= it <= max_need

// One way to employ an officer, for whom `day` is the first day of the pattern.
pub data Start { pattern: Pattern, day: Size }

// The pattern has always been running, so the end of one round covers the days before `@day`.
pub spec fn Start.is_on_duty(self, day: Int) -> Bool {
  @pattern.days[(day - @day).floor_mod(@pattern.days.size)]
}

pub fn Start.works(self, day: Size) -> Bool {
  claim result == @is_on_duty(day)

  @pattern.days[(day - @day).floor_mod(@pattern.days.size)]
}

// `needs` has an entry for each day of the cycle.
pub data Problem { needs: List<Need>, starts: List<Start> }

pub table TooLarge | message: Str {
  cycle            | "the needs and the patterns take more than 100,000 days to line up again"
  table            | "the cycle's days times the patterns' days come to more than 10,000,000"
}

// Repeats the needs until they line up with every pattern.
pub fn Problem.new(needs: [Need], patterns: [Pattern]) -> Problem {
  require needs.size > 0

  length = cycle_length(needs.size, patterns)
  if patterns.sum(pattern => pattern.days.size) > max_table_size / length { fail TooLarge.table }
  Problem {
    needs: List.filled_by(length, day => needs[day % needs.size]),
    starts: distinct_starts(patterns, length),
  }
}

fn cycle_length(need_count: Size, patterns: [Pattern]) -> Size {
  require need_count > 0

  if need_count > max_days { fail TooLarge.cycle }
  var length: Int = need_count
  for pattern in patterns {
    length *= pattern.days.size / length.gcd(pattern.days.size)
    if length > max_days { fail TooLarge.cycle }
  }

  length
}

// Leaves out a start that works the same days as an earlier one. Otherwise the search would have to
// try every way of sharing officers between the two.
fn distinct_starts(patterns: [Pattern], length: Size) -> List<Start> {
  var starts = List<Start>(), seen = Set<List<Bool>>()
  for pattern in patterns {
    for day in 0..pattern.days.size {
      start = Start { pattern, day }
      if seen.add(start.duties(length)) { starts.push(start) }
    }
  }

  starts
}

// Says for each of the first `length` days whether this start is on duty.
pub fn Start.duties(self, length: Size) -> List<Bool> { List.filled_by(length, day => @works(day)) }

pub spec fn Problem.cover(self, roster: [Int], day: Int) -> Int {
  range_list(0, @starts.size)
    .sum(start => if @works(start, day) { roster.get(start) else 0 } else { 0 })
}

pub spec fn Problem.works(self, start: Int, day: Int) -> Bool {
  0 <= start < @starts.size and @starts[start].is_on_duty(day)
}

// What it means for a roster to be good enough. All the claims about headcounts rest on this.
pub spec fn Problem.is_covered_by(self, roster: [Int]) -> Bool {
  roster.size == @starts.size
    and (every count in roster { count >= 0 })
    and every day in 0..@needs.size { @cover(roster, day) >= @needs[day] }
}

pub fn Problem.on_duty(self, roster: [Int], day: Size) -> Int {
  require roster.size == @starts.size
  claim result == @cover(roster, day)

  var total = 0
  for at, start in @starts {
    if start.works(day) { total += roster[at] }
  }

  total
}

pub fn Problem.accepts(self, roster: [Int]) -> Bool {
  claim result == @is_covered_by(roster)

  if roster.size != @starts.size or roster.any(count => count < 0) { return false }
  for day, need in @needs {
    if @on_duty(roster, day) < need { return false }
  }

  true
}
