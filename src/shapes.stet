// Converts between the shapes of a roster, each of which has its own name and type.
//
// - A `roster` is a Roster, with a list of counts for each pattern. It's what the planner sees.
// - A `tally` is a list of Ints, with one for each of a Problem's starts, which leave out any start
//   that works the same days as an earlier one. The search for the headcount uses it.
// - A `flat` is a FlatRoster, with every start of every pattern in one list. Mending works on it.
import ./pattern { Pattern }
import ./problem { Problem, Start }
import ./roster { Roster, is_laid_out_for, one_count_changes, size_of, staffed }

// It has a number for each Place, in the order of the patterns and their days.
pub data FlatRoster { by_place: List<Int> }

pub fn FlatRoster.size(self) -> Int { @by_place.sum() }

pub fn to_flat(roster: Roster) -> FlatRoster {
  FlatRoster { by_place: roster.flat_map(counts => counts) }
}

pub fn from_flat(patterns: [Pattern], flat: FlatRoster) -> Roster {
  var roster = List<List<Int>>(), first = 0
  for pattern in patterns {
    roster.push(copy flat.by_place[first..first + pattern.days.size])
    first += pattern.days.size
  }

  roster
}

// The officers of starts that work the same days go to the earliest of them.
pub fn to_roster(problem: Problem, tally: [Int]) -> Roster {
  proved require problem.is_covered_by(tally)
  claim is_laid_out_for(problem.patterns, result)
  claim size_of(result) == tally.sum()
  claim every day: Size {
    staffed(problem.patterns, result, day) == problem.cover(tally, day)
  }

  var roster = problem.patterns.map(pattern => List.filled(pattern.days.size, 0))
  positions = pattern_positions(problem.patterns, problem.starts)
  for at, start in problem.starts {
    invariant is_laid_out_for(problem.patterns, roster)
    invariant size_of(roster) == tally[..at].sum()
    invariant every day: Size {
      staffed(problem.patterns, roster, day)
        == range_list(0, at)
          .sum(done => if problem.works(done, day) { tally.get(done) else 0 } else { 0 })
    }

    spec before = roster
    roster[positions[at]][start.day] += tally[at]
    prove every day: Size {
      staffed(problem.patterns, roster, day)
        == staffed(problem.patterns, before, day)
          + if start.is_on_duty(day) { tally[at] } else { 0 }
    } by {
      one_count_changes(problem.patterns, before, roster, positions[at], start.day, tally[at], day)
    }
  }

  roster
}

// Starts that work the same days share a count.
pub fn to_tally(problem: Problem, roster: Roster) -> List<Int> {
  claim result.sum() == size_of(roster)

  length = problem.needs.size
  var positions = Map<List<Bool>, Size>(), tally = List.filled(problem.starts.size, 0)
  for position, start in problem.starts { positions[start.duties(length)] = position }
  for at, counts in roster {
    for day, count in counts {
      if count == 0 { continue }
      duties = Start { pattern: copy problem.patterns[at], day }.duties(length)
      position = positions.get(duties) else panic("a start isn't permitted")
      tally[position] += count
    }
  }

  tally
}

// For each start, the position of its pattern.
pub fn pattern_positions(patterns: [Pattern], starts: [Start]) -> List<Size> {
  claim result.size == starts.size
  claim every at, position in result {
    position < patterns.size and patterns[position] == starts[at].pattern
  }

  var positions = Map<List<Bool>, Size>()
  for at, pattern in patterns {
    invariant every days, position in positions {
      position < patterns.size and patterns[position].days == days
    }

    _ = positions.get_or_insert(pattern.days, at)
  }

  starts.map(start => positions.get(start.pattern.days) else panic("a pattern isn't permitted"))
}
