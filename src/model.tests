// A slow and obvious way to find the minimum, which shares no code with the program.

// Employs one more officer in every possible way, until some way leaves nothing unmet. `cycle` is a
// multiple of the length of the needs and of each pattern.
pub fn fewest_officers(needs: [Int], patterns: [List<Bool>], cycle: Size) -> Int {
  var unmet_ways = Set.of([List.filled_by(cycle, day => needs[day % needs.size])]), headcount = 0
  while not unmet_ways.has(List.filled(cycle, 0)) {
    var next = Set<List<Int>>()
    for unmet in unmet_ways {
      for pattern in patterns {
        for first_day in 0..pattern.size { _ = next.add(after_hiring(unmet, pattern, first_day)) }
      }
    }

    unmet_ways = next
    headcount += 1
  }

  headcount
}

// Walks one officer round the cycle, and returns what's still unmet.
pub fn after_hiring(take unmet: List<Int>, pattern: [Bool], first_day: Size) -> List<Int> {
  for step in 0..unmet.size {
    day = (first_day + step) % unmet.size
    if pattern[step % pattern.size] and unmet[day] > 0 { unmet[day] -= 1 }
  }

  unmet
}
