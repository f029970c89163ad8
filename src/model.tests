// A slow and obvious way to find the minimum, which shares no code with the program.

// Employs one more officer in every possible way, until some way leaves nothing unmet. `cycle` is a
// multiple of the length of the needs and of each pattern.
pub fn fewest_officers(needs: [Int], patterns: [List<Bool>], cycle: Size) -> Int {
  var unmet_ways = Set.of([List.filled_by(cycle, day => needs[day % needs.size])]), headcount = 0
  while not unmet_ways.has(List.filled(cycle, 0)) {
    var next = Set<List<Int>>()
    for unmet in unmet_ways {
      for pattern in patterns {
        for first_day in 0..pattern.size { _ = next.add(after_hiring(unmet, pattern, first_day)) }
      }
    }

    unmet_ways = next
    headcount += 1
  }

  headcount
}

// Walks one officer round the cycle, and returns what's still unmet.
pub fn after_hiring(take unmet: List<Int>, pattern: [Bool], first_day: Size) -> List<Int> {
  for step in 0..unmet.size {
    day = (first_day + step) % unmet.size
    if pattern[step % pattern.size] and unmet[day] > 0 { unmet[day] -= 1 }
  }

  unmet
}

// Tries every roster of `size` officers, and returns the one that is preferred, with the number
// that it moves. A roster lists every start of the first pattern, then of the second, and so on.
pub fn best_mend(
  needs: [Int],
  patterns: [List<Bool>],
  cycle: Size,
  now: [Int],
  size: Int,
) -> (List<Int>, Int) {
  var best: (Int, Int, List<Int>)? = none

  // Those with the most on the earliest starts come first, so they win a tie.
  for roster in every_share(size, now.size) {
    var spare = List.filled_by(cycle, day => -needs[day % needs.size]), start = 0, moved = 0
    for pattern in patterns {
      for first_day in 0..pattern.size {
        for step in 0..cycle {
          if pattern[step % pattern.size] { spare[(first_day + step) % cycle] += roster[start] }
        }

        if roster[start] < now[start] { moved += now[start] - roster[start] }
        start += 1
      }
    }

    spare.sort()
    if spare[0] < 0 { continue }
    if best is some(rival) and (rival.0, rival.1) <= (moved, spare[cycle - 1]) { continue }
    best = (moved, spare[cycle - 1], roster)
  }

  (moved, _, roster) = best else panic("no roster of that size covers")
  (roster, moved)
}

fn every_share(officers: Int, starts: Int) -> List<List<Int>> {
  if starts == 1 { return [[officers]] }
  var shares = List<List<Int>>()
  for count in reverse 0..=officers {
    for rest in every_share(officers - count, starts - 1) { shares.push([count] + rest) }
  }

  shares
}
