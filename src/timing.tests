// How the time limit is kept, and how it's shared out.
import clock { FakeClock }
import ./main { moves_for, page, page_for }
import ./request { Mistake }
import ./skeptic { Question }

// This clock moves on a millisecond each time that it's read, however fast or slow the machine is.
with Clock = FakeClock { step: 1 }

// An odd need on this pattern keeps a gap of one, so the search uses all the time that it gets.
const odd_pattern = "XXXX...XXX.XXX...XXXX......."

test "the search stops at its time limit" {
  time_limit = each(700ms, 2s)
  began = Clock.monotonic()
  output = page_for(Question { needs: [35], patterns: [odd_pattern] }, time_limit)
  expect time_limit <= Clock.monotonic() - began <= time_limit + 10ms
  expect output == page("odd-need").stdout
}

test "with a roster in use, the search for the headcount gets half the time" {
  time_limit = each(700ms, 2s)
  began = Clock.monotonic()
  question = Question { needs: [35], patterns: [odd_pattern], now: [List.filled(28, 3)] }
  expect page_for(question, time_limit).contains("the best found before time ran out")
  expect time_limit / 2 <= Clock.monotonic() - began <= time_limit / 2 + 10ms
}

test "hiring fewer gets another quarter of the time, and the moves get the rest" {
  began = Clock.monotonic()

  // It takes 71 officers, but 70 can't be ruled out in time.
  question = Question { needs: [35], patterns: [odd_pattern], now: [List.filled(28, 2)] }
  moves = moves_for(question, 8s)
  expect 6s <= Clock.monotonic() - began < 8s
  expect moves.roster[0].sum() == 71 and moves.at_least == moves.moved
}

test "mending stops at the time limit" {
  time_limit = each(20ms, 150ms)
  began = Clock.monotonic()
  question = Question { needs: [35], patterns: [odd_pattern], now: [[71] + List.filled(27, 0)] }
  expect page_for(question, time_limit).contains("Time ran out.")
  expect time_limit <= Clock.monotonic() - began <= time_limit + 10ms
}

test "a size that's in the gap gets the whole time limit before it's refused" {
  time_limit = each(700ms, 2s)
  began = Clock.monotonic()
  question = Question { needs: [35], patterns: [odd_pattern], now: [List.filled(28, 2)], hire: 14 }
  expect page_for(question, time_limit) fails Mistake { .. }
  expect time_limit <= Clock.monotonic() - began <= time_limit + 10ms
}

test "a bound in the thousands is stated on the way to the fewest moves" {
  question = Question {
    needs: [17_001, 13_002, 15_003, 19_004, 14_005, 16_006, 11_007],
    patterns: ["XXXXX.."],
    now: [[0, 9000, 1000, 0, 9000, 0, 6000]],
  }

  // The headcount takes half of the readings, and the first walk takes 50 more.
  stopped = List.filled_by(200, ms => moves_for(question, Duration.from_ms(ms)))
  finished = moves_for(question, 1h)
  expect stopped.all(moves => moves.at_least <= finished.moved <= moves.moved)
  expect stopped.any(moves => 1000 <= moves.at_least < moves.moved)
}
