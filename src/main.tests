// These tests run the real main on a simulated machine.
import clock { FakeClock }
import server/scenarios { CommandResult, run_command, start_command }
import ./skeptic { Moves, Question, rework }

// The needs of the README's example.
pub const week = "Mon=17 Tue=13 Wed=15 Thu=19 Fri=14 Sat=16 Sun=11"

const pages = embed "../test/pages/"

fn with_tool(scene: fn()) { scenarios.run(main, autostart: false, scene) }

// Runs the command with these arguments, which are quoted as in a shell.
pub fn cover(arguments: Str) -> CommandResult {
  var run = CommandResult {}
  with_tool(() => { run = run_command(arguments) })
  run
}

// A run that prints the page of this name in test/pages.
pub fn page(name: Str) -> CommandResult {
  (_, text) = pages.first_where(((file, _)) => file == "{name}.out") else panic("no such page")
  CommandResult { stdout: text.utf8_lossy() }
}

test "the search gets 10 seconds unless the planner says otherwise" {
  expect Options { needs: [], patterns: [] }.time_limit() == 10s
  expect Options { needs: [], patterns: [], time_limits: [1h, 2s] }.time_limit() == 2s
}

// This clock moves on a millisecond each time that it's read, however fast or slow the machine is.
test "the search stops at its time limit" with Clock = FakeClock { step: 1 } {
  time_limit = each(700ms, 2s)
  began = Clock.monotonic()
  output = answer(Options {
    needs: ["35"],
    patterns: ["4on3off3on1off3on3off4on7off"],
    time_limits: [time_limit],
  })

  expect time_limit <= Clock.monotonic() - began <= time_limit + 10ms
  expect output == page("odd-need").stdout
}

test "a reader that goes away ends the tool with 141" with scenarios {
  with_tool(() => {
    process = start_command("-p X. 1")
    process.close_output()
    expect process.wait_for_exit(1m) == 141
  })
}

pub fn page_for(question: Question, time_limit: Duration) -> Text {
  answer(Options {
    needs: question.needs.map(need => "{need}"),
    patterns: question.patterns,
    now: question.now.map(counts => counts.map(count => "{count}").join(" ")),
    hire: question.hire.map(hire => "{hire}"),
    time_limits: [time_limit],
  })
}

pub fn moves_for(question: Question, time_limit: Duration) -> Moves {
  rework(question, page_for(question, time_limit)).moves else panic("a roster is in use")
}

test "a bound in the thousands is stated on the way to the fewest moves"
    with Clock = FakeClock { step: 1 } {
  question = Question {
    needs: [17_001, 13_002, 15_003, 19_004, 14_005, 16_006, 11_007],
    patterns: ["XXXXX.."],
    now: [[0, 9000, 1000, 0, 9000, 0, 6000]],
  }

  // The headcount takes half of the readings, and the first walk takes 50 more.
  stopped = List.filled_by(200, ms => moves_for(question, Duration.from_ms(ms)))
  finished = moves_for(question, 1h)
  expect stopped.all(moves => moves.at_least <= finished.moved <= moves.moved)
  expect stopped.any(moves => 1000 <= moves.at_least < moves.moved)
}

const odd_pattern = "XXXX...XXX.XXX...XXXX......."

test "with a roster in use, the search for the headcount gets half the time"
    with Clock = FakeClock { step: 1 } {
  time_limit = each(700ms, 2s)
  began = Clock.monotonic()
  question = Question { needs: [35], patterns: [odd_pattern], now: [List.filled(28, 3)] }
  expect page_for(question, time_limit).contains("the best found before time ran out")
  expect time_limit / 2 <= Clock.monotonic() - began <= time_limit / 2 + 10ms
}

test "hiring fewer gets another quarter of the time, and the moves get the rest"
    with Clock = FakeClock { step: 1 } {
  began = Clock.monotonic()

  // It takes 71 officers, but 70 can't be ruled out in time.
  question = Question { needs: [35], patterns: [odd_pattern], now: [List.filled(28, 2)] }
  moves = moves_for(question, 8s)
  expect 6s <= Clock.monotonic() - began < 8s
  expect moves.roster[0].sum() == 71 and moves.at_least == moves.moved
}

test "mending stops at the time limit" with Clock = FakeClock { step: 1 } {
  time_limit = each(20ms, 150ms)
  began = Clock.monotonic()
  question = Question { needs: [35], patterns: [odd_pattern], now: [[71] + List.filled(27, 0)] }
  expect page_for(question, time_limit).contains("Time ran out.")
  expect time_limit <= Clock.monotonic() - began <= time_limit + 10ms
}

test "a size that's in the gap gets the whole time limit before it's refused"
    with Clock = FakeClock { step: 1 } {
  time_limit = each(700ms, 2s)
  began = Clock.monotonic()
  question = Question { needs: [35], patterns: [odd_pattern], now: [List.filled(28, 2)], hire: 14 }
  expect page_for(question, time_limit) fails Mistake { .. }
  expect time_limit <= Clock.monotonic() - began <= time_limit + 10ms
}
