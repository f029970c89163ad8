// These tests run the real main on a simulated machine.
import clock { FakeClock }
import random
import server/scenarios { CommandResult, run_command, start_command }
import ./examples { random_pattern }
import ./model { best_mend, fewest_officers }
import ./pattern { picture }
import ./skeptic { Moves, Question, rework }

// The needs of the README's example.
pub const week = "Mon=17 Tue=13 Wed=15 Thu=19 Fri=14 Sat=16 Sun=11"

const pages = embed "../test/pages/"

fn with_tool(scene: fn()) { scenarios.run(main, autostart: false, scene) }

// Runs the command with these arguments, which are quoted as in a shell.
pub fn cover(arguments: Str) -> CommandResult {
  var run = CommandResult {}
  with_tool(() => { run = run_command(arguments) })
  run
}

// A run that prints the page of this name in test/pages.
pub fn page(name: Str) -> CommandResult {
  (_, text) = pages.first_where(((file, _)) => file == "{name}.out") else panic("no such page")
  CommandResult { stdout: text.utf8_lossy() }
}

// Writes the same pattern in runs and as a picture.
fn random_runs(edit rng: random.Rng) -> (Text, Text) {
  var runs = "", drawn = ""
  for _ in 0..rng.between(1, 2) {
    (on, off) = (rng.between(1, 2), rng.between(0, 2))
    runs.add("{on}on{off}off")
    drawn.add("X".repeat(on) + ".".repeat(off))
  }

  (runs, drawn)
}

test "the page answers the question that was typed" (seed: u64, has_time: Bool) with scenarios {
  var rng = random.new(seed)
  needs = List.filled_by(rng.between(1, 4), _ => rng.between(0, 30))
  names = List.filled_by(needs.size, day => "Day{day}")
  patterns = List.filled_by(rng.between(1, 2), _ => random_runs(edit rng))
  arguments = patterns.map(((runs, _)) => "-p {runs}")
    + List.filled_by(needs.size, day => "{names[day]}={needs[day]}")
  with_tool(() => {
    run = run_command(arguments.join(" ") + if has_time { "" } else { " -t 0s" })
    expect run.exit_code == 0 and run.stderr == ""
    question = Question { needs, names, patterns: patterns.map(((_, drawn)) => drawn) }
    findings = rework(question, run.stdout)
    expect findings.at_least == findings.headcount or not has_time
  })
}

test "the search gets 10 seconds unless the planner says otherwise" {
  expect Options { needs: [], patterns: [] }.time_limit() == 10s
  expect Options { needs: [], patterns: [], time_limits: [1h, 2s] }.time_limit() == 2s
}

// This clock moves on a millisecond each time that it's read, however fast or slow the machine is.
test "the search stops at its time limit" with Clock = FakeClock { step: 1 } {
  time_limit = each(700ms, 2s)
  began = Clock.monotonic()
  output = answer(Options {
    needs: ["35"],
    patterns: ["4on3off3on1off3on3off4on7off"],
    time_limits: [time_limit],
  })

  expect time_limit <= Clock.monotonic() - began <= time_limit + 10ms
  expect output == page("odd-need").stdout
}

test "a reader that goes away ends the tool with 141" with scenarios {
  with_tool(() => {
    process = start_command("-p X. 1")
    process.close_output()
    expect process.wait_for_exit(1m) == 141
  })
}

pub fn page_for(question: Question, time_limit: Duration) -> Text {
  answer(Options {
    needs: question.needs.map(need => "{need}"),
    patterns: question.patterns,
    now: question.now.map(counts => counts.map(count => "{count}").join(" ")),
    hire: question.hire.map(hire => "{hire}"),
    time_limits: [time_limit],
  })
}

fn moves_for(question: Question, time_limit: Duration) -> Moves {
  rework(question, page_for(question, time_limit)).moves else panic("a roster is in use")
}

fn random_mend(edit rng: random.Rng, longest: Int, most: Int) -> Question {
  needs = List.filled_by(rng.between(1, longest), _ => rng.between(0, most))
  lengths = List.filled_by(rng.between(1, 2), _ => rng.between(1, longest))
  patterns = lengths.map(length => picture(random_pattern(edit rng, length).days))
  now = lengths.map(length => List.filled_by(length, _ => rng.between(0, 1) * rng.between(0, most)))
  Question { needs, patterns, now }
}

test "a mended page holds up wherever time runs out, with small counts or large" (seed: u64)
    with Clock = FakeClock { step: 1 } {
  var rng = random.new(seed)
  most = if rng.chance(0.5) { 9 } else { 1_000_000_000 }
  question = random_mend(edit rng, 7, most)
  _ = moves_for(question, Duration.from_ms(rng.between(0, 1) * rng.below(200)))
}

// A station whose roster covers every day, with little or nothing to spare.
fn random_station(edit rng: random.Rng, cycle: Int, most: Int) -> Question {
  lengths: List<Int> = if rng.chance(0.5) { [cycle] } else { [cycle, cycle / 2] }
  patterns = lengths.map(length => picture(random_pattern(edit rng, length).days))
  now = lengths.map(length => List.filled_by(length, _ => rng.between(1, most)))
  station = Question { needs: [], patterns, now }
  needs = List.filled_by(cycle, day => station.on_duty(now, day) - Int(rng.chance(0.2)))
  Question { ..station, needs }
}

test "vacancies bring no needless hire, wherever time runs out" (seed: u64)
    with Clock = FakeClock { step: 1 } {
  var rng = random.new(seed)
  (cycle, most) = (2 * rng.between(1, 6), [3, 100, 50_000_000][rng.below(3)])
  var question = random_station(edit rng, cycle, most)
  for _ in 0..[1, 1, 2, 20][rng.below(4)] {
    edit counts = question.now[rng.below(question.now.size)]
    start = rng.below(counts.size)
    if counts[start] > 0 { counts[start] -= 1 }
  }

  _ = moves_for(question, Duration.from_ms(rng.between(0, 1) * rng.below(300)))
}

test "it hires no more than a much shorter run with --hire shows to be enough" (seed: u64)
    with Clock = FakeClock { step: 1 } {
  var rng = random.new(seed)
  (cycle, most) = (2 * rng.between(5, 14), [3, 30][rng.below(2)])
  var question = random_station(edit rng, cycle, most)

  // A few officers have strayed to another start, or have left.
  edit counts = question.now[0]
  for _ in 0..rng.between(1, 5) {
    from = rng.below(cycle)
    if counts[from] == 0 { continue }
    counts[from] -= 1
    if rng.chance(0.8) { counts[rng.below(cycle)] += 1 }
  }

  size = moves_for(question, 400ms).roster.sum(starting => starting.sum())
  hired = size - question.now.sum(starting => starting.sum())
  if hired > 0 {
    expect page_for(Question { ..question, hire: hired - 1 }, 100ms) fails Mistake { .. }
  }
}

test "the page has the slow model's roster, or a bound that the model can't beat" (seed: u64)
    with Clock = FakeClock { step: 1 } {
  var rng = random.new(seed)
  question = random_mend(edit rng, 3, 2)
  days = question.patterns.map(drawn => drawn.bytes.map(mark => mark == 'X'))
  now = question.now.flat_map(counts => counts)
  for time_limit in [Duration.from_ms(rng.below(20)), 1h] {
    moves = moves_for(question, time_limit)
    counts = moves.roster.flat_map(starting => starting)
    (best, fewest) = best_mend(question.needs, days, 6, now, counts.sum())
    expect moves.at_least <= fewest <= moves.moved
    if time_limit == 1h { expect counts == best and moves.at_least == moves.moved }
  }
}

test "a page with barely enough recruits holds up, or else they're refused" (seed: u64)
    with Clock = FakeClock { step: 1 } {
  var rng = random.new(seed)
  question = random_mend(edit rng, 7, 30)
  time_limit = Duration.from_ms(rng.between(0, 1) * rng.below(40))
  usual = rework(question, page_for(question, time_limit))
  size_now = question.now.sum(counts => counts.sum())
  for size in max(usual.at_least - 1, size_now)..=usual.headcount {
    _ = moves_for(
      Question { ..question, hire: size - size_now },
      time_limit,
    ) catch Mistake(mistake) {
      expect size < usual.headcount
      expect mistake.message.contains("time ran out") == (size >= usual.at_least)
      continue
    }
  }
}

test "a page with plenty of recruits holds up wherever time runs out" (seed: u64)
    with Clock = FakeClock { step: 1 } {
  var rng = random.new(seed)
  most = if rng.chance(0.5) { 9 } else { 100_000_000 }
  question = random_mend(edit rng, 7, most)

  // No pattern here takes more than seven officers for each one that's needed.
  hire = rng.between(7 * most, 10 * most)
  time_limit = Duration.from_ms(rng.between(0, 1) * rng.below(200))
  _ = moves_for(Question { ..question, hire }, time_limit)
}

test "recruits are placed as the slow model says, and refused just when it finds them too few" (
  seed: u64,
) with Clock = FakeClock { step: 1 } {
  var rng = random.new(seed)
  hire = rng.below(4)
  question = Question { ..random_mend(edit rng, 3, 2), hire }
  days = question.patterns.map(drawn => drawn.bytes.map(mark => mark == 'X'))
  now = question.now.flat_map(counts => counts)
  headcount = fewest_officers(question.needs, days, 6)
  moves = moves_for(question, 1h) catch Mistake(mistake) {
    expect now.sum() + hire < headcount
    expect mistake.message.contains("it takes at least {headcount} to")
    return
  }

  expect (moves.roster.flat_map(starting => starting), moves.at_least)
    == best_mend(question.needs, days, 6, now, now.sum() + hire)
  expect moves.moved == moves.at_least
}

test "a bound in the thousands is stated on the way to the fewest moves"
    with Clock = FakeClock { step: 1 } {
  question = Question {
    needs: [17_001, 13_002, 15_003, 19_004, 14_005, 16_006, 11_007],
    patterns: ["XXXXX.."],
    now: [[0, 9000, 1000, 0, 9000, 0, 6000]],
  }

  // The headcount takes half of the readings, and the first walk takes 50 more.
  stopped = List.filled_by(200, ms => moves_for(question, Duration.from_ms(ms)))
  finished = moves_for(question, 1h)
  expect stopped.all(moves => moves.at_least <= finished.moved <= moves.moved)
  expect stopped.any(moves => 1000 <= moves.at_least < moves.moved)
}

const odd_pattern = "XXXX...XXX.XXX...XXXX......."

test "with a roster in use, the search for the headcount gets half the time"
    with Clock = FakeClock { step: 1 } {
  time_limit = each(700ms, 2s)
  began = Clock.monotonic()
  question = Question { needs: [35], patterns: [odd_pattern], now: [List.filled(28, 3)] }
  expect page_for(question, time_limit).contains("the best found before time ran out")
  expect time_limit / 2 <= Clock.monotonic() - began <= time_limit / 2 + 10ms
}

test "hiring fewer gets another quarter of the time, and the moves get the rest"
    with Clock = FakeClock { step: 1 } {
  began = Clock.monotonic()

  // It takes 71 officers, but 70 can't be ruled out in time.
  question = Question { needs: [35], patterns: [odd_pattern], now: [List.filled(28, 2)] }
  moves = moves_for(question, 8s)
  expect 6s <= Clock.monotonic() - began < 8s
  expect moves.roster[0].sum() == 71 and moves.at_least == moves.moved
}

test "mending stops at the time limit" with Clock = FakeClock { step: 1 } {
  time_limit = each(20ms, 150ms)
  began = Clock.monotonic()
  question = Question { needs: [35], patterns: [odd_pattern], now: [[71] + List.filled(27, 0)] }
  expect page_for(question, time_limit).contains("Time ran out.")
  expect time_limit <= Clock.monotonic() - began <= time_limit + 10ms
}

test "a size that's in the gap gets the whole time limit before it's refused"
    with Clock = FakeClock { step: 1 } {
  time_limit = each(700ms, 2s)
  began = Clock.monotonic()
  question = Question { needs: [35], patterns: [odd_pattern], now: [List.filled(28, 2)], hire: 14 }
  expect page_for(question, time_limit) fails Mistake { .. }
  expect time_limit <= Clock.monotonic() - began <= time_limit + 10ms
}
