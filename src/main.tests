// These tests run the real main on a simulated machine.
import clock { FakeClock }
import random
import server/scenarios { CommandResult, run_command, start_command }
import ./examples { random_pattern }
import ./model { best_mend, fewest_officers }
import ./pattern { picture }
import ./skeptic { Moves, Question, rework }

// The needs of the README's example.
pub const week = "Mon=17 Tue=13 Wed=15 Thu=19 Fri=14 Sat=16 Sun=11"

const pages = embed "../test/pages/"

fn with_tool(scene: fn()) { scenarios.run(main, autostart: false, scene) }

// Runs the command with these arguments, which are quoted as in a shell.
pub fn cover(arguments: Str) -> CommandResult {
  var run = CommandResult {}
  with_tool(() => { run = run_command(arguments) })
  run
}

// A run that prints the page of this name in test/pages.
pub fn page(name: Str) -> CommandResult {
  (_, text) = pages.first_where(((file, _)) => file == "{name}.out") else panic("no such page")
  CommandResult { stdout: text.utf8_lossy() }
}

fn refusal(message: Str) -> CommandResult {
  CommandResult { exit_code: 2, stderr: "cover: {message}\n" }
}

// Writes the same pattern in runs and as a picture.
fn random_runs(edit rng: random.Rng) -> (Text, Text) {
  var runs = "", drawn = ""
  for _ in 0..rng.between(1, 2) {
    (on, off) = (rng.between(1, 2), rng.between(0, 2))
    runs.add("{on}on{off}off")
    drawn.add("X".repeat(on) + ".".repeat(off))
  }

  (runs, drawn)
}

test "the page answers the question that was typed" (seed: u64, has_time: Bool) with scenarios {
  var rng = random.new(seed)
  needs = List.filled_by(rng.between(1, 4), _ => rng.between(0, 30))
  names = List.filled_by(needs.size, day => "Day{day}")
  patterns = List.filled_by(rng.between(1, 2), _ => random_runs(edit rng))
  arguments = patterns.map(((runs, _)) => "-p {runs}")
    + List.filled_by(needs.size, day => "{names[day]}={needs[day]}")
  with_tool(() => {
    run = run_command(arguments.join(" ") + if has_time { "" } else { " -t 0s" })
    expect run.exit_code == 0 and run.stderr == ""
    question = Question { needs, names, patterns: patterns.map(((_, drawn)) => drawn) }
    findings = rework(question, run.stdout)
    expect findings.at_least == findings.headcount or not has_time
  })
}

test "the search gets 10 seconds unless the planner says otherwise" {
  expect Options { needs: [], patterns: [] }.time_limit() == 10s
  expect Options { needs: [], patterns: [], time_limits: [1h, 2s] }.time_limit() == 2s
}

// This clock moves on a millisecond each time that it's read, however fast or slow the machine is.
test "the search stops at its time limit" with Clock = FakeClock { step: 1 } {
  time_limit = each(700ms, 2s)
  began = Clock.monotonic()
  output = answer(Options {
    needs: ["35"],
    patterns: ["4on3off3on1off3on3off4on7off"],
    time_limits: [time_limit],
  })

  expect time_limit <= Clock.monotonic() - began <= time_limit + 10ms
  expect output == page("odd-need").stdout
}

test "mistakes are explained" with scenarios {
  with_tool(() => {
    expect run_command("-p 5on2off") == refusal("give the officers needed on each day, as in 4 4 6")
    expect run_command("4 4 6") == refusal("give a duty pattern, as in --pattern 5on2off")
    expect run_command("-p ... 4") == refusal(`pattern "...": it has no day on duty`)
    expect run_command("-p X. -4")
      == refusal(`need "-4": write a whole number from 0 to 1000000000, as in 17 or Mon=17`)
    expect run_command("-p 400on1off -p 399on1off 4")
      == refusal("the needs and the patterns take more than 100,000 days to line up again")
    expect run_command("-p 3000on163off 4")
      == refusal("the cycle's days times the patterns' days come to more than 10,000,000")
    expect run_command("-p X. 4 --time-limit soon").exit_code == 2
    expect run_command("--help").stdout.contains("usage")
  })
}

test "a reader that goes away ends the tool with 141" with scenarios {
  with_tool(() => {
    process = start_command("-p X. 1")
    process.close_output()
    expect process.wait_for_exit(1m) == 141
  })
}

test "a week that's quoted as one argument isn't taken for one day" with scenarios {
  with_tool(() => {
    expect run_command(`-p 5on2off "17 13 15 19 14 16 Sun=11"`) == refusal(
      `need "17 13 15 19 14 16 Sun=11" could be several days: give each its own argument, `
        + "or write the name as in Jan 8 or 8-Jan"
    )
  })
}

fn order_refusal(first: Str, second: Str) -> CommandResult {
  refusal(
    "\"{first}\" is followed by \"{second}\", which isn't the next day: "
      + "list the weekdays in order, and give 0 for a day that needs nobody"
  )
}

test "weekdays that are out of order are refused" with scenarios {
  with_tool(() => {
    expect run_command("-p 5on2off Fri=14 Mon=17 Sat=16 Sun=11 Thu=19 Tue=13 Wed=15")
      == order_refusal("Fri", "Mon")
    expect run_command("-p 5on2off monday=5 WEDNESDAY=5 Friday=5")
      == order_refusal("monday", "WEDNESDAY")
  })
}

fn comma_refusal(pattern: Str) -> CommandResult {
  refusal(
    "pattern \"{pattern}\": a comma could join runs or separate patterns, "
      + "so leave it out, or give each pattern its own -p"
  )
}

test "two patterns with a comma between them aren't taken for one" with scenarios {
  with_tool(() => {
    expect run_command("-p 5on2off,4on3off 17 13 15 19 14 16 11")
      == comma_refusal("5on2off,4on3off")
    expect run_command("-p 5on2off, 4on3off 17 13 15 19 14 16 11") == comma_refusal("5on2off,")
    expect run_command(`-p "2 on 2 off, 3 on 2 off, 2 on 3 off" 4`)
      == comma_refusal("2 on 2 off, 3 on 2 off, 2 on 3 off")
  })
}

test "a --now with too few counts is refused" with scenarios {
  with_tool(() => {
    expect run_command(`-p 5on2off --now "4 3 4 3 4 3" 17 13 15 19 14 16 11`) == refusal(
      `--now "4 3 4 3 4 3": its pattern has 7 days, `
        + "so give a count for each, all in one pair of quotes, or a lone 0"
    )
  })
}

test "a count that the shell splits off at a comma isn't blamed as a need" with scenarios {
  with_tool(() => {
    expect run_command("-p XX. --now 4, 3, 4 5 5 5") == refusal(
      `--now "4,": write whole numbers from 0 to 1000000000, `
        + `with spaces between them, as in "4 3 4 3 4 3 3"`
    )
    expect run_command("--help").stdout.contains("--now 0")
  })
}

test "a --hire that's alone or isn't a count is refused" with scenarios {
  with_tool(() => {
    needs = "Mon=17 Tue=13 Wed=15 Thu=19 Fri=14 Sat=16 Sun=11"
    expect run_command("-p 5on2off --hire 25 {needs}") == refusal(
      "--hire adds to the roster in use, so give --now too, or --now 0 for a new station"
    )
    for text in ["1,000", "-1", "1000000001", ""] {
      expect run_command("-p 5on2off --now \"4 3 4 3 4 3 3\" --hire \"{text}\" {needs}")
        == refusal("--hire \"{text}\": write a whole number from 0 to 1000000000, as in 2")
    }

    expect run_command("--help").stdout.contains("--now 0 --hire 25")
  })
}

fn second_hire_refusal() -> CommandResult {
  refusal("give --hire once, for all the patterns together")
}

test "a second --hire is refused" with scenarios {
  with_tool(() => {
    expect run_command(
      `-p 5on2off --now "4 3 4 3 4 3 3" --hire 2 -p 4on3off --now 0 --hire 3 17 13 15 19 14 16 11`
    ) == second_hire_refusal()
  })
}

test "--hire is taken once, wherever it stands and however it's written" (seed: u64)
    with scenarios {
  var rng = random.new(seed)
  var arguments: List<Text> = ["-p X.", "--now 0", "-p X", "--now 5", "-t 0s", "-t 1s", "3"]
  hires = List.filled_by(rng.between(1, 3), _ => rng.below(3))
  for hire in hires {
    arguments.insert(
      rng.below(arguments.size + 1),
      if rng.chance(0.5) { "--hire {hire}" } else { "--hire={hire}" },
    )
  }

  with_tool(() => {
    run = run_command(arguments.join(" "))
    if hires is [hire] {
      expect run.stdout.contains("with 0 moved and {hire} hired.")
    } else {
      expect run == second_hire_refusal()
    }
  })
}

test "too few recruits bring no roster, since it would leave a day short" with scenarios {
  with_tool(() => {
    question = `-p 5on2off --now "3 3 3 3 3 3 3" Mon=17 Tue=13 Wed=15 Thu=19 Fri=14 Sat=16 Sun=11`
    for hire in [0, 1] {
      expect run_command("{question} --hire {hire}") == refusal(
        "with --hire there would be {21 + hire} officers, but it takes at least 23 to cover every day. "
          + "Hiring 2 would be enough"
      )
    }

    expect run_command("{question} --hire 2") == page("two-hired")
  })
}

test "a size that hasn't been ruled out isn't called too small" with scenarios {
  with_tool(() => {
    expect run_command("-p X.X... --now 0 --hire 3 -t 0s 1") == refusal(
      "with --hire there would be 3 officers, but time ran out before so few were found to cover every day. "
        + "A longer --time-limit may settle it. Hiring 4 would be enough"
    )
    expect run_command("-p X.X... --now 0 --hire 2 -t 0s 1").stderr.contains("at least 3 to")
    expect run_command("-p X.X... --now 0 --hire 3 1").stderr.contains("at least 4 to")
  })
}

pub fn page_for(question: Question, time_limit: Duration) -> Text {
  answer(Options {
    needs: question.needs.map(need => "{need}"),
    patterns: question.patterns,
    now: question.now.map(counts => counts.map(count => "{count}").join(" ")),
    hire: question.hire.map(hire => "{hire}"),
    time_limits: [time_limit],
  })
}

fn moves_for(question: Question, time_limit: Duration) -> Moves {
  rework(question, page_for(question, time_limit)).moves else panic("a roster is in use")
}

fn random_mend(edit rng: random.Rng, longest: Int, most: Int) -> Question {
  needs = List.filled_by(rng.between(1, longest), _ => rng.between(0, most))
  lengths = List.filled_by(rng.between(1, 2), _ => rng.between(1, longest))
  patterns = lengths.map(length => picture(random_pattern(edit rng, length).days))
  now = lengths.map(length => List.filled_by(length, _ => rng.between(0, 1) * rng.between(0, most)))
  Question { needs, patterns, now }
}

test "a mended page holds up wherever time runs out, with small counts or large" (seed: u64)
    with Clock = FakeClock { step: 1 } {
  var rng = random.new(seed)
  most = if rng.chance(0.5) { 9 } else { 1_000_000_000 }
  question = random_mend(edit rng, 7, most)
  _ = moves_for(question, Duration.from_ms(rng.between(0, 1) * rng.below(200)))
}

// A station whose roster covers every day, with little or nothing to spare.
fn random_station(edit rng: random.Rng, cycle: Int, most: Int) -> Question {
  lengths: List<Int> = if rng.chance(0.5) { [cycle] } else { [cycle, cycle / 2] }
  patterns = lengths.map(length => picture(random_pattern(edit rng, length).days))
  now = lengths.map(length => List.filled_by(length, _ => rng.between(1, most)))
  station = Question { needs: [], patterns, now }
  needs = List.filled_by(cycle, day => station.on_duty(now, day) - Int(rng.chance(0.2)))
  Question { ..station, needs }
}

test "vacancies bring no needless hire, wherever time runs out" (seed: u64)
    with Clock = FakeClock { step: 1 } {
  var rng = random.new(seed)
  (cycle, most) = (2 * rng.between(1, 6), [3, 100, 50_000_000][rng.below(3)])
  var question = random_station(edit rng, cycle, most)
  for _ in 0..[1, 1, 2, 20][rng.below(4)] {
    edit counts = question.now[rng.below(question.now.size)]
    start = rng.below(counts.size)
    if counts[start] > 0 { counts[start] -= 1 }
  }

  _ = moves_for(question, Duration.from_ms(rng.between(0, 1) * rng.below(300)))
}

test "it hires no more than a much shorter run with --hire shows to be enough" (seed: u64)
    with Clock = FakeClock { step: 1 } {
  var rng = random.new(seed)
  (cycle, most) = (2 * rng.between(5, 14), [3, 30][rng.below(2)])
  var question = random_station(edit rng, cycle, most)

  // A few officers have strayed to another start, or have left.
  edit counts = question.now[0]
  for _ in 0..rng.between(1, 5) {
    from = rng.below(cycle)
    if counts[from] == 0 { continue }
    counts[from] -= 1
    if rng.chance(0.8) { counts[rng.below(cycle)] += 1 }
  }

  size = moves_for(question, 400ms).roster.sum(starting => starting.sum())
  hired = size - question.now.sum(starting => starting.sum())
  if hired > 0 {
    expect page_for(Question { ..question, hire: hired - 1 }, 100ms) fails Mistake { .. }
  }
}

test "the page has the slow model's roster, or a bound that the model can't beat" (seed: u64)
    with Clock = FakeClock { step: 1 } {
  var rng = random.new(seed)
  question = random_mend(edit rng, 3, 2)
  days = question.patterns.map(drawn => drawn.bytes.map(mark => mark == 'X'))
  now = question.now.flat_map(counts => counts)
  for time_limit in [Duration.from_ms(rng.below(20)), 1h] {
    moves = moves_for(question, time_limit)
    counts = moves.roster.flat_map(starting => starting)
    (best, fewest) = best_mend(question.needs, days, 6, now, counts.sum())
    expect moves.at_least <= fewest <= moves.moved
    if time_limit == 1h { expect counts == best and moves.at_least == moves.moved }
  }
}

test "a page with barely enough recruits holds up, or else they're refused" (seed: u64)
    with Clock = FakeClock { step: 1 } {
  var rng = random.new(seed)
  question = random_mend(edit rng, 7, 30)
  time_limit = Duration.from_ms(rng.between(0, 1) * rng.below(40))
  usual = rework(question, page_for(question, time_limit))
  size_now = question.now.sum(counts => counts.sum())
  for size in max(usual.at_least - 1, size_now)..=usual.headcount {
    _ = moves_for(
      Question { ..question, hire: size - size_now },
      time_limit,
    ) catch Mistake(mistake) {
      expect size < usual.headcount
      expect mistake.message.contains("time ran out") == (size >= usual.at_least)
      continue
    }
  }
}

test "a page with plenty of recruits holds up wherever time runs out" (seed: u64)
    with Clock = FakeClock { step: 1 } {
  var rng = random.new(seed)
  most = if rng.chance(0.5) { 9 } else { 100_000_000 }
  question = random_mend(edit rng, 7, most)

  // No pattern here takes more than seven officers for each one that's needed.
  hire = rng.between(7 * most, 10 * most)
  time_limit = Duration.from_ms(rng.between(0, 1) * rng.below(200))
  _ = moves_for(Question { ..question, hire }, time_limit)
}

test "recruits are placed as the slow model says, and refused just when it finds them too few" (
  seed: u64,
) with Clock = FakeClock { step: 1 } {
  var rng = random.new(seed)
  hire = rng.below(4)
  question = Question { ..random_mend(edit rng, 3, 2), hire }
  days = question.patterns.map(drawn => drawn.bytes.map(mark => mark == 'X'))
  now = question.now.flat_map(counts => counts)
  headcount = fewest_officers(question.needs, days, 6)
  moves = moves_for(question, 1h) catch Mistake(mistake) {
    expect now.sum() + hire < headcount
    expect mistake.message.contains("it takes at least {headcount} to")
    return
  }

  expect (moves.roster.flat_map(starting => starting), moves.at_least)
    == best_mend(question.needs, days, 6, now, now.sum() + hire)
  expect moves.moved == moves.at_least
}

test "a bound in the thousands is stated on the way to the fewest moves"
    with Clock = FakeClock { step: 1 } {
  question = Question {
    needs: [17_001, 13_002, 15_003, 19_004, 14_005, 16_006, 11_007],
    patterns: ["XXXXX.."],
    now: [[0, 9000, 1000, 0, 9000, 0, 6000]],
  }

  // The headcount takes half of the readings, and the first walk takes 50 more.
  stopped = List.filled_by(200, ms => moves_for(question, Duration.from_ms(ms)))
  finished = moves_for(question, 1h)
  expect stopped.all(moves => moves.at_least <= finished.moved <= moves.moved)
  expect stopped.any(moves => 1000 <= moves.at_least < moves.moved)
}

const odd_pattern = "XXXX...XXX.XXX...XXXX......."

test "with a roster in use, the search for the headcount gets half the time"
    with Clock = FakeClock { step: 1 } {
  time_limit = each(700ms, 2s)
  began = Clock.monotonic()
  question = Question { needs: [35], patterns: [odd_pattern], now: [List.filled(28, 3)] }
  expect page_for(question, time_limit).contains("the best found before time ran out")
  expect time_limit / 2 <= Clock.monotonic() - began <= time_limit / 2 + 10ms
}

test "hiring fewer gets another quarter of the time, and the moves get the rest"
    with Clock = FakeClock { step: 1 } {
  began = Clock.monotonic()

  // It takes 71 officers, but 70 can't be ruled out in time.
  question = Question { needs: [35], patterns: [odd_pattern], now: [List.filled(28, 2)] }
  moves = moves_for(question, 8s)
  expect 6s <= Clock.monotonic() - began < 8s
  expect moves.roster[0].sum() == 71 and moves.at_least == moves.moved
}

test "mending stops at the time limit" with Clock = FakeClock { step: 1 } {
  time_limit = each(20ms, 150ms)
  began = Clock.monotonic()
  question = Question { needs: [35], patterns: [odd_pattern], now: [[71] + List.filled(27, 0)] }
  expect page_for(question, time_limit).contains("Time ran out.")
  expect time_limit <= Clock.monotonic() - began <= time_limit + 10ms
}

test "a size that's in the gap gets the whole time limit before it's refused"
    with Clock = FakeClock { step: 1 } {
  time_limit = each(700ms, 2s)
  began = Clock.monotonic()
  question = Question { needs: [35], patterns: [odd_pattern], now: [List.filled(28, 2)], hire: 14 }
  expect page_for(question, time_limit) fails Mistake { .. }
  expect time_limit <= Clock.monotonic() - began <= time_limit + 10ms
}
