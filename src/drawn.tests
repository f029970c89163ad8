// Questions that are drawn at random. The skeptic reworks each page, and the slow model checks the
// small ones.
import clock { FakeClock }
import random
import server/scenarios
import ./examples { random_pattern, random_question }
import ./main { cover, moves_for, page_for }
import ./model { best_mend, fewest_officers }
import ./pattern { picture }
import ./request { Mistake }
import ./skeptic { Question, rework }

// Writes the same pattern in runs and as a picture.
fn random_runs(edit rng: random.Rng) -> (Text, Text) {
  var runs = "", drawn = ""
  for _ in 0..rng.between(1, 2) {
    (on, off) = (rng.between(1, 2), rng.between(0, 2))
    runs.add("{on}on{off}off")
    drawn.add("X".repeat(on) + ".".repeat(off))
  }

  (runs, drawn)
}

// A question with a roster in use, in which about half of the starts are empty.
fn random_mend(edit rng: random.Rng, longest: Int, most: Int) -> Question {
  question = random_question(edit rng, longest, most)
  now = question.patterns.map(
    drawn => drawn.bytes.map(_ => rng.between(0, 1) * rng.between(0, most))
  )
  Question { ..question, now }
}

// A station whose roster covers every day, with little or nothing to spare.
fn random_station(edit rng: random.Rng, cycle: Int, most: Int) -> Question {
  lengths: List<Int> = if rng.chance(0.5) { [cycle] } else { [cycle, cycle / 2] }
  patterns = lengths.map(length => picture(random_pattern(edit rng, length).days))
  now = lengths.map(length => List.filled_by(length, _ => rng.between(1, most)))
  station = Question { needs: [], patterns, now }
  needs = List.filled_by(cycle, day => station.on_duty(now, day) - Int(rng.chance(0.2)))
  Question { ..station, needs }
}

test "the page answers the question that was typed" (seed: u64, has_time: Bool) with scenarios {
  var rng = random.new(seed)
  needs = List.filled_by(rng.between(1, 4), _ => rng.between(0, 30))
  names = List.filled_by(needs.size, day => "Day{day}")
  patterns = List.filled_by(rng.between(1, 2), _ => random_runs(edit rng))
  arguments = patterns.map(((runs, _)) => "-p {runs}")
    + List.filled_by(needs.size, day => "{names[day]}={needs[day]}")
  run = cover(arguments.join(" ") + if has_time { "" } else { " -t 0s" })
  expect run.exit_code == 0 and run.stderr == ""
  question = Question { needs, names, patterns: patterns.map(((_, drawn)) => drawn) }
  findings = rework(question, run.stdout)
  expect findings.at_least == findings.headcount or not has_time
}

test "a mended page holds up wherever time runs out, with small counts or large" (seed: u64)
    with Clock = FakeClock { step: 1 } {
  var rng = random.new(seed)
  most = if rng.chance(0.5) { 9 } else { 1_000_000_000 }
  question = random_mend(edit rng, 7, most)
  _ = moves_for(question, Duration.from_ms(rng.between(0, 1) * rng.below(200)))
}

test "vacancies bring no needless hire, wherever time runs out" (seed: u64)
    with Clock = FakeClock { step: 1 } {
  var rng = random.new(seed)
  (cycle, most) = (2 * rng.between(1, 6), [3, 100, 50_000_000][rng.below(3)])
  var question = random_station(edit rng, cycle, most)
  for _ in 0..[1, 1, 2, 20][rng.below(4)] {
    edit counts = question.now[rng.below(question.now.size)]
    start = rng.below(counts.size)
    if counts[start] > 0 { counts[start] -= 1 }
  }

  _ = moves_for(question, Duration.from_ms(rng.between(0, 1) * rng.below(300)))
}

test "it hires no more than a much shorter run with --hire shows to be enough" (seed: u64)
    with Clock = FakeClock { step: 1 } {
  var rng = random.new(seed)
  (cycle, most) = (2 * rng.between(5, 14), [3, 30][rng.below(2)])
  var question = random_station(edit rng, cycle, most)

  // A few officers have strayed to another start, or have left.
  edit counts = question.now[0]
  for _ in 0..rng.between(1, 5) {
    from = rng.below(cycle)
    if counts[from] == 0 { continue }
    counts[from] -= 1
    if rng.chance(0.8) { counts[rng.below(cycle)] += 1 }
  }

  size = moves_for(question, 400ms).roster.sum(starting => starting.sum())
  hired = size - question.now.sum(starting => starting.sum())
  if hired > 0 {
    expect page_for(Question { ..question, hire: hired - 1 }, 100ms) fails Mistake { .. }
  }
}

test "the page has the slow model's roster, or a bound that the model can't beat" (seed: u64)
    with Clock = FakeClock { step: 1 } {
  var rng = random.new(seed)
  question = random_mend(edit rng, 3, 2)
  days = question.patterns.map(drawn => drawn.bytes.map(mark => mark == 'X'))
  now = question.now.flat_map(counts => counts)
  for time_limit in [Duration.from_ms(rng.below(20)), 1h] {
    moves = moves_for(question, time_limit)
    counts = moves.roster.flat_map(starting => starting)
    (best, fewest) = best_mend(question.needs, days, 6, now, counts.sum())
    expect moves.at_least <= fewest <= moves.moved
    if time_limit == 1h { expect counts == best and moves.at_least == moves.moved }
  }
}

test "a page with barely enough recruits holds up, or else they're refused" (seed: u64)
    with Clock = FakeClock { step: 1 } {
  var rng = random.new(seed)
  question = random_mend(edit rng, 7, 30)
  time_limit = Duration.from_ms(rng.between(0, 1) * rng.below(40))
  usual = rework(question, page_for(question, time_limit))
  size_now = question.now.sum(counts => counts.sum())
  for size in max(usual.at_least - 1, size_now)..=usual.headcount {
    _ = moves_for(
      Question { ..question, hire: size - size_now },
      time_limit,
    ) catch Mistake(mistake) {
      expect size < usual.headcount
      expect mistake.message.contains("time ran out") == (size >= usual.at_least)
      continue
    }
  }
}

test "a page with plenty of recruits holds up wherever time runs out" (seed: u64)
    with Clock = FakeClock { step: 1 } {
  var rng = random.new(seed)
  most = if rng.chance(0.5) { 9 } else { 100_000_000 }
  question = random_mend(edit rng, 7, most)

  // No pattern here takes more than seven officers for each one that's needed.
  hire = rng.between(7 * most, 10 * most)
  time_limit = Duration.from_ms(rng.between(0, 1) * rng.below(200))
  _ = moves_for(Question { ..question, hire }, time_limit)
}

test "recruits are placed as the slow model says, and refused just when it finds them too few" (
  seed: u64,
) with Clock = FakeClock { step: 1 } {
  var rng = random.new(seed)
  hire = rng.below(4)
  question = Question { ..random_mend(edit rng, 3, 2), hire }
  days = question.patterns.map(drawn => drawn.bytes.map(mark => mark == 'X'))
  now = question.now.flat_map(counts => counts)
  headcount = fewest_officers(question.needs, days, 6)
  moves = moves_for(question, 1h) catch Mistake(mistake) {
    expect now.sum() + hire < headcount
    expect mistake.message.contains("it takes at least {headcount} to")
    return
  }

  expect (moves.roster.flat_map(starting => starting), moves.at_least)
    == best_mend(question.needs, days, 6, now, now.sum() + hire)
  expect moves.moved == moves.at_least
}
