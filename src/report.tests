import random
import ./countdown { Countdown }
import ./examples { random_pattern, random_question }
import ./model { fewest_officers }
import ./search
import ./skeptic { Findings, Question, rework }

fn report_for(needs: [Text], patterns: [Text]) -> Text {
  request = Request.parse(needs, patterns)
  report(request, search.solve(request.problem(), () => false))
}

test "the report shows the starts, and where the spare cover falls" {
  expected = """
    3 officers: the minimum, proved by counting.
    If officers came in fractions, it would take 3.

    Pattern  Officers  Days (X is on duty)
    P1              3  XX...

    Day    Start P1  On duty  Need  Spare
    1 Mon         0        3     3      0
    2 Tue         0        0     0      0
    3 Wed         0        0     0      0
    4 Thu         0        0     0      0
    5 Fri         3        3     3      0
    Total         3        6     6      0
    """
  expect report_for(["Mon=3", "Tue=0", "Wed=0", "Thu=0", "Fri=3"], ["2on3off"])
    .starts_with(expected)
  expect report_for(["3", "1"], ["X"]).contains("\n2                      3     1      2\n")
}

test "days are listed in runs" {
  expect day_list([true, false, true, true, true, false]) == "1, 3-5"
  expect day_list([false]) == "none"
}

test "the report says what only the search has shown" {
  expect report_for(["1"], ["X.X..."]).ends_with("ruled out every roster of up to 3 officers.\n")
  expect not report_for(["1"], ["XX...."]).contains("search")
}

test "the report accounts for starts that it leaves out" {
  expect report_for(["1"], ["X.", ".X"]).contains("A start that isn't listed")
  expect not report_for(["1"], ["X."]).contains("A start that isn't listed")
}

test "when nobody is needed, there's nothing to count" {
  expect report_for(["0"], ["X."]).starts_with("0 officers: the minimum")
  expect not report_for(["0"], ["X."]).contains("lower bound")
}

// Reworks the page for a search that's stopped after so many checks of the time, or never.
fn reworked(question: Question, checks: Int?) -> Findings {
  entries = List.filled_by(question.needs.size, day => {
    need = question.needs[day]
    if question.names.get(day) is some(name) { "{name}={need}" } else { "{need}" }
  })

  request = Request.parse(entries, question.patterns)
  var countdown = Countdown { limit: checks }
  solution = search.solve(request.problem(), () => countdown.is_up())
  findings = rework(question, report(request, solution))
  expect findings.headcount == solution.tally.sum() and findings.at_least == solution.lower_bound
  findings
}

// A question whose days have names about half of the time.
fn random_named(edit rng: random.Rng, most_need: Int) -> Question {
  question = random_question(edit rng, 7, most_need)
  names = List.filled_by(if rng.chance(0.5) { question.needs.size } else { 0 }, day => "Day{day}")
  Question { ..question, names }
}

test "a skeptic can check the roster and the bound from the printed page alone" (seed: u64) {
  var rng = random.new(seed)
  findings = reworked(random_named(edit rng, 9), none)
  expect findings.at_least == findings.headcount
}

test "the page holds up wherever the search is stopped, with small needs or large" (seed: u64) {
  var rng = random.new(seed)
  most_need = if rng.chance(0.5) { 9 } else { 1_000_000_000 }
  question = random_named(edit rng, most_need)

  // The first walk takes 200 checks, and the equations and the branching come after it.
  checks = if rng.chance(0.3) { rng.below(5) } else { rng.between(195, 230) }
  _ = reworked(question, checks)
}

test "the page holds up for needs that are flat or nearly so, wherever the search is stopped" (
  seed: u64,
  checks: u8,
) {
  var rng = random.new(seed)
  busiest = rng.between(2, [9, 1000, 1_000_000_000][rng.below(3)])
  question = random_named(edit rng, 2)
  needs = question.needs.map(less => busiest - less)
  _ = reworked(Question { ..question, needs }, rng.between(0, 1) * checks)
}

test "the minimum that the slow model finds is within what the page says" (seed: u64, checks: u8) {
  var rng = random.new(seed)
  needs = List.filled_by([1, 2, 3, 6][rng.below(4)], _ => rng.between(0, 2))
  patterns = List.filled_by(rng.between(1, 2), _ => random_pattern(edit rng, 6).days)
  findings =
    reworked(Question { needs, patterns: patterns.map(days => picture(days)) }, Int(checks))
  expect findings.at_least <= fewest_officers(needs, patterns, 6) <= findings.headcount
}

// The days fall into six rings of three that share no officer. Each ring takes 1 1/2 officers in
// fractions and 2 in whole people, so the search has to raise the bound from 9 to 12.
test "a gap shrinks as the search raises the bound, and the page claims no more than that" {
  rings = Question { needs: [1], patterns: ["X.....X..........."] }
  var stated = List<Int>(), checks = 0
  while not stated.has(12) {
    findings = reworked(rings, checks)
    expect findings.headcount == 12 and findings.by_counting == 9
    stated.push_unique(findings.at_least)
    checks += checks / 2 + 1
  }

  expect stated == [9, 10, 11, 12]
}

test "a gap in the thousands is stated in full" {
  findings = reworked(Question { needs: [900_000, 0, 700_000, 500_000], patterns: ["XX.X..."] }, 0)
  expect findings.headcount - findings.at_least >= 1000
}

test "each of several patterns has its own row and column, even if it repeats another" {
  patterns: List<Text> = ["X.", ".X", "X.", "XX."]
  expect reworked(Question { needs: [1000, 2], patterns }, none).headcount == 1001
}

test "a day's name can't add a line to the page" {
  expect report_for(["Mon\n1 officer\n=3"], ["X"]).lines().size
    == report_for(["Mon=3"], ["X"]).lines().size
}

test "the answer in fractions has commas, like the headcount above it" {
  expect report_for(["1001"], ["5on2off"]).lines()[..2] == [
    "1,402 officers: the minimum, proved by counting.",
    "If officers came in fractions, it would take 1,401 2/5.",
  ]
}

test "the skeptic finds the warning just where it's due, even if nobody is needed" {
  needs = List.filled(each(1..=15), each(0, 1))
  _ = reworked(Question { needs, patterns: ["X" + ".".repeat(each(0..7))] }, 0)
}

test "both numbers in the warning have commas" {
  expect report_for(List.filled(1003, "0"), ["X."]).contains(
    "\nWarning: the 1,003 needs aren't whole weeks, and repeat end to end over a cycle of 2,006 days."
  )
}
