// The questions that the real main refuses, and what it says.
import random
import server/scenarios { CommandResult }
import ./main { cover, page, week }

with scenarios

fn refusal(message: Str) -> CommandResult {
  CommandResult { exit_code: 2, stderr: "cover: {message}\n" }
}

fn order_refusal(first: Str, second: Str) -> CommandResult {
  refusal(
    "\"{first}\" is followed by \"{second}\", which isn't the next day: "
      + "list the weekdays in order, and give 0 for a day that needs nobody"
  )
}

fn comma_refusal(pattern: Str) -> CommandResult {
  refusal(
    "pattern \"{pattern}\": a comma could join runs or separate patterns, "
      + "so leave it out, or give each pattern its own -p"
  )
}

fn second_hire_refusal() -> CommandResult {
  refusal("give --hire once, for all the patterns together")
}

test "mistakes are explained" {
  expect cover("-p 5on2off") == refusal("give the officers needed on each day, as in 4 4 6")
  expect cover("4 4 6") == refusal("give a duty pattern, as in --pattern 5on2off")
  expect cover("-p ... 4") == refusal(`pattern "...": it has no day on duty`)
  expect cover("-p X. -4")
    == refusal(`need "-4": write a whole number from 0 to 1000000000, as in 17 or Mon=17`)
  expect cover("-p 400on1off -p 399on1off 4")
    == refusal("the needs and the patterns take more than 100,000 days to line up again")
  expect cover("-p 3000on163off 4")
    == refusal("the cycle's days times the patterns' days come to more than 10,000,000")
  expect cover("-p X. 4 --time-limit soon").exit_code == 2
  expect cover("--help").stdout.contains("usage")
}

test "a week that's quoted as one argument isn't taken for one day" {
  expect cover("-p 5on2off '17 13 15 19 14 16 Sun=11'") == refusal(
    `need "17 13 15 19 14 16 Sun=11" could be several days: give each its own argument, `
      + "or write the name as in Jan 8 or 8-Jan"
  )
}

test "weekdays that are out of order are refused" {
  expect cover("-p 5on2off Fri=14 Mon=17 Sat=16 Sun=11 Thu=19 Tue=13 Wed=15")
    == order_refusal("Fri", "Mon")
  expect cover("-p 5on2off monday=5 WEDNESDAY=5 Friday=5") == order_refusal("monday", "WEDNESDAY")
}

test "two patterns with a comma between them aren't taken for one" {
  expect cover("-p 5on2off,4on3off 17 13 15 19 14 16 11") == comma_refusal("5on2off,4on3off")
  expect cover("-p 5on2off, 4on3off 17 13 15 19 14 16 11") == comma_refusal("5on2off,")
  expect cover("-p '2 on 2 off, 3 on 2 off, 2 on 3 off' 4")
    == comma_refusal("2 on 2 off, 3 on 2 off, 2 on 3 off")
}

test "a --now with too few counts is refused" {
  expect cover("-p 5on2off --now '4 3 4 3 4 3' 17 13 15 19 14 16 11") == refusal(
    `--now "4 3 4 3 4 3": its pattern has 7 days, `
      + "so give a count for each, all in one pair of quotes, or a lone 0"
  )
}

test "a count that the shell splits off at a comma isn't blamed as a need" {
  expect cover("-p XX. --now 4, 3, 4 5 5 5") == refusal(
    `--now "4,": write whole numbers from 0 to 1000000000, `
      + `with spaces between them, as in "4 3 4 3 4 3 3"`
  )
  expect cover("--help").stdout.contains("--now 0")
}

test "a --hire that's alone or isn't a count is refused" {
  expect cover("-p 5on2off --hire 25 {week}")
    == refusal("--hire adds to the roster in use, so give --now too, or --now 0 for a new station")
  for text in ["1,000", "-1", "1000000001", ""] {
    expect cover("-p 5on2off --now '4 3 4 3 4 3 3' --hire '{text}' {week}")
      == refusal("--hire \"{text}\": write a whole number from 0 to 1000000000, as in 2")
  }

  expect cover("--help").stdout.contains("--now 0 --hire 25")
}

test "a mistake in --hire is reported ahead of one in the needs" {
  expect cover("-p 5on2off --now 0 --hire two Mon=17 Wed=many")
    == refusal(`--hire "two": write a whole number from 0 to 1000000000, as in 2`)
}

test "a second --hire is refused" {
  expect cover(
    "-p 5on2off --now '4 3 4 3 4 3 3' --hire 2 -p 4on3off --now 0 --hire 3 17 13 15 19 14 16 11"
  ) == second_hire_refusal()
}

test "--hire is taken once, wherever it stands and however it's written" (seed: u64) {
  var rng = random.new(seed)
  var arguments: List<Text> = ["-p X.", "--now 0", "-p X", "--now 5", "-t 0s", "-t 1s", "3"]
  hires = List.filled_by(rng.between(1, 3), _ => rng.below(3))
  for hire in hires {
    arguments.insert(
      rng.below(arguments.size + 1),
      if rng.chance(0.5) { "--hire {hire}" } else { "--hire={hire}" },
    )
  }

  run = cover(arguments.join(" "))
  if hires is [hire] {
    expect run.stdout.contains("with 0 moved and {hire} hired.")
  } else {
    expect run == second_hire_refusal()
  }
}

test "too few recruits bring no roster, since it would leave a day short" {
  question = "-p 5on2off --now '3 3 3 3 3 3 3' {week}"
  for hire in [0, 1] {
    expect cover("{question} --hire {hire}") == refusal(
      "with --hire there would be {21 + hire} officers, but it takes at least 23 to cover every day. "
        + "Hiring 2 would be enough"
    )
  }

  expect cover("{question} --hire 2") == page("two-hired")
}

test "a size that hasn't been ruled out isn't called too small" {
  expect cover("-p X.X... --now 0 --hire 3 -t 0s 1") == refusal(
    "with --hire there would be 3 officers, but time ran out before so few were found to cover every day. "
      + "A longer --time-limit may settle it. Hiring 4 would be enough"
  )
  expect cover("-p X.X... --now 0 --hire 2 -t 0s 1").stderr.contains("at least 3 to")
  expect cover("-p X.X... --now 0 --hire 3 1").stderr.contains("at least 4 to")
}
