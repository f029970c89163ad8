import random

test "a day may have a name, which repeats with its need" {
  request = Request.parse(["Mon=17", "0", "=1000000000"], ["X."])
  expect request.problem().needs == [17, 0, 1_000_000_000, 17, 0, 1_000_000_000]
  expect [0, 1, 2, 3].map(day => request.label(day)) == ["1 Mon", "2", "3", "4 Mon"]
}

test "a need is a whole number in range" {
  text = each("-1", "2.5", "1,200", "1000000001", "99999999999999999999", "Mon", "Mon=", "")
  expect Request.parse([text], ["X."]) fails Mistake { .. }
}

test "several needs in one argument are refused, and none is swallowed by a name" {
  text = each("Mon=17,Tue=13", "17,Tue=13", "Mon=17 Tue=13", "Mon=17;Tue=13")
  expect Request.parse([text], ["X."]) fails Mistake { .. }
}

test "a name may hold spaces and numbers, unless it starts like a list of needs" {
  name = each("Jan 8", "8-Jan", "8th Jan", "Fri 8 Jan", "8", "8/1", "2027-01-08", "Week 2 Mon")
  expect Request.parse(["{name}=5"], ["X."]).days == [Day { name, need: 5 }]
  expect Request.parse(["8 Jan=5"], ["X."]) fails Mistake { .. }
}

test "however several days are listed in one argument, they're never read as one" (
  first: (Need, Bool),
  others: List<(Need, Bool)>,
  last: (Need, Bool),
) {
  entries = ([first] + others + [last]).map(((need, is_named)) => if is_named {
    "Mon={need}"
  } else {
    "{need}"
  })

  for separator in [" ", "  ", "\t", "\n", "\r\n", "\u{a0}", ",", ", ", ";", "; ", "|", " | "] {
    for margin in ["", separator] {
      expect Request.parse([margin + entries.join(separator)], ["X."]) fails Mistake { .. }
    }
  }
}

test "whatever mark is put between two patterns, they're never read as one" (
  first: (u8, u8),
  second: (u8, u8),
) {
  patterns = [first, second].map(((on, off)) => "{Int(on) + 1}on{off}off")
  for code in 33..127 {
    mark = Char(u8(code))
    if mark.is_digit() { continue }  // It would be part of the second pattern's first number.
    for separator in ["{mark}", "{mark} ", " {mark} "] {
      expect Request.parse(["1"], [patterns.join(separator)]) fails Mistake { .. }
    }
  }
}

fn mistake_in(needs: [Text], patterns: [Text]) -> Text? {
  _ = Request.parse(needs, patterns) catch e { return e.message }
  none
}

test "a comma is refused by name, wherever it stands and whatever else is wrong" (
  before: Text,
  after: Text,
  needs: List<Text>,
) {
  written = "{before},{after}"
  message = "pattern \"{written}\": a comma could join runs or separate patterns, "
    + "so leave it out, or give each pattern its own -p"
  expect mistake_in(["1"], ["X.", written]) == message
  expect mistake_in(needs, [written]) == message
}

const week: List<Text> = [
  "monday", "tuesday", "wednesday", "thursday", "friday", "saturday", "sunday",
]

const labels: List<Text> = [
  "", "Tues", "Thurs", "Mo", "Mon-Fri", "Mondays", "Sun.", " Sat", "Fri 8",
]

fn random_spelling(edit rng: random.Rng, weekday: Int) -> Text {
  word = if rng.chance(0.5) { week[weekday][..3] } else { week[weekday][..] }
  var spelled = ""
  for letter in word.bytes {
    spelled.push_char(Char(if rng.chance(0.5) { letter.upper_ascii() } else { letter }))
  }

  spelled
}

test "needs are refused just when neighbouring weekdays are out of order, by the first such pair" (
  seed: u64,
) {
  var rng = random.new(seed), weekday = rng.below(7)
  var needs = List<Text>(), before: Text? = none, first_pair: Text? = none
  for _ in 0..rng.between(1, 16) {
    step = if rng.chance(0.85) { 1 } else { rng.below(7) }
    weekday = (weekday + step) % 7
    if rng.chance(0.2) {
      needs.push(if rng.chance(0.3) { "1" } else { "{labels[rng.below(labels.size)]}=1" })
      before = none
      continue
    }

    name = random_spelling(edit rng, weekday)
    if first_pair is none and step != 1 and before is some(earlier) {
      first_pair = "\"{earlier}\" is followed by \"{name}\""
    }

    needs.push("{name}={rng.below(2)}")
    before = name
  }

  expect mistake_in(needs, ["X."]).map(message => "{message.cut(',').0}") == first_pair
}

test "needs and patterns are both required" {
  expect Request.parse([], ["X."]) fails Mistake { .. }
  expect Request.parse(["1"], []) fails Mistake { .. }
}

test "each --now goes with its pattern, and a lone 0 is nobody" {
  request = Request.parse(["1"], ["X.", "XX.", "X"], [" 4  1000000000 ", "0", "7"])
  expected: List<List<Int>> = [[4, 1_000_000_000], [0, 0, 0], [7]]
  expect request.in_use?.roster == expected
  expect Request.parse(["1"], ["X."]).in_use is none
}

fn blames_now(needs: [Text], patterns: [Text], now: [Text]) -> Bool {
  _ = Request.parse(needs, patterns, now) catch e { return e.message.contains("--now") }
  false
}

test "a --now that isn't a count for each day is refused by name" {
  text = each(
    "",
    " ",
    "4",
    "0 0",
    "4 3 4 3",
    "4 3 -1",
    "4 3 +1",
    "4 3 1.0",
    "4 3 1000000001",
    "4 3 99999999999999999999",
    "4,3,4",
    "4, 3, 4",
    "4 3 1,000",
    "0,",
    "4\t3\t4",
    "4 3 4\n",
    "4 3 x",
  )
  expect blames_now(["1"], ["XX."], [text])
}

test "there's one --now for each pattern" {
  expect blames_now(["1"], ["X.", "X"], ["0"])
  expect blames_now(["1"], ["X."], ["0", "0"])
}

test "a comma in --now is refused by name, whatever is wrong with the needs" (
  before: Text,
  after: Text,
  needs: List<Text>,
) {
  expect blames_now(needs, ["X."], ["{before},{after}"])
}

test "--hire is a count, and 0 isn't the same as leaving it out" {
  (text, count) = each(("0", 0), ("2", 2), ("007", 7), ("1000000000", 1_000_000_000))
  expect Request.parse(["1"], ["X."], ["0"], text).in_use?.hire == count
  expect Request.parse(["1"], ["X."], ["0"]).in_use is some(InUse { hire: none, .. })
}

fn blames_hire(needs: [Text], now: [Text], hire: Text) -> Bool {
  _ = Request.parse(needs, ["X."], now, hire) catch e { return e.message.starts_with("--hire") }
  false
}

test "any other --hire is refused by name, whatever is wrong with the needs" (needs: List<Text>) {
  for text in [
    "", " ", " 2", "2 ", "2 3", "-1", "-0", "+1", "1.0", "1e3", "1,000", "1,", "1_000", "two",
    "1000000001", "99999999999999999999",
  ] {
    expect blames_hire(["1"], ["0"], text) and blames_hire(needs, ["0"], text)
  }
}

test "--hire needs a --now, even to hire nobody" { expect blames_hire(["1"], [], each("0", "25")) }
