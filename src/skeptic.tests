// A skeptical manager, who has only the printed page and what was entered, and reworks every figure
// on it. This shares no code with the program.

// A pattern is a picture. `names` is empty if the days have none, and `now` if no roster is in use.
pub data Question {
  needs: List<Int>,
  patterns: List<Text>,
  names: List<Text> = [],
  now: List<List<Int>> = [],
  hire: Int? = none,
}

// What the page says. `at_least` is the headcount itself if that's called the minimum.
pub data Findings { headcount: Int, at_least: Int, by_counting: Int, moves: Moves? }

// `at_least` is the number moved itself if the page says that no roster moves fewer.
pub data Moves { roster: List<List<Int>>, moved: Int, at_least: Int }

// Checks all that can be checked by hand. That leaves `at_least`, if it rests on the search.
pub fn rework(question: Question, page: Str) -> Findings {
  whole_page = page.split_text("\n\n").map(section => "{section.trim_end()}")
  first_table = whole_page.find_where(section => section.contains("(X is on duty)"))
    else panic("no table of patterns")
  sections = whole_page[..1] + whole_page[first_table..]
  starting = read_starts(question, sections[2])
  expect_patterns(question, starting, sections[1])
  expect_cover(question, starting, sections[2])

  is_anyone_needed = question.needs.any(need => need > 0)
  cycle = sections[2].lines().size - 2
  by_counting = if is_anyone_needed { rework_count(question, cycle, sections[3..8]) } else { 0 }
  headcount = number(words_of(sections[0])[0])
  size_now = question.now.sum(counts => counts.sum())
  size = starting.sum(counts => counts.sum())
  expect size
    == if question.hire is some(hire) { size_now + hire } else { max(headcount, size_now) }
  expect size >= headcount
  expect_no_even_roster_below(question, cycle, headcount)
  expect (first_table == 1) == question.now.is_empty()
  var moves: Moves? = none
  if first_table > 1 {
    moves = rework_changes(question, cycle, headcount, starting, whole_page[1..first_table])
  }

  at_least = read_verdict(before_warning(question, cycle, sections[0]), headcount, by_counting)

  // The search is credited with just what the verdict rests on.
  var notes = List<Text>()
  if at_least > by_counting {
    ruled_out = officers(at_least - 1)
    notes.push(
      "A search in whole people went further, and ruled out every roster of up to {ruled_out}."
    )
  }

  expect sections[if is_anyone_needed { 8 } else { 3 }..] == notes
  expect page.contains("minimum") == (at_least == headcount)
  Findings { headcount, at_least, by_counting, moves }
}

// For each pattern, tries the largest roster below the headcount that has the same number on each
// of its starts.
fn expect_no_even_roster_below(question: Question, cycle: Int, headcount: Int) {
  if headcount == 0 { return }
  for at, drawn in question.patterns {
    var even = question.patterns.map(other => List.filled(other.size, 0))
    even[at] = List.filled(drawn.size, (headcount - 1) / drawn.size)
    expect not question.is_covered_by(even, cycle)
  }
}

// Checks what the page says of the roster in use, apart from the bound on the number moved.
fn rework_changes(
  question: Question,
  cycle: Int,
  headcount: Int,
  roster: [List<Int>],
  sections: [Text],
) -> Moves {
  var short: List<Text> = ["Day On duty now Need Short"]
  for day in 0..cycle {
    (on_duty, need) = (question.on_duty(question.now, day), question.need_on(day))
    if on_duty < need {
      short.push("{question.label(day)} {figures([on_duty, need, need - on_duty])}")
    }
  }

  var changes: List<Text> = ["Pattern Start Now New Change"], moved = 0, joined = 0
  for at, counts in question.now {
    for first_day, now in counts {
      new = roster[at][first_day]
      row = "P{at + 1} {question.label(first_day)} {figures([now, new])}"
      if new > now {
        joined += new - now
        changes.push("{row} +{(new - now).with_commas()}")
      } else if new < now {
        moved += now - new
        changes.push("{row} -{(now - new).with_commas()}")
      }
    }
  }

  expect sections[1..].map(section => rows_of(section))
    == [short, changes].filter(rows => rows.size > 1)

  (size_now, hired) = (question.now.sum(counts => counts.sum()), joined - moved)
  expect hired >= 0
  if short.size == 1 {
    expect moved == 0 and hired == (question.hire else 0) and headcount <= size_now
  }

  if question.hire is none and hired > 0 { expect_hires_needed(question, cycle, roster, hired) }

  [before, after, verdict] = sections[0].lines() else panic("not three lines")
  short_days = (short.size - 1).with_noun("day")
  expect before == "The roster in use has {officers(size_now)}, and leaves {short_days} short."
  expect after
    == "The roster below has {officers(size_now + hired)}, with {moved.with_commas()} moved and {hired.with_commas()} hired."
  if verdict == "No roster of that size moves fewer." {
    return Moves { roster, moved, at_least: moved }
  }

  at_least = number(words_of(verdict.trim_suffix("."))[11])
  expect verdict == "Time ran out. A roster of that size moves at least {at_least.with_commas()}."
  expect 0 <= at_least < moved
  Moves { roster, moved, at_least }
}

// Tries striking each officer off the new roster, and adding one to each start of the one in use.
fn expect_hires_needed(question: Question, cycle: Int, roster: [List<Int>], hired: Int) {
  for at, counts in roster {
    for first_day, count in counts {
      var fewer = copy roster, one_more = copy question.now
      fewer[at][first_day] -= 1
      one_more[at][first_day] += 1
      expect count == 0 or not question.is_covered_by(fewer, cycle)
      expect hired == 1 or not question.is_covered_by(one_more, cycle)
    }
  }
}

// Checks that the opening ends with the warning if that's due, and returns the other lines.
fn before_warning(question: Question, cycle: Int, section: Str) -> Text {
  count = question.needs.size
  if count == 1 or count % 7 == 0 or cycle == count { return section }
  (rest, last) = section.cut_last('\n')
  expect last
    == "Warning: the {count.with_commas()} needs aren't whole weeks, and repeat end to end over a cycle of {cycle.with_commas()} days. If that isn't meant, give whole weeks, with 0 for a day that needs nobody."
  rest
}

// Returns the fewest officers that the page says it takes.
fn read_verdict(section: Str, headcount: Int, by_counting: Int) -> Int {
  var lines = section.lines()
  if lines[lines.size - 1].strip_prefix("If officers came in fractions, it would take ")
      is some(amount) {
    // The weights are the strongest possible, so counting proves as much as fractions do.
    whole = amount.trim_suffix(".").words().filter(word => not word.contains("/"))
    expect whole.sum(word => number(word)) + Int(amount.contains("/")) == by_counting
    _ = lines.pop()
  }

  if lines.size == 1 {
    proof_kind = if headcount == by_counting { "counting" } else { "a finished search" }
    expect lines[0] == "{officers(headcount)}: the minimum, proved by {proof_kind}."
    expect by_counting <= headcount
    return headcount
  }

  at_least = number(words_of(lines[1])[4])
  gap = (headcount - at_least).with_commas()
  expect by_counting <= at_least < headcount
  expect lines == [
    "{officers(headcount)}: the best found before time ran out.",
    "It takes at least {at_least.with_commas()}, so a gap of {gap} remains. A longer --time-limit may close it.",
  ]
  at_least
}

// For each pattern, how many start it on each day. A short pattern's column ends in blank cells, so
// a number is found by the end of its heading.
fn read_starts(question: Question, section: Str) -> List<List<Int>> {
  lines = section.lines()
  List.filled_by(question.patterns.size, at => {
    heading = "Start P{at + 1}"
    end = (lines[0].find_bytes(heading) else panic("no column")) + heading.size
    cells = lines[1..lines.size - 1].map(line => "{line[..end].cut_last(' ').1 else ""}")
    length = question.patterns[at].size
    expect cells[length..].all(cell => cell.is_empty())
    cells[..length].map(cell => number(cell))
  })
}

fn expect_patterns(question: Question, starting: [List<Int>], section: Str) {
  var expected: List<Text> = ["Pattern Officers Days (X is on duty)"]
  for at, drawn in question.patterns {
    expected.push("P{at + 1} {starting[at].sum().with_commas()} {drawn}")
  }

  expect rows_of(section) == expected
}

fn expect_cover(question: Question, starting: [List<Int>], section: Str) {
  cycle = section.lines().size - 2
  expect question.lines_up_after(cycle)
  for fewer in 1..cycle { expect not question.lines_up_after(fewer) }

  headings = List.filled_by(starting.size, at => "Start P{at + 1}")
  var expected: List<Text> = ["Day {headings.join(" ")} On duty Need Spare"]
  var duty_days = 0, needed_days = 0
  for day in 0..cycle {
    on_duty = question.on_duty(starting, day)
    need = question.need_on(day)
    expect on_duty >= need
    starts = starting.filter_map(counts => counts.get(day))
    expected.push("{question.label(day)} {figures(starts + [on_duty, need, on_duty - need])}")
    duty_days += on_duty
    needed_days += need
  }

  totals = starting.map(counts => counts.sum()) + [duty_days, needed_days, duty_days - needed_days]
  expected.push("Total {figures(totals)}")
  expect rows_of(section) == expected
}

// Takes only the weights from the page, and returns the bound that they prove.
fn rework_count(question: Question, cycle: Size, sections: [Text]) -> Int {
  var weights = List.filled(cycle, 0), needed = 0
  var expected: List<Text> = ["Day Need Weight Points needed"]
  for line in sections[1].lines()[1..].filter(line => not line.starts_with("Total")) {
    cells = words_of(line)
    (day, weight) = (number(cells[0]) - 1, number(cells[cells.size - 2]))
    expect weight > 0 and weights[day] == 0
    weights[day] = weight
    need = question.need_on(day)
    needed += need * weight
    expected.push("{question.label(day)} {figures([need, weight, need * weight])}")
  }

  expected.push("Total {needed.with_commas()}")
  expect rows_of(sections[1]) == expected

  most = rework_earnings(question, weights, sections[2], sections[3])
  fewer = needed.ceil_div(most) - 1
  product = "{fewer.with_commas()} x {most.with_commas()} = {(fewer * most).with_commas()}"
  expect sections[0].lines()[0] == "A lower bound to check by hand: at least {officers(fewer + 1)}"
  expect sections[4]
    == "So {officers(fewer)} can earn at most {product} of the {needed.with_commas()} needed."
  fewer + 1
}

// Returns the most that an officer can earn, by any start at all.
fn rework_earnings(question: Question, weights: [Int], sentences: Str, table: Str) -> Int {
  var expected: List<Text> = ["Pattern Start Points Weighted days worked"]
  var seen = List<List<Bool>>(), most = 0, has_repeats = false
  for at, drawn in question.patterns {
    for first_day in 0..drawn.size {
      duties = List.filled_by(weights.size, day => works(drawn, first_day, day))
      earning =
        List.filled_by(weights.size, day => day).filter(day => duties[day] and weights[day] > 0)
      earned = earning.sum(day => weights[day])
      most = max(most, earned)
      if seen.has(duties) {
        has_repeats = true
        continue
      }

      seen.push(duties)
      start = "P{at + 1} {question.label(first_day)}"
      expected.push("{start} {earned.with_commas()} {in_runs(earning)}")
    }
  }

  expect rows_of(table) == expected

  var said = "Whichever way an officer starts, their points come to at most {most.with_commas()}."
  if has_repeats {
    said.add("\nA start that isn't listed works the same days as one that is.")
  }

  expect sentences == said
  most
}

// Writes days 0, 2, 3 and 4 as "1, 3-5".
fn in_runs(days: [Int]) -> Text {
  var text = ""
  for day in days {
    if not days.has(day - 1) {
      text.add(if text.is_empty() { "{day + 1}" } else { ", {day + 1}" })
    } else if not days.has(day + 1) {
      text.add("-{day + 1}")
    }
  }

  if text.is_empty() { "none" } else { text }
}

fn Question.lines_up_after(self, days: Int) -> Bool {
  days % @needs.size == 0 and @patterns.all(drawn => days % drawn.size == 0)
}

fn Question.is_covered_by(self, starting: [List<Int>], cycle: Int) -> Bool {
  for day in 0..cycle {
    if @on_duty(starting, day) < @need_on(day) { return false }
  }

  true
}

pub fn Question.on_duty(self, starting: [List<Int>], day: Int) -> Int {
  var total = 0
  for at, drawn in @patterns {
    for first_day, count in starting[at] {
      expect count >= 0
      if works(drawn, first_day, day) { total += count }
    }
  }

  total
}

fn Question.need_on(self, day: Int) -> Int { @needs[day % @needs.size] }

fn Question.label(self, day: Int) -> Text {
  if @names.is_empty() { "{day + 1}" } else { "{day + 1} {@names[day % @names.size]}" }
}

fn works(drawn: Str, first_day: Int, day: Int) -> Bool {
  drawn[(day + drawn.size - first_day) % drawn.size] == 'X'
}

// The lines of a table, with one space between words.
fn rows_of(section: Str) -> List<Text> { section.lines().map(line => words_of(line).join(" ")) }

fn words_of(line: Str) -> List<Text> { line.words().map(word => "{word}") }
fn number(cell: Str) -> Int { cell.replace(",", "").to_int() else panic("not a number") }
fn figures(numbers: [Int]) -> Text { numbers.map(number => number.with_commas()).join(" ") }
fn officers(count: Int) -> Text { count.with_noun("officer") }
