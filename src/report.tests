import random
import ./examples { random_pattern }
import ./search

fn report_for(needs: [Text], patterns: [Text]) -> Text {
  request = Request.parse(needs, patterns)
  report(request, search.solve(request.problem(), () => false))
}

test "the report shows the starts, and where the spare cover falls" {
  expected = """
    3 officers: the minimum, proved by counting.
    If officers came in fractions, it would take 3.

    Pattern  Officers  Days (X is on duty)
    P1              3  XX...

    Day    Start P1  On duty  Need  Spare
    1 Mon         0        3     3      0
    2 Tue         0        0     0      0
    3 Wed         0        0     0      0
    4 Thu         0        0     0      0
    5 Fri         3        3     3      0
    Total         3        6     6      0
    """
  expect report_for(["Mon=3", "Tue=0", "Wed=0", "Thu=0", "Fri=3"], ["2on3off"])
    .starts_with(expected)
  expect report_for(["3", "1"], ["X"]).contains("\n2                      3     1      2\n")
}

test "days are listed in runs" {
  expect day_list([true, false, true, true, true, false]) == "1, 3-5"
  expect day_list([false]) == "none"
}

test "the report says what only the search has shown" {
  expect report_for(["1"], ["X.X..."]).ends_with("ruled out every roster of up to 3 officers.\n")
  expect not report_for(["1"], ["XX...."]).contains("search")
}

test "the report accounts for starts that it leaves out" {
  expect report_for(["1"], ["X.", ".X"]).contains("A start that isn't listed")
  expect not report_for(["1"], ["X."]).contains("A start that isn't listed")
}

test "when nobody is needed, there's nothing to count" {
  expect report_for(["0"], ["X."]).starts_with("0 officers: the minimum")
  expect not report_for(["0"], ["X."]).contains("lower bound")
}

// The rows of a table, without its heading, as lists of words.
fn rows_of(section: Str) -> List<List<Text>> {
  section.lines()[1..].map(line => line.words().map(word => "{word}"))
}

fn number(cell: Str) -> Int { cell.replace(",", "").to_int() else panic("not a number") }

fn works(drawn: Str, first_day: Int, day: Int) -> Bool {
  drawn[(day + drawn.size - first_day) % drawn.size] == 'X'
}

test "a skeptic can check the roster and the bound from the printed page alone" (seed: u64) {
  var rng = random.new(seed)
  needs = List.filled_by(rng.between(1, 7), _ => rng.between(1, 9))
  lengths = List.filled_by(rng.between(1, 2), _ => rng.between(1, 7))
  patterns = lengths.map(length => picture(random_pattern(edit rng, length).days))
  page = report_for(needs.map(need => "{need}"), patterns)
  sections = page.split_text("\n\n").map(section => "{section}")

  // A short pattern's column has blank cells, so the starts are found under the heading's end.
  lines = sections[2].lines()
  var on_duty = List.filled(lines.size - 2, 0), headcount = 0
  for at, drawn in patterns {
    expect on_duty.size % drawn.size == 0 and on_duty.size % needs.size == 0
    end = (lines[0].find_bytes("P{at + 1}") else panic("no column")) + 2
    for first_day in 0..drawn.size {
      count = number(lines[first_day + 1][end - 8..end].trim())
      headcount += count
      for day in 0..on_duty.size { on_duty[day] += count * Int(works(drawn, first_day, day)) }
    }
  }

  expect page.starts_with("{headcount} officer")
  days = rows_of(sections[2])
  for day, count in on_duty {
    need = needs[day % needs.size]
    expect count >= need
    expect days[day].last_items(3).map(cell => number(cell)) == [count, need, count - need]
  }

  weights = rows_of(sections[4])
    .filter(row => row[0] != "Total")
    .map(row => (number(row[0]) - 1, number(row[2])))
  needed = weights.sum(((day, weight)) => weight * needs[day % needs.size])
  var earnings = Map<(Text, Int), Int>()
  for at, drawn in patterns {
    for first_day in 0..drawn.size {
      earned = weights.sum(((day, weight)) => weight * Int(works(drawn, first_day, day)))
      earnings[("P{at + 1}", first_day + 1)] = earned
    }
  }

  for row in rows_of(sections[6]) {
    expect earnings.get((row[0], number(row[1]))) == number(row[2])
  }

  most = earnings.values().max() else panic("no starts")
  fewer = needed.ceil_div(most) - 1
  expect sections[3].contains("at least {fewer + 1} officer")
  expect sections[7].replace(",", "")
    .contains("{fewer} x {most} = {fewer * most} of the {needed} needed")
  expect page.contains("proved by counting") == (headcount == fewer + 1)
}
