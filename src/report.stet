// Words a solution for the planner.
import unicode
import ./pattern { picture }
import ./problem { Start }
import ./request { Request }
import ./search { Solution }

pub fn report(request: Request, solution: Solution) -> Text {
  sections = [summary(solution), pattern_table(request, solution), day_table(request, solution)]
  sections.join("\n")
}

fn summary(solution: Solution) -> Text {
  headcount = officers(solution.headcount())
  verdict = match solution.verdict() {
    :minimum_by_counting => "{headcount}: the minimum, proved by counting.\n"
    :minimum_by_search => "{headcount}: the minimum, proved by a finished search.\n"
    :gap(gap) => "{headcount}: the best found before time ran out.\n"
      + "It takes at least {solution.lower_bound.with_commas()}, so a gap of {gap.with_commas()} remains. "
      + "A longer --time-limit may close it.\n"
  }

  fraction = solution.in_fractions else return verdict
  verdict + "If officers came in fractions, it would take {fraction.mixed_number()}.\n"
}

fn pattern_table(request: Request, solution: Solution) -> Text {
  var rows: List<List<Text>> = [["Pattern", "Officers", "Days (X is on duty)"]]
  for at, counts in starters(request, solution) {
    rows.push([pattern_name(at), counts.sum().with_commas(), picture(request.patterns[at].days)])
  }

  unicode.format_table(rows, [:left, :right, :left])
}

fn day_table(request: Request, solution: Solution) -> Text {
  by_pattern = starters(request, solution)
  var heading: List<Text> = ["Day"]
  for at in 0..by_pattern.size { heading.push("Start {pattern_name(at)}") }
  heading += ["On duty", "Need", "Spare"]

  var rows: List<List<Text>> = [heading], duty_days = 0
  for day, need in solution.problem.needs {
    // A cell is blank after a pattern's first round, when the same officers start it again.
    starting = by_pattern.map(counts => counts.get(day).map(count => count.with_commas()) else "")
    on_duty = solution.problem.on_duty(solution.roster, day)
    rows.push([request.label(day)] + starting + cover_cells(on_duty, need))
    duty_days += on_duty
  }

  totals = by_pattern.map(counts => counts.sum().with_commas())
  rows.push(["Total"] + totals + cover_cells(duty_days, solution.problem.needs.sum()))
  table_of_numbers(rows)
}

fn cover_cells(on_duty: Int, need: Int) -> List<Text> {
  [on_duty, need, on_duty - need].map(count => count.with_commas())
}

// For each pattern, how many officers start it on each of its first days.
fn starters(request: Request, solution: Solution) -> List<List<Int>> {
  var counts = request.patterns.map(pattern => List.filled(pattern.days.size, 0))
  for at, start in solution.problem.starts {
    counts[pattern_of(request, start)][start.day] += solution.roster[at]
  }

  counts
}

fn pattern_of(request: Request, start: Start) -> Size {
  request.patterns.find(start.pattern) else panic("every start is of a permitted pattern")
}

fn pattern_name(at: Size) -> Text { "P{at + 1}" }
fn officers(count: Int) -> Text { count.with_noun("officer") }

// The first column has labels.
fn table_of_numbers(rows: [List<Text>]) -> Text {
  var alignments = List.filled(rows[0].size, unicode.Align.right)
  alignments[0] = :left
  unicode.format_table(rows, alignments)
}
