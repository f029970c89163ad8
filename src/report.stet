// Words a solution for the planner.
part changes

import big { Nat }
import unicode
import ./counting { Argument }
import ./even { evenly_staffed }
import ./mending { Mending }
import ./pattern { picture }
import ./plan { answers }
import ./problem { Need, Start }
import ./request { Request, is_in_order }
import ./roster {
  Roster, count_at, count_officers, count_on_duty, is_laid_out_for, list_places, one_fewer,
  places_of, size_of, staffed, staffed_repeats,
}
import ./search { Solution }
import ./shapes { pattern_positions, to_roster }
import ./team { is_enough, no_smaller_team }
import ./wording { officer_words, officers }

pub fn report(request: Request, solution: Solution, mending: Mending? = none) -> Text {
  proved require solution.problem.poses(request.needs(), request.patterns)
  proved require is_in_order(request.days)
  proved require if mending is some(mended) { answers(mended, request, solution) }
  claim verdict_words(solution).is_prefix_of(result.bytes)

  // The opening paragraph is the summary and any warning that's due, and then comes a blank line.
  claim (
    summary(solution).bytes + warning_words(request.days.size, solution.problem.needs.size) + "\n"
  ).is_prefix_of(result.bytes)

  // With a roster in use, the next paragraph compares it with the new one.
  claim if mending is some(mended) {
    (
      summary(solution).bytes
        + warning_words(request.days.size, solution.problem.needs.size)
        + "\n"
        + comparison_words(mended)
        + "\n"
    ).is_prefix_of(result.bytes)
  }

  var opening = summary(solution) + drift_warning(request.days.size, solution.problem.needs.size)
  var sections = List<Text>()
  if mending is some(mended) {
    opening += "\n" + comparison(mended)
    sections += change_tables(request, mended)
  }

  printed = mending?.roster else to_roster(solution.problem, solution.tally)
  sections += [
    unicode.format_table(pattern_rows(request, printed), [:left, :right, :left]),
    table_of_numbers(day_rows(request, solution.problem.needs, printed)),
  ]
  if solution.problem.needs.any(need => need > 0) {
    sections += counting_argument(request, solution)
  }

  if solution.lower_bound > solution.argument.bound { sections.push(search_note(solution)) }
  opening + "\n" + sections.join("\n")
}

// The harms that must never come of trusting a page, in terms of what the planner entered. This
// holds for every page, since `report` requires the same of its callers.
pub proof fn page_does_no_harm(request: Request, solution: Solution) {
  require solution.problem.poses(request.needs(), request.patterns)

  // A planner who follows the starts on the page is never short, on any day to come. A mended
  // roster has its own claims, in changes.stet.
  claim every day: Size {
    if to_roster(solution.problem, solution.tally) returns printed {
      staffed(request.patterns, printed, day) >= request.days[day % request.days.size].need
    }
  } by {
    problem.cover_repeats(solution.problem, request.needs(), solution.tally)
  }

  // Unless there's a warning, no need is moved to another weekday, or else every day is the same.
  claim if warning_words(request.days.size, solution.problem.needs.size).size == 0 {
    every day in 0..solution.problem.needs.size {
      request.days.size == 1 or (day % request.days.size) % 7 == day % 7
    }
  }

  // Nobody can beat the headcount just by starting the same number on every day of one pattern.
  claim every pattern in request.patterns {
    every count: Int {
      if every day: Size {
        evenly_staffed(pattern, count, day) >= request.days[day % request.days.size].need
      } {
        count * pattern.days.size >= solution.tally.sum()
      }
    }
  }

  // Nobody can answer the page with a team that's smaller than it says is possible.
  claim every rivals: List<Start> {
    if is_enough(rivals, request.needs(), request.patterns) { rivals.size >= solution.lower_bound }
  } by {
    no_smaller_team(
      solution.problem,
      request.needs(),
      request.patterns,
      solution.lower_bound,
      rivals,
    )
  }
}

// The page's opening words. The Solution's own claims say that nothing below `lower_bound` covers.
pub spec fn verdict_words(solution: Solution) -> [u8] {
  (headcount, at_least) = (solution.tally.sum(), solution.lower_bound)
  officer_words(headcount)
    + if headcount > at_least {
      ": the best found before time ran out.\nIt takes at least "
        + decimal_with_commas(at_least)
        + ", so a gap of "
        + decimal_with_commas(headcount - at_least)
        + " remains. "
    } else if headcount > solution.argument.bound {
      ": the minimum, proved by a finished search.\n"
    } else {
      ": the minimum, proved by counting.\n"
    }
}

pub spec fn warning_words(need_count: Int, cycle: Int) -> [u8] {
  if need_count <= 1 or need_count % 7 == 0 or cycle <= need_count { return [] }
  "Warning: the "
    + decimal_with_commas(need_count)
    + " needs aren't whole weeks, and repeat end to end over a cycle of "
    + decimal_with_commas(cycle)
    + " days. If that isn't meant, give whole weeks, with 0 for a day that needs nobody.\n"
}

fn summary(solution: Solution) -> Text {
  claim verdict_words(solution).is_prefix_of(result.bytes)

  headcount = officers(solution.headcount())
  verdict = match solution.verdict() {
    :minimum_by_counting => "{headcount}: the minimum, proved by counting.\n"
    :minimum_by_search => "{headcount}: the minimum, proved by a finished search.\n"
    :gap(gap) => "{headcount}: the best found before time ran out.\n"
      + "It takes at least {solution.lower_bound.with_commas()}, so a gap of {gap.with_commas()} remains. "
      + "A longer --time-limit may close it.\n"
  }

  fraction = solution.in_fractions else return verdict
  verdict + "If officers came in fractions, it would take {fraction.mixed_number()}.\n"
}

// Needs that repeat without being whole weeks fall on other weekdays each time round.
fn drift_warning(need_count: Size, cycle: Size) -> Text {
  claim result == warning_words(need_count, cycle)

  drifts = need_count > 1 and need_count % 7 != 0 and cycle > need_count
  if not drifts { return "" }
  "Warning: the {need_count.with_commas()} needs aren't whole weeks, "
    + "and repeat end to end over a cycle of {cycle.with_commas()} days. "
    + "If that isn't meant, give whole weeks, with 0 for a day that needs nobody.\n"
}

fn pattern_rows(request: Request, printed: Roster) -> List<List<Text>> {
  proved require is_laid_out_for(request.patterns, printed)
  claim result.size == request.patterns.size + 1
  claim every at, counts in printed {
    result[at + 1] is [name, total, drawn]
      and name == pattern_name(at)
      and total == decimal_with_commas(counts.sum())
      and drawn == picture(request.patterns[at].days)
  }

  var rows: List<List<Text>> = [["Pattern", "Officers", "Days (X is on duty)"]]
  for at, counts in printed {
    rows.push([pattern_name(at), counts.sum().with_commas(), picture(request.patterns[at].days)])
  }

  rows
}

// `needs` has an entry for each day of the cycle.
fn day_rows(request: Request, needs: [Need], printed: Roster) -> List<List<Text>> {
  proved require is_laid_out_for(request.patterns, printed)
  claim result.size == needs.size + 2
  claim every day, need in needs {
    result[day + 1].size == printed.size + 4
      and result[day + 1][0] == request.label(day)
      and shows_starts(result[day + 1][1..printed.size + 1], printed, day)
      and shows_cover(
        result[day + 1][printed.size + 1..],
        staffed(request.patterns, printed, day),
        need,
      )
  }

  var heading: List<Text> = ["Day"]
  for at in 0..printed.size { heading.push("Start {pattern_name(at)}") }
  heading += ["On duty", "Need", "Spare"]

  var rows: List<List<Text>> = [heading], duty_days = 0
  for day, need in needs {
    // A cell is blank after a pattern's first round, when the same officers start it again.
    starting = printed.map(counts => counts.get(day).map(count => count.with_commas()) else "")
    on_duty = count_on_duty(request.patterns, printed, day)
    rows.push([request.label(day)] + starting + cover_cells(on_duty, need))
    duty_days += on_duty
  }

  totals = printed.map(counts => counts.sum().with_commas())
  rows.push(["Total"] + totals + cover_cells(duty_days, needs.sum()))
  rows
}

spec fn shows_starts(cells: [Text], printed: Roster, day: Int) -> Bool {
  cells.size == printed.size and every at, counts in printed {
    if counts.get(day) is some(count) {
      cells[at] == decimal_with_commas(count)
    } else {
      cells[at] == ""
    }
  }
}

spec fn shows_cover(cells: [Text], on_duty: Int, need: Int) -> Bool {
  cells.size == 3
    and cells[0] == decimal_with_commas(on_duty)
    and cells[1] == decimal_with_commas(need)
    and cells[2] == decimal_with_commas(on_duty - need)
}

fn cover_cells(on_duty: Int, need: Int) -> List<Text> {
  claim shows_cover(result, on_duty, need)

  [on_duty, need, on_duty - need].map(count => count.with_commas())
}

fn counting_argument(request: Request, solution: Solution) -> List<Text> {
  claim result is [opening, _, _, _, conclusion]
    and (
      "A lower bound to check by hand: at least " + officer_words(solution.argument.bound)
    ).is_prefix_of(opening.bytes)
    and conclusion == conclusion_words(solution.argument)

  argument = solution.argument
  (needed, most) = (points(argument.needed), points(argument.most_earned))
  fewer = argument.bound - 1
  earned_by_fewer = points(argument.most_earned.mul(Nat.from_u64(u64(fewer))))
  [
    "A lower bound to check by hand: at least {officers(argument.bound)}\n"
      + "An officer earns a day's weight in points by working it. Days not listed weigh 0.\n",
    table_of_numbers(weight_rows(request, solution)),
    "Whichever way an officer starts, their points come to at most {most}.\n"
      + repeats_note(request, solution),
    unicode.format_table(earnings_rows(request, solution), [:left, :left, :right, :left]),
    "So {officers(fewer)} can earn at most {fewer.with_commas()} x {most} = {earned_by_fewer} of the {needed} needed.\n",
  ]
}

spec fn conclusion_words(argument: Argument) -> [u8] {
  (fewer, most) = (argument.bound - 1, argument.most_earned.value())
  "So "
    + officer_words(fewer)
    + " can earn at most "
    + decimal_with_commas(fewer)
    + " x "
    + decimal_with_commas(most)
    + " = "
    + decimal_with_commas(fewer * most)
    + " of the "
    + decimal_with_commas(argument.needed.value())
    + " needed.\n"
}

fn weight_rows(request: Request, solution: Solution) -> List<List<Text>> {
  spec weights = solution.argument.weights
  spec listed = range_list(0, weights.size).filter(day => weights[day].value() > 0)

  // Each day that has a weight is listed once, and the total is the true one.
  claim result.size == listed.size + 2
  claim every at, day in listed {
    result[at + 1] is [label, need, weight, product]
      and label == request.label(day)
      and need == decimal_with_commas(solution.problem.needs[day])
      and weight == decimal_with_commas(weights[day].value())
      and product == decimal_with_commas(weights[day].value() * solution.problem.needs[day])
  }

  claim result[result.size - 1] is [_, _, _, total]
    and total == decimal_with_commas(counting.needed(solution.problem, weights))

  var rows: List<List<Text>> = [["Day", "Need", "Weight", "Points needed"]]
  for day, weight in solution.argument.weights {
    if weight.is_zero() { continue }
    need = solution.problem.needs[day]
    product = weight.mul(Nat.from_u64(u64(need)))
    rows.push([request.label(day), need.with_commas(), points(weight), points(product)])
  }

  rows.push(["Total", "", "", points(solution.argument.needed)])
  rows
}

fn earnings_rows(request: Request, solution: Solution) -> List<List<Text>> {
  claim result.size == solution.problem.starts.size + 1
  claim every at, start in solution.problem.starts {
    result[at + 1] is [name, label, earned, _]
      and name == pattern_name(pattern_positions(request.patterns, solution.problem.starts)[at])
      and label == request.label(start.day)
      and earned
        == decimal_with_commas(counting.earned(solution.problem, solution.argument.weights, at))
  }

  argument = solution.argument
  var rows: List<List<Text>> = [["Pattern", "Start", "Points", "Weighted days worked"]]
  positions = pattern_positions(request.patterns, solution.problem.starts)
  for at, start in solution.problem.starts {
    earns = List.filled_by(
      argument.weights.size,
      day => not argument.weights[day].is_zero() and start.works(day),
    )
    name = pattern_name(positions[at])
    rows.push([name, request.label(start.day), points(argument.earnings[at]), day_list(earns)])
  }

  rows
}

fn repeats_note(request: Request, solution: Solution) -> Text {
  if solution.problem.starts.size == request.patterns.sum(pattern => pattern.days.size) {
    return ""
  }

  "A start that isn't listed works the same days as one that is.\n"
}

// Lists the days that are true, as in "1, 3-5".
fn day_list(days: [Bool]) -> Text {
  var runs = List<Text>(), last = 0
  for run in days.chunks_by(is_listed => is_listed) {
    first = last + 1
    last += run.size
    if run[0] {
      runs.push(if first == last { "{first}" } else { "{first}-{last}" })
    }
  }

  if runs.is_empty() { "none" } else { runs.join(", ") }
}

fn search_note(solution: Solution) -> Text {
  claim result
    == "A search in whole people went further, and ruled out every roster of up to "
      + officer_words(solution.lower_bound - 1)
      + ".\n"

  ruled_out = officers(solution.lower_bound - 1)
  "A search in whole people went further, and ruled out every roster of up to {ruled_out}.\n"
}

fn pattern_name(at: Size) -> Text { "P{at + 1}" }

fn points(number: Nat) -> Text {
  claim result == decimal_with_commas(number.value())

  number.decimal().with_commas()
}

// The first column has labels.
fn table_of_numbers(rows: [List<Text>]) -> Text {
  var alignments = List.filled(rows[0].size, unicode.Align.right)
  alignments[0] = :left
  unicode.format_table(rows, alignments)
}
