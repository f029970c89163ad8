// The counting argument, and the note on what the search adds to it.
part of report

fn counting_argument(request: Request, solution: Solution) -> List<Text> {
  claim result is [heading, _, _, _, conclusion]
    and (
      "A lower bound to check by hand: at least " + officer_words(solution.argument.bound)
    ).is_prefix_of(heading.bytes)
    and conclusion == conclusion_words(solution.argument)

  argument = solution.argument
  (needed, most) = (points(argument.needed), points(argument.most_earned))
  fewer = argument.bound - 1
  earned_by_fewer = points(argument.most_earned.mul(Nat.from_u64(u64(fewer))))
  [
    "A lower bound to check by hand: at least {officers(argument.bound)}\n"
      + "An officer earns a day's weight in points by working it. Days not listed weigh 0.\n",
    table_of_numbers(weight_rows(request, solution)),
    "Whichever way an officer starts, their points come to at most {most}.\n"
      + repeats_note(request, solution),
    unicode.format_table(earnings_rows(request, solution), [:left, :left, :right, :left]),
    "So {officers(fewer)} can earn at most {fewer.with_commas()} x {most} = {earned_by_fewer} of the {needed} needed.\n",
  ]
}

spec fn conclusion_words(argument: Argument) -> [u8] {
  (fewer, most) = (argument.bound - 1, argument.most_earned.value())
  "So "
    + officer_words(fewer)
    + " can earn at most "
    + decimal_with_commas(fewer)
    + " x "
    + decimal_with_commas(most)
    + " = "
    + decimal_with_commas(fewer * most)
    + " of the "
    + decimal_with_commas(argument.needed.value())
    + " needed.\n"
}

fn weight_rows(request: Request, solution: Solution) -> List<List<Text>> {
  spec weights = solution.argument.weights
  spec listed = range_list(0, weights.size).filter(day => weights[day].value() > 0)

  // Each day that has a weight is listed once, and the total is the true one.
  claim result.size == listed.size + 2
  claim every at, day in listed {
    result[at + 1] is [label, need, weight, product]
      and label == request.label(day)
      and need == decimal_with_commas(solution.problem.needs[day])
      and weight == decimal_with_commas(weights[day].value())
      and product == decimal_with_commas(weights[day].value() * solution.problem.needs[day])
  }

  claim result[result.size - 1] is [_, _, _, total]
    and total == decimal_with_commas(counting.needed(solution.problem, weights))

  var rows: List<List<Text>> = [["Day", "Need", "Weight", "Points needed"]]
  for day, weight in solution.argument.weights {
    if weight.is_zero() { continue }
    need = solution.problem.needs[day]
    product = weight.mul(Nat.from_u64(u64(need)))
    rows.push([request.label(day), need.with_commas(), points(weight), points(product)])
  }

  rows.push(["Total", "", "", points(solution.argument.needed)])
  rows
}

fn earnings_rows(request: Request, solution: Solution) -> List<List<Text>> {
  claim result.size == solution.problem.starts.size + 1
  claim every at, start in solution.problem.starts {
    result[at + 1] is [name, label, earned, _]
      and name == pattern_name(pattern_positions(request.patterns, solution.problem.starts)[at])
      and label == request.label(start.day)
      and earned
        == decimal_with_commas(counting.earned(solution.problem, solution.argument.weights, at))
  }

  argument = solution.argument
  var rows: List<List<Text>> = [["Pattern", "Start", "Points", "Weighted days worked"]]
  positions = pattern_positions(request.patterns, solution.problem.starts)
  for at, start in solution.problem.starts {
    earns = List.filled_by(
      argument.weights.size,
      day => not argument.weights[day].is_zero() and start.works(day),
    )
    name = pattern_name(positions[at])
    rows.push([name, request.label(start.day), points(argument.earnings[at]), day_list(earns)])
  }

  rows
}

fn repeats_note(request: Request, solution: Solution) -> Text {
  if solution.problem.starts.size == request.patterns.sum(pattern => pattern.days.size) {
    return ""
  }

  "A start that isn't listed works the same days as one that is.\n"
}

// Lists the days that are true, as in "1, 3-5".
fn day_list(days: [Bool]) -> Text {
  var runs = List<Text>(), last = 0
  for run in days.chunks_by(is_listed => is_listed) {
    first = last + 1
    last += run.size
    if run[0] {
      runs.push(if first == last { "{first}" } else { "{first}-{last}" })
    }
  }

  if runs.is_empty() { "none" } else { runs.join(", ") }
}

fn search_note(solution: Solution) -> Text {
  claim result
    == "A search in whole people went further, and ruled out every roster of up to "
      + officer_words(solution.lower_bound - 1)
      + ".\n"

  ruled_out = officers(solution.lower_bound - 1)
  "A search in whole people went further, and ruled out every roster of up to {ruled_out}.\n"
}

fn points(number: Nat) -> Text {
  claim result == decimal_with_commas(number.value())

  number.decimal().with_commas()
}
