// The opening paragraph: the headcount, how sure it is, and any warning that the needs drift.
part of report

fn opening(request: Request, solution: Solution) -> Text {
  summary(solution) + drift_warning(request.days.size, solution.problem.needs.size)
}

// The page's opening words. The Solution's own claims say that nothing below `lower_bound` covers.
pub spec fn verdict_words(solution: Solution) -> [u8] {
  (headcount, at_least) = (solution.tally.sum(), solution.lower_bound)
  officer_words(headcount)
    + if headcount > at_least {
      ": the best found before time ran out.\nIt takes at least "
        + decimal_with_commas(at_least)
        + ", so a gap of "
        + decimal_with_commas(headcount - at_least)
        + " remains. "
    } else if headcount > solution.argument.bound {
      ": the minimum, proved by a finished search.\n"
    } else {
      ": the minimum, proved by counting.\n"
    }
}

fn summary(solution: Solution) -> Text {
  claim verdict_words(solution).is_prefix_of(result.bytes)

  headcount = officers(solution.headcount())
  verdict = match solution.verdict() {
    :minimum_by_counting => "{headcount}: the minimum, proved by counting.\n"
    :minimum_by_search => "{headcount}: the minimum, proved by a finished search.\n"
    :gap(gap) => "{headcount}: the best found before time ran out.\n"
      + "It takes at least {solution.lower_bound.with_commas()}, so a gap of {gap.with_commas()} remains. "
      + "A longer --time-limit may close it.\n"
  }

  fraction = solution.in_fractions else return verdict
  verdict + "If officers came in fractions, it would take {fraction.mixed_number()}.\n"
}

pub spec fn warning_words(need_count: Int, cycle: Int) -> [u8] {
  if need_count <= 1 or need_count % 7 == 0 or cycle <= need_count { return [] }
  "Warning: the "
    + decimal_with_commas(need_count)
    + " needs aren't whole weeks, and repeat end to end over a cycle of "
    + decimal_with_commas(cycle)
    + " days. If that isn't meant, give whole weeks, with 0 for a day that needs nobody.\n"
}

// Needs that repeat without being whole weeks fall on other weekdays each time round.
fn drift_warning(need_count: Size, cycle: Size) -> Text {
  claim result == warning_words(need_count, cycle)

  drifts = need_count > 1 and need_count % 7 != 0 and cycle > need_count
  if not drifts { return "" }
  "Warning: the {need_count.with_commas()} needs aren't whole weeks, "
    + "and repeat end to end over a cycle of {cycle.with_commas()} days. "
    + "If that isn't meant, give whole weeks, with 0 for a day that needs nobody.\n"
}
