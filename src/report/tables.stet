// The tables of patterns and of days, which show the roster.
part of report

// `needs` has an entry for each day of the cycle.
fn roster_tables(request: Request, needs: [Need], printed: Roster) -> List<Text> {
  proved require is_laid_out_for(request.patterns, printed)

  [
    unicode.format_table(pattern_rows(request, printed), [:left, :right, :left]),
    table_of_numbers(day_rows(request, needs, printed)),
  ]
}

fn pattern_rows(request: Request, printed: Roster) -> List<List<Text>> {
  proved require is_laid_out_for(request.patterns, printed)
  claim result.size == request.patterns.size + 1
  claim every at, counts in printed {
    result[at + 1] is [name, total, drawn]
      and name == pattern_name(at)
      and total == decimal_with_commas(counts.sum())
      and drawn == picture(request.patterns[at].days)
  }

  var rows: List<List<Text>> = [["Pattern", "Officers", "Days (X is on duty)"]]
  for at, counts in printed {
    rows.push([pattern_name(at), counts.sum().with_commas(), picture(request.patterns[at].days)])
  }

  rows
}

fn day_rows(request: Request, needs: [Need], printed: Roster) -> List<List<Text>> {
  proved require is_laid_out_for(request.patterns, printed)
  claim result.size == needs.size + 2
  claim every day, need in needs {
    result[day + 1].size == printed.size + 4
      and result[day + 1][0] == request.label(day)
      and shows_starts(result[day + 1][1..printed.size + 1], printed, day)
      and shows_cover(
        result[day + 1][printed.size + 1..],
        staffed(request.patterns, printed, day),
        need,
      )
  }

  var heading: List<Text> = ["Day"]
  for at in 0..printed.size { heading.push("Start {pattern_name(at)}") }
  heading += ["On duty", "Need", "Spare"]

  var rows: List<List<Text>> = [heading], duty_days = 0
  for day, need in needs {
    // A cell is blank after a pattern's first round, when the same officers start it again.
    starting = printed.map(counts => counts.get(day).map(count => count.with_commas()) else "")
    on_duty = count_on_duty(request.patterns, printed, day)
    rows.push([request.label(day)] + starting + cover_cells(on_duty, need))
    duty_days += on_duty
  }

  totals = printed.map(counts => counts.sum().with_commas())
  rows.push(["Total"] + totals + cover_cells(duty_days, needs.sum()))
  rows
}

spec fn shows_starts(cells: [Text], printed: Roster, day: Int) -> Bool {
  cells.size == printed.size and every at, counts in printed {
    if counts.get(day) is some(count) {
      cells[at] == decimal_with_commas(count)
    } else {
      cells[at] == ""
    }
  }
}

spec fn shows_cover(cells: [Text], on_duty: Int, need: Int) -> Bool {
  cells.size == 3
    and cells[0] == decimal_with_commas(on_duty)
    and cells[1] == decimal_with_commas(need)
    and cells[2] == decimal_with_commas(on_duty - need)
}

fn cover_cells(on_duty: Int, need: Int) -> List<Text> {
  claim shows_cover(result, on_duty, need)

  [on_duty, need, on_duty - need].map(count => count.with_commas())
}
