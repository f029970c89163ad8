// The paragraph and the tables that say how the new roster differs from the one in use.
part of report

// The Mending's own claims say that nothing of that size moves fewer than `lower_bound`.
pub spec fn comparison_words(mending: Mending) -> [u8] {
  (before, after) = (size_of(mending.goal.now), size_of(mending.roster))
  (short, moved) = (short_days(mending.goal).size, mending.goal.moved(mending.roster))
  "The roster in use has "
    + officer_words(before)
    + ", and leaves "
    + decimal_with_commas(short)
    + (if short == 1 { " day" } else { " days" })
    + " short.\nThe roster below has "
    + officer_words(after)
    + ", with "
    + decimal_with_commas(moved)
    + " moved and "
    + decimal_with_commas(after - before)
    + " hired.\n"
    + if moved > mending.lower_bound {
      "Time ran out. A roster of that size moves at least "
        + decimal_with_commas(mending.lower_bound)
        + ".\n"
    } else {
      "No roster of that size moves fewer.\n"
    }
}

spec fn short_days(goal: Goal) -> [Int] {
  range_list(0, goal.needs.size).filter(day => is_short(goal, day))
}

spec fn is_short(goal: Goal, day: Int) -> Bool {
  goal.needs.get(day) is some(need) and staffed(goal.patterns, goal.now, day) < need
}

fn comparison(mending: Mending) -> Text {
  claim result == comparison_words(mending)

  goal = mending.goal
  (before, after) = (count_officers(goal.now), count_officers(mending.roster))
  short = goal.spare(goal.now).count(spare => spare < 0)
  moved = goal.count_moved(mending.roster)
  verdict = if moved == mending.lower_bound {
    "No roster of that size moves fewer.\n"
  } else {
    "Time ran out. A roster of that size moves at least {mending.lower_bound.with_commas()}.\n"
  }

  "The roster in use has {officers(before)}, and leaves {short.with_noun("day")} short.\n"
    + "The roster below has {officers(after)}, "
    + "with {moved.with_commas()} moved and {(after - before).with_commas()} hired.\n"
    + verdict
}

// A table with nothing under its heading is left out.
fn change_tables(request: Request, mending: Mending) -> List<Text> {
  var sections = List<Text>()
  (short, changed) = (short_rows(request, mending.goal), change_rows(request, mending))
  if short.size > 1 { sections.push(table_of_numbers(short)) }
  if changed.size > 1 {
    sections.push(unicode.format_table(changed, [:left, :left, :right, :right, :right]))
  }

  sections
}

fn short_rows(request: Request, goal: Goal) -> List<List<Text>> {
  claim result.size == short_days(goal).size + 1
  claim every at, day in short_days(goal) {
    result[at + 1] is [label, on_duty, need, short]
      and label == request.label(day)
      and on_duty == decimal_with_commas(staffed(goal.patterns, goal.now, day))
      and need == decimal_with_commas(goal.needs[day])
      and short == decimal_with_commas(goal.needs[day] - staffed(goal.patterns, goal.now, day))
  }

  var rows: List<List<Text>> = [["Day", "On duty now", "Need", "Short"]]
  for day, need in goal.needs {
    on_duty = count_on_duty(goal.patterns, goal.now, day)
    if on_duty >= need { continue }
    short = need - on_duty
    rows.push([request.label(day), on_duty.with_commas(), need.with_commas(), short.with_commas()])
  }

  rows
}

fn change_rows(request: Request, mending: Mending) -> List<List<Text>> {
  spec listed = places_of(mending.goal.patterns, mending.goal.patterns.size).filter(
    place => count_at(mending.goal.now, place.0, place.1)
      != count_at(mending.roster, place.0, place.1)
  )

  claim result.size == listed.size + 1
  claim every at, place in listed {
    result[at + 1] is [name, label, now, new, change]
      and name == pattern_name(place.0)
      and label == request.label(place.1)
      and shows_change(
        [now, new, change],
        count_at(mending.goal.now, place.0, place.1),
        count_at(mending.roster, place.0, place.1),
      )
  }

  var rows: List<List<Text>> = [["Pattern", "Start", "Now", "New", "Change"]]
  for (at, first) in list_places(mending.goal.patterns) {
    (now, new) = (mending.goal.now[at][first], mending.roster[at][first])
    if new == now { continue }
    change = if new > now { "+{(new - now).with_commas()}" } else { (new - now).with_commas() }
    rows.push([
      pattern_name(at),
      request.label(first),
      now.with_commas(),
      new.with_commas(),
      change,
    ])
  }

  rows
}

spec fn shows_change(cells: [Text], now: Int, new: Int) -> Bool {
  cells.size == 3
    and cells[0] == decimal_with_commas(now)
    and cells[1] == decimal_with_commas(new)
    and cells[2] == (if new > now { "+" } else { "" }) + decimal_with_commas(new - now)
}
