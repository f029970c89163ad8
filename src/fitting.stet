// Fits a rough roster to a goal. These are rules of thumb, so mending checks what they propose.
import ./draft { Draft }
import ./formulation { alike_days }
import ./goal { Goal }
import ./problem { Problem, Start }
import ./roster { Roster }
import ./shapes { FlatRoster, from_flat, to_flat }
import ./walk { Walk }

// The walk's problem lists every start, so its tallies are flat rosters.
pub type Fitter { goal: Goal, walk: Walk }

pub fn Fitter.new(goal: Goal) -> Fitter { Fitter { goal, walk: Walk(Draft(shortened(goal))) } }

// The same problem with every start, and just the busiest of each group of days that are alike.
fn shortened(goal: Goal) -> Problem {
  Problem {
    needs: alike_days(goal)
      .map(days => days.map(day => goal.needs[day]).max() else panic("a group has a day")),
    patterns: goal.patterns,
    starts: goal.patterns.flat_map(pattern => List.filled_by(pattern.days.size, day => Start {
      pattern,
      day,
    })),
  }
}

// Makes a roster that hires nobody needlessly and lets nobody go, from one that covers.
pub fn Fitter.fit(edit self, take flat: FlatRoster, rough: FlatRoster? = none) -> Roster {
  smallest = @goal.smallest_size()
  if flat.size() > smallest { flat.by_place = @walk.trimmed(flat.by_place) }

  // Officers who aren't needed for cover stay where they are now, as far as they can. A fixed
  // intake may leave many more, who go where `rough` has them and are otherwise spread.
  size = max(flat.size(), smallest)
  top_up(edit flat, to_flat(@goal.now), size)
  if rough is some(wanted) { top_up(edit flat, wanted, size) }
  spread(edit flat, size)
  from_flat(@goal.patterns, flat)
}

// The same, from a roster that needn't cover. It returns none unless a walk from there soon covers
// with at most `size` officers.
pub fn Fitter.fit_near(
  edit self,
  rough: FlatRoster,
  size: Int,
  should_stop: fn() -> Bool,
) -> Roster? {
  by_place = try @walk.find_near(rough.by_place, size, should_stop)
  @fit(FlatRoster { by_place }, rough)
}

// Raises each count to what's wanted, until they add up to `size`.
fn top_up(edit flat: FlatRoster, wanted: FlatRoster, size: Int) {
  var extra = size - flat.size()
  for at, count in wanted.by_place {
    added = min(extra, max(count - flat.by_place[at], 0))
    flat.by_place[at] += added
    extra -= added
  }
}

// Adds officers evenly over the starts, until there are `size` of them.
fn spread(edit flat: FlatRoster, size: Int) {
  (extra, places) = (size - flat.size(), flat.by_place.size)
  for at in 0..places {
    flat.by_place[at] += (extra * (at + 1)).ceil_div(places) - (extra * at).ceil_div(places)
  }
}
