// A roster that's being worked on, which may still leave days short. These are rules of thumb: they
// find good rosters quickly, and prove nothing about the minimum.
import ./problem { Problem }

pub type Draft {
  pub readonly tally: List<Int>,
  pub readonly days_worked: List<List<Size>>,  // for each start
  pub readonly workers: List<List<Size>>,      // for each day, the starts that work it
  pub readonly spare: List<Int>,               // for each day, and negative if it's short
}

// Begins with nobody employed.
pub fn Draft.new(problem: Problem) -> Draft {
  var days_worked = List.filled(problem.starts.size, List<Size>())
  var workers = List.filled(problem.needs.size, List<Size>())
  for at, start in problem.starts {
    for day in 0..problem.needs.size {
      if not start.works(day) { continue }
      days_worked[at].push(day)
      workers[day].push(at)
    }
  }

  spare = problem.needs.map(need => -Int(need))
  Draft { tally: List.filled(problem.starts.size, 0), days_worked, workers, spare }
}

// Makes a roster from `rough` that covers every day, and from which nobody can be dropped.
pub fn Draft.complete(edit self, rough: [Int]) {
  for start, count in rough { @add(start, count - @tally[start]) }
  @fill()
  @trim()
}

pub fn Draft.add(edit self, start: Size, count: Int) {
  @tally[start] += count
  for day in @days_worked[start] { @spare[day] += count }
}

// A start that works every short day is always the first choice, so one vacancy takes one officer.
fn Draft.fill(edit self) {
  while @spare.find_min_by(spare => spare) is some(worst) and @spare[worst] < 0 {
    best = @workers[worst].max_by(start => @days_worked[start].count(day => @spare[day] < 0))
      else panic("every day has a start that works it")

    // Taking a quarter at a time spreads a large shortage over several starts.
    @add(best, (-@spare[worst]).ceil_div(4))
  }
}

fn Draft.trim(edit self) {
  for start in 0..@tally.size {
    var unneeded = @tally[start]
    for day in @days_worked[start] { unneeded = min(unneeded, @spare[day]) }
    @add(start, -unneeded)
  }
}
