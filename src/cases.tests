import ./examples { nats, problem_of }

// Three days that each need one officer, who works two of them. It takes two officers.
fn triangle() -> Cases { Cases(problem_of([1], ["XX."]), [1, 1, 1], 0) }

fn evidence_of(weights: [u64], rate: Int) -> Evidence {
  Evidence { weights: nats(weights), rate: Integer.from_int(rate) }
}

test "the bound rises only when both halves of a split are closed" {
  var search = triangle()
  expect search.close(evidence_of([1, 0, 0], 1)) and search.lower_bound == 1

  search.split(0, 0)
  expect search.current()[0] == Range { low: 1, high: 1 }

  // If the only officer takes the first start, nobody is left for the last day.
  expect search.close(evidence_of([0, 0, 1], 1)) and search.lower_bound == 1
  expect search.current()[0] == Range { low: 0, high: 0 }
  expect not search.close(evidence_of([0, 0, 1], 1))
  expect search.close(evidence_of([1, 1, 0], 1)) and search.lower_bound == 2
}

test "only a smaller roster is kept" {
  var search = triangle()
  search.offer([1, 1, 0])
  search.offer([0, 2, 1])
  expect search.tally == [1, 1, 0] and search.gap() == 2
}

type Few = Int where 0 <= it <= 2
type Suggestion = split(start: Few, count: Few) | close(weights: [Few; 3], rate: i8)

test "no suggestions can push the bound past the minimum" (suggestions: List<Suggestion>) {
  var search = triangle()
  for suggestion in suggestions {
    match suggestion {
      :split(start, count) => search.split(start, count)
      :close(weights, rate) =>
        _ = search.close(evidence_of(weights.map(weight => u64(weight)), rate))
    }
  }

  expect search.lower_bound <= 2
}
