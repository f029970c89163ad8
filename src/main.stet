// cover --pattern PATTERN... NEED...
import cli
import io
import system
import ./report { report }
import ./request { Request }
import ./search

// Finds the fewest officers who can cover each day's need, and shows why fewer won't do. Give a
// NEED for each day, with or without a name. The needs and the patterns both repeat for ever.
//
// For example: cover -p 5on2off Mon=17 Tue=13 Wed=15 Thu=19 Fri=14 Sat=16 Sun=11
data Options {
  needs: List<Text>,           // the officers needed on one day, as 17 or Mon=17
  patterns: List<Text>,        // a permitted pattern, as 5on2off or XXXXX..
  time_limit: Duration = 10s,  // when to stop and state the remaining gap
}

Options is cli.Cli {
  needs as "NEED", patterns as "-p --pattern PATTERN", time_limit as "-t --time-limit"
}

fn answer(options: Options) -> Text {
  began = Clock.monotonic()
  request = Request.parse(options.needs, options.patterns)
  solution = search.solve(request.problem(), () => Clock.monotonic() - began >= options.time_limit)
  report(request, solution)
}

fn main() -> u8 {
  options = cli.read<Options>("cover") catch e { return cli.report(e) }
  text = answer(options) catch mistake {
    return io.report(2, "cover: {system.unquoted_line(mistake.message)}")
  }

  io.with_stdout(add => add(text)) catch e { return io.report(3, "cover: output was lost: {e}") }
  0
}
