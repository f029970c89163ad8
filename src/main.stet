// cover --pattern PATTERN... NEED...
import cli
import io
import system
import ./plan { Plan, Timer, plan }
import ./report { report }
import ./request { Request }

// Finds the fewest officers who can cover each day's need, and shows why fewer won't do. Give a
// NEED for each day, with or without a name. The needs and the patterns both repeat for ever.
//
// For example: cover -p 5on2off Mon=17 Tue=13 Wed=15 Thu=19 Fri=14 Sat=16 Sun=11
//
// To mend the roster in use by moving the fewest officers, give a --now for each -p, in order. It
// has a count for each day of the pattern, as in the page's Start column, or is 0 if nobody works
// it. So --now 0 gives a new station the roster with the smallest largest Spare.
//
// If the intake is fixed, add --hire N. The new roster then has the number in use plus N, and is
// refused if that's too few. So --hire 0 is a hiring freeze, and --now 0 --hire 25 lays out a new
// station of 25.
data Options {
  needs: List<Text>,                 // the officers needed on one day, as 17 or Mon=17
  patterns: List<Text>,              // a permitted pattern, as 5on2off or XXXXX..
  now: List<Text> = [],              // how many start a pattern on each day now, as "4 3 4 3 4 3 3"
  hire: Text? = none,                // how many recruits join the roster in use
  time_limits: List<Duration> = [],  // when to stop and state the gap: the last one given, or 10s
}

Options is cli.Cli {
  needs as "NEED",
  patterns as "-p --pattern PATTERN",
  now as "--now COUNTS",
  hire as "--hire N",
  time_limits as "-t --time-limit"
}

// A repeated -t takes its last value, while a repeated --hire is refused. `reject_repeats` refuses
// a repeat of any option that isn't a list, so `time_limits` has to be one.
fn read_options() -> Options { cli.read<Options>("cover", reject_repeats: true) }

// A planner who gives a --now for each -p may do the same with --hire, and cli's own message about
// a repeated option wouldn't say what to write.
fn report_bad_options(e: cli.Error) -> u8 {
  if e.reason is :repeated and "{e.name}" == "--hire" {
    return io.report(2, "cover: give --hire once, for all the patterns together")
  }

  cli.report(e)
}

fn Options.time_limit(self) -> Duration { @time_limits.last() else 10s }

fn answer(options: Options) -> Text {
  timer = Timer { began: Clock.monotonic(), limit: options.time_limit() }
  request = Request.parse(options.needs, options.patterns, options.now, options.hire)
  Plan { solution, mending } = plan(request, timer)
  report(request, solution, mending)
}

fn main() -> u8 {
  options = read_options() catch e { return report_bad_options(e) }
  text = answer(options) catch mistake {
    return io.report(2, "cover: {system.unquoted_line(mistake.message)}")
  }

  io.with_stdout(add => add(text)) catch e { return io.report(3, "cover: output was lost: {e}") }
  0
}
