// Ways to run the whole command, for pages.tests, refusals.tests, drawn.tests and timing.tests.
import server/scenarios { CommandResult, run_command, start_command }
import ./skeptic { Moves, Question, rework }

// The needs of the README's example.
pub const week = "Mon=17 Tue=13 Wed=15 Thu=19 Fri=14 Sat=16 Sun=11"

const pages = embed "../test/pages/"

fn with_tool(scene: fn()) { scenarios.run(main, autostart: false, scene) }

// Runs the real main on a simulated machine. The arguments are quoted as in a shell.
pub fn cover(arguments: Str) -> CommandResult {
  var run = CommandResult {}
  with_tool(() => { run = run_command(arguments) })
  run
}

// A run that prints the page of this name in test/pages.
pub fn page(name: Str) -> CommandResult {
  (_, text) = pages.first_where(((file, _)) => file == "{name}.out") else panic("no such page")
  CommandResult { stdout: text.utf8_lossy() }
}

// Skips the command line and the simulated machine, so that a test can bring its own clock.
pub fn page_for(question: Question, time_limit: Duration) -> Text {
  answer(Options {
    needs: question.needs.map(need => "{need}"),
    patterns: question.patterns,
    now: question.now.map(counts => counts.map(count => "{count}").join(" ")),
    hire: question.hire.map(hire => "{hire}"),
    time_limits: [time_limit],
  })
}

// What the page says of the moves, once the skeptic has reworked it.
pub fn moves_for(question: Question, time_limit: Duration) -> Moves {
  rework(question, page_for(question, time_limit)).moves else panic("a roster is in use")
}

test "the search gets 10 seconds unless the planner says otherwise" {
  expect Options { needs: [], patterns: [] }.time_limit() == 10s
  expect Options { needs: [], patterns: [], time_limits: [1h, 2s] }.time_limit() == 2s
}

test "a reader that goes away ends the tool with 141" with scenarios {
  with_tool(() => {
    process = start_command("-p X. 1")
    process.close_output()
    expect process.wait_for_exit(1m) == 141
  })
}
