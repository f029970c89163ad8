// These tests run the real main on a simulated machine.
import server/scenarios { CommandResult, run_command, start_command }

fn with_tool(scene: fn()) { scenarios.run(main, autostart: false, scene) }

fn refusal(message: Str) -> CommandResult {
  CommandResult { exit_code: 2, stderr: "cover: {message}\n" }
}

const post_office_report: Str = embed "../test/post-office.out"

test "the README's example" with scenarios {
  with_tool(() => {
    expect run_command("-p 5on2off Mon=17 Tue=13 Wed=15 Thu=19 Fri=14 Sat=16 Sun=11")
      == CommandResult { stdout: post_office_report }
  })
}

test "the first line says how sure the headcount is" with scenarios {
  with_tool(() => {
    expect run_command("-p 5on2off 17 13 15 19 14 16 11").stdout
      .starts_with("23 officers: the minimum, proved by counting.\n")
    expect run_command("-p X.X... 1").stdout
      .starts_with("4 officers: the minimum, proved by a finished search.\n")
  })
}

test "when time runs out, the gap is stated and nothing is called the minimum" with scenarios {
  with_tool(() => {
    output = run_command("-p X.X... 1 --time-limit 0s").stdout
    expect output.starts_with("4 officers: the best found before time ran out.\n")
    expect output.contains("It takes at least 3, so a gap of 1 remains.")
    expect not output.contains("minimum")
  })
}

test "mistakes are explained" with scenarios {
  with_tool(() => {
    expect run_command("-p 5on2off") == refusal("give the officers needed on each day, as in 4 4 6")
    expect run_command("4 4 6") == refusal("give a duty pattern, as in --pattern 5on2off")
    expect run_command("-p ... 4") == refusal(`pattern "...": it has no day on duty`)
    expect run_command("-p X. -4")
      == refusal(`need "-4": write a whole number from 0 to 1000000000, as in 17 or Mon=17`)
    expect run_command("-p 400on1off -p 399on1off 4")
      == refusal("the needs and the patterns take more than 100,000 days to line up again")
    expect run_command("--help").stdout.contains("usage")
  })
}

test "a reader that goes away ends the tool with 141" with scenarios {
  with_tool(() => {
    process = start_command("-p X. 1")
    process.close_output()
    expect process.wait_for_exit(1m) == 141
  })
}
