import server/scenarios { CommandResult, run_command }

// The collector reads camera, whose descriptor is lower, while the guider's bytes lie unread.
const night = """
  \{"at":0,"opened":[\{"fd":3,"name":"/d/camera","device":1,"inode":1,"position":0,"size":20}]}
  \{"at":1000000,"opened":[\{"fd":4,"name":"/d/guider","device":1,"inode":2,"position":0,"size":5}]}
  \{"at":2000000,"moved":[[3,10,30]]}
  \{"at":3000000,"moved":[[3,20,40]]}
  \{"at":4000000,"closed":[3]}

  """

fn with_tool(scene: fn()) {
  scenarios.run(main, autostart: false, files: [("night", night)], scene)
}

test "a trace is read from a file or from standard input" with scenarios {
  with_tool(() => {
    result = run_command("report night")
    expect result.exit_code == 0 and result.stderr == ""
    expect result.stdout.starts_with("2 inputs in /d/, 5 samples over 4.000s\n")
    expect result.stdout.contains("guider   4     0       5        3.000s   1.000s")
    expect run_command("report -", input: night) == result
  })
}

test "the size of a fair turn is inferred, or chosen" with scenarios {
  with_tool(() => {
    expect run_command("report night").stdout.contains("turns of 10 bytes")
    expect run_command("report night --turn 4").stdout.contains("turns of 4 bytes")
    expect run_command("report night --turn 0").exit_code == 2
  })
}

test "what comes before a damaged line is still reported" with scenarios {
  with_tool(() => {
    expect run_command("report -", input: night + `{"at":3}`) == CommandResult {
      exit_code: 1,
      stdout: run_command("report night").stdout,
      stderr: "unserved: stopped at line 6 of the trace: it's no later than the sample before it\n",
    }
  })
}

test "a missing or empty trace is an error" with scenarios {
  with_tool(() => {
    expect run_command("report day")
      == CommandResult { exit_code: 1, stderr: "unserved: \"day\": no such file or folder\n" }
    expect run_command("report -")
      == CommandResult { exit_code: 1, stderr: "unserved: the trace has no samples\n" }
  })
}
