import random
import sim
import server/scenarios { CommandResult, main_host, run_command, start_command, wait }
import server/scenarios { write_file }
import ./fake_proc { close, open_as, set_position, set_size, set_status, start_process }
import ./habits { Habit }
import ./script { renamed, scripted }
import ./telescope { each_night_of_cuts, samples_of }

// The collector reads camera, whose descriptor is lower, while the guider's bytes lie unread.
const night_trace = """
  \{"at":0,"opened":[\{"fd":3,"name":"/d/camera","device":1,"inode":1,"position":0,"size":20}]}
  \{"at":1000000,"opened":[\{"fd":4,"name":"/d/guider","device":1,"inode":2,"position":0,"size":5}]}
  \{"at":2000000,"moved":[[3,10,30]]}
  \{"at":3000000,"moved":[[3,20,40]]}
  \{"at":4000000,"closed":[3]}

  """

fn with_tool(scene: fn()) {
  scenarios.run(main, autostart: false, files: [("night", night_trace)], scene)
}

test "a trace is read from a file or from standard input" with scenarios {
  with_tool(() => {
    result = run_command("report night")
    expect result.exit_code == 0 and result.stderr == ""
    expect result.stdout.starts_with("2 inputs in /d/, 5 samples over 4.000s\n")
    expect result.stdout.contains("guider   4     0       5        3.000s   1.000s")
    expect run_command("report -", input: night_trace) == result
  })
}

test "a trace keeps a file in /sys that was recorded as an input" with scenarios {
  with_tool(() => {
    expect run_command("report -", input: night_trace.replace("/d/", "/sys/")).stdout
      == run_command("report night").stdout.replace("/d/", "/sys/")
  })
}

test "the size of a fair turn is inferred, or chosen" with scenarios {
  with_tool(() => {
    expect run_command("report night").stdout.contains("turns of 10 bytes")
    expect run_command("report night --turn 4").stdout.contains("turns of 4 bytes")
    expect run_command("report night --turn 0").exit_code == 2
  })
}

test "what comes before a damaged line is still reported" with scenarios {
  with_tool(() => {
    expect run_command("report -", input: night_trace + `{"at":3}`) == CommandResult {
      exit_code: 1,
      stdout: run_command("report night").stdout,
      stderr: "unserved: stopped at line 6 of the trace: it's no later than the sample before it\n",
    }
  })
}

test "a missing or empty trace is an error" with scenarios {
  with_tool(() => {
    expect run_command("report day")
      == CommandResult { exit_code: 1, stderr: "unserved: \"day\": no such file or folder\n" }
    expect run_command("report -")
      == CommandResult { exit_code: 1, stderr: "unserved: the trace has no samples\n" }
  })
}

fn with_collector(scene: fn()) {
  sim.set_max_delay(0ms)  // These tests compare exact times.
  with_tool(() => {
    start_process()
    set_size("camera", 100)
    set_size("guider", 5)
    open_as(3, "camera")
    open_as(4, "guider")
    scene()
  })
}

test "a watch and a recording of the same collector give the same report" with scenarios {
  turn = each(" --turn 5", "")
  with_collector(() => {
    watcher = start_command("watch 42 --interval 1s --for 8s{turn}")
    recorder = start_command("record 42 --interval 1s --for 8s")
    wait(500ms)
    for reads in 1..=8 {
      set_position(3, 10 * reads)
      wait(1s)
    }

    expect watcher.wait_for_exit(1s) == 0 and recorder.wait_for_exit(1s) == 0
    expect watcher.stdout().starts_with("2 inputs in /data/, 9 samples over 8.000s\n")
    expect watcher.stdout().ends_with("Left waiting far longer: guider\n")
    expect run_command("report -{turn}", input: recorder.stdout())
      == CommandResult { stdout: watcher.stdout() }
  })
}

test "a read through a file's second descriptor is part of its one history" with scenarios {
  with_collector(() => {
    open_as(9, "camera")
    watcher = start_command("watch 42 --interval 1s --for 2s --only camera")
    wait(1500ms)
    set_position(9, 100)
    expect watcher.wait_for_exit(1s) == 0
    expect watcher.stdout().lines()[5]
      == "camera   3   100       0        1.000s   1.000s       1.000s   1.000s"
  })
}

test "a signal, or the collector's exit, ends a watch with a report" with scenarios {
  with_collector(() => {
    watcher = start_command("watch 42 --interval 1s --only cam*")
    wait(2500ms)
    match each(0..4) {
      0 => watcher.signal(:int)
      1 => watcher.signal(:term)
      2 => watcher.signal(:hup)
      else => set_status(flags: 4)
    }

    expect watcher.wait_for_exit(1s) == 0
    expect watcher.stdout().starts_with("1 input in /data/, 3 samples over 2.000s\n")
  })
}

test "a watch that loses access still reports what it saw" with scenarios {
  with_collector(() => {
    watcher = start_command("watch 42 --interval 1s")
    wait(2500ms)
    main_host().edit_disk(disk => { disk.denied = ["/proc/42/fd"] })
    expect watcher.wait_for_exit(1s) == 1
    expect watcher.stdout().starts_with("2 inputs in /data/, 3 samples")
    expect watcher.stderr() == "unserved: \"/proc/42/fd\": access is denied\n"
  })
}

test "there has to be something to watch" with scenarios {
  with_collector(() => {
    expect run_command("watch 43")
      == CommandResult { exit_code: 1, stderr: "unserved: no process 43 is running\n" }
    expect run_command("watch 42 --for 1s --only dome") == CommandResult {
      exit_code: 1,
      stderr: """
        unserved: --only leaves out /data/camera
        unserved: --only leaves out /data/guider
        unserved: process 42 had no input files open

        """,
    }

    expect run_command(each("watch 0", "record 42 --interval 0s", "record")).exit_code == 2
  })
}

test "--only says which files it leaves out, once each" with scenarios {
  command = each("watch", "record") + " 42 --interval 1s --for 3s"
  pattern = each("", " --only guide[rs]", " --only data/guider")
  with_collector(() => {
    result = run_command("{command} --only camera{pattern}")
    expect result.stderr == "unserved: --only leaves out /data/guider\n"

    close(4)
    expect run_command(command) == CommandResult { stdout: result.stdout }
    expect result.exit_code == 0
  })
}

test "what's appended through one descriptor isn't read through another" with scenarios {
  with_collector(() => {
    open_as(9, "camera", position: 100, flags: "0102002")
    watcher = start_command("watch 42 --interval 1s --for 2s --only camera")
    wait(1500ms)
    set_size("camera", 130)
    set_position(9, 130, flags: "0102002")
    expect watcher.wait_for_exit(1s) == 0
    expect watcher.stdout().lines()[5]
      == "camera   3     0     130        2.000s   2.000s       2.000s   2.000s  never read"
  })
}

test "a pause may be shorter than the clock's tick" with scenarios {
  with_collector(() => {
    options = each("--interval 1s --for 2us", "--interval 1ms --for 5002us")
    result = run_command("watch 42 {options}")
    expect result.exit_code == 0 and result.stdout.starts_with("2 inputs in /data/, ")
  })
}

test "an interval under a millisecond is refused" with scenarios {
  with_collector(() => {
    result =
      run_command(each("record 4194305 --interval 999us", "watch 42 --for 2ms --interval 500us"))
    expect result.exit_code == 2 and result.stdout == "" and result.stderr.contains("--interval")
  })
}

test "a pause needn't be a whole number of milliseconds" with scenarios {
  with_collector(() => {
    // The simulated clock only wakes a program at whole milliseconds, so each pause takes two.
    expect run_command("watch 42 --interval 1500us --for 6ms").stdout
      .starts_with("2 inputs in /data/, 4 samples over 0.006s\n")
  })
}

type Interval = Int where 1000 <= it <= 4000  // in microseconds
type Span = Int where 1 <= it <= 12_000       // the same

test "only the last pause of a recording can be short" (interval: Interval, span: Span)
    with scenarios {
  with_collector(() => {
    recording = run_command("record 42 --interval {interval}us --for {span}us")
    expect run_command("report -", input: recording.stdout).exit_code == 0

    var decoder = trace.Decoder.new(), times = List<Int>()
    for line in recording.stdout.lines() {
      decoder.decode(line)
      times.push(decoder.sample.at.micros())
    }

    // Each pause is the interval or all that's left, and less than a tick of the clock more.
    for i in 1..times.size {
      due = min(times[i - 1] + interval, span)
      expect times[i - 1] < due <= times[i] < due + 1000
    }

    expect times[times.size - 1] >= span
  })
}

fn trace_of(samples: [Sample]) -> Text {
  var encoder = trace.Encoder.new(), text = ""
  for sample in samples { text += encoder.encode(sample) }
  text
}

test "a part of a night leaves out the stall that hid who was late" with scenarios {
  script = ". . . . . . a10,b10 a+90,b+10 " + "a10 ".repeat(9) + "b10"
  with_tool(() => {
    expect run_command("report - --from 7s", input: trace_of(scripted([10, 10], script)))
      == CommandResult {
        stdout: """
          2 inputs in /n/, 12 samples over 11.000s

          Best fit: a tie between draining one file, favoring the first and favoring the fullest

          habit                 explains  of  share
          draining one file            9   9   100%
          favoring the first           9   9   100%
          favoring the fullest         9   9   100%
          taking turns                 1   9    11%
          favoring the last            0   9     0%

          input  fd  read  unread  longest wait  if fair  longest lag  if fair
          a.dat   3    90       0        0.000s   1.000s       8.000s   9.000s
          b.dat   4    10       0        9.000s   1.000s       9.000s   1.000s

          Under fair turns of 10 bytes, the longest wait would be 1.000s.
          Left waiting far longer: b.dat

          """,
      }
  })
}

// b.dat waits three times.
fn three_waits() -> List<Sample> {
  scripted(
    [0, 0, 0],
    "a+3000,a500,b+40 a1000,c+300 a1000,b+20 a500,c100 b60,c200 b+20 . . . c+50,c50 a+3000,b20 "
      + "a1000,b+10 a1000",
  )
}

const half_a_line = `{"at":14000400,"mov`

test "damage within a part has the trace's own line number" with scenarios {
  with_tool(() => {
    damaged = trace_of(three_waits()[..6]) + half_a_line
    result = run_command("report - --from 2s --to 1m", input: damaged)
    expect result.exit_code == 1 and result.stderr.starts_with("unserved: stopped at line 7 ")
    expect result.stdout == """
      3 inputs in /n/, 4 samples over 3.000s

      Best fit: a tie between draining one file and favoring the fullest

      habit                 explains  of  share
      draining one file            2   2   100%
      favoring the fullest         2   2   100%
      taking turns                 1   2    50%
      favoring the first           1   2    50%
      favoring the last            0   2     0%

      input  fd   read  unread  longest wait  if fair  longest lag  if fair
      a.dat   3  1,500       0        0.000s   0.000s       1.000s   2.000s
      b.dat   4     60       0        2.000s   0.000s       2.000s   0.000s
      c.dat   5    300       0        1.000s   0.000s       2.000s   0.000s

      Under fair turns of 100 bytes, the longest wait would be 0.000s.
      Left waiting far longer: nobody

      """
  })
}

test "damage is only ignored after a sample that's later than the part" with scenarios {
  with_tool(() => {
    damaged = night_trace + each(half_a_line, `{"at":9000000,"closed":[8]}`)
    expect run_command("report - --to 3.999s", input: damaged)
      == run_command("report night --to 3s")

    whole = run_command("report -", input: damaged)
    expect whole.exit_code == 1 and run_command("report - --to 4s", input: damaged) == whole
    expect run_command("report - --from 5s", input: damaged)
      == CommandResult { exit_code: 1, stderr: whole.stderr }
  })
}

test "a part has to have a sample, and can't end before it begins" with scenarios {
  with_tool(() => {
    expect run_command("report night --from 0s --to 0s").stdout.contains(" 1 sample over 0.000s")
    empty = each("--from 4.001s", "--from 1.1s --to 1.9s", "--from 1.001s --to 1.999s")
    expect run_command("report night {empty}")
      == CommandResult { exit_code: 1, stderr: "unserved: that part of the trace has no samples\n" }

    wrong = each("report night --from 2s --to 1s", "report night --to=-1s", "watch 42 --from 1s")
    result = run_command(wrong)
    expect result.exit_code == 2 and result.stdout == ""
  })
}

test "a part gives the output for a trace of only its samples" (habit: Habit, seed: Int)
    with scenarios {
  // Several samples may fall in one millisecond, and some are right at its start.
  var samples = samples_of(habit, each_night_of_cuts(seed)), rng = random.new(seed), micros = 0
  for edit sample in samples {
    micros += [1, 249, 250, 500, 1000, 4000][rng.below(6)]
    sample.at = micros * 1us
  }

  ends = List.filled_by(2, _ => samples[rng.below(samples.size)].at.micros() / 1000).sorted()
  only = samples.filter(sample => ends[0] * 1000 <= sample.at.micros() < (ends[1] + 1) * 1000)
  input = rng.below(4)
  part = "--from 0.{ends[0].zero_pad(3)}s --to {ends[1]}ms"
  with_tool(() => {
    expected = run_command("report -", input: trace_of(only))
    expect expected.exit_code == 0
    expect run_command("report - {part}", input: trace_of(samples)) == expected
    expect run_command("why - {input} {part}", input: trace_of(samples))
      == run_command("why - {input}", input: trace_of(only))
  })
}

test "why lists an input's waits, and what was read meanwhile" with scenarios {
  with_tool(() => {
    write_file("waits", trace_of(three_waits()))
    expect run_command("why waits " + each("b.dat", "/n/b.dat")) == CommandResult {
      stdout: """
        b.dat waited 3 times, for 8.000s of 13.000s.

           from       to  waited  longest pause  then           most read meanwhile
         6.000s  10.000s  4.000s         3.000s  read           c.dat (50 bytes)
         1.000s   4.000s  3.000s         0.000s  read           a.dat (2,500 bytes)
        12.000s  13.000s  1.000s         0.000s  still waiting  a.dat (1,000 bytes)

        read meanwhile  bytes  share
        a.dat           3,500    95%
        c.dat             150     4%

        """,
    }
  })
}

test "why lists the earliest of equals first, and names all that are tied" with scenarios {
  script = "c20 a20 b10 c30 b10 a30 a1,c1 b10 b+5 a49,b5"
  var samples = scripted([100, 30, 100], "c>3,a>4,b>5 " + script)
  samples.remove_range(0, 1)
  for edit sample in samples { sample.at -= 1s }
  with_tool(() => {
    expect run_command("why - b.dat --top 2", input: trace_of(samples)) == CommandResult {
      stdout: """
        b.dat waited 3 times, for 5.000s of 10.000s.

          from      to  waited  longest pause  then  most read meanwhile
        0.000s  2.000s  2.000s         0.000s  read  a.dat, c.dat (20 bytes each)
        5.000s  7.000s  2.000s         0.000s  read  a.dat (31 bytes)

        read meanwhile  bytes  share
        a.dat              51    50%
        c.dat              51    50%

        """,
    }
  })
}

test "a wait goes on through a move, and what's read in a cut doesn't count" with scenarios {
  samples = scripted([100, 30], ". b>7 a=20,a10 b=5 . a10,b5")
  with_tool(() => {
    expect run_command("why - /n/b.dat", input: trace_of(samples)) == CommandResult {
      stdout: """
        b.dat waited 2 times, for 4.000s of 6.000s.

          from      to  waited  longest pause  then           most read meanwhile
        0.000s  3.000s  3.000s         3.000s  history ended  nothing
        4.000s  5.000s  1.000s         1.000s  read           nothing

        """,
    }
  })
}

test "why says so if an input never waited, or isn't there" with scenarios {
  recording = trace_of(scripted([100, 30], "a10 a10 a80"))
  with_tool(() => {
    expect run_command("why - a.dat", input: recording)
      == CommandResult { stdout: "a.dat never waited in 3.000s.\n" }
    expect run_command("why - weather.dat", input: recording)
      == CommandResult { exit_code: 1, stderr: "unserved: no input is called weather.dat\n" }
    expect run_command(each("why night", "why night guider --top 0")).exit_code == 2
  })
}

test "why takes a printed time, and ignores damage after the part" with scenarios {
  var samples = three_waits()
  for edit sample in samples { sample.at += 400us }
  with_tool(() => {
    expect run_command("why - b.dat --from 2s --to 8.000s", input: trace_of(samples) + half_a_line)
      == CommandResult {
        stdout: """
          b.dat waited 2 times, for 4.000s of 6.000s.

            from      to  waited  longest pause  then           most read meanwhile
          2.000s  4.000s  2.000s         0.000s  read           a.dat (1,500 bytes)
          6.000s  8.000s  2.000s         2.000s  still waiting  nothing

          read meanwhile  bytes  share
          a.dat           1,500    93%
          c.dat             100     6%

          """,
      }
  })
}

test "why explains what comes before damage" with scenarios {
  input = each("guider", "dome")
  with_tool(() => {
    whole = run_command("why night {input}")
    damage = run_command("report -", input: night_trace + half_a_line).stderr
    expect run_command("why - {input}", input: night_trace + half_a_line)
      == CommandResult { exit_code: 1, stdout: whole.stdout, stderr: whole.stderr + damage }
  })
}

test "why explains a name with its folder, up to a descriptor that isn't open" with scenarios {
  samples = scripted([45, 70, 8], "b10 b10 b10,c+1 a10 b10 a10 b10 a10 b10")
  names: List<Text> = ["/n/east/a.dat", "/n/west/a.dat", "/n/west/b.dat"]
  damaged = trace_of(renamed(samples, names)) + `{"at":10000000,"moved":[[9,0,5]]}`
  with_tool(() => {
    expect run_command("why - east/a.dat", input: damaged) == CommandResult {
      exit_code: 1,
      stdout: """
        east/a.dat waited 4 times, for 6.000s of 9.000s.

          from      to  waited  longest pause  then           most read meanwhile
        0.000s  3.000s  3.000s         0.000s  read           west/a.dat (30 bytes)
        4.000s  5.000s  1.000s         0.000s  read           west/a.dat (10 bytes)
        6.000s  7.000s  1.000s         0.000s  read           west/a.dat (10 bytes)
        8.000s  9.000s  1.000s         0.000s  still waiting  west/a.dat (10 bytes)

        read meanwhile  bytes  share
        west/a.dat         60   100%

        """,
      stderr: "unserved: stopped at line 11 of the trace: descriptor 9 isn't open\n",
    }
  })
}

test "why needs the path of an input that's shown just as another is" with scenarios {
  recording = trace_of(renamed(scripted([20, 10], "a10 a10 b10"), ["/n/a\t.dat", "/n/a\n.dat"]))
  with_tool(() => {
    result = run_command("why - a\u{FFFD}.dat", input: recording)
    expect result.exit_code == 1 and result.stdout == "" and result.stderr.contains("several")
    expect run_command("why - '/n/a\n.dat'", input: recording) == CommandResult {
      stdout: """
        a\u{FFFD}.dat waited 1 time, for 2.000s of 3.000s.

          from      to  waited  longest pause  then  most read meanwhile
        0.000s  2.000s  2.000s         0.000s  read  a\u{FFFD}.dat (20 bytes)

        read meanwhile  bytes  share
        a\u{FFFD}.dat             20   100%

        """,
    }
  })
}

test "why lists ten waits, unless it's told how many" with scenarios {
  recording = trace_of(scripted([99], ". a1 ".repeat(12)))
  (option, listed) = each(("", 10), (" --top 11", 11), (" --top 9223372036854775807", 12))
  with_tool(() => {
    expect run_command("why - a.dat{option}", input: recording).stdout.count("nothing") == listed
  })
}

test "a night is summed up in one line" with scenarios {
  recording = trace_of(scripted([0, 0, 500], "a+100,c10 b+30,a10 " + "a10 ".repeat(9) + "b10 b10"))
  start = "favoring the first (100%); c.dat waited 12.000s"
  with_tool(() => {
    write_file("busy", recording)
    expect run_command("report busy --brief")
      == CommandResult { stdout: "{start}; fair turns 2.000s; 2 of 3 left waiting\n" }
    expect run_command("report - --brief --turn 30", input: recording)
      == CommandResult { stdout: "{start}; fair turns 6.000s; 0 of 3 left waiting\n" }
  })
}

test "the line sums up what comes before damage" with scenarios {
  damaged = trace_of(scripted([100, 900], "a10 b10 a10 b10")) + half_a_line
  with_tool(() => {
    result = run_command("report - --brief --from 1s", input: damaged)
    expect result.exit_code == 1 and result.stderr.starts_with("unserved: stopped at line 6 ")
    expect result.stdout
      == "taking turns (100%); a.dat waited 1.000s; fair turns 1.000s; 0 of 2 left waiting\n"
  })
}

test "where there would be no report, there's no line" with scenarios {
  command = each("report day", "report night --from 5s", "watch 43", "watch 42 --for 1s --only x")
  with_collector(() => {
    result = run_command("{command} --brief")
    expect result == run_command(command) and result.exit_code == 1 and result.stdout == ""
  })
}

test "a watch ends with the line, even if it fails" with scenarios {
  loses_access = each(false, true)
  with_collector(() => {
    watcher = start_command("watch 42 --interval 1s --for 3s --only guider --brief")
    wait(2500ms)
    if loses_access {
      main_host().edit_disk(disk => { disk.denied = ["/proc/42/fd"] })
    }

    (exit_code, time) = if loses_access { (1, "2.000s") } else { (0, "3.000s") }
    expect watcher.wait_for_exit(1s) == exit_code
    expect watcher.stdout()
      == "all habits are tied; guider waited {time}; fair turns {time}; 0 of 1 left waiting\n"
  })
}

test "only report and watch take --brief" with scenarios {
  with_collector(() => {
    result = run_command(each("why night guider --brief", "record 42 --for 1s --brief"))
    expect result.exit_code == 2 and result.stdout == ""
  })
}
