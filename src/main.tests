// These tests run the real main on a simulated machine, and play the kernel by writing /proc.
// The ones here are about the command line and finding processes. Each other subject has a file in
// scenes/, beside the helpers that they share: fake_proc, running, reading and generated.
import sim
import server/scenarios { CommandResult, run_command, write_file }
import ./scenes/fake_proc { FakeThread, deny, put, put_timer }
import ./scenes/reading { rows }
import ./scenes/running { report_of }

// Runs a test on a machine that has the process robot[100].
pub fn with_robot(scene: fn()) {
  sim.set_max_delay(0ms)  // The expected rates are exact, so reading a file has to take no time.
  scenarios.run(main, autostart: false, () => {
    put(FakeThread { id: 100, name: "robot" })
    scene()
  })
}

test "tolerances that can't be read end the run with 2" with scenarios {
  with_robot(() => {
    expect run_command("robot -t rules")
      == CommandResult { exit_code: 2, stderr: "wakes: rules: no such file or folder\n" }
    write_file("rules", "\nrobot 5ms\n")
    expect run_command("robot -t rules") == CommandResult {
      exit_code: 2,
      stderr: "wakes: line 2 of the tolerances: expected a process, a timer and a tolerance\n",
    }
  })
}

test "a second file of tolerances ends the run before any sample" with scenarios {
  with_robot(() => {
    write_file("a.txt", "audio 37ms critical\n")
    write_file("b.txt", "audio * 10%\n")
    (first, second) = (each("-t", "--tolerances"), each("-t", "--tolerances"))
    refused = run_command("no_such_robot {first} a.txt {second} b.txt")
    expect refused.exit_code == 2 and refused.stdout == ""
    expect refused.stderr.contains("--tolerances")
  })
}

test "other options may be repeated, and what follows -- is a process" with scenarios {
  with_robot(() => {
    put(FakeThread { process: 200, id: 200, name: "-tracker" })
    write_file("rules", "* * 10%\n")
    output = report_of("robot --for 1s --for 2s -t rules -- -tracker", () => {})
    expect output.starts_with("Sampled 2 threads of 2 processes for 2s.\n")
  })
}

table Spelling | before_file: Str {
  short        | "-t "
  short_joined | "-t"
  long         | "--tolerances "
  long_joined  | "--tolerances="
}

type Argument = tolerances(Spelling) | length | quiet_below | process
type Arguments = List<Argument> where it.size <= 4

test "a run that gives a report has heeded every file of tolerances" (arguments: Arguments)
    with scenarios {
  with_robot(() => {
    // Each file marks a timer of its own as critical.
    var words: List<Text> = ["robot"], files = 0
    for argument in arguments {
      words.push(match argument {
        :tolerances(spelling) => {
          files += 1
          put_timer(files, 37 * files, 5)
          write_file("rules{files}", "* * 10%\nrobot fd:{files} critical\n")
          "{spelling.before_file}rules{files}"
        }
        :length => "--for 1s"
        :quiet_below => "--quiet-below 1"
        :process => "100"
      })
    }

    if files > 1
        and run_command(words.join(" ")) is CommandResult { exit_code: 2, stdout: "", .. } {
      return
    }

    printed = rows(report_of(words.join(" "), () => {}), "Proposed periods")
    expect printed.count(row => row.ends_with(" critical unchanged")) == files
  })
}

test "lines that run together are refused, and other long names aren't" with scenarios {
  with_robot(() => {
    (text, line) = each(
      ("# the left microphone\nlistener_audio_left 37ms criticallistener_audio_left * 10%\n", 2),
      ("listener_audio_left 37ms critical, * 10%\n", 1),
      ("* * 10%\naudio 20ms 5%\nm * criticalm * 10%\n", 3),
    )

    write_file("both.txt", text)
    refused = run_command("no_such_robot -t both.txt")
    expect refused.exit_code == 2 and refused.stdout == ""
    expect refused.stderr.starts_with("wakes: line {line} of the tolerances: ")

    write_file(
      "names.txt",
      "listener_audio_left 37ms critical\nleft microphone * 10%\ncritical task 20ms critical\n",
    )
    expect run_command("no_such_robot -t names.txt") == CommandResult {
      exit_code: 1,
      stderr: "wakes: no running process has the id or name no_such_robot\n",
    }
  })
}

test "the command line and the tolerances are checked before any process is looked for"
    with scenarios {
  with_robot(() => {
    (options, tolerances, complaint) = each(
      ("--for 0s", "", "longer than 0s"),
      ("-t missing.txt", "", "missing.txt"),
      ("-ta.txt --tolerances=a.txt", "audio 37ms\n", "only once"),
      ("-t a.txt", "left microphone * 10%\nleft  microphone * 10%\n", "line 2"),
      (
        "-t a.txt",
        "# loops\r\n\r\naudio loop:dsp@1000us 10%\r\naudio loop:dsp@999us 10%\r\naudio 20ms\r\n",
        "line 4",
      ),
    )

    write_file("a.txt", tolerances)
    refused = run_command("no_such_robot {options}")
    expect refused.exit_code == 2 and refused.stdout == "" and refused.stderr.contains(complaint)
  })
}

test "an odd command line or file that has no mistake gets as far as the process" with scenarios {
  with_robot(() => {
    (options, target, tolerances) = each(
      ("--quiet-below .5 --quiet-below 2 --", "-tno_such_robot", "# nothing is stated yet\n\n"),
      (
        "",
        "no_such_robot",
        "left microphone * 10%  # not critical, unlike motor 20ms critical\nmotor 20ms critical",
      ),
    )

    write_file("a.txt", tolerances)
    expect run_command("-t a.txt {options} {target}") == CommandResult {
      exit_code: 1,
      stderr: "wakes: no running process has the id or name {target}\n",
    }
  })
}

test "a sample that can't be taken ends with 1, and a wrong command line with 2" with scenarios {
  with_robot(() => {
    target = each("999", "nobody")
    expect run_command("robot {target}") == CommandResult {
      exit_code: 1,
      stderr: "wakes: no running process has the id or name {target}\n",
    }

    expect run_command("").exit_code == 2
    expect run_command("robot --for 0s").exit_code == 2

    write_file("/proc/100/task/100/stat", "nonsense")
    expect run_command("robot") == CommandResult {
      exit_code: 1,
      stderr: "wakes: /proc/100/task/100/stat isn't in the form that Linux writes\n",
    }

    deny("/proc/100/task/100/stat")
    expect run_command("robot") == CommandResult {
      exit_code: 1,
      stderr: "wakes: /proc/100/task/100/stat: access is denied\n",
    }
  })
}

test "a process is sampled once, however it's named" with scenarios {
  with_robot(() => {
    put(FakeThread { id: 101, name: "mic" })
    put(FakeThread { process: 200, id: 200, name: "thermal-camera-" })
    put(FakeThread { process: 300, id: 300, name: "other" })
    output = report_of("100 robot 101 thermal-camera-driver --for 2s", () => {})
    expect output.starts_with("Sampled 3 threads of 2 processes for 2s.\n")
  })
}

test "a process that has ended isn't sampled, though its parent hasn't collected it"
    with scenarios {
  with_robot(() => {
    put(FakeThread { process: 200, id: 200, name: "mapper", state: "Z" })
    target = each("200", "mapper")
    expect run_command(target) == CommandResult {
      exit_code: 1,
      stderr: "wakes: no running process has the id or name {target}\n",
    }
  })
}

test "a process is sampled just if one of its threads is alive" with scenarios {
  with_robot(() => {
    // Two processes have this name, and each has two threads.
    var live = Set<Int>()
    for id in [200, 201, 300, 301] {
      state = each("S", "Z")
      put(FakeThread { process: id - id % 100, id, name: "mapper", state })
      if state == "S" { live.add(id - id % 100) }
    }

    by_name = run_command("mapper")
    expect by_name.exit_code == if live.is_empty() { 1 } else { 0 }
    expect live.is_empty() or by_name.stdout.contains(" of {live.size} process")
    expect run_command("200").exit_code == if live.has(200) { 0 } else { 1 }
  })
}
