// Folding the quiet threads, with --quiet-below.
import server/scenarios { run_command, write_file }
import ../main { with_robot }
import ./fake_proc { FakeThread, put, put_crowd, put_process_cpu, put_timer, threads_of }
import ./reading { estimates, not_included, not_shown, proposed, rows }
import ./running { report_of, report_of_threads }

// The thread mic wakes for a 20 ms descriptor, log wakes twice, and 13 more sleep throughout.
const sleepy_audio = threads_of("audio", [("mic", 500), ("log", 2)])
  + List.filled_by(12, at => FakeThread { id: 103 + at, name: "idle" })

test "quiet threads are folded into one line, and their wakeups are still listed" with scenarios {
  with_robot(() => {
    put_timer(3, 20, 5)
    output = report_of_threads("audio --quiet-below 1", sleepy_audio)
    expect output.starts_with("Sampled 15 threads of 1 process for 10s.\n")
    expect rows(output, "Threads") == ["audio[100] mic[101] 50.00 0% wakes"]
    expect output.contains(" wakes\n" + not_shown("14 quiet threads", "0.20") + "\nPeriodic timers")
    expect rows(output, "Wakeups that") == ["audio[100] log[102] 0.20 2"]
    expect output.ends_with(not_included("0.20"))
  })
}

test "the rows that aren't folded keep their order and their states" with scenarios {
  with_robot(() => {
    put_timer(3, 20, 5)
    output = report_of_threads("audio --quiet-below " + each("0.1", ".2", "0.01"), sleepy_audio)
    expect rows(output, "Threads")
      == ["audio[100] mic[101] 50.00 0% wakes", "audio[100] log[102] 0.20 0% wakes"]
    expect output.contains(not_shown("13 quiet threads", "0.00"))
  })
}

test "a ranking whose threads are all folded has no title, and their timers are still matched"
    with scenarios {
  with_robot(() => {
    write_file("rules", "audio 20ms 10%\n")
    put_timer(3, 20, 5)
    output =
      report_of_threads("audio -t rules --quiet-below " + each("100", "9".repeat(30)), sleepy_audio)
    expect output.starts_with(
      "Sampled 15 threads of 1 process for 10s.\n"
        + not_shown("15 quiet threads", "50.20")
        + "\nPeriodic timers\n"
    )

    expect rows(output, "Periodic timers") == ["audio[100] fd:3 20ms mic[101]"]
    expect proposed(output) == ["22ms"] and estimates(output) == ["50.00", "50.00", "45.45"]
  })
}

// In a sample of 10.004 seconds, the thread hb wakes just under once a second.
const heartbeat = threads_of("nav", [("hb", 10)])

test "a thread's rate is compared as the ranking prints it" with scenarios {
  with_robot(() => {
    kept = report_of_threads("nav --for 10004ms --quiet-below 1", heartbeat)
    expect rows(kept, "Threads") == ["nav[100] hb[101] 1.00 0% wakes"]
    expect kept.contains(not_shown("1 quiet thread", "0.00"))

    folded = report_of_threads("nav --for 10004ms --quiet-below 1.01", heartbeat)
    expect rows(folded, "Threads").is_empty()
    expect folded.contains(not_shown("2 quiet threads", "1.00"))
  })
}

test "a folded thread's loop still gets a proposal" with scenarios {
  with_robot(() => {
    write_file("rules", "nav loop:hb@1s 10%\n")
    output = report_of_threads("nav --for 10004ms --quiet-below 2 -t rules", heartbeat)
    expect rows(output, "Threads").is_empty()
    expect proposed(output) == ["1100ms"] and estimates(output) == ["1.00", "1.00", "0.91"]
  })
}

test "with no quiet thread, the report is as it is without the option" with scenarios {
  with_robot(() => {
    put_timer(3, 20, 5)
    plain = report_of("robot", () => put(FakeThread { id: 100, name: "robot", sleeps: 500 }))
    expect plain == report_of("robot --quiet-below 1", () => {
      put(FakeThread { id: 100, name: "robot", sleeps: 1000 })
    })
  })
}

test "threads that keep running are never folded, however seldom they wake" with scenarios {
  with_robot(() => {
    put(FakeThread { id: 101, name: "spins", state: "R" })
    put(FakeThread { id: 102, name: "starved", state: "R" })
    put(FakeThread { id: 103, name: "blinks", state: "R" })
    put(FakeThread { id: 104, name: "late" })
    output = report_of("robot --quiet-below 1", () => {
      put(FakeThread { id: 101, name: "spins", state: "R", cpu_ticks: 1000 })
      put(FakeThread { id: 103, name: "blinks", state: "R", sleeps: 1, cpu_ticks: 999 })
      put(FakeThread { id: 104, name: "late", state: "R", cpu_ticks: 200 })
    })

    expect rows(output, "Threads") == [
      "robot[100] spins[101] 0.00 100% NEVER SLEEPS",
      "robot[100] starved[102] 0.00 0% NEVER SLEEPS",
      "robot[100] blinks[103] 0.10 100% BUSY",
      "robot[100] late[104] 0.00 20% BUSY",
    ]

    expect output.contains(not_shown("1 quiet thread", "0.00"))
  })
}

test "a thread that seldom wakes keeps its row if it works for 5% of the time" with scenarios {
  with_robot(() => {
    put_timer(3, 20, 5)
    output = report_of_threads("audio --quiet-below 1", [
      FakeThread { id: 100, name: "audio" },
      FakeThread { id: 101, name: "mic", sleeps: 500 },
      FakeThread { id: 102, name: "map", sleeps: 5, cpu_ticks: 400 },
      FakeThread { id: 103, name: "five", sleeps: 5, cpu_ticks: 50 },
      FakeThread { id: 104, name: "four", sleeps: 5, cpu_ticks: 40 },
    ])

    expect rows(output, "Threads") == [
      "audio[100] mic[101] 50.00 0% wakes",
      "audio[100] map[102] 0.50 40% wakes",
      "audio[100] five[103] 0.50 5% wakes",
    ]
    expect output.contains(not_shown("2 quiet threads", "0.50"))
  })
}

test "a thread's CPU is compared as the ranking prints it" with scenarios {
  with_robot(() => {
    (cpu_ticks, is_kept) = each((44, false), (46, true))
    output = report_of("robot --quiet-below 1", () => {
      put(FakeThread { id: 100, name: "robot", sleeps: 5, cpu_ticks })
    })

    expect output.contains(" 5%  wakes\n") == is_kept and output.contains("Not shown") != is_kept
  })
}

test "unmeasured time keeps its row when every measured thread is folded" with scenarios {
  with_robot(() => {
    output = report_of("robot --quiet-below 1", () => {
      put(FakeThread { id: 101, name: "late", cpu_ticks: 200, started: 600 })
      put_process_cpu(200)
    })

    expect rows(output, "Threads, most") == ["robot[100] (unmeasured) - 20% wakes"]
    expect output.contains(not_shown("1 quiet thread", "0.00") + "\nThreads that couldn't")
  })
}

test "the folded threads' rates are added up before they're rounded" with scenarios {
  with_robot(() => {
    put_crowd(:exact, sleeps: 0, cpu_micros: 0)
    output =
      report_of("robot --for 3s --quiet-below 1", () => put_crowd(:exact, sleeps: 1, cpu_micros: 0))
    expect output.contains(not_shown("31 quiet threads", "10.00"))
  })
}

test "a wrong RATE ends the run before any sample" with scenarios {
  with_robot(() => {
    rate = each(
      " 0",
      " 0.00",
      " -1",
      " 0.005",
      " 1/s",
      " few",
      "",
      "=",
      " 0.500",
      " 1.",
      " .",
      " +1",
      " 1e2",
      " 1.e1",
      " inf",
    )
    began = Clock.monotonic()
    refused = run_command("robot --quiet-below{rate}")
    expect refused.exit_code == 2 and refused.stdout == "" and Clock.monotonic() - began < 1s
    expect refused.stderr.contains("--quiet-below")
  })
}

type FewSleeps = Int where 0 <= it <= 30
type CpuTicks = Int where 0 <= it <= 300
data Stirring { sleeps: FewSleeps, cpu_ticks: CpuTicks, was_running: Bool, is_running: Bool }
type Stirrings = List<Stirring> where it.size <= 4
type Hundredths = Int where 1 <= it <= 1100

// Samples for 3 seconds, so that most rates have to be rounded.
fn report_of_stirrings(
  stirrings: Stirrings,
  other_ticks: Int,
  options: Str,
  exit_code: Int,
) -> Text {
  for at, each in stirrings {
    put(FakeThread { id: 101 + at, name: "t", state: if each.was_running { "R" } else { "S" } })
  }

  put_process_cpu(0)
  put_timer(3, 500, 5)
  report_of("robot --for 3s -t rules {options}", () => {
    put_process_cpu(other_ticks + stirrings.sum(each => each.cpu_ticks))
    for at, each in stirrings {
      state = if each.is_running { "R" } else { "S" }
      put(FakeThread {
        id: 101 + at,
        name: "t",
        state,
        sleeps: each.sleeps,
        cpu_ticks: each.cpu_ticks,
      })
    }
  }, exit_code)
}

test "folding only takes rows out of the ranking, and counts just those" (
  stirrings: Stirrings,
  other_ticks: CpuTicks,
  limit: Hundredths,
  has_slip: Bool,
) with scenarios {
  exit_code = if has_slip { 2 } else { 0 }
  with_robot(() => {
    write_file(
      "rules",
      "* * 10%\n* loop:t@400ms 20%\n" + if has_slip { "* 9ms critical" } else { "" },
    )
    plain = report_of_stirrings(stirrings, other_ticks, "", exit_code)
    option = "--quiet-below {limit / 100}.{(limit % 100).zero_pad(2)}"
    output = report_of_stirrings(stirrings, other_ticks, option, exit_code)

    var kept = List<Text>(), count = 0, wakeups = 0
    for row in rows(plain, "Threads, most") {
      [_, _, rate, cpu, state, ..] = row.words().list() else panic("a wrong row: {row}")
      if state is "wakes" | "quiet"
          and cpu is "0%" | "1%" | "2%" | "3%" | "4%"
          and rate.replace(".", "").to_int() is some(hundredths)
          and hundredths < limit {
        count += 1
        wakeups += (hundredths * 3 + 50) / 100
      } else {
        kept.push(row)
      }
    }

    expect rows(output, "Threads, most") == kept

    // The report's parts are its first line, the ranking and the rest.
    before = plain.split_text("\n\n").list()
    var expected: List<Text> = [before[0]]
    if count > 0 {
      total = (F64(wakeups) / 3.0).to_fixed(2)
      expected.push(not_shown(count.with_noun("quiet thread", "quiet threads"), total).trim())
    }

    var after = output.split_text("\n\n").list()
    if not kept.is_empty() { _ = after.remove(1) }
    expect after.join("\n\n") == expected.join("\n\n") + "\n\n" + before[2..].join("\n\n")
  })
}
