// How threads are measured and ranked, and what's said of those that don't last through the sample.
import server/scenarios
import ../main { with_robot }
import ./fake_proc { FakeThread, Schedstat, put, put_crowd, put_process_cpu }
import ./reading { rows, uncounted }
import ./running { report_of, report_with }

test "wakeups are the sleeps between the two looks" with scenarios {
  with_robot(() => {
    put(FakeThread { id: 101, name: "mic", sleeps: 7000, cpu_ticks: 90 })
    output =
      report_of("100", () => put(FakeThread { id: 101, name: "mic", sleeps: 7500, cpu_ticks: 110 }))
    expect output.starts_with("Sampled 2 threads of 1 process for 10s.\n")
    expect rows(output, "Threads")
      == ["robot[100] mic[101] 50.00 2% wakes", "robot[100] robot[100] 0.00 0% quiet"]
  })
}

test "threads that keep running rank first, even with no wakeups and no CPU time" with scenarios {
  with_robot(() => {
    put(FakeThread { id: 101, name: "slow" })
    put(FakeThread { id: 102, name: "fast" })
    put(FakeThread { id: 103, name: "crowded", state: "R" })
    put(FakeThread { id: 104, name: "late" })
    put(FakeThread { id: 105, name: "spins", state: "R" })
    put(FakeThread { id: 106, name: "starved", state: "R" })
    put(FakeThread { id: 107, name: "caught", state: "R" })
    output = report_of("robot", () => {
      put(FakeThread { id: 101, name: "slow", sleeps: 1 })
      put(FakeThread { id: 102, name: "fast", sleeps: 900 })
      put(FakeThread {
        id: 103,
        name: "crowded",
        state: "R",
        sleeps: 2,
        cpu_ticks: 100,
        queued_ms: 8900,
      })

      put(FakeThread { id: 104, name: "late", state: "R", cpu_ticks: 200 })
      put(FakeThread { id: 105, name: "spins", state: "R", cpu_ticks: 1000 })
      put(FakeThread { id: 107, name: "caught", state: "R", sleeps: 100, cpu_ticks: 30 })
    })

    expect rows(output, "Threads, most") == [
      "robot[100] spins[105] 0.00 100% NEVER SLEEPS",
      "robot[100] starved[106] 0.00 0% NEVER SLEEPS",
      "robot[100] crowded[103] 0.20 10% BUSY",
      "robot[100] late[104] 0.00 20% BUSY",
      "robot[100] fast[102] 90.00 0% wakes",
      "robot[100] caught[107] 10.00 3% wakes",
      "robot[100] slow[101] 0.10 0% wakes",
      "robot[100] robot[100] 0.00 0% quiet",
    ]
  })
}

test "a kernel without schedstat can be sampled" with scenarios {
  with_robot(() => {
    scenarios.remove_file("/proc/100/task/100/schedstat")
    expect rows(report_of("robot", () => {}), "Threads") == ["robot[100] robot[100] 0.00 0% quiet"]
  })
}

test "a thread's name can't control the terminal" with scenarios {
  with_robot(() => {
    put(FakeThread { id: 101, name: "a\u{1b}[2J\nb" })
    expect report_of("robot", () => {}).contains("a\u{fffd}[2J\u{fffd}b[101]")
  })
}

test "threads that come, go or reuse an id are listed as unmeasured" with scenarios {
  with_robot(() => {
    put(FakeThread { id: 101, name: "goes" })
    put(FakeThread { id: 102, name: "old" })
    put(FakeThread { id: 103, name: "dies" })
    output = report_of("robot", () => {
      scenarios.remove_file("/proc/100/task/101/status")
      put(FakeThread { id: 102, name: "new", started: 600, sleeps: 5 })
      put(FakeThread { id: 103, name: "dies", state: "Z" })
      put(FakeThread { id: 104, name: "comes", state: "R" })
    })

    expect rows(output, "Threads that couldn't be measured") == [
      "robot[100] goes[101] ended during the sample",
      "robot[100] old[102] ended during the sample",
      "robot[100] dies[103] ended during the sample",
      "robot[100] new[102] started during the sample",
      "robot[100] comes[104] started during the sample",
    ]
  })
}

test "a robot that crashes during the sample doesn't get an all-clear" with scenarios {
  with_robot(() => {
    output =
      report_of("robot", () => put(FakeThread { id: 100, name: "robot", state: "Z", sleeps: 9000 }))
    expect not output.contains("No wakeups are unexplained")
    expect output.contains(uncounted)
  })
}

type Life = throughout | starts | ends
type Lives = List<(Life, Bool)> where it.size <= 4

test "the all-clear is given just if no thread could have woken without a timer" (lives: Lives)
    with scenarios {
  with_robot(() => {
    for at, (life, _) in lives {
      if life is not :starts { put(FakeThread { id: 101 + at, name: "t" }) }
    }

    output = report_of("robot", () => {
      for at, (life, wakes) in lives {
        state = if life is :ends { "Z" } else { "S" }
        put(FakeThread { id: 101 + at, name: "t", state, sleeps: Int(wakes) })
      }
    })

    expect output.contains("No wakeups are unexplained")
      == lives.all(((life, wakes)) => life is :throughout and not wakes)
  })
}

test "a series of short threads is ranked, though neither look saw one" with scenarios {
  with_robot(() => {
    (cpu_ticks, cells) = each((297, "99% BUSY"), (60, "20% wakes"))
    output = report_of("robot --for 3s", () => {
      put(FakeThread { id: 100, name: "robot", sleeps: 30 })
      put_process_cpu(cpu_ticks)
    })

    expect rows(output, "Threads, most")
      == ["robot[100] (unmeasured) - {cells}", "robot[100] robot[100] 10.00 0% wakes"]
    expect output.contains(uncounted)
  })
}

test "a thread that starts during the sample and spins is ranked as unmeasured" with scenarios {
  with_robot(() => {
    output = report_of("robot --for 3s", () => {
      put(FakeThread { id: 101, name: "late", state: "R", cpu_ticks: 200, started: 600 })
      put_process_cpu(200)
    })

    expect rows(output, "Threads, most")
      == ["robot[100] (unmeasured) - 67% BUSY", "robot[100] robot[100] 0.00 0% quiet"]
    expect rows(output, "Threads that") == ["robot[100] late[101] started during the sample"]
  })
}

test "a process that spins and ends during the sample is ranked by what was last seen of it"
    with scenarios {
  with_robot(() => {
    is_id_reused = each(false, true)
    var seen_ms = 0
    output = report_with("robot", now_ms => {
      if now_ms < 10_000 {
        seen_ms = now_ms
        put_process_cpu(now_ms / 10)
      } else if is_id_reused {
        put(FakeThread { id: 100, name: "other", started: 900, cpu_ticks: 7 })
      } else {
        for file in ["stat", "task/100/stat"] { scenarios.remove_file("/proc/100/{file}") }
      }
    })

    [row] = rows(output, "Threads, most") else panic("there should be one row in {output}")
    share = (F64(seen_ms / 10) / 10.0).to_fixed(0)
    expect seen_ms >= 7500 and row == "robot[100] (unmeasured) - {share}% BUSY"
  })
}

test "unmeasured time needs 5% and 0.1 seconds to be ranked, and over 50% to be busy"
    with scenarios {
  with_robot(() => {
    (seconds, cpu_ticks, cells) = each(
      (10, 49, ""),
      (10, 50, "5% wakes"),
      (10, 500, "50% wakes"),
      (10, 501, "50% BUSY"),
      (1, 9, ""),
      (1, 10, "10% wakes"),
    )

    output = report_of("robot --for {seconds}s", () => put_process_cpu(cpu_ticks))
    expect rows(output, "Threads")[0]
      == "robot[100] "
        + if cells == "" { "robot[100] 0.00 0% quiet" } else { "(unmeasured) - {cells}" }
    expect output.contains("No wakeups are unexplained") == (cells == "")
  })
}

test "the rounding of many threads' time isn't ranked, even on a kernel without schedstat"
    with scenarios {
  with_robot(() => {
    schedstat = each(Schedstat.all)
    unmeasured_ticks = each(0, 100)
    put_crowd(schedstat, sleeps: 1, cpu_micros: each(0, 100))
    output = report_of("robot --for 3s", () => {
      put_crowd(schedstat, sleeps: 31, cpu_micros: 9100)
      put_process_cpu(27 + unmeasured_ticks)
    })

    expect output.contains("(unmeasured)") == (unmeasured_ticks > 0)
    expect schedstat is not :exact
      or unmeasured_ticks == 0
      or rows(output, "Threads")[0].contains(" 33% ")
  })
}

// Some threads that do alike. With no life, they start and end between the looks.
data Crew { life: Life?, size: CrewSize, cpu_micros_each: CrewMicros, spins: Bool }

type CrewSize = Int where 1 <= it <= 15
type CrewMicros = Int where 0 <= it <= 2_000_000
type Crews = List<Crew> where it.size <= 3

fn Crew.cpu_micros(self) -> Int { @size * @cpu_micros_each }

test "the ranking shows the CPU time of the threads that didn't last, and only theirs" (
  crews: Crews,
  is_short: Bool,
) with scenarios {
  seconds = if is_short { 1 } else { 3 }
  with_robot(() => {
    for at, crew in crews {
      if crew.life is not some(:throughout | :ends) { continue }
      state = if crew.spins { "R" } else { "S" }
      for id in 0..crew.size { put(FakeThread { id: 101 + at * 20 + id, name: "t", state }) }
    }

    output = report_of("robot --for {seconds}s", () => {
      put_process_cpu(crews.sum(crew => crew.cpu_micros()) / 10_000)
      for at, crew in crews {
        life = crew.life else continue
        for id in 0..crew.size {
          put(FakeThread {
            id: 101 + at * 20 + id,
            name: "t",
            state: if life is :ends { "Z" } else if crew.spins { "R" } else { "S" },
            sleeps: Int(not crew.spins),
            cpu_ticks: crew.cpu_micros_each / 10_000,
            extra_micros: crew.cpu_micros_each % 10_000,
          })
        }
      }
    })

    // The process's own time is cut to a hundredth of a second.
    most = crews.filter(crew => crew.life != :throughout).sum(crew => crew.cpu_micros())
    least = most - 10_000
    window = seconds * 1_000_000
    limit = max(window / 20, 100_000)
    ranking = rows(output, "Threads, most")
    at = ranking.find_where(row => row.contains("(unmeasured)")) else {
      expect least < limit
      return
    }

    [_, _, "-", share, state] = ranking[at].words().list() else panic("a wrong row: {ranking[at]}")
    percent = share.trim_suffix("%").to_int() else panic("a wrong share: {share}")
    expect most >= limit and output.contains(uncounted)
    expect least * 100 / window <= percent <= most * 100 / window + 1
    expect if state == "BUSY" {
      most * 2 > window
    } else {
      state == "wakes" and least * 2 <= window
    }

    for other, row in ranking {
      is_above = row.ends_with("NEVER SLEEPS") or (row.ends_with("BUSY") and state == "wakes")
      expect (other < at) == is_above
    }
  })
}
