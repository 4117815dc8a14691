const stat_fields =
  "S 2434 2434 1420 0 -1 4194304 2938 6628 20 2 4 1 3 0 20 0 1 0 33807 17145856 3460 0 0\n"

test "stat gives the name, the CPU time and the start" {
  name = each("python3", "a b", "a) R (b", "two\nlines", "")
  expect stat("2448 ({name}) {stat_fields}") == Stat { name, cpu: 50ms, started: 33807 }
}

test "a name that the kernel cut inside a character loses that character" {
  expect stat(concat(["1 (caf", "é".bytes[..1], ") {stat_fields}"]))?.name == "caf"
}

test "status gives the voluntary switches, and not the others" {
  text = "Name:\tState: R\nState:\tS (sleeping)\nTgid:\t7\nnonvoluntary_ctxt_switches:\t9\n"
    + "voluntary_ctxt_switches:\t148\n"
  expect status(text) == Status { process_id: 7, state: :asleep, sleeps: 148 }
  expect status(text.replace("S (sleeping)", "R (running)"))?.state == :running
  expect status(text.replace("S (sleeping)", "Z (zombie)"))?.state == :dead
}

expect schedstat("64101020 8606000 148\n") == Schedstat { cpu: 64_101us, queued: 8606us }

test "fdinfo gives a timer's interval, up to the longest that Linux keeps" {
  other = "pos:\t0\nflags:\t02\nmnt_id:\t21\nino:\t1041\n"
  text =
    other + "clockid: 1\nticks: 0\nsettime flags: 00\nit_value: (0, 9256860)\nit_interval: (2, 5)\n"
  expect is_timer(text) and not is_timer(other)
  expect timer(text)
    == TimerInfo { interval: 2_000_000_005, remaining: 9_256_860, has_unread_ticks: false }
  expect timer(text.replace("(2, 5)", "(9223372036, 854775807)"))?.interval == Int.max_value()
  expect timer(text.replace("(2, 5)", "(9223372037, 0)")) is none
}

test "text in another form is refused" {
  text = each("", "1 (a) S 2 3", "State:\tR\nTgid:\t7\nvoluntary_ctxt_switches:\t-1\n")
  expect stat(text) is none and status(text) is none and schedstat(text) is none
}

test "no bytes make a parser panic" (text: List<u8>) {
  _ = stat(text)
  _ = status(text)
  _ = schedstat(text)
  _ = timer(text)
}
