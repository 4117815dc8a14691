// Parses the files that Linux keeps in /proc. Each parser returns none for text in another form.
import ./ticks { Nanos }

// Linux keeps only this many bytes of the name of a process or a thread.
pub const max_name_bytes = 15

// The files give CPU time in hundredths of a second, whatever the kernel's own tick is.
const clock_tick = 10ms

// A stat file cuts the user and the system time to that, so their sum may be this much too low.
pub const stat_rounding = clock_tick * 2

pub data Stat {
  name: Text,
  cpu: Duration,
  started: Size,  // in clock ticks since boot
}

pub data Schedstat {
  cpu: Duration,
  queued: Duration,  // how long the thread has been ready to run without getting a processor
}

pub type State = running | asleep | dead

pub data Status {
  process_id: Size,
  state: State,
  sleeps: Size,  // voluntary context switches
}

pub data TimerInfo {
  interval: Nanos,   // 0 for a timer that ticks once
  remaining: Nanos,  // until its next tick, or 0 if none is scheduled
  has_unread_ticks: Bool,
}

fn count(word: [u8]) -> Size? { Size.of(try word.parse_digits(10)) }

// Finds the value on a line such as "Tgid:\t12".
fn field(text: [u8], key: Str) -> [u8]? {
  for line in text.split('\n') {
    if line.cut(':') is (name, some(value)) and name == key.bytes { return value.trim() }
  }

  none
}

pub fn stat(text: [u8]) -> Stat? {
  // The name is in parentheses, and may itself hold parentheses, spaces and line breaks.
  (_, some(from_name)) = text.cut('(') else return none
  (name, some(rest)) = from_name.cut_last(')') else return none

  // proc(5) numbers the fields from 1, and the first one after the name is number 3.
  words = rest.words().list()
  user_ticks = try count(try words.get(14 - 3))
  system_ticks = try count(try words.get(15 - 3))
  Stat {
    name: name.trim_partial_char().utf8_lossy(),
    cpu: clock_tick * (user_ticks + system_ticks),
    started: try count(try words.get(22 - 3)),
  }
}

pub fn status(text: [u8]) -> Status? {
  state: State = match try (try field(text, "State")).first() {
    'R' => :running
    'Z' | 'X' => :dead
    else => :asleep
  }

  Status {
    process_id: try count(try field(text, "Tgid")),
    state,
    sleeps: try count(try field(text, "voluntary_ctxt_switches")),
  }
}

pub fn schedstat(text: [u8]) -> Schedstat? {
  words = text.words().list()
  cpu_nanos = try (try words.get(0)).parse_digits(10)
  queued_nanos = try (try words.get(1)).parse_digits(10)
  Schedstat { cpu: 1us * (cpu_nanos / 1000), queued: 1us * (queued_nanos / 1000) }
}

// Reads "(seconds, nanoseconds)".
fn timespec(text: [u8]) -> Nanos? {
  inside = try (try text.strip_prefix("(")).strip_suffix(")")
  (seconds, some(nanos)) = inside.cut(',') else return none
  whole = try (try seconds.parse_digits(10)).checked_mul(1_000_000_000)
  whole.checked_add(try nanos.trim().parse_digits(10))
}

pub fn is_timer(fdinfo: [u8]) -> Bool { field(fdinfo, "it_interval") is not none }

pub fn timer(fdinfo: [u8]) -> TimerInfo? {
  TimerInfo {
    interval: try timespec(try field(fdinfo, "it_interval")),
    remaining: try timespec(try field(fdinfo, "it_value")),
    has_unread_ticks: (try (try field(fdinfo, "ticks")).to_u64()) > 0,
  }
}
