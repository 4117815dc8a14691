// Parses a file of tolerances, which has a line such as "listener 20ms 10%" for each rule.
import ./proc_text
import ./ticks { Millis, Nanos, Period, millisecond }
import ./tolerances { Processes, Rule, Timers, Tolerance }

pub table Mistake | message: Str {
  too_few_words   | "expected a process, a timer and a tolerance"
  bad_timer       | "the timer has to be a period such as 20ms, a descriptor such as fd:5, a loop of 1ms or more such as loop:dsp@50ms, or *"
  bad_tolerance   | "the tolerance has to be a time such as 5ms, a share such as 10%, or critical"
  run_together    | "a process name of several words can't be over 15 bytes, or have critical after its first word. Is a line break missing?"
}

pub data BadLine { line: Int, mistake: Mistake }

// The smallest unit of each of these is a nanosecond, as that of Millis is.
type Micros = Decimal(3)
type Seconds = Decimal(9)

type Percent = Decimal(6)

fn nanos(word: Str) -> Nanos? {
  if word.strip_suffix("us") is some(number) { return Nanos.of((try Micros.read(number)).units) }
  if word.strip_suffix("ms") is some(number) { return Nanos.of((try Millis.read(number)).units) }
  Nanos.of((try Seconds.read(try word.strip_suffix("s"))).units)
}

fn task_id(word: Str) -> Size? { Size.of(try word.parse_digits(10)) }

// A line that has run into the next looks like a name of several words. Only a name's first bytes
// are compared, so it might still match a process, and the rest would be lost without a warning.
fn is_run_together(name: Str) -> Bool {
  words = name.words().list()
  words.size > 1
    and (name.size > proc_text.max_name_bytes or words[1..].any(word => word.contains("critical")))
}

fn processes(name: Str) -> Processes {
  if name == "*" { return :any_process }
  if task_id(name) is some(id) { :with_id(id) } else { :called(name) }
}

// Reads THREAD@PERIOD. A thread's name may have an @ of its own.
fn loops(text: Str) -> Timers? {
  (name, time) = text.cut_last('@')
  period = try nanos(try time)
  if name.is_empty() or period < millisecond { return none }
  :loops(if task_id(name) is some(id) { :with_id(id) } else { :called(name) }, period)
}

fn timers(word: Str) -> Timers? {
  if word == "*" { return :any_timer }
  if word.strip_prefix("fd:") is some(fd) { return :with_fd(try Size.of(try fd.parse_digits(10))) }
  if word.strip_prefix("loop:") is some(declared) { return loops(declared) }
  :with_period(try Period.of(try nanos(word)))
}

fn tolerance(word: Str) -> Tolerance? {
  if word == "critical" { return :critical }

  // A tolerance goes both ways, so "+5ms" would promise something that isn't kept.
  if word.starts_with("+") or word.starts_with("-") { return none }
  number = word.strip_suffix("%") else return :time(try nanos(word))
  :percent(try Nanos.of((try Percent.read(number)).units))
}

pub fn parse(text: Str) -> List<Rule> {
  var rules = List<Rule>()
  for index, whole_line in text.trim_prefix("\u{feff}").lines() {
    line = index + 1
    content = whole_line.cut('#').0.trim()
    if content.is_empty() { continue }

    // A process's name may have spaces in it, so the line is taken apart from its end.
    words = content.words().list()
    if words.size < 3 { fail BadLine { line, mistake: :too_few_words } }
    timer_word = words[words.size - 2]
    tolerance_word = words[words.size - 1]
    name = content.trim_suffix(tolerance_word).trim().trim_suffix(timer_word).trim()
    rule = Rule {
      line,
      processes: processes(name),
      timers: timers(timer_word) else fail BadLine { line, mistake: :bad_timer },
      tolerance: tolerance(tolerance_word) else fail BadLine { line, mistake: :bad_tolerance },
    }

    if is_run_together(name) { fail BadLine { line, mistake: :run_together } }
    rules.push(rule)
  }

  rules
}
