test "each form of line is read" {
  text = "\u{feff}* * 2.5%\r\n\n# motors\n  motor driver\t1.5s critical  # safety\n42 fd:7 250us"
  expect parse(text) == [
    Rule { line: 1, processes: :any_process, timers: :any_timer, tolerance: :percent(2_500_000) },
    Rule {
      line: 4,
      processes: :called("motor driver"),
      timers: :with_period(1_500_000_000),
      tolerance: :critical,
    },
    Rule { line: 5, processes: :with_id(42), timers: :with_fd(7), tolerance: :time(250_000) },
  ]
}

expect parse("a * 1e3ms")[0].tolerance == :time(1_000_000_000)

test "a period can be copied from the report" (period: Period) {
  expect parse("a {ticks.period_text(period)} 0ms")[0].timers == :with_period(period)
}

test "a mistake is refused with its line" {
  expect parse("a * 5ms\na 5ms") fails BadLine { line: 2, mistake: :too_few_words }

  timer = each("20", "0ms", "-5ms", "fd:", "fd:-1", "99999999999999s", "1.0000001ms")
  expect parse("a {timer} 5ms") fails BadLine { line: 1, mistake: :bad_timer }

  word = each("5", "-5ms", "+5ms", "-1%", "%", "ms", "Critical")
  expect parse("a * {word}") fails BadLine { line: 1, mistake: :bad_tolerance }
}

test "a loop is a thread's id or name, and a period of at least 1 ms" {
  expect parse("audio loop:dsp@50ms 20%")[0].timers == :loops(:called("dsp"), 50_000_000)
  expect parse("audio loop:6632@1000us 20%")[0].timers == :loops(:with_id(6632), 1_000_000)
  expect parse("audio loop:io@2:a@1.5s 20%")[0].timers == :loops(:called("io@2:a"), 1_500_000_000)

  rest =
    each("", "@", "dsp", "50ms", "dsp@", "@50ms", "dsp@50", "dsp@0.999999ms", "dsp@-5ms", "a@*")
  expect parse("a loop:{rest} 5ms") fails BadLine { line: 1, mistake: :bad_timer }
}

type NameSize = Int where 1 <= it <= 20
data FakeLine { name_size: NameSize?, timer: TimerWord, is_critical: Bool }
type FakeLines = List<(FakeLine, Separator)> where it.size <= 3

table TimerWord | word: Str {
  star          | "*"
  period        | "37ms"
  descriptor    | "fd:4"
}

table Separator   | between: Str {
  line_break      | "\n"
  nothing         | ""
  space           | " "
  comma           | ", "
  tab             | "\t"
  carriage_return | "\r"
}

fn FakeLine.text(self) -> Text {
  process = @name_size.map(size => "m".repeat(size)) else "*"
  "{process} {@timer.word} {if @is_critical { "critical" } else { "10%" }}"
}

test "however lines run together, they're refused or every critical mark is kept" (
  lines: FakeLines,
) {
  text = lines.map(((line, separator)) => line.text() + separator.between).join("")
  rules = parse(text) catch _ {
    expect lines.any(((_, separator)) => separator is not :line_break)
    return
  }

  expect rules.count(rule => rule.tolerance is :critical) == text.count("critical")
}

table NamePart | text: Str {
  letter       | "m"
  accented     | "é"
  word         | "audio"
  critical     | "critical"
}

type NameWord = List<NamePart> where 1 <= it.size <= 3
type NameWords = List<NameWord> where 1 <= it.size <= 3

test "a name is refused just if it has several words, and is long or has a later critical" (
  words: NameWords,
) {
  name = words.map(word => word.map(part => part.text).join("")).join(" ")
  if words.size > 1 and (name.size > 15 or words[1..].any(word => word.has(:critical))) {
    expect parse("* * 1%\n{name} * 5%") fails BadLine { line: 2, .. }
  } else {
    expect parse("{name} * 5%")[0].processes == :called(name)
  }
}

test "no text makes the parser panic" (text: Text) {
  _ = parse(text) catch _ { [] }
}
