// Decides which threads `--quiet-below` folds into one line.
//
// It goes by the figures that a thread's row would show, so that the user can check it against a
// report without the option. That's why each figure is printed and then read back: a comparison of
// the numbers themselves could fall on the other side of a limit than the rounded one does.
import ./figures { cpu_share, per_second }
import ./threads { Thread }

// A thread whose row shows this much CPU is never folded.
const working_percent = 5.0

// Wakeups a second, as the user wrote them.
pub type Rate = Text where is_rate(it), "has to be a number above 0, with at most two decimals"

fn is_digits(text: Str) -> Bool { text.bytes.all(byte => byte.is_digit()) }

fn is_rate(text: Str) -> Bool {
  (whole, fraction) = text.cut('.')
  if fraction is some(decimals) and not (is_digits(decimals) and 1 <= decimals.size <= 2) {
    return false
  }

  is_digits(whole) and text.to_float() is some(rate) and rate > 0.0
}

fn number(rate: Str) -> F64 { rate.to_float() else panic("a rate is a number") }

// Takes a rate as the report prints it, so that 0.9996 isn't below 1.
pub fn is_below(printed: Str, limit: Rate) -> Bool {
  claim printed.to_float() is some(rate)
    and limit.to_float() is some(bound)
    and result == (rate < bound)

  number(printed) < number(limit)
}

// Takes the share as the report prints it, so that 4.6% counts as 5%.
pub fn is_working(thread: Thread) -> Bool {
  printed = cpu_share(thread.cpu, thread.window)
  printed.strip_suffix("%")?.to_float() is some(percent) and percent >= working_percent
}

// A thread that keeps running, or works in long spells, seldom wakes either. So the rate alone
// can't decide this. report.stet proves that the answer agrees with the thread's row.
pub fn is_folded(thread: Thread, quiet_below: Rate?) -> Bool {
  limit = quiet_below else return false
  thread.activity is :wakes | :quiet
    and is_below(per_second(thread.wakeups, thread.window), limit)
    and not is_working(thread)
}
