// The RATE of `--quiet-below`, and how a thread's rate is compared with it.

// Wakeups a second, as the user wrote them.
pub type Rate = Text where is_rate(it), "has to be a number above 0, with at most two decimals"

fn is_digits(text: Str) -> Bool { text.bytes.all(byte => byte.is_digit()) }

fn is_rate(text: Str) -> Bool {
  (whole, fraction) = text.cut('.')
  if fraction is some(decimals) and not (is_digits(decimals) and 1 <= decimals.size <= 2) {
    return false
  }

  is_digits(whole) and text.to_float() is some(rate) and rate > 0.0
}

fn number(rate: Str) -> F64 { rate.to_float() else panic("a rate is a number") }

// Takes a rate as the report prints it, so that 0.9996 isn't below 1.
pub fn is_below(printed: Str, limit: Rate) -> Bool {
  claim printed.to_float() is some(rate)
    and limit.to_float() is some(bound)
    and result == (rate < bound)

  number(printed) < number(limit)
}
