// Rates and shares of a processor, and how they're rounded for print.

// A count for each second. Rates are added up in this form, before they're rounded.
pub fn rate(count: Int, window: Duration) -> F64 { F64(count) / window.float_seconds() }

pub fn rate_text(unrounded: F64) -> Text { unrounded.to_fixed(2) }

pub fn per_second(count: Int, window: Duration) -> Text { rate_text(rate(count, window)) }

pub fn cpu_share(cpu: Duration, window: Duration) -> Text {
  "{(100.0 * cpu.float_seconds() / window.float_seconds()).to_fixed(0)}%"
}
