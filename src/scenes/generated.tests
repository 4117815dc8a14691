// The parts of generated robots and tolerances that the scenes of several subjects use.
import ./fake_proc { put_timer }

// The generated robots have few periods and descriptors, so that lines and timers often overlap.
pub table FakePeriod | ms: Int {
  fast               | 20
  odd                | 37
  medium             | 50
  near               | 93
  slow               | 250
}

pub type FakeWakeups = Int where 0 <= it <= 1000

pub type FakeTimers = List<(FakePeriod, u8)> where 1 <= it.size <= 5

pub fn put_timers(timers: FakeTimers) {
  for fd, (period, phase_ms) in timers { put_timer(fd, period.ms, phase_ms % period.ms + 1) }
}

pub type ToleranceWord = critical | ms(u8) | percent(u8)

pub fn ToleranceWord.text(self) -> Text {
  match self {
    :critical => "critical"
    :ms(ms) => "{ms}ms"
    :percent(percent) => "{percent}%"
  }
}

pub fn ToleranceWord.allows(self, change_ms: Int, period_ms: Int) -> Bool {
  match self {
    :critical => false
    :ms(ms) => change_ms <= ms
    :percent(percent) => change_ms * 100 <= period_ms * percent
  }
}
