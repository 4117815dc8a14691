// Reads a printed report, and has the texts that the scenes look for in one.

// Returns the rows below a section's title and header, with single spaces between their words.
pub fn rows(output: Str, title: Str) -> List<Text> {
  part = output.split_text("\n\n").first_where(part => part.starts_with(title)) else return []
  part.lines()[2..].map(line => line.words().list().join(" "))
}

// Returns the TIMER column of a table, joined by spaces.
pub fn timer_names(output: Str, title: Str) -> Text {
  rows(output, title).filter_map(row => "{try row.words().get(1)}").join(" ")
}

// Returns the PROPOSED column, with "=" for a period that's unchanged.
pub fn proposed(output: Str) -> List<Text> {
  rows(output, "Proposed periods").filter_map(row => row.cut_last(' ').1?.replace("unchanged", "="))
}

// Returns the rates for now, for starting together and for the proposal, if there are any.
pub fn estimates(output: Str) -> List<Text> {
  rows(output, "Estimated")
    .filter_map(row => "{try row.words().first_where(word => word.has('.'))}")
}

pub fn last_number(row: Str) -> Int {
  (row.cut_last(' ').1?.trim_suffix("ms").to_int()) else panic("no whole number ends {row}")
}

// Whether robot[100]'s main thread has all the timers, and they explain all the wakeups.
pub fn is_all_matched(output: Str) -> Bool {
  rows(output, "Periodic timers").all(row => row.ends_with("ms robot[100]"))
    and output.contains(all_clear)
}

pub const set_again = "was started, stopped or set again during the sample"
pub const expired = "has expired, and won't tick again until it's read"

pub const all_clear = "\nNo wakeups are unexplained.\n"
pub const uncounted = "\nThe wakeups of the threads that couldn't be measured aren't counted.\n"
pub const no_proposal = "\nNo periods are proposed, since these critical lines match no timer: "
pub const warning = "\nWarning: these lines of the tolerances match no periodic timer: "

pub const about_loops = "\nLoops count as sharing no ticks now. "
  + "To share them, a loop has to wait for absolute times from the common start.\n"

pub fn not_shown(count: Str, rate: Str) -> Text {
  "\nNot shown: {count}, with {rate} wakeups a second in all.\n"
}

pub fn not_included(rate: Str) -> Text {
  "\nNot included: {rate} wakeups a second that no timer explains.\n"
}
