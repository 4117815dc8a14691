# Notes

## Open questions about the spec
- **Is a timer unread if its process was stopped during the sample, and resumed before the end?** Taken as: no. The rule in README.md goes by how the timer is read once the sample is over, and the estimates are for the hour to come.

## Rules that must always hold
1. Every period that I'm told to use is a whole number of milliseconds, within the tolerance that I stated for that timer.
2. A timer that I marked critical, or gave no tolerance, is never changed.
3. A constantly running thread is never called quiet, or ranked below a quiet one.
4. No wakeup goes missing: each is put down to a loop of its own thread or a timer of its own process, or listed separately as unexplained.
5. Over the hour, following the proposal never wakes the processor more often than keeping my periods and starting them together, leaving aside ticks that are shared for less than a minute. This covers only the timers that are counted, which are the periodic ones and the accepted loops.
6. Measuring changes nothing on the robot, wakes none of its threads, and takes no tick from a timer.
7. I'm never given a new period while one of my `critical` lines names no timer.
8. CPU time that reaches 5% of a processor and 0.1 seconds is never hidden because its threads were unmeasured.
9. A loop that the sample doesn't bear out gets no new period, explains no wakeup, and adds nothing to any estimate.
10. Every rule that holds for a timer's new period holds for a loop's.
11. Each measured thread either has its row in the ranking or is counted in the "Not shown" line, and never both.
12. `--quiet-below` changes no match, unexplained wakeup, proposed period, estimate or exit code.
13. No file of tolerances that I give is ignored, and no `critical` mark is lost by being taken for part of a process's name.
14. A thread whose row would show 5% CPU or more is never folded, and nor is one that's `NEVER SLEEPS` or `BUSY`.

## Other rules that a user would notice
- Tolerances come from a file, since Linux keeps none for a timer descriptor. A timer that the file doesn't mention is never changed.
- A period that stays as it is isn't "proposed". A 16.667 ms timer that is critical, or has no whole millisecond within its tolerance, is shown as unchanged and isn't rounded.
- The wakeups saved are the processor's: timers that fire at the same moment count once, even in different threads. Each of those threads still has to run.
- Following the proposal is taking all its periods, and starting all the timers from one moment. Rule 5 doesn't hold for the periods alone, since one may be shorter than before.
- The tool looks at the threads twice, at the start and the end. A thread that was there only once is listed as unmeasured and isn't ranked, and the report then says that its wakeups aren't counted, and never that none are unexplained. One that lived only in between isn't listed, and only its CPU time is seen.
- Each process has its own `(unmeasured)` row, and among those of one state the one with the most CPU time comes first. They don't count as threads in the report's first line.
- On a kernel without `schedstat`, a thread's time is only known to 20 ms. If neither look saw an unmeasured thread there, the time for an `(unmeasured)` row has to be more than 20 ms for each thread that ran, and 20 more. That's the one exception to rule 8.
- A name means every process that has it. Linux keeps 15 bytes of a name, so only those are compared. On the command line, a thread's id means its whole process. In the tolerances it matches nothing, and gets the warning below.
- In the tolerances, the 15 bytes that a name of several words may have include the spaces between them. `critical` counts there even as part of a later word.
- An id or a name that matches no process ends the run, and the others aren't sampled. A process whose threads have all ended is no match, though Linux still lists it.
- If a process's descriptors may not be read, its threads are still measured, and the report says that its timers were left out.
- A timer that's unread, has no interval, or was set again during the sample is listed as left out, and isn't matched, changed or estimated. So is one whose next tick is more than a period away at any look, since it hasn't begun to tick. A timer that's stopped at every look isn't listed, and one that's in use at only some is left out.
- README.md has the rule for which timers are unread. Watching them adds at most 2 seconds to a run, and comes after the sample, so it's in no thread's rate. A timer that's found out of step while it's watched is left out as set again. One that's closed or stopped then, or whose process ends, goes by the readings that it had.
- A timer explains at most one wakeup for each whole period in the sample, and one more, so one stray wakeup for each timer can go unlisted. A descriptor that's in step with another of its thread's, at a multiple of its period, explains none of its own. A thread may miss a tenth of its timers' ticks and still be matched.
- A wakeup handles the 50 microseconds from its first tick. So three ticks are two wakeups if each is within 50 microseconds of the next, but the outer two aren't.
- Ticks that stay within 50 microseconds of each other are one wakeup, even if their periods don't divide exactly. That goes for the estimates, the proposal and the matching. The matching adds the time that it took to read the timers to the 50, and the estimate for now doesn't.
- Timers that drift apart during the hour share their ticks until they part. The hour begins with the sample, or when they're started together.
- The estimates also count ticks that meet only in passing. The matching and the choice of periods count no drifting ticks as shared if the timers part within a minute, or meet at under one in 100 of the slower one's ticks.
- Beside a timer of 50 microseconds or less, the estimates for starting together count every moment with a tick, and the one for now may be far off.
- The estimate for now is never put below the one for starting together, even if timers that drift would share more as they run now.
- A slow timer's one extra tick may show as a saving: a 7 minute timer ticks 8 times in the hour from a common start, and 8 or 9 times as it runs now. Such a difference, of at most one for each descriptor, is only dropped where it's within 1% of the descriptors' count.
- Estimates are counted over an hour, so a timer that's slower than that adds nothing to them, or one wakeup to the one for now.
- A proposed period may be shorter than the present one, if that lets it share ticks, even with a timer that it drifts against. A timer whose period already fits the proposal is left as it is, even if it could be slower.
- Timers that have the same period get the same proposal, within the strictest of their tolerances, since they may be descriptors of one timer. If one of them is critical or has no tolerance, none is changed. A descriptor that's left out counts too, if it had that period at any look.
- A tolerance is measured from the period that the timer has now. After following a proposal, restate it, or the next proposal may move the period further.
- A line of the tolerances that matches no periodic timer gets a warning in the report. That includes a `critical` line that also stops the proposal. Any other isn't an error.
- A `critical` line names a timer that's left out by its descriptor, by `*`, or by a period that it had at a look. It names no descriptor in a process whose descriptors may not be read, so there it stops the proposal, unless it names a loop.
- In a process whose descriptors may not be read, a line names its loops, by `loop:`, `*` or their period, and nothing else. So a `critical` line that names such a loop doesn't stop the proposal, though it may also be meant for a descriptor there. An `fd:` line names no loop there. It gets the warning, and stops the proposal if it's `critical`.
- `loop:THREAD@PERIOD` declares and names a loop in each measured thread of the line's processes that has that id or name. The period is at least 1 ms, and any other timer that starts with `loop:` is a mistake. The same thread and period are one loop.
- A loop's THREAD ends at the last `@`, and `*` there is just a name. A thread whose name has a space or a `#` has to be given by its id. A thread that's renamed goes by its name at the end of the sample.
- A thread's loops are checked together, against the wakeups that they'd cause in the sample if started together. All are left out if that's under five, or if the thread woke fewer times than nine tenths of it, rounded down.
- Each accepted loop explains its thread's wakeups, up to one for each whole period and one more, even if its ticks fall on another's. Descriptors are matched, and marked `?`, by the wakeups that remain. A loop's own row never has a `?`.
- An accepted loop is a periodic timer for the tolerances and the proposal, and one that's left out counts as a left-out descriptor with that period. A line that names a left-out descriptor by `fd:` also names every loop of that process.
- In each table, loops follow their process's descriptors, by thread id and then by period. Where the descriptors may not be read, loops that are left out follow the row that says so.
- The estimate for now adds to the descriptors' count the wakeups that each thread's loops explain, at their measured rate, but at most their stated rates. Each of those rates is rounded down to whole wakeups in an hour.
- Below the estimates, a line says that loops share no ticks now, if any is accepted. Another gives the sum of the unexplained wakeups' rates, if there are any. With no estimates, neither is printed.
- The RATE of `--quiet-below` is above 0, and is digits with at most two of them after a point. So `.5` is one, and `1.`, `0.500`, `+1` and `1e2` are mistakes.
- With that option, a thread whose state is `wakes` or `quiet` loses its row if its rate, as the ranking prints it, is below RATE, and its CPU is printed as less than 5%. So one that uses 4.6% keeps it. An `(unmeasured)` row has no rate, and always stays, with the ranking's title and header.
- The "Not shown" line comes right after the ranking, if any thread lost its row. It adds up their rates before they're rounded, as "Not included" does, so it may differ from the sum of the rows that it replaces.
