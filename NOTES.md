# Notes

## Rules that must always hold
A timer here is a descriptor or a declared loop. The limits in README.md say where the program is known to fall short of these.

1. Every period that I'm told to use is a whole number of milliseconds, within the tolerance that I stated for that timer. So a timer that I marked critical, or gave no tolerance, is never changed.
2. No `critical` mark is lost. No file of tolerances that I give is ignored, no mark is taken for part of a process's name, and I'm never given a new period while one of my `critical` lines names no timer.
3. A constantly running thread is never called quiet, or ranked below a quiet one.
4. No wakeup goes missing: each is put down to a loop of its own thread or a descriptor of its own process, or listed separately as unexplained.
5. Over the hour, taking all the proposed periods and starting the timers together never wakes the processor more often than keeping my periods and starting them together, leaving aside ticks that are shared for less than a minute. This covers only the timers that are counted, which are the periodic descriptors and the accepted loops.
6. Measuring changes nothing on the robot, wakes none of its threads, and takes no tick from a timer.
7. CPU time that reaches 5% of a processor and 0.1 seconds is never hidden because its threads were unmeasured. This covers only the time that can be read, which falls short for a process that ends early, and on a kernel without `schedstat`.
8. A loop that the sample doesn't bear out gets no new period, explains no wakeup, and adds nothing to any estimate.
9. `--quiet-below` only moves threads from the ranking to the "Not shown" line, so each measured thread is in just one of the two. It never moves one that's `NEVER SLEEPS` or `BUSY`, or whose row would show 5% CPU or more. It changes no match, unexplained wakeup, proposed period, estimate or exit code.

## Other rules that a user would notice

### Processes and threads
- A name means every process that has it. On the command line, a thread's id means its whole process. As the process of a line of the tolerances, it matches nothing.
- An id or a name that matches no process ends the run, and the others aren't sampled. A process whose threads have all ended is no match, though Linux still lists it.
- The tool looks at the threads twice, at the start and the end. If a thread was there only once, the report says that its wakeups aren't counted, and never that none are unexplained. One that lived only in between isn't listed, and only its CPU time is seen.
- Each process has its own `(unmeasured)` row, and among those of one state the one with the most CPU time comes first. They don't count as threads in the report's first line.
- On a kernel without `schedstat`, a thread's time is only known to 20 ms. If neither look saw an unmeasured thread there, the time for an `(unmeasured)` row has to be more than 20 ms for each thread that ran, and 20 more.

### Timers that are left out
- A timer that's unread, has no interval, or was set again during the sample is listed as left out, and isn't matched, changed or estimated.
- A timer is left out if its next tick is more than a period away at any look, or if it's in use at only some looks. One that's stopped at every look isn't listed.
- A process that's stopped during the sample, and resumed before it ends, keeps its timers as periodic.
- Watching the unread timers adds at most 2 seconds to a run, and is in no thread's rate. A timer that's found out of step while it's watched is left out as set again. One that's closed or stopped then, or whose process ends, goes by the readings that it had.
- If a process's descriptors may not be read, its threads are still measured, and the report says that its timers were left out. A line then names that process's loops, by `loop:`, `*` or their period, and nothing else there. So an `fd:` line names no timer there.

### Tolerances and proposals
- The 15 bytes that a process name of several words may have include the spaces between them. `critical` counts there even as part of a later word.
- A line that matches no periodic timer gets a warning in the report. That includes a `critical` line that also stops the proposal. Any other isn't an error.
- A line names a descriptor that's left out by its number, by `*`, or by a period that it had at any look. The descriptor's tolerance holds for the timers that have any of those periods.
- If one of the timers that have the same period has no tolerance, none of them is changed.
- A period that stays as it is isn't "proposed". A 16.667 ms timer that is critical, or has no whole millisecond within its tolerance, is shown as unchanged and isn't rounded.
- A proposed period may be shorter than the present one, if that lets it share ticks, even with a timer that it drifts against. A timer whose period already fits the proposal is left as it is, even if it could be slower.

### Matches and estimates
- A wakeup handles the 50 microseconds from its first tick, for the estimates, the proposal and the matching alike. So three ticks are two wakeups if each is within 50 microseconds of the next, but the outer two aren't. The estimates even join ticks that meet only in passing. The matching adds the time that it took to read the timers to the 50. Neither it nor the choice of periods joins the ticks of drifting timers that part within a minute, or meet at under one in 100 of the slower one's ticks.
- A thread may miss a tenth of its timers' ticks and still be matched. A descriptor that's in step with another of its thread's, at a multiple of its period, explains no wakeup of its own.
- The hour of the estimates begins with the sample, or when the timers are started together. So a slow timer's one extra tick may show as a saving: a 7 minute timer ticks 8 times from a common start, and 8 or 9 times as it runs now. A timer that's slower than an hour adds nothing, or one wakeup to the estimate for now.
- The "Not shown" and "Not included" lines add up rates before they're rounded, so each may differ from the sum of the rows that it stands for.

### Loops
- A `loop:` line declares a loop only in the threads of that line's processes. Any timer that starts with `loop:` and isn't `loop:THREAD@PERIOD` is a mistake.
- A loop's THREAD ends at the last `@`, and `*` there is just a name. A thread that's renamed goes by its name at the end of the sample.
- The nine tenths of its loops' wakeups that a thread has to reach are rounded down. So is each of the loops' rates in the estimate for now, to whole wakeups in an hour.
- An accepted loop explains its thread's wakeups even if its ticks fall on another's. Descriptors are marked `?` by the wakeups that remain, and a loop's own row never has a `?`.
- In each table, loops follow their process's descriptors, by thread id and then by period. Where the descriptors may not be read, loops that are left out follow the row that says so.
