# What Wakes the Robot

A rescue robot may sit listening in rubble for hours, and software that keeps waking drains its battery. `wakes` shows what keeps an idle robot's processor from resting. It counts each thread's wakeups, matches them to the process's timer descriptors (timerfd), and flags threads that never sleep. If you say how far each timer's period may move, it proposes periods that tick together, so that the processor wakes less often.

It runs on Linux. It only reads /proc and one file of yours, and leaves any change to you.

## A first run
You don't need a robot to try it. Run these commands in a shell, from the top of this project. They build the tool, start the stand-in for a robot that the tests use, and sample it for 10 seconds.

```sh
stet release -o out/wakes
cc -pthread -o out/listener test/robot.c

cat > out/tolerances.txt <<'END'
# process  timer  tolerance
listener   *      10%
listener   20ms   critical
listener   250ms  15ms
END

out/listener vision:spin mic:timers=20 events:timers=37,250 radio:sleep=70 > /dev/null &
sleep 1
out/wakes listener --tolerances out/tolerances.txt
kill $!
```

In this stand-in, the thread `vision` spins, `mic` waits for a 20 ms timer, `events` waits for timers of 37 and 250 ms, and `radio` sleeps for 70 ms at a time. The file of tolerances lets any timer move by 10%, except that the 20 ms one mustn't change, and the 250 ms one may only move by 15 ms. Your report will have other ids, and slightly different rates.

```text
Sampled 5 threads of 1 process for 10s.

Threads, most restless first
PROCESS          THREAD           WAKEUPS/S   CPU  STATE
listener[20510]  vision[20512]         0.00  100%  NEVER SLEEPS
listener[20510]  mic[20513]           49.99    0%  wakes
listener[20510]  events[20514]        31.00    0%  wakes
listener[20510]  radio[20515]         14.30    0%  wakes
listener[20510]  listener[20510]       0.00    0%  quiet

Periodic timers
PROCESS          TIMER  PERIOD  MATCHING THREAD
listener[20510]  fd:5     37ms  events[20514]
listener[20510]  fd:6     20ms  mic[20513]
listener[20510]  fd:7    250ms  events[20514]

Wakeups that no timer explains
PROCESS          THREAD        WAKEUPS/S  COUNT
listener[20510]  radio[20515]      14.30    143

Proposed periods
PROCESS          TIMER  PERIOD  TOLERANCE   PROPOSED
listener[20510]  fd:5     37ms    34-40ms       40ms
listener[20510]  fd:6     20ms   critical  unchanged
listener[20510]  fd:7    250ms  235-265ms      260ms

Estimated processor wakeups from the periodic timers
TIMERS                              WAKEUPS/S  SAVED/HOUR  SAVED
as they run now                         81.03
same periods, started together          77.62      12,259     4%
proposed periods, started together      50.00     111,697    38%

Not included: 14.30 wakeups a second that no timer explains.
```

### Reading the report
- **Threads** ranks each thread by how restless it is. A thread is `NEVER SLEEPS` if it was running throughout, `BUSY` if it was awake for most of the time or woke and kept running, `quiet` if it slept throughout, and otherwise `wakes`.
- **Periodic timers** lists the timers that kept a steady rate, each with the thread whose wakeups fit it. A `?` marks threads that could be swapped. If a timer had no steady rate, another table says why it was left out.
- **Wakeups that no timer explains** lists the rest. Here they come from the sleeps of `radio`, which have no descriptor that the tool could read.
- **Proposed periods** gives the whole milliseconds that your tolerances allow for each timer, and the period to use.
- **Estimated processor wakeups** compares the timers as they run now, the same periods started together, and the proposal. Ticks that come together wake the processor only once, though each of their threads still has to run.

### Acting on it
1. Deal first with any thread that's `NEVER SLEEPS` or `BUSY`. While `vision` spins, its processor can't rest, whatever the timers do.
2. Give the timers all the proposed periods, which here are 40 and 260 ms.
3. Start all the timers, critical ones too, from one moment (`TFD_TIMER_ABSTIME`). The saving depends on that, and the new periods alone may even add wakeups.
4. Look in the code for what causes the unexplained wakeups. If it's a loop with a fixed period, [declare it](#declaring-a-loop), and it gets a proposal too.
5. Sample again. A tolerance is measured from the period that a timer has now, so restate yours first, or the next proposal may move a period further.

These commands run the stand-in's three timers as proposed. The estimate for now falls from 81.03 wakeups a second to 50.00.

```sh
out/listener mic:aligned=20 events:aligned=40,260 > /dev/null &
sleep 1
out/wakes listener
kill $!
```

Read the [limits](#limits) before you change a real robot.

## Running it on a robot
Run it as the user of the robot's processes, or as root, and name one or more of them by id or by name:

    out/wakes listener                                  # samples for 10 seconds
    out/wakes listener --for 1m --tolerances tolerances.txt
    out/wakes listener --quiet-below 1                  # folds the quiet threads into one line

It exits with 0 after a report, 1 if it can't take the sample, and 2 for a mistake in the command line or the tolerances.

A thread that starts or ends during the sample can't be measured, so it's listed apart and isn't ranked by itself. But if a process used at least 5% of one processor and 0.1 seconds outside its measured threads, that time gets a row whose thread is `(unmeasured)`. It's `BUSY` above 50% and otherwise `wakes`, and ranks above the measured threads of its state. Its wakeups aren't counted, and the report says so.

## Stating tolerances
Linux keeps no tolerance for a timer descriptor, so you state them in a file. Each line has a process, a timer, and how far that timer's period may move, either way. A timer that no line names is never changed. There's only one such file, and giving `--tolerances` or `-t` more than once is a mistake.

A process is a name, an id or `*`. A timer is its present period, a descriptor such as `fd:5`, a loop such as `loop:dsp@50ms` (see below), or `*`. A tolerance is a time (`us`, `ms` or `s`), a percentage or `critical`. If several lines name a timer, the strictest wins.

A name may have spaces in it. But a name of several words is a mistake if it's longer than 15 bytes, or has `critical` anywhere after its first word, since that's how two lines look when they've run together.

A timer that has two descriptors, after `dup` or `fork`, looks like two timers. So timers with the same period always get the same proposal, and the strictest of their tolerances holds. That includes the tolerances of descriptors and loops that are left out.

If a `critical` line names no timer in the sample, periodic or left out, no periods are proposed. The line may have a slip in it, or be about a process that shares its timers with one that you sampled. The report is still printed, with the numbers of those lines, and the exit code is 2. For a run on fewer processes, take those lines out.

## Folding the quiet threads
With `--quiet-below RATE`, threads that wake fewer than RATE times a second get no rows in the ranking, and one line after it counts them:

    Not shown: 14 quiet threads, with 0.20 wakeups a second in all.

RATE is a number above 0 with at most two decimals, such as `1`, `0.5` or `.5`. The forms `1.`, `0.500`, `+1` and `1e2` are mistakes. RATE is compared with the rate as the ranking prints it, so `1.00` isn't below `1`. However seldom it wakes, a thread keeps its row if it's `NEVER SLEEPS` or `BUSY`, or if its CPU is printed as 5% or more, as 4.6% is. An `(unmeasured)` row stays too. If no rows remain, the ranking's title and header go.

The rest of the report is as it is without the option. The first line counts every measured thread, and a folded thread can still be matched to a timer, have a loop, or be listed with unexplained wakeups.

## Declaring a loop
Sleep loops, poll timeouts, POSIX timers and descriptors that are set again for each tick have no interval to read. If you know the period of one, declare it as `loop:THREAD@PERIOD`. THREAD is a thread's id, or its name if that has no space or `#` in it, and PERIOD is at least 1 ms. A name means every measured thread that has it, and a thread may have several loops.

    audio  20ms           critical
    audio  loop:dsp@50ms  20%

The stand-in for these lines is test/robot.c built as `out/audio`, and run with `mic:timers=20 dsp:poll=50`. Its report ends like this:

```text
Proposed periods
PROCESS       TIMER            PERIOD  TOLERANCE   PROPOSED
audio[18990]  fd:4               20ms   critical  unchanged
audio[18990]  loop:dsp[18993]    50ms    40-60ms       60ms

Estimated processor wakeups from the periodic timers
TIMERS                              WAKEUPS/S  SAVED/HOUR  SAVED
as they run now                         69.90
same periods, started together          60.00      35,628    14%
proposed periods, started together      50.00      71,628    28%

Loops count as sharing no ticks now. To share them, a loop has to wait for absolute times from the common start.
```

A thread's loops are checked against the wakeups that they'd cause in the sample, if started together. They're all left out if that's under five ("needs a longer sample"), or if the thread woke fewer than nine tenths as often ("its thread wakes too seldom"). **The check goes by rate alone, so a wrong declaration can pass it.** A thread that wakes every 10 ms passes for a 100 ms loop, and so does one that wakes as often for any other reason. Look for what's left of its wakeups among the unexplained.

A loop that passes is a periodic timer like any other, so `*` and its period name it too, and it moves with the other timers of that period. A line that names a left-out descriptor by `fd:` also names every loop of that process, since the descriptor may drive any of them. Loops explain their thread's wakeups first, and descriptors are matched to the rest. A loop's phase can't be read, so the estimate for now adds the wakeups that each thread's loops explain, up to their stated rates.

To follow the proposal, changing 50 to 60 in a sleep or a timeout isn't enough, since each such wait starts a little late and the loop drifts. Wait for absolute times from the moment at which you start the other timers:

```c
for (long long next = start_ns + 60000000;; next += 60000000) {
  struct timespec due = {next / 1000000000, next % 1000000000};
  while (clock_nanosleep(CLOCK_MONOTONIC, TIMER_ABSTIME, &due, NULL) == EINTR) {}
  work();
}
```

Set a POSIX timer with `TIMER_ABSTIME`, and a descriptor with `TFD_TIMER_ABSTIME`. A loop that polls can poll such a descriptor in place of its timeout, and then needs no `loop:` line. Otherwise, restate the line with the new period. The next report still counts the loop as sharing no ticks now, so it shows a saving for starting together that you already have.

## Timers that aren't read
Linux doesn't tick a timer again until its last tick has been read. So a timer that isn't read at every tick doesn't wake the processor at its rate, and is left out as one that "has expired, and won't tick again until it's read". Its tolerance still holds for other timers with its period.

A thread may just be working before it reads, so the rule asks whether it has read by the next tick. Each timer that a look finds unread is watched for 1.5 seconds after the sample, every 1 to 3 ms. They're all watched at once, so the run is that much longer however many there are. **A timer stays periodic if it's seen to have been read, at the last look or since, and is unread at no more than a quarter of the readings that fall in the last tenth of its period.**

That can't be right for every timer:
- A steady timer may be left out if its thread reads only in the last tenth of the period, or over 1.5 seconds after the tick.
- A timer that misses up to about a quarter of its ticks is counted at its full rate. So is one that no look found unread, and one whose reader paused during the sample but is back at its end.
- The watch sees few ticks of a timer that's slower than about half a second, and has few readings for each of many hundreds of timers. Such a timer may pass though it's read too seldom.

## How wakeups are counted
A descriptor or a loop explains at most one of its thread's wakeups for each of its whole periods in the sample, and one more. So one stray wakeup for each timer can go unlisted.

The estimates count the processor's wakeups in the first hour, where one wakeup handles all the ticks of the next 50 microseconds. They assume that each periodic timer ticks at every period, so they're too high for one that misses ticks and isn't left out.

The estimate for now begins with the descriptors' ticks, at the phases that were read. That count is replaced by their count for starting together if that's higher, as it can be for timers that drift, or is within both 1% and one wakeup for each descriptor. The loops' wakeups are then added, and the sum is never put below the count for starting all the timers together.

## Timers that drift
Since close ticks are one wakeup, a 100 ms timer adds nothing to one at 30 Hz (33.333333 ms). But such periods don't divide exactly, and the timers do drift apart in the end. From then on, each wakes the processor by itself. The estimates allow for that, but only cover the first hour.

| Timers, started together | They part after |
|-|-|
| 30 Hz (33.333333 ms), and whole milliseconds such as 100 ms | 5,000 s, or 83 minutes |
| 60 Hz (16.666667 ms), and whole milliseconds such as 50 ms | 2,500 s, or 42 minutes |
| 30 Hz and 60 Hz | 1,667 s, or 28 minutes |

A robot that waits for longer can start its timers together again before they part, say every 25 minutes, by setting the others to a coming tick of the critical one (`TFD_TIMER_ABSTIME`). Or it can avoid the drift: do the slow work at every third tick of the fast timer, or give the slow timer an exact multiple of its period, such as 99.999999 ms. The tool itself only proposes whole milliseconds.

For the timers as they run now, the tool goes through every tick of the hour. If some periods aren't whole milliseconds, it may do so for the other two estimates too. Each takes about half a second for timers that tick 10,000 times a second in all, and longer in proportion. Matching grows with the square of a thread's timers. It's under a second for 1,000, but takes about nine for 5,000 on one thread, if their periods all differ and aren't whole milliseconds.

## Limits
These are the known bugs and gaps.

### A timer can move when it shouldn't
- **A critical timer in a process whose descriptors you may not read can get a new period through a child's descriptor, if its line also names a loop.** Say that you sample both `motor` and its child, which inherits its timer. The line `motor * critical` stops the proposal, since it names no timer that the tool can see. Once you declare a loop in `motor`, the line names that loop, and the child's descriptor can move, with exit code 0.
- Timers with the same period only share their tolerances among the processes that you sample, and whose descriptors you may read.
- Linux keeps 15 bytes of a name, so only those are compared, and names that share them share their tolerances. A line for `listener_audio_left` also moves the timers of `listener_audio_right`, with no warning.
- A slip in a strict line leaves its timer to any looser line. There's a warning, but the exit code is 0, since only a `critical` line stops the proposal.

### A saving can be wrong
- The estimates cover only the periodic timers, with the loops that passed. Other wakeups are listed as unexplained, and their sum is given below the estimates.
- A proposal can add wakeups beside ticks that aren't counted, such as those of a timer that was left out, or of an undeclared loop that's in step. If a 20 ms timer ticks together with an undeclared 20 ms loop, making it 22 ms is said to save 9%, but turns 50 wakeups a second into 91. Declare such loops before you follow a proposal.
- A saving can end after the first hour, and the report doesn't say so. Beside a critical 30 Hz timer, 105 ms becomes 100 ms, to save 23%. After 83 minutes they [drift apart](#timers-that-drift), and then wake the processor a little more often than the old periods did.
- A false loop can pass on the strength of a true one in the same thread, since a thread's loops are checked together.
- A loop that's declared for a periodic descriptor's ticks is counted twice in the estimate for now. That can happen by accident, since a loop that's declared by name lands in every thread with that name, and threads have their process's name unless the program names them.
- The tool looks at the timers six times: at both ends of the sample, and once in each quarter. It leaves out a timer that any look shows to have been set again, but one that has moved by whole periods at every look passes for periodic. The four moments are chosen to fall late in the timers' periods, where a watchdog never gets. That catches one that's put off at least twice in its interval, if the sample is four intervals or longer, and has at most four timers. Otherwise it's a matter of chance. Among hundreds of timers, about one in 16 is missed if it's put off twice in its interval, and one in 600 if five times. A sample of another length gives another chance.
- A timer's phase is read to within a few microseconds, so two ticks that are very nearly 50 microseconds apart may count as one wakeup or as two. Beside a timer of 50 microseconds or less, the estimates may be far off.
- On a noisy machine, a steady timer as fast as 0.1 or 0.2 ms is sometimes left out, and said to have been set again.

### Wakeups can be put down to the wrong cause
- Linux doesn't record what woke a thread, so a match is an inference from rates. A timer that explains only part of a thread's wakeups is a guess, even with no `?`. A longer sample tells rates apart better.
- When several threads each have timers that were started together, the timers can go to the wrong threads, with no `?`. Wakeups that they caused are then listed as unexplained, and said not to be included in the estimates, though they are.
- A sleep loop can take another thread's timers, with no `?`. Its own wakeups then go unlisted, or are listed under the other thread.
- An inherited descriptor can hide a child's sleep loop of the same period, since the one timer is taken to explain the wakeups of both processes.

### Threads can be missed or measured wrongly
- A thread that starts and ends within the sample is only seen by its CPU time. If that's too little for an `(unmeasured)` row, the report can say "No wakeups are unexplained" and miss nearly all of them.
- A process that ends early can hide its CPU time. Linux forgets a process that has ended and been collected, so its `(unmeasured)` row has only the time that it had used at the last look that found it, and may be missing.
- Linux gives a process's CPU time to within 20 ms, so an `(unmeasured)` row is no finer. It also loses what the measured threads use in the moment between their readings and the process's.
- If a worker thread calls `exec` during the sample, the main thread's row can show the wakeups of the worker's whole life and a negative CPU share, below a false `(unmeasured)` row.

### Sampling can disturb the robot
- Sampling holds up a thread that waits on a large epoll set. With 19,000 descriptors in the set, some waits spun for up to 15 ms, and a 2 ms timer lost ticks. With 5,000, the longest took about 3 ms.

## What's proved and what's tested
Stet's compiler proves some rules for every input. The proofs begin once the command line, the tolerances and /proc have been read, and end at the cells of the report's tables. So every proved rule depends on these steps, which are only tested:
- The tool reads the command line, the tolerances and /proc, and lays out the report.
- It gathers each process's threads, CPU times, timers and loops, including those that are left out.
- It tells which timers are steady and read in time, what their phases are, and whether they tick in step or drift.

### Proved
- **A new period keeps to your tolerances.** It's a whole number of milliseconds, within the tolerance of every line that names its timer or loop. A timer that a line calls critical, or that no line names, isn't changed. A line names just what its words describe, with a long name cut as Linux cuts it. Timers with the same period get the same answer, which also keeps to the tolerances of any left-out timer with that period. This covers only the timers that the tool could see.
- **A critical line that names no timer stops the proposal.** No period is then changed, and the third estimate equals the second. The report says so and the exit code is 2, and no other report has that line or that code.
- **A running thread isn't called quiet.** That holds for each measured thread that was running at either end of the sample, used CPU time or went to sleep. One is `NEVER SLEEPS` exactly when it was running at both ends, with no sleep between. Each thread that's seen at either end is measured, or listed as unmeasured. It's only tested that a thread that lasts is measured, and whether one is `BUSY` or `wakes`.
- **An `(unmeasured)` row has the CPU time that the measured threads don't account for.** That's at least 5% of a processor and 0.1 seconds. That much time always gets the row, if the tool saw an unmeasured thread or could read each measured thread's exact time. This covers only the time that was read, so a process that ends early may get no row. It's only tested that a process whose threads all last gets no row.
- **A descriptor that's listed as periodic looked steady each time.** At every look it had that period, its next tick was at most a period away, and it was on schedule if that could be read. It didn't stay expired from the last look through every reading after it. That doesn't show that it ticked at every period. Which watchdogs are caught is only tested, and so is the rest of the rule for timers that aren't read.
- **The wakeups that a measured thread's loops and descriptors don't explain are listed.** A descriptor goes to one thread at most, in its own process, and explains no more than [its ticks allow](#how-wakeups-are-counted). The count is exact if none of the thread's descriptors tick in step, or if all do and none drift. Which thread gets a descriptor, if any does, isn't proved and can be wrong.
- **A declared loop counts exactly when it passes [the check](#declaring-a-loop).** A thread has one loop for each period that you declare in it. A loop that fails gets no new period, explains no wakeup and is in no estimate. One that passes explains its own thread's wakeups as far as its ticks allow, and descriptors are matched to the rest.
- **The estimates are counted [as described above](#how-wakeups-are-counted),** from the periods and phases that were read. The exception is beside a timer of 50 microseconds or less. There the two counts for starting together take every moment with a tick for a wakeup, and the count for now has only loose bounds.
- **`--quiet-below` folds just the threads that it should.** Those are the ones whose rows would say `wakes` or `quiet`, with a rate below RATE and less than 5% CPU. Each measured thread either has its row or is counted in the "Not shown" line, which is there exactly when one is folded. For a given sample, the option changes nothing else in the report, nor the exit code.
- **The report shows what was found.** The ranking has every measured thread that isn't folded, and the unmeasured time that was found. Threads that never sleep come first, and quiet ones last. Each proposed period is beside its own timer, each matched timer is beside its thread, and each thread with unexplained wakeups is listed with their count. The proposal's SAVED/HOUR is the count for now less its own. A line that names no periodic timer gets a warning. Below any estimates, the line about loops is there exactly when one passed, and "Not included" exactly when wakeups are unexplained.

### Checked on every run
- New periods are only proposed if they'd wake the processor less often than the present ones, with both started together. Otherwise all stay as they are. So following a proposal adds no wakeups to that hour among the timers that are counted, if every timer is slower than 50 microseconds.
- The saving is never shown as negative, since the count for now is never put below the one for starting together.
- The program can't write files, run programs or use the network. package.stet sets that limit.

### Only tested
- All else that's printed is only tested. That includes every rate, percentage and line number, the TOLERANCE column, the second estimate's saving, the table of what was left out, and the exact order of the rows.
- The whole tool runs on a simulated machine, and on real processes of about 1,000 threads and as many timers. For generated robots and tolerances, a separate model checks the printed periods, the unexplained wakeups, the loops that pass and what they add to the estimate for now.
- Real sleep loops, poll timeouts, POSIX timers and descriptors that are set for each tick pass the check for loops, or fail it, as they should.
- A timer is counted if its thread works before it reads, and is left out if it's read too seldom or no longer. That's tried on generated timers and on real ones. Watching them adds less than 2 seconds.
- A second file of tolerances is refused, and lines that run together lose no `critical` mark to a process's name. That's tried on generated command lines and files.
- The count for now is right for real timers with known phases, including ticks that are 45 microseconds apart, and for a process that follows a proposal.
- Starting timers together never adds wakeups in the long run, if they don't drift. That's a known theorem, but isn't proved here.
- Sampling a small real process wakes none of its threads, and takes no tick from its timer.
- The proposal is a good one. For three timers with a few milliseconds of tolerance it's compared with the best of all choices, and so is one timer beside another at 10 to 60 Hz, to within 1%. With many timers the search is a heuristic, and may miss some savings.

The tests only simulate descriptors that may not be read, and a kernel without `schedstat`. Another user's processes and a machine that suspends haven't been tried.

## Working on it
`stet test` runs the tests, and with `--scripts` it also samples real processes. `stet prove` proves the claims. .ci/run has all that a change has to pass.

| Job | Files in src/ |
|-|-|
| Read the command line and the tolerances | main, tolerance_file, tolerances |
| Read /proc, and find the processes | proc_files, proc_text, targets, problems |
| Take a sample | looks, watch, sampler, samples |
| Work out what each thread, descriptor and loop did | threads, timers, loops |
| Put wakeups down to timers | causes, matching |
| Count ticks, and propose periods | ticks, drift, beats, plan |
| Print the report | report, folding, figures |

A module's own tests are beside it. Those in src/main.tests and src/scenes/ run the whole tool on a simulated machine, and the scripts in test/ run it on the stand-in, test/robot.c.
