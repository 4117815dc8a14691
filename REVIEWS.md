# Reviews
Mended since: bugs 1 and 3 of the first review and its folded worker, and bugs 1 and 2 of the second. A proposal can still add wakeups beside ticks that aren't counted, as README.md now says. The other bugs and gaps are open.

## 2027-01-07, at a39f954
I ran the built tool on real processes. `audio` is test/robot.c built under that name, and samples last 10 seconds unless it says otherwise.

Tried, with nothing wrong found:
- About 400 generated robots, with up to 60 timers at whole milliseconds, at rates in Hz, and as slow as a year. No new period broke a tolerance or moved a critical timer, and no report took over 4 seconds after its sample. Nor did 600 timers, 3,000 threads, or a 48 kHz timer among 50 others.
- Threads, descriptors and child processes that come and go while they're read, for 70 seconds of short samples. Also the tool sampling itself, and a full disk.
- Tolerances through a link and a pipe, with CR LF, bad UTF-8, the largest numbers, and odd loops. Odd values for `--quiet-below` and `--for`.

Not tried: another user's processes, and a kernel without `schedstat`.

### Bugs, worst first
**1. With two files of tolerances, the first is dropped without a word, and its critical timer gets a new period.**

    out/audio mic:timers=37 ev:timers=250 &
    echo 'audio 37ms critical' > a.txt
    echo 'audio * 10%' > b.txt
    out/wakes audio --for 2s -t a.txt -t b.txt

- Right: the 37 ms timer is `critical` and `unchanged`, as it is when both lines are in one file, or else the command line is refused with exit 2. SPEC.md and rule 2 say that a timer marked critical is never changed, and nothing says that only one file counts.
- Seen: `fd:4  37ms  34-40ms  40ms`, with no warning and exit 0.

**2. Wakeups that all come from visible timers are listed as unexplained, when several threads each have timers that were started together.** That's how the tool tells its user to start them.

    out/audio a:aligned=40,60 b:aligned=20,30 &
    out/wakes audio

- Right: 40 and 60 ms go to `a` (33.3 wakeups a second), 20 and 30 ms go to `b` (66.7), and none are unexplained. The rates alone show that this fits both threads exactly, and SPEC.md lists separately only the wakeups that no timer explains.
- Seen, with no `?`: 40 and 20 ms go to `b`, and 60 and 30 ms to `a`. Then 170 of `b`'s wakeups are unexplained, and the report ends with "Not included: 16.99 wakeups a second", though the estimates do include them.
- With `a:aligned=25,40 b:aligned=10,20,25`, all five timers go to `b`, and all 601 of `a`'s wakeups are unexplained, again with no `?`. So the user is sent to look for a sleep loop that isn't there. Of 100 generated robots with two or three threads and round periods, two went wrong like this.

**3. A timer that's read less often than it ticks is estimated at its full rate, with a saving that doesn't exist.** The process is just this, and the tolerance is `* * 10%`:

```c
int fd = timerfd_create(CLOCK_MONOTONIC, TFD_NONBLOCK);
timerfd_settime(fd, 0, &(struct itimerspec){{0, 20000000}, {0, 20000000}}, NULL);
for (;;) { usleep(50000); read(fd, &(long long){0}, 8); }
```

- Right: the timer is left out, or counted at no more than 20 a second, and 22 ms saves nothing. Linux doesn't tick it again until it's read, as the report itself says, so it ticks once in each 50 ms at either period. (/proc/interrupts agrees: a 1 ms timer that's read every 100 ms costs about as many interrupts as a 100 ms one.)
- Seen, in 11 of 18 runs: 50.00 wakeups a second "as they run now", and 22 ms is proposed, saving 16,364 an hour. The only hint is "none at this rate" in the table of timers. The other runs left the timer out.
- Likewise, a 1 ms timer whose reader stopped 1.2 seconds into the sample, beside a 20 ms one, gave 1050.00 a second for the hour, where 50 is right. NOTES.md calls a timer unread only if it is at both ends, which allows this but doesn't make those numbers true.

### For the owner to decide
README.md or NOTES.md names each of these gaps. I tried each, and each could hurt.
- **A thread that uses nearly half a processor can be folded as quiet.** One that woke once and computed for 4.5 of the 10 seconds leaves only "Not shown: 2 quiet threads, with 0.10 wakeups a second in all" under `--quiet-below 1`, and one unexplained wakeup. Its CPU time is nowhere in the report. Should a thread with, say, 5% keep its row?
- **A process that ends early can hide its CPU time.** One that spun for the sample's first 1.5 seconds (15%) and then exited got no `(unmeasured)` row, though its threads were listed as ended. README.md says so, but NOTES.md gives rule 8 only one exception, and this is another.
- **Names that share their first 15 bytes share their tolerances.** With only `listener_audio_left * 10%`, the 37 ms timer of `listener_audio_right` became 40 ms, with no warning, though it was given no tolerance (rule 2).
- **A slip in a strict line leaves its timer to a looser one.** With `audio 20.001ms 1%` and `* * 50%`, the 20 ms timer became 30 ms. There's a warning, but the exit code is 0. Only a `critical` line stops the proposal.
- **A false loop passes on the strength of a true one.** Declared beside `dsp`'s real 50 ms loop, a loop of an hour that doesn't exist was accepted on a 1 second sample, and got a new period (rule 9).

## 2027-01-07, at 8659633
A second look, where the review above didn't go. The code is the same, so its three bugs are still open. Again I ran the built tool on real processes, with samples of 10 seconds unless it says otherwise.

Tried, with nothing wrong found:
- 383 proposals for two to four timers, against a search of every choice. Each third estimate was right. Only two proposals were over 1% worse than the best, by 4% and 8%.
- Periods up to the longest that Linux keeps, and up to 200 timers at tenths of a millisecond, at primes and beside a 40 µs one. There was no panic, and none of the large reports took over 2 seconds.
- Odd tolerances such as `2,5%` and `±5ms`, and `-t` with a folder, `-` or an empty name. A sample of 100 seconds, the tool stopped and resumed, the tool and the robot on one processor, and descriptors that may not be read.

Not tried: another user's processes, a kernel without `schedstat`, and a machine that suspends.

### Bugs, worst first
**1. A steady timer is left out if its thread works before it reads, and the proposal then adds wakeups.** The process `ctl` has timers of 100 and 200 ms, started together. The tolerances are `ctl 100ms critical` and `ctl 200ms 10%`, and its only thread does this:

```c
for (;;) {
  poll(fds, 2, -1);
  if (fds[1].revents) read(fds[1].fd, &ticks, 8);                       // 200 ms
  if (fds[0].revents) { spin_for_ms(30); read(fds[0].fd, &ticks, 8); }  // 100 ms
}
```

- Right: both are unchanged and all three estimates are 10.00, as in 48 of 60 runs. Every tick is read before the next, and the 200 ms timer costs nothing. Rule 5 says that following a proposal never adds wakeups.
- Seen, in the other 12: the 100 ms timer "has expired, and won't tick again until it's read". The estimate for now is 5.00, and 220 ms is proposed, to save 9%. Line 1 gets the warning, and the exit is 0. I followed the proposal, and the thread went from 10.00 to 12.72 wakeups a second.
- The same advice comes every time beside ticks that the tool doesn't count. With `mic:aligned=20 ctl:absolute=20` and `audio * 10%`, it proposes 22 ms to save 9%, which would turn 50 moments a second into 91. README.md says that the estimate leaves such ticks out, but neither it nor rule 5 says that a proposal can then add wakeups.

**2. After a process name of 15 bytes or more, extra words are dropped without a warning, even `critical`.** Here the first file has no final line break, so two lines run together. The stand-in is built as `listener_audio_left`, and run with `mic:timers=37 ev:timers=250`.

    printf 'listener_audio_left 37ms critical' > a.txt
    echo 'listener_audio_left * 10%' > b.txt
    cat a.txt b.txt > both.txt
    out/wakes listener_audio_left --for 2s -t both.txt

- Right: the line is refused, or it gets the warning and nothing is changed, as happens when the process is called `audio`. By rule 2, a timer that's marked critical is never changed.
- Seen: the 37 ms timer has `34-40ms` and becomes `40ms`, with no warning and exit 0. The one line `listener_audio_left 37ms critical, * 10%` does the same.

**3. If a thread other than the main one calls `exec`, the report has wakeups from before the sample, and negative CPU time.** The main thread computes for 2 seconds, starts a worker and pauses. The worker does `usleep(10000)` 2,000 times and then runs the program again by `execl`, which this time only pauses. The sample begins 21 seconds after the start.

- Right: the threads are listed as unmeasured, or have no more than the sample's wakeups, which are about 120. The process used next to no CPU time in the sample, so it has no `(unmeasured)` row.
- Seen, in 3 of 3 runs: the main thread has 200 wakeups a second and `-19%` CPU, below an `(unmeasured)` row with 19%. That's 2,000 wakeups, the worker's whole life.

**4. Sampling holds up a thread that waits on a large epoll set.** One thread calls `epoll_wait` on a 2 ms timer and 19,000 idle eventfds, and notes its own CPU time around each call. It's sampled with `--for 3s`.

- Right: the thread runs as it does when it isn't sampled. Rule 6 says that measuring changes nothing on the robot.
- Seen, in 6 of 6 runs: 10 to 19 calls spun for over 1 ms, the longest for 6 to 15 ms, and the timer lost ticks. With 5,000 eventfds the longest took about 2 to 3 ms. No call took over 0.1 ms when the thread wasn't sampled, or when the eventfds were open but not in the set.

**5. A steady, fast timer is sometimes said to have been set again.** Run `out/audio m:timers=0.1`, and sample it with `--for 500ms`.

- Right: it's listed as periodic, at 10,000 wakeups a second. It's set just once, and it's slower than the 50 microseconds for which README.md makes an exception.
- Seen, in 17 of 150 runs: it's left out, as it "was started, stopped or set again during the sample". So was a 0.2 ms timer in 6 of 150. The machine was noisy then, and the thread missed up to a third of its ticks. In 80 other runs of 2 seconds, it never happened.

### For the owner to decide
README.md or NOTES.md names each of these gaps. I tried each, and each could hurt.
- **A critical timer can get a new period through a child's descriptor, if its own process's may not be read.** `motor` has a 37 ms timer that its child `helper` inherits, and both are sampled. With `* * 10%` and `motor * critical`, nothing is proposed. Add `motor loop:motor@500ms 5%`, and helper's descriptor becomes 40 ms, with exit 0 (rule 2).
- **"No wakeups are unexplained" can miss nearly all of them.** A thread that lived from the sample's second 2 to second 9 woke 1,400 times. The report had only the main thread's one a second, and that all-clear (rule 4).
- **An inherited descriptor hides a child's sleep loop.** The parent reads a 20 ms timer, and its child sleeps for 20 ms at a time. The one timer explains both, with no `?`, so the report has the all-clear and 50.00 a second, for about 100.
- **A sleep loop can take another thread's timers, with no `?`.** With `radio:sleep=70 ev:timers=20,100,250`, radio gets the 100 and 250 ms timers, and the unexplained wakeups are put in `ev`. With `a:aligned=20,40 b:sleep=40`, b gets the 40 ms timer, and none of its wakeups are listed. Should such a match be marked?
- **A loop that's declared by name also lands in other threads that have that name,** as threads do unless the program names them. With `audio:timers=20 audio:poll=50` and `audio loop:audio@50ms 20%`, the timer's reader got a loop too. Its timer matched no thread, and the estimate for now was 89.90, for 70.
- **A saving can end after the first hour, and the report doesn't say so.** Beside a critical 30 Hz timer, 105 ms becomes 100 ms, to save 23%. By README.md's table they part after 83 minutes, and then wake 40 times a second, where the old periods woke at most 39.5. SPEC.md's robot waits for hours.
