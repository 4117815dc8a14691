# Reviews

## 2027-01-07, at a39f954
I ran the built tool on real processes. `audio` is test/robot.c built under that name, and samples last 10 seconds unless it says otherwise.

Tried, with nothing wrong found:
- About 400 generated robots, with up to 60 timers at whole milliseconds, at rates in Hz, and as slow as a year. No new period broke a tolerance or moved a critical timer, and no report took over 4 seconds after its sample. Nor did 600 timers, 3,000 threads, or a 48 kHz timer among 50 others.
- Threads, descriptors and child processes that come and go while they're read, for 70 seconds of short samples. Also the tool sampling itself, and a full disk.
- Tolerances through a link and a pipe, with CR LF, bad UTF-8, the largest numbers, and odd loops. Odd values for `--quiet-below` and `--for`.

Not tried: another user's processes, and a kernel without `schedstat`.

### Bugs, worst first
**1. With two files of tolerances, the first is dropped without a word, and its critical timer gets a new period.**

    out/audio mic:timers=37 ev:timers=250 &
    echo 'audio 37ms critical' > a.txt
    echo 'audio * 10%' > b.txt
    out/wakes audio --for 2s -t a.txt -t b.txt

- Right: the 37 ms timer is `critical` and `unchanged`, as it is when both lines are in one file, or else the command line is refused with exit 2. SPEC.md and rule 2 say that a timer marked critical is never changed, and nothing says that only one file counts.
- Seen: `fd:4  37ms  34-40ms  40ms`, with no warning and exit 0.

**2. Wakeups that all come from visible timers are listed as unexplained, when several threads each have timers that were started together.** That's how the tool tells its user to start them.

    out/audio a:aligned=40,60 b:aligned=20,30 &
    out/wakes audio

- Right: 40 and 60 ms go to `a` (33.3 wakeups a second), 20 and 30 ms go to `b` (66.7), and none are unexplained. The rates alone show that this fits both threads exactly, and SPEC.md lists separately only the wakeups that no timer explains.
- Seen, with no `?`: 40 and 20 ms go to `b`, and 60 and 30 ms to `a`. Then 170 of `b`'s wakeups are unexplained, and the report ends with "Not included: 16.99 wakeups a second", though the estimates do include them.
- With `a:aligned=25,40 b:aligned=10,20,25`, all five timers go to `b`, and all 601 of `a`'s wakeups are unexplained, again with no `?`. So the user is sent to look for a sleep loop that isn't there. Of 100 generated robots with two or three threads and round periods, two went wrong like this.

**3. A timer that's read less often than it ticks is estimated at its full rate, with a saving that doesn't exist.** The process is just this, and the tolerance is `* * 10%`:

```c
int fd = timerfd_create(CLOCK_MONOTONIC, TFD_NONBLOCK);
timerfd_settime(fd, 0, &(struct itimerspec){{0, 20000000}, {0, 20000000}}, NULL);
for (;;) { usleep(50000); read(fd, &(long long){0}, 8); }
```

- Right: the timer is left out, or counted at no more than 20 a second, and 22 ms saves nothing. Linux doesn't tick it again until it's read, as the report itself says, so it ticks once in each 50 ms at either period. (/proc/interrupts agrees: a 1 ms timer that's read every 100 ms costs about as many interrupts as a 100 ms one.)
- Seen, in 11 of 18 runs: 50.00 wakeups a second "as they run now", and 22 ms is proposed, saving 16,364 an hour. The only hint is "none at this rate" in the table of timers. The other runs left the timer out.
- Likewise, a 1 ms timer whose reader stopped 1.2 seconds into the sample, beside a 20 ms one, gave 1050.00 a second for the hour, where 50 is right. NOTES.md calls a timer unread only if it is at both ends, which allows this but doesn't make those numbers true.

### For the owner to decide
README.md or NOTES.md names each of these gaps. I tried each, and each could hurt.
- **A thread that uses nearly half a processor can be folded as quiet.** One that woke once and computed for 4.5 of the 10 seconds leaves only "Not shown: 2 quiet threads, with 0.10 wakeups a second in all" under `--quiet-below 1`, and one unexplained wakeup. Its CPU time is nowhere in the report. Should a thread with, say, 5% keep its row?
- **A process that ends early can hide its CPU time.** One that spun for the sample's first 1.5 seconds (15%) and then exited got no `(unmeasured)` row, though its threads were listed as ended. README.md says so, but NOTES.md gives rule 8 only one exception, and this is another.
- **Names that share their first 15 bytes share their tolerances.** With only `listener_audio_left * 10%`, the 37 ms timer of `listener_audio_right` became 40 ms, with no warning, though it was given no tolerance (rule 2).
- **A slip in a strict line leaves its timer to a looser one.** With `audio 20.001ms 1%` and `* * 50%`, the 20 ms timer became 30 ms. There's a warning, but the exit code is 0. Only a `critical` line stops the proposal.
- **A false loop passes on the strength of a true one.** Declared beside `dsp`'s real 50 ms loop, a loop of an hour that doesn't exist was accepted on a 1 second sample, and got a new period (rule 9).
