# Notes

## Open questions about the spec
- **Where is a tolerance stated?** Linux keeps none for a timer descriptor, so they come from a file. A timer that the file doesn't mention is never changed.
- **Is a period that stays as it is "proposed"?** Taken as no. A 16.667 ms timer that is critical, or has no whole millisecond within its tolerance, is shown as unchanged and isn't rounded.
- **Whose wakeups are saved?** The processor's: timers that fire at the same moment count once, even in different threads. Each of those threads still has to run.

## Rules that must always hold
1. Every period that I'm told to use is a whole number of milliseconds, within the tolerance that I stated for that timer.
2. A timer that I marked critical, or gave no tolerance, is never changed.
3. A constantly running thread is never called quiet, or ranked below a quiet one.
4. No wakeup goes missing: each is put down to a timer of its own process, or listed separately as unexplained.
5. Following the proposal never makes the timers wake the processor more often.
6. Measuring changes nothing on the robot.
