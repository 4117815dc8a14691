// A stand-in for a robot's software. Each argument starts a thread, and is NAME:KIND or
// NAME:KIND=TIMES, with the times in milliseconds. The table `kinds`, near the end, says what each
// kind does. To add one, write a function for it and give it a row there.
//
// It prints "ready" and any child's id once they have all started, and ends by itself after two minutes.
#define _GNU_SOURCE
#include <poll.h>
#include <pthread.h>
#include <signal.h>
#include <stdatomic.h>
#include <stdio.h>
#include <stdlib.h>
#include <string.h>
#include <sys/epoll.h>
#include <sys/prctl.h>
#include <sys/timerfd.h>
#include <time.h>
#include <unistd.h>

// What one thread was asked to do, and the descriptors that were prepared for it.
struct job {
  char *name;
  char *times;
  int epoll;
  int watchdog;
};

static pthread_barrier_t started;
static long long start_ns;
static atomic_int timer_count;
static char *child_name;
static sigset_t go, alarms;

// Helpers that several kinds use.

static struct timespec from_ns(long long ns) {
  return (struct timespec){ns / 1000000000, ns % 1000000000};
}

static long long now_ns(clockid_t clock) {
  struct timespec now;
  clock_gettime(clock, &now);
  return now.tv_sec * 1000000000LL + now.tv_nsec;
}

static long long whole_ms(struct job *job) { return atoi(job->times); }

static void *spin_for(void *ms) {
  while (now_ns(CLOCK_THREAD_CPUTIME_ID) < (long)ms * 1000000) {}
  return NULL;
}

static void spin_in_new_thread(long ms) {
  pthread_t thread;
  if (pthread_create(&thread, NULL, spin_for, (void *)ms) != 0) abort();
  pthread_join(thread, NULL);
}

// Starts a timer whose first tick is `offset` after the robot's start.
static int start_timer(long long period, long long offset, int flags) {
  int timer = timerfd_create(CLOCK_MONOTONIC, flags);
  struct itimerspec setting = {from_ns(period), from_ns(start_ns + offset)};
  if (timerfd_settime(timer, TFD_TIMER_ABSTIME, &setting, NULL) != 0) abort();
  return timer;
}

// Timers start at different moments unless they're ALIGNED. TWINNED ones get a second descriptor.
enum setup { STAGGERED, ALIGNED, TWINNED };

// Starts a timer for each of the job's times, in a new epoll set.
static void start_timers(struct job *job, enum setup setup) {
  job->epoll = epoll_create1(0);
  for (char *rest = job->times; rest;) {
    char *late;
    long long period = strtod(strsep(&rest, ","), &late) * 1e6 + 0.5;
    long long offset = setup == ALIGNED ? atof(late) * 1e6 + 0.5 : ++timer_count * 2330000LL;
    int timer = start_timer(period, offset % period, 0);
    if (setup == TWINNED && dup(timer) < 0) abort();
    epoll_ctl(job->epoll, EPOLL_CTL_ADD, timer, &(struct epoll_event){EPOLLIN, {.fd = timer}});
  }
}

static int take_ticks(int timer) { return read(timer, &(unsigned long long){0}, 8) == 8; }

static void wait_for_tick(struct job *job) {
  struct epoll_event event;
  if (epoll_wait(job->epoll, &event, 1, -1) != 1 || !take_ticks(event.data.fd)) abort();
}

// What some kinds do before the robot says that it's ready.

static void start_staggered(struct job *job) { start_timers(job, STAGGERED); }

static void start_aligned(struct job *job) { start_timers(job, ALIGNED); }

static void start_twinned(struct job *job) { start_timers(job, TWINNED); }

static void start_with_watchdog(struct job *job) {
  job->watchdog = timerfd_create(CLOCK_MONOTONIC, 0);
  start_timers(job, STAGGERED);
}

static void ask_for_child(struct job *job) { child_name = job->name; }

// What each kind does from then on.

static void sleep_forever(struct job *job) {
  for (;;) pause();
}

static void spin_forever(struct job *job) {
  for (;;) {}
}

static void spin_when_told(struct job *job) {
  sigwait(&go, &(int){0});
  usleep(whole_ms(job) * 1000);
  spin_in_new_thread(120000);
  sleep_forever(job);
}

static void spin_in_short_threads(struct job *job) {
  for (;; usleep(whole_ms(job) * 1000)) spin_in_new_thread(20);
}

static void sleep_in_loop(struct job *job) {
  for (;;) usleep(whole_ms(job) * 1000);
}

static void poll_in_loop(struct job *job) {
  for (;;) poll(NULL, 0, whole_ms(job));
}

static void wait_for_posix_timer(struct job *job) {
  struct timespec period = from_ns(whole_ms(job) * 1000000);
  timer_t timer;
  if (timer_create(CLOCK_MONOTONIC, NULL, &timer) != 0) abort();
  timer_settime(timer, 0, &(struct itimerspec){period, period}, NULL);
  for (;;) sigwait(&alarms, &(int){0});
}

static void set_for_each_tick(struct job *job) {
  long long period = whole_ms(job) * 1000000;
  int timer = timerfd_create(CLOCK_MONOTONIC, 0);
  for (long long next = now_ns(CLOCK_MONOTONIC) + period;; next += period) {
    timerfd_settime(timer, TFD_TIMER_ABSTIME, &(struct itimerspec){.it_value = from_ns(next)}, NULL);
    if (!take_ticks(timer)) abort();
  }
}

static void sleep_until_multiples(struct job *job) {
  for (long long done_ms = 0;;) {
    long long next_ms = -1;
    for (char *rest = job->times; *rest; rest += *rest == ',') {
      long long ms = strtol(rest, &rest, 10), due_ms = (done_ms / ms + 1) * ms;
      if (next_ms < 0 || due_ms < next_ms) next_ms = due_ms;
    }
    struct timespec next = from_ns(start_ns + next_ms * 1000000);
    clock_nanosleep(CLOCK_MONOTONIC, TIMER_ABSTIME, &next, NULL);
    done_ms = next_ms;
  }
}

static void read_each_tick(struct job *job) {
  for (;;) wait_for_tick(job);
}

static void put_off_watchdog(struct job *job) {
  struct timespec patience = from_ns(whole_ms(job) * 5000000);
  for (;;) {
    wait_for_tick(job);
    timerfd_settime(job->watchdog, 0, &(struct itimerspec){patience, patience}, NULL);
  }
}

static void work_before_reading(struct job *job) {
  char *comma;
  long long period = strtod(job->times, &comma) * 1e6, work = atof(comma + 1) * 1e6;
  struct pollfd timers[] = {{start_timer(period, 0, 0), POLLIN}, {start_timer(period * 2, 0, 0), POLLIN}};
  for (;;) {
    poll(timers, 2, -1);
    if (timers[1].revents) take_ticks(timers[1].fd);
    if (!timers[0].revents) continue;
    for (long long end = now_ns(CLOCK_MONOTONIC) + work; now_ns(CLOCK_MONOTONIC) < end;) {}
    take_ticks(timers[0].fd);
  }
}

static void read_seldom(struct job *job) {
  char *comma;
  int timer = start_timer(strtod(job->times, &comma) * 1e6, 0, TFD_NONBLOCK);
  for (;; take_ticks(timer)) usleep(atof(comma + 1) * 1000);
}

static void read_until_told(struct job *job) {
  int timer = start_timer(whole_ms(job) * 1000000, 0, 0);
  while (sigtimedwait(&go, NULL, &(struct timespec){0}) < 0) take_ticks(timer);
  sleep_forever(job);
}

struct kind {
  const char *name;
  void (*prepare)(struct job *);  // NULL if there's nothing to do before the robot is ready
  void (*work)(struct job *);     // never returns
};

static const struct kind kinds[] = {
  // spin never sleeps.
  {"spin", NULL, spin_forever},
  // late=MS starts a thread that never sleeps, this long after it gets SIGUSR1.
  {"late", NULL, spin_when_told},
  // series=MS runs one thread after another that spins for 20 ms, and rests between them.
  {"series", NULL, spin_in_short_threads},
  // sleep=MS sleeps in a loop, with no timer descriptor.
  {"sleep", NULL, sleep_in_loop},
  // poll=MS polls nothing, with this timeout.
  {"poll", NULL, poll_in_loop},
  // posix=MS waits for a POSIX timer, which only one thread may do.
  {"posix", NULL, wait_for_posix_timer},
  // rearm=MS sets a descriptor that has no interval for each tick.
  {"rearm", NULL, set_for_each_tick},
  // absolute=MS,… sleeps until each multiple of these after the start.
  {"absolute", NULL, sleep_until_multiples},
  // timers=MS,… waits for these timers, each started at a different moment.
  {"timers", start_staggered, read_each_tick},
  // aligned=MS,… is the same, but in step with all other aligned timers, or with MS+MS that much later.
  {"aligned", start_aligned, read_each_tick},
  // twice=MS waits for a timer that has a second descriptor.
  {"twice", start_twinned, read_each_tick},
  // watchdog=MS waits for a timer, and at each tick puts off another that's five times as slow.
  {"watchdog", start_with_watchdog, put_off_watchdog},
  // unread=MS,… starts these timers, and never reads them.
  {"unread", start_staggered, sleep_forever},
  // works=MS,MS waits for aligned timers of the first period and twice that, and spins for the
  // second time before it reads the faster one.
  {"works", NULL, work_before_reading},
  // seldom=MS,MS starts a timer with the first period, and sleeps for the second between reads.
  {"seldom", NULL, read_seldom},
  // quits=MS waits for a timer until it gets SIGUSR1, and then sleeps for good.
  {"quits", NULL, read_until_told},
  // fork forks a child with the thread's name, which keeps the descriptors.
  {"fork", ask_for_child, sleep_forever},
};

// A thread of any other kind just sleeps.
static struct kind kind_called(const char *name) {
  for (size_t i = 0; i < sizeof kinds / sizeof *kinds; i++) {
    if (strcmp(kinds[i].name, name) == 0) return kinds[i];
  }
  return (struct kind){name, NULL, sleep_forever};
}

static void *run(void *argument) {
  char *rest = argument;
  char *name = strsep(&rest, ":");
  struct kind kind = kind_called(strsep(&rest, "="));
  struct job job = {.name = name, .times = rest};
  pthread_setname_np(pthread_self(), name);
  if (kind.prepare) kind.prepare(&job);

  pthread_barrier_wait(&started);
  kind.work(&job);
  return NULL;
}

int main(int count, char **arguments) {
  start_ns = now_ns(CLOCK_MONOTONIC);
  sigemptyset(&go);
  sigaddset(&go, SIGUSR1);
  pthread_sigmask(SIG_BLOCK, &go, NULL);
  sigemptyset(&alarms);
  sigaddset(&alarms, SIGALRM);
  pthread_sigmask(SIG_BLOCK, &alarms, NULL);

  pthread_barrier_init(&started, NULL, count);
  for (int i = 1; i < count; i++) {
    pthread_t thread;
    if (pthread_create(&thread, NULL, run, arguments[i]) != 0) abort();
  }

  pthread_barrier_wait(&started);
  pid_t child = child_name ? fork() : -1;
  if (child == 0) {
    prctl(PR_SET_NAME, child_name);
    prctl(PR_SET_PDEATHSIG, SIGKILL);
  } else {
    printf("ready %d\n", child);
    fflush(stdout);
  }

  sleep(120);
}
