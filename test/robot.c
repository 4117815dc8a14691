// A stand-in for a robot's software. Each argument starts a thread:
//
//   NAME:spin          never sleeps
//   NAME:late=MS       starts a thread that never sleeps, this long after it gets SIGUSR1
//   NAME:series=MS     runs one thread after another that spins for 20 ms, and rests between them
//   NAME:sleep=MS      sleeps in a loop, with no timer descriptor
//   NAME:poll=MS       polls nothing, with this timeout
//   NAME:posix=MS      waits for a POSIX timer, which only one thread may do
//   NAME:rearm=MS      sets a descriptor that has no interval for each tick
//   NAME:absolute=MS,… sleeps until each multiple of these after the start
//   NAME:timers=MS,…   waits for these timers, each started at a different moment
//   NAME:aligned=MS,…  the same, but in step with all other aligned timers, or with MS+MS that much later
//   NAME:twice=MS      waits for a timer that has a second descriptor
//   NAME:watchdog=MS   waits for a timer, and at each tick puts off another that's five times as slow
//   NAME:unread=MS     starts a timer, and never reads it
//   NAME:works=MS,MS   waits for aligned timers of the first period and twice that, and spins for
//                      the second time before it reads the faster one
//   NAME:seldom=MS,MS  starts a timer with the first period, and sleeps for the second between reads
//   NAME:quits=MS      waits for a timer until it gets SIGUSR1, and then sleeps for good
//   NAME:fork          forks a child with this name, which keeps the descriptors
//
// It prints "ready" and any child's id once they have all started, and ends by itself after two minutes.
#define _GNU_SOURCE
#include <poll.h>
#include <pthread.h>
#include <signal.h>
#include <stdatomic.h>
#include <stdio.h>
#include <stdlib.h>
#include <string.h>
#include <sys/epoll.h>
#include <sys/prctl.h>
#include <sys/timerfd.h>
#include <time.h>
#include <unistd.h>

static pthread_barrier_t started;
static long long start_ns;
static atomic_int timer_count;
static char *child_name;
static sigset_t go, alarms;

static struct timespec from_ns(long long ns) {
  return (struct timespec){ns / 1000000000, ns % 1000000000};
}

// Starts a timer for each period in the list, and returns an epoll descriptor that watches them.
static int start_timers(char *periods, int is_aligned, int has_twin) {
  int watcher = epoll_create1(0);
  while (periods) {
    char *late;
    long long period = strtod(strsep(&periods, ","), &late) * 1e6 + 0.5;
    long long offset = is_aligned ? atof(late) * 1e6 + 0.5 : ++timer_count * 2330000LL;
    struct itimerspec setting = {from_ns(period), from_ns(start_ns + offset % period)};
    int timer = timerfd_create(CLOCK_MONOTONIC, 0);
    if (timerfd_settime(timer, TFD_TIMER_ABSTIME, &setting, NULL) != 0) abort();
    if (has_twin && dup(timer) < 0) abort();
    epoll_ctl(watcher, EPOLL_CTL_ADD, timer, &(struct epoll_event){EPOLLIN, {.fd = timer}});
  }
  return watcher;
}

static long long now_ns(clockid_t clock) {
  struct timespec now;
  clock_gettime(clock, &now);
  return now.tv_sec * 1000000000LL + now.tv_nsec;
}

static void *spin(void *ms) {
  while (now_ns(CLOCK_THREAD_CPUTIME_ID) < (long)ms * 1000000) {}
  return NULL;
}

static void spin_in_new_thread(long ms) {
  pthread_t thread;
  if (pthread_create(&thread, NULL, spin, (void *)ms) != 0) abort();
  pthread_join(thread, NULL);
}

static void wait_for_posix_timer(long long period) {
  timer_t timer;
  if (timer_create(CLOCK_MONOTONIC, NULL, &timer) != 0) abort();
  timer_settime(timer, 0, &(struct itimerspec){from_ns(period), from_ns(period)}, NULL);
  for (;;) sigwait(&alarms, &(int){0});
}

static void set_for_each_tick(long long period) {
  int timer = timerfd_create(CLOCK_MONOTONIC, 0);
  for (long long next = now_ns(CLOCK_MONOTONIC) + period;; next += period) {
    timerfd_settime(timer, TFD_TIMER_ABSTIME, &(struct itimerspec){.it_value = from_ns(next)}, NULL);
    if (read(timer, &(unsigned long long){0}, 8) != 8) abort();
  }
}

static void sleep_until_multiples(char *periods) {
  for (long long done_ms = 0;;) {
    long long next_ms = -1;
    for (char *rest = periods; *rest; rest += *rest == ',') {
      long long ms = strtol(rest, &rest, 10), due_ms = (done_ms / ms + 1) * ms;
      if (next_ms < 0 || due_ms < next_ms) next_ms = due_ms;
    }
    struct timespec next = from_ns(start_ns + next_ms * 1000000);
    clock_nanosleep(CLOCK_MONOTONIC, TIMER_ABSTIME, &next, NULL);
    done_ms = next_ms;
  }
}

static int start_aligned(long long period, int flags) {
  int timer = timerfd_create(CLOCK_MONOTONIC, flags);
  struct itimerspec setting = {from_ns(period), from_ns(start_ns)};
  if (timerfd_settime(timer, TFD_TIMER_ABSTIME, &setting, NULL) != 0) abort();
  return timer;
}

static int take_ticks(int timer) { return read(timer, &(unsigned long long){0}, 8) == 8; }

static void work_before_reading(char *times) {
  long long period = strtod(times, &times) * 1e6, work = atof(times + 1) * 1e6;
  struct pollfd timers[] = {{start_aligned(period, 0), POLLIN}, {start_aligned(period * 2, 0), POLLIN}};
  for (;;) {
    poll(timers, 2, -1);
    if (timers[1].revents) take_ticks(timers[1].fd);
    if (!timers[0].revents) continue;
    for (long long end = now_ns(CLOCK_MONOTONIC) + work; now_ns(CLOCK_MONOTONIC) < end;) {}
    take_ticks(timers[0].fd);
  }
}

static void read_seldom(char *times) {
  int timer = start_aligned(strtod(times, &times) * 1e6, TFD_NONBLOCK);
  for (;; take_ticks(timer)) usleep(atof(times + 1) * 1000);
}

static void read_until_told(long long period) {
  int timer = start_aligned(period, 0);
  while (sigtimedwait(&go, NULL, &(struct timespec){0}) < 0) take_ticks(timer);
}

static void *run(void *argument) {
  char *job = argument;
  char *name = strsep(&job, ":");
  pthread_setname_np(pthread_self(), name);
  char *kind = strsep(&job, "=");
  int is_aligned = strcmp(kind, "aligned") == 0, is_unread = strcmp(kind, "unread") == 0;
  int has_twin = strcmp(kind, "twice") == 0;
  int watchdog = strcmp(kind, "watchdog") == 0 ? timerfd_create(CLOCK_MONOTONIC, 0) : -1;
  struct timespec patience = from_ns(watchdog < 0 ? 0 : atoi(job) * 5000000LL);
  int has_timers = is_aligned || is_unread || has_twin || watchdog >= 0 || strcmp(kind, "timers") == 0;
  int watcher = has_timers ? start_timers(job, is_aligned, has_twin) : -1;
  if (strcmp(kind, "fork") == 0) child_name = name;

  pthread_barrier_wait(&started);
  if (strcmp(kind, "spin") == 0) for (;;) {}
  if (strcmp(kind, "late") == 0) {
    sigwait(&go, &(int){0});
    usleep(atoi(job) * 1000);
    spin_in_new_thread(120000);
  }
  if (strcmp(kind, "series") == 0) for (;; usleep(atoi(job) * 1000)) spin_in_new_thread(20);
  if (strcmp(kind, "sleep") == 0) for (;;) usleep(atoi(job) * 1000);
  if (strcmp(kind, "poll") == 0) for (;;) poll(NULL, 0, atoi(job));
  if (strcmp(kind, "posix") == 0) wait_for_posix_timer(atoi(job) * 1000000LL);
  if (strcmp(kind, "rearm") == 0) set_for_each_tick(atoi(job) * 1000000LL);
  if (strcmp(kind, "absolute") == 0) sleep_until_multiples(job);
  if (strcmp(kind, "works") == 0) work_before_reading(job);
  if (strcmp(kind, "seldom") == 0) read_seldom(job);
  if (strcmp(kind, "quits") == 0) read_until_told(atoi(job) * 1000000LL);
  if (is_unread || !has_timers) for (;;) pause();
  for (;;) {
    struct epoll_event event;
    unsigned long long ticks;
    if (epoll_wait(watcher, &event, 1, -1) != 1 || read(event.data.fd, &ticks, 8) != 8) abort();
    if (watchdog >= 0) timerfd_settime(watchdog, 0, &(struct itimerspec){patience, patience}, NULL);
  }
}

int main(int count, char **arguments) {
  start_ns = now_ns(CLOCK_MONOTONIC);
  sigemptyset(&go);
  sigaddset(&go, SIGUSR1);
  pthread_sigmask(SIG_BLOCK, &go, NULL);
  sigemptyset(&alarms);
  sigaddset(&alarms, SIGALRM);
  pthread_sigmask(SIG_BLOCK, &alarms, NULL);

  pthread_barrier_init(&started, NULL, count);
  for (int i = 1; i < count; i++) {
    pthread_t thread;
    if (pthread_create(&thread, NULL, run, arguments[i]) != 0) abort();
  }

  pthread_barrier_wait(&started);
  pid_t child = child_name ? fork() : -1;
  if (child == 0) {
    prctl(PR_SET_NAME, child_name);
    prctl(PR_SET_PDEATHSIG, SIGKILL);
  } else {
    printf("ready %d\n", child);
    fflush(stdout);
  }

  sleep(120);
}
