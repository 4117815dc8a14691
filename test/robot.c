// A stand-in for a robot's software. Each argument starts a thread:
//
//   NAME:spin        never sleeps
//   NAME:sleep=MS    sleeps in a loop, with no timer descriptor
//
// It prints "ready" once they have all started, and ends by itself after two minutes.
#define _GNU_SOURCE
#include <pthread.h>
#include <stdio.h>
#include <stdlib.h>
#include <string.h>
#include <unistd.h>

static pthread_barrier_t started;

static void *run(void *argument) {
  char *job = argument;
  pthread_setname_np(pthread_self(), strsep(&job, ":"));
  char *kind = strsep(&job, "=");

  pthread_barrier_wait(&started);
  if (strcmp(kind, "spin") == 0) for (;;) {}
  if (strcmp(kind, "sleep") == 0) for (;;) usleep(atoi(job) * 1000);
  abort();
}

int main(int count, char **arguments) {
  pthread_barrier_init(&started, NULL, count);
  for (int i = 1; i < count; i++) {
    pthread_t thread;
    if (pthread_create(&thread, NULL, run, arguments[i]) != 0) abort();
  }

  pthread_barrier_wait(&started);
  puts("ready");
  fflush(stdout);
  sleep(120);
}
