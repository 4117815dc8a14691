#!/bin/sh
# Runs the built program, $PROGRAM, against the real /proc.
set -eu

# This shell sleeps until the program ends.
"$PROGRAM" $$ --for 100ms > out
grep -qF 'Sampled 1 thread of 1 process for 100ms.' out
grep -qF "[$$]" out

"$PROGRAM" --help | grep -q usage
