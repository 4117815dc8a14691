# What the scripts share. They run the built program, $PROGRAM, on a real process.

if ! command -v cc > /dev/null; then
  echo "there's no C compiler to build robot.c" > "$SKIP_FILE"
  exit 0
fi

cc -O1 -pthread -o robot "$(dirname "$0")/robot.c"

# Starts the robot with these threads, in place of any earlier one, and sets $robot to its id and
# $child to that of any child.
start_robot() {
  stop_robot
  mkfifo ready
  ./robot "$@" > ready &
  robot=$!
  read -r _ child < ready
  rm ready

  # Give the threads time to settle into their loops.
  sleep 0.5
}

stop_robot() {
  if [ -n "${robot:-}" ]; then kill "$robot"; fi
  robot=
}

trap stop_robot EXIT

# Checks that the section of the file out whose title starts with $1 has a line that matches $2.
expect_row() {
  sed -n "/^$1/,/^\$/p" out | grep -qE -- "$2" || {
    echo "expected '$2' under '$1' in:"
    head -n 100 out
    exit 1
  }
}
