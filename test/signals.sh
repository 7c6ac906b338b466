#!/bin/sh
# Stops the built program, $PROGRAM, with real signals in the middle of a page.
. "$(dirname "$0")/library.sh"

catalog 1-9
ask ann 'Acts, pp. 1-4'

# The scanner stays on page N for as long as there's a file named hold-N.
program scanner '
echo "$3" >> scans
for _ in $(seq 300); do if [ -e "hold-$3" ]; then sleep 0.1; fi; done
echo "$3"'
touch hold-2 hold-3

start_and_reach_page() {
  "$PROGRAM" $library &
  worker=$!
  trap 'kill -KILL $worker 2> /dev/null || true' EXIT
  for _ in $(seq 300); do
    if grep -qsx "$1" scans; then return; fi
    sleep 0.1
  done
  echo "page $1 was never started"
  exit 1
}

expect_exit() {
  status=0
  wait $worker || status=$?
  trap - EXIT
  same $status "$1"
}

# SIGTERM waits for the page, so it isn't scanned again.
start_and_reach_page 2
kill -TERM $worker
sleep 1
rm hold-2
expect_exit 143

# SIGKILL loses only the page that's under way.
start_and_reach_page 3
kill -KILL $worker
expect_exit 137
rm hold-3

work
same "$(paste -sd ' ' scans)" '1 2 3 3 4'
same "$(images_of ann | paste -sd ' ')" '1 2 3 4'
same "$(paste -sd , trips)" 'fetch a,fetch a,fetch a,return a'
