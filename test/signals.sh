#!/bin/sh
# Stops the built program, $PROGRAM, with real signals in the middle of a page.
set -eu

mkdir -p lib/offices/ann/requests
echo '{"volumes": [{"id": "a", "title": "Acts", "runs": [{"pages": "1-9", "at": 1}]}]}' \
  > lib/catalog.json
echo 'Acts, pp. 1-4' > lib/offices/ann/requests/debate.txt

# The scanner stays on page N for as long as there's a file named hold-N.
cat > scanner <<'END'
#!/bin/sh
echo "$3" >> scans
for _ in $(seq 300); do if [ -e "hold-$3" ]; then sleep 0.1; fi; done
echo "$3"
END
printf '#!/bin/sh\necho "$1" >> trips\n' > stacks
chmod +x scanner stacks
touch hold-2 hold-3

start_and_reach_page() {
  "$PROGRAM" lib --scanner ./scanner --stacks ./stacks &
  worker=$!
  trap 'kill -KILL $worker 2> /dev/null || true' EXIT
  for _ in $(seq 300); do
    if grep -qsx "$1" scans; then return; fi
    sleep 0.1
  done
  echo "page $1 was never started"
  exit 1
}

expect_exit() {
  status=0
  wait $worker || status=$?
  trap - EXIT
  test $status = "$1"
}

# SIGTERM waits for the page, so it isn't scanned again.
start_and_reach_page 2
kill -TERM $worker
sleep 1
rm hold-2
expect_exit 143

# SIGKILL loses only the page that's under way.
start_and_reach_page 3
kill -KILL $worker
expect_exit 137
rm hold-3

"$PROGRAM" lib --scanner ./scanner --stacks ./stacks --keep 0s --until-idle
test "$(paste -sd ' ' scans)" = '1 2 3 3 4'
test "$(cat lib/offices/ann/extracts/debate/*.png | paste -sd ' ')" = '1 2 3 4'
test "$(paste -sd ' ' trips)" = 'fetch fetch fetch return'
