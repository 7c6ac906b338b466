#!/bin/sh
# The largest request that's allowed reaches its time, on the real clock and in a zone far from UTC.
set -eu
export TZ=JST-9

mkdir -p lib/offices/ann/requests lib/offices/bo/requests
echo '{"volumes": [{"id": "a", "title": "Acts", "runs": [{"pages": "1-10000", "at": 1}]}]}' \
  > lib/catalog.json
printf '#!/bin/sh\necho "$3" >> scans\n[ "$3" = 7 ] && echo "$3"\n' > scanner
printf '#!/bin/sh\n' > stacks
chmod +x scanner stacks
run() { "$PROGRAM" lib --scanner ./scanner --stacks ./stacks --scanners 1 --keep 0s --until-idle; }

echo 'Acts, p. 7' > lib/offices/bo/requests/debate.txt
run

# The scanner fails on page 1, and then stays away for longer than the request has.
time=$(($(date +%s) + 10))
printf 'needed by %s\nActs, pp. 1-10000\n' "$(date -d "@$time" '+%Y-%m-%d %H:%M:%S')" \
  > lib/offices/ann/requests/debate.txt
run

extract=lib/offices/ann/extracts/debate
test "$(date -r $extract/00007.png +%s)" -ge $((time - 1))  # A file's clock lags a little.
grep -q '"status": "complete"' $extract/extract.json
late="the page wasn't scanned by the time that it was needed"
test "$(grep -c "$late" $extract/extract.json)" = 9999
test "$(cat $extract/*.png)" = 7
test "$(paste -sd ' ' scans)" = '7 1'
