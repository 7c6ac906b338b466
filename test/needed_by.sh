#!/bin/sh
# The largest request that's allowed reaches its time, on the real clock and in a zone far from UTC.
. "$(dirname "$0")/library.sh"
export TZ=JST-9

catalog 1-10000
program scanner 'echo "$3" >> scans; [ "$3" = 7 ] && echo "$3"'
ask bo 'Acts, p. 7'
work --scanners 1

# The scanner fails on page 1, and then stays away for longer than the request has.
time=$(($(date +%s) + 10))
ask ann "needed by $(date -d "@$time" '+%Y-%m-%d %H:%M:%S')" 'Acts, pp. 1-10000'
work --scanners 1

extract=lib/offices/ann/extracts/debate
test "$(date -r $extract/00007.png +%s)" -ge $((time - 1))  # A file's clock lags a little.
grep -q '"status": "complete"' $extract/extract.json
late="the page wasn't scanned by the time that it was needed"
same "$(grep -c "$late" $extract/extract.json)" 9999
same "$(images_of ann)" 7
same "$(paste -sd ' ' scans)" '7 1'
