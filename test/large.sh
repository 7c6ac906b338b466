#!/bin/sh
# The largest request that's allowed, beside 40 offices whose requests overlap it.
. "$(dirname "$0")/library.sh"

# The pages after 300 are gaps, which keeps this quick on a slow disk.
catalog 1-300
ask largest 'Acts, pp. 1-10000'
ask last 'Acts, pp. 301-10299' 'Acts, p. 7'
for office in $(seq 40); do ask "$office" "Acts, pp. $((office * 5))-$((office * 5 + 19))"; done
work --scanners 4

seq 300 | cmp - scans
images_of largest | cmp - scans
same "$(grep -c '"gap"' lib/offices/largest/extracts/debate/extract.json)" 9700
same "$(cat lib/offices/last/extracts/debate/10000.png)" 7
for office in $(seq 40); do
  seq $((office * 5)) $((office * 5 + 19)) > expected
  images_of "$office" | cmp - expected
done
