#!/bin/sh
# The largest request that's allowed, beside 40 offices whose requests overlap it.
set -eu

mkdir lib
echo '{"volumes": [{"id": "a", "title": "Acts", "runs": [{"pages": "1-300", "at": 1}]}]}' \
  > lib/catalog.json
printf '#!/bin/sh\necho "$3" >> scans\necho "$3"\n' > scanner
printf '#!/bin/sh\n' > stacks
chmod +x scanner stacks

ask() { mkdir -p "lib/offices/$1/requests"; echo "$2" > "lib/offices/$1/requests/debate.txt"; }

# The pages after 300 are gaps, which keeps this quick on a slow disk.
ask largest 'Acts, pp. 1-10000'
ask last "$(printf 'Acts, pp. 301-10299\nActs, p. 7')"
for office in $(seq 40); do ask "$office" "Acts, pp. $((office * 5))-$((office * 5 + 19))"; done
"$PROGRAM" lib --scanner ./scanner --stacks ./stacks --scanners 4 --keep 0s --until-idle

seq 300 | cmp - scans
cat lib/offices/largest/extracts/debate/*.png | cmp - scans
test "$(grep -c '"gap"' lib/offices/largest/extracts/debate/extract.json)" = 9700
test "$(cat lib/offices/last/extracts/debate/10000.png)" = 7
for office in $(seq 40); do
  seq $((office * 5)) $((office * 5 + 19)) > expected
  cat "lib/offices/$office/extracts/debate"/*.png | cmp - expected
done
