#!/bin/sh
# The request that filled the room: five pages from each of 60 volumes, here on a shelf for 20.
set -eu

mkdir -p lib/offices/ann/requests
for volume in $(seq 60); do
  printf '{"id": "v%s", "title": "V%s", "runs": [{"pages": "1-5", "at": 1}]}\n' $volume $volume \
    >> volumes
  echo "V$volume, pp. 1-5" >> lib/offices/ann/requests/debate.txt
  seq -f "v$volume %g" 5 >> expected
done
echo "{\"volumes\": [$(paste -sd , volumes)]}" > lib/catalog.json
printf '#!/bin/sh\necho "$2 $3"\n' > scanner
printf '#!/bin/sh\necho "$1" >> trips\n' > stacks
chmod +x scanner stacks

"$PROGRAM" lib --scanner ./scanner --stacks ./stacks --shelf 20 --keep 0s --until-idle

cat lib/offices/ann/extracts/debate/*.png | cmp - expected
test "$(grep -c fetch trips) $(grep -c return trips)" = '60 60'
awk '/fetch/ && ++out > 20 { exit 1 } /return/ { out-- }' trips
