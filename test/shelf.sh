#!/bin/sh
# The request that filled the room: five pages from each of 60 volumes, here on a shelf for 20.
. "$(dirname "$0")/library.sh"

for volume in $(seq 60); do
  printf '{"id": "v%s", "title": "V%s", "runs": [{"pages": "1-5", "at": 1}]}\n' $volume $volume \
    >> volumes
  seq -f "v$volume %g" 5 >> expected
done
echo "{\"volumes\": [$(paste -sd , volumes)]}" > lib/catalog.json
program scanner 'echo "$2 $3"'
ask ann "$(seq -f 'V%g, pp. 1-5' 60)"
work --shelf 20

images_of ann | cmp - expected
same "$(grep -c fetch trips) $(grep -c return trips)" '60 60'
awk '/fetch/ && ++out > 20 { exit 1 } /return/ { out-- }' trips
