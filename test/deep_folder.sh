#!/bin/sh
# One office has nested 30,000 folders where its extract goes. Nobody should wait for that.
set -eu
trap 'rm -rf lib' EXIT

mkdir -p lib/offices/ann/requests lib/offices/ann/extracts lib/offices/bo/requests
echo '{"volumes": [{"id": "a", "title": "Acts", "runs": [{"pages": "1-9", "at": 1}]}]}' \
  > lib/catalog.json
printf '#!/bin/sh\necho "$3"\n' > scanner
printf '#!/bin/sh\n' > stacks
chmod +x scanner stacks

nest=$(printf 'a/%.0s' $(seq 1000))
top=lib/offices/ann/extracts/debate
mkdir $top
for _ in $(seq 30); do
  mkdir -p "lib/new/$nest"
  mv $top "lib/new/$nest"
  mv lib/new $top
done

for office in ann bo; do echo 'Acts, p. 7' > lib/offices/$office/requests/debate.txt; done
timeout -s KILL 30 "$PROGRAM" lib --scanner ./scanner --stacks ./stacks --keep 0s --until-idle
for office in ann bo; do test "$(cat lib/offices/$office/extracts/debate/00001.png)" = 7; done
