#!/bin/sh
# One office has nested 30,000 folders where its extract goes. Nobody should wait for that.
. "$(dirname "$0")/library.sh"
trap 'rm -rf lib' EXIT

catalog 1-9
for office in ann bo; do ask $office 'Acts, p. 7'; done

nest=$(printf 'a/%.0s' $(seq 1000))
top=lib/offices/ann/extracts/debate
mkdir -p $top
for _ in $(seq 30); do
  mkdir -p "lib/new/$nest"
  mv $top "lib/new/$nest"
  mv lib/new $top
done

timeout -s KILL 30 "$PROGRAM" $library --keep 0s --until-idle
for office in ann bo; do same "$(cat lib/offices/$office/extracts/debate/00001.png)" 7; done
