#!/bin/sh
# A scanner program that exits with 0 before its helper has printed the whole image.
. "$(dirname "$0")/library.sh"

catalog 1-9
ask ann 'Acts, p. 1'

# Only the first scan goes wrong, and then the other scanner takes the page.
program scanner '
printf "top, "
if [ -e scans ]; then echo bottom; else (sleep 30; echo bottom) & fi
echo "$3" >> scans'

work --scanners 2 2> log
grep -q 'no image, since its program left another process running' log
same "$(cat lib/offices/ann/extracts/debate/00001.png)" 'top, bottom'
same "$(paste -sd ' ' scans)" '1 1'
