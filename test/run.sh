#!/bin/sh
# Runs the built program with real files and processes.
. "$(dirname "$0")/library.sh"

catalog 1-50 11
program scanner 'echo "$2 $3" >> scans; echo "image $3"'
ask ann 'Acts, pp. 1-3'
ask bo 'Acts, p. 4' 'Acts, pp. 2-3'
work
same "$(images_of ann | paste -sd ' ')" 'image 11 image 12 image 13'
same "$(images_of bo | paste -sd ' ')" 'image 14 image 12 image 13'
same "$(paste -sd ' ' scans)" 'a 11 a 12 a 13 a 14'
same "$(paste -sd ' ' trips)" 'fetch a return a'
same "$(ls -ld lib/work | cut -c 1-10)" drwx------

# The store is closed to the offices again if somebody has opened it.
chmod 755 lib/work
"$PROGRAM" $library --until-idle
same "$(ls -ld lib/work | cut -c 1-10)" drwx------

echo 'Acts, p. 9' > lib/offices/ann/requests/later.txt
status=0
"$PROGRAM" lib --scanner ./absent --stacks ./stacks --until-idle 2> errors || status=$?
same $status 2
grep -q "can't run ./absent" errors
