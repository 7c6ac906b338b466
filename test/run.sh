#!/bin/sh
# Runs the built program, $PROGRAM, with real files and processes. It starts in an empty folder.
set -eu

mkdir -p lib/offices/ann/requests lib/offices/bo/requests
echo '{"volumes": [{"id": "a", "title": "Acts", "runs": [{"pages": "1-50", "at": 11}]}]}' \
  > lib/catalog.json
cat > scanner <<'END'
#!/bin/sh
echo "$2 $3" >> scans
echo "image $3"
END
cat > stacks <<'END'
#!/bin/sh
echo "$1 $2" >> trips
END
chmod +x scanner stacks

same() { [ "$1" = "$2" ] || { echo "expected '$2', but got '$1'"; exit 1; }; }
pages_of() { cat "lib/offices/$1/extracts/$2"/*.png | paste -sd ' '; }

echo 'Acts, pp. 1-3' > lib/offices/ann/requests/debate.txt
printf 'Acts, p. 4\nActs, pp. 2-3\n' > lib/offices/bo/requests/debate.txt
"$PROGRAM" lib --scanner ./scanner --stacks ./stacks --keep 0s --until-idle
same "$(pages_of ann debate)" 'image 11 image 12 image 13'
same "$(pages_of bo debate)" 'image 14 image 12 image 13'
same "$(paste -sd ' ' scans)" 'a 11 a 12 a 13 a 14'
same "$(paste -sd ' ' trips)" 'fetch a return a'
same "$(ls -ld lib/work | cut -c 1-10)" drwx------

# The store is closed to the offices again if somebody has opened it.
chmod 755 lib/work
"$PROGRAM" lib --scanner ./scanner --stacks ./stacks --until-idle
same "$(ls -ld lib/work | cut -c 1-10)" drwx------

echo 'Acts, p. 9' > lib/offices/ann/requests/later.txt
status=0
"$PROGRAM" lib --scanner ./absent --stacks ./stacks --until-idle 2> errors || status=$?
same $status 2
grep -q "can't run ./absent" errors
