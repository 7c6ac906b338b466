#!/bin/sh
# A scanner program that exits with 0 before its helper has printed the whole image.
set -eu

mkdir -p lib/offices/ann/requests
echo '{"volumes": [{"id": "a", "title": "Acts", "runs": [{"pages": "1-9", "at": 1}]}]}' \
  > lib/catalog.json
echo 'Acts, p. 1' > lib/offices/ann/requests/debate.txt

# Only the first scan goes wrong, and then the other scanner takes the page.
cat > scanner <<'END'
#!/bin/sh
printf 'top, '
if [ -e scans ]; then echo bottom; else (sleep 30; echo bottom) & fi
echo "$3" >> scans
END
printf '#!/bin/sh\n' > stacks
chmod +x scanner stacks

"$PROGRAM" lib --scanner ./scanner --stacks ./stacks --scanners 2 --keep 0s --until-idle 2> log
grep -q 'no image, since its program left another process running' log
test "$(cat lib/offices/ann/extracts/debate/00001.png)" = 'top, bottom'
test "$(paste -sd ' ' scans)" = '1 1'
