# Sets up a library in lib/ for the scripts beside this file, which read it with `.`. Each of those
# starts in an empty folder, and has the built program in $PROGRAM.
set -eu

mkdir -p lib/offices

# catalog PAGES [AT]: the library has one volume, Acts, whose id is a.
catalog() {
  printf '{"volumes": [{"id": "a", "title": "Acts", "runs": [{"pages": "%s", "at": %s}]}]}\n' \
    "$1" "${2:-1}" > lib/catalog.json
}

# program NAME CODE: writes ./scanner or ./stacks.
program() {
  printf '#!/bin/sh\n%s\n' "$2" > "$1"
  chmod +x "$1"
}

# Unless a script replaces them, an image is its page's position, and both list what they've done.
program scanner 'echo "$3" >> scans; echo "$3"'
program stacks 'echo "$1 $2" >> trips'

# ask OFFICE LINE...: saves that office's request.
ask() {
  folder="lib/offices/$1/requests"
  shift
  mkdir -p "$folder"
  printf '%s\n' "$@" > "$folder/debate.txt"
}

# The built program's arguments for this library.
library='lib --scanner ./scanner --stacks ./stacks'

# work [OPTION...]: runs the worker until every request is answered and every volume is back.
work() { "$PROGRAM" $library --keep 0s --until-idle "$@"; }

images_of() { cat "lib/offices/$1/extracts/debate"/*.png; }

# same ACTUAL EXPECTED
same() { [ "$1" = "$2" ] || { echo "expected '$2', but got '$1'"; exit 1; }; }
