#!/bin/sh
# scanner NUMBER VOLUME POSITION: a pretend scanner, whose images are text. It blurs about one
# scan in five.
set -e
sleep 0.3
if [ "$(od -An -N1 -tu1 /dev/urandom)" -lt 51 ]; then exit 3; fi
echo "An image of position $3 in $2"
