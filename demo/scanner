#!/bin/sh
# scanner NUMBER VOLUME POSITION: a pretend scanner, whose images are text.
set -e
sleep 0.3
echo "An image of position $3 in $2"
