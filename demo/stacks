#!/bin/sh
# stacks fetch|return VOLUME: pretend stacks, where every trip takes a second.
set -e
sleep 1
