#!/bin/sh
# Times the slowest queues that are known, and hunts for two minutes more. Run it from the project's
# top, on an idle machine. It takes a seed.
set -e

stet build --lib c assembler.stet -o dist/c
make -s -j4 -C hosts/cpp
dist/hunt "${1:-1}" 120
