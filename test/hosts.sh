#!/bin/sh
# Builds the library for C++, and runs the programs that call it.
set -e

stet build --lib c assembler.stet -o dist/c
make -s -j4 -C hosts/cpp
dist/lobby > dist/lobby.out
diff hosts/cpp/lobby.expected dist/lobby.out
dist/tests
dist/load
dist/awkward
dist/hunt
