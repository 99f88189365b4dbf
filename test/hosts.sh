#!/bin/sh
# Builds the library for C++, and runs the programs that call it.
set -e

stet build --lib c assembler.stet -o dist/c
make -s -j4 -C hosts/cpp
dist/lobby > dist/lobby.out
diff hosts/cpp/lobby.expected dist/lobby.out

# README.md's example is its first block of C++, and what it prints is its first block of text.
first_block() { awk -v fence='```'"$1" '$0 == fence { on = 1; next } on && /^```/ { exit } on' README.md; }
first_block cpp > dist/example.cpp
c++ -std=c++17 -Ihosts/cpp -Idist/c dist/example.cpp dist/*.o dist/c/libassembler.a -pthread -o dist/example
dist/example > dist/example.out
first_block text | diff - dist/example.out

dist/tests
dist/load
dist/awkward
dist/hunt
