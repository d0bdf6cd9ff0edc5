#!/bin/sh
# Builds the library for C++, and runs its tests. It runs in the package's folder.
set -eu

stet build --lib c bustiming.stet -o dist/c
cc -O2 -c dist/c/bustiming_rt.c -o dist/rt.o
cc -O2 -c dist/c/bustiming_try.c -o dist/try.o

build() {
  c++ -std=c++17 -O2 -Wall -Wextra -Werror -Idist/c "hosts/cpp/$1.cpp" \
    dist/rt.o dist/try.o dist/c/libbustiming.a -pthread -o "dist/$1"
}

build tests
dist/tests

build demo
dist/demo | diff test/expected/demo.txt -

build speed
dist/speed
