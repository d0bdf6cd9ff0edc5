#!/bin/sh
# Builds the library for C++, and runs its tests. It runs in the package's folder.
set -eu

stet build --lib c bustiming.stet -o dist/c
cc -O2 -c dist/c/bustiming_rt.c -o dist/rt.o
cc -O2 -c dist/c/bustiming_try.c -o dist/try.o

build() {
  c++ -std=c++17 -O2 -Wall -Wextra -Werror -Idist/c -Ihosts/cpp "$1.cpp" \
    dist/rt.o dist/try.o dist/c/libbustiming.a -pthread -o "dist/$(basename "$1")"
}

build hosts/cpp/tests
dist/tests

build hosts/cpp/demo
dist/demo | diff test/expected/demo.txt -

# Each example in README.md prints what it says.
for n in $(seq "$(grep -c '^```cpp' README.md)"); do
  awk -v n="$n" '/^```/ { inside = /cpp/ && ++seen == n; next } inside' README.md > dist/example.cpp
  build dist/example
  test "This prints \`$(dist/example)\`." = "$(grep '^This prints' README.md | sed -n "${n}p")"
done

build hosts/cpp/speed
dist/speed
