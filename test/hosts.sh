#!/bin/sh
# Builds the library, and runs the C++ programs against it. It runs in the package's folder.
set -eu

stet build --lib c showers.stet -o dist/c

# Compiles a program into dist/, and runs it.
run() {
  program="dist/$(basename "$1" .cpp)"
  c++ -std=c++20 -O2 -Wall -Wextra -Werror -isystem dist/c "$1" \
    dist/c/libshowers.a -pthread -o "$program"
  "$program"
}

for tests in hosts/cpp/tests/*.cpp; do run "$tests"; done

run hosts/cpp/pipeline.cpp > dist/pipeline.txt
grep -F 'Their mean is (0.5, -0.3), and the source is at (0.5, -0.3).' dist/pipeline.txt
