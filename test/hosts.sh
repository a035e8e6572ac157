#!/bin/sh
# Builds the library, and runs the C++ programs against it. It runs in the package's folder.
set -eu

stet build --lib c showers.stet -o dist/c

compile() {
  c++ -std=c++20 -O2 -Wall -Wextra -Werror -isystem dist/c "hosts/cpp/$1.cpp" \
    dist/c/libshowers.a -pthread -o "dist/$1"
}

compile tests
dist/tests

compile pipeline
dist/pipeline > dist/pipeline.txt
grep -F 'Their mean is (0.5, -0.3), and the source is at (0.5, -0.3).' dist/pipeline.txt
