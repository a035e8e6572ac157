#!/bin/sh
# Builds the library, and runs the C++ programs against it. It runs in the package's folder.
set -eu

stet build --lib c showers.stet -o dist/c

# Compiles a program into dist/, and runs it.
run() {
  program="dist/$(basename "$1" .cpp)"
  c++ -std=c++20 -O2 -Wall -Wextra -Werror -Ihosts/cpp -isystem dist/c "$1" \
    dist/c/libshowers.a -pthread -o "$program"
  "$program"
}

for tests in hosts/cpp/tests/*.cpp; do run "$tests"; done

run hosts/cpp/pipeline.cpp > dist/pipeline.txt
grep -F 'Their mean is (0.5, -0.3), and the source is at (0.5, -0.3).' dist/pipeline.txt

# Prints README.md's block of code in this language.
readme_block() {
  awk -v fence='```' -v language="$1" '$0 == fence { on = 0 } on; $0 == fence language { on = 1 }' README.md
}

readme_block cpp > dist/example.cpp
run dist/example.cpp > dist/example.txt
readme_block text | diff - dist/example.txt
