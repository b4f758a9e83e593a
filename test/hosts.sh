#!/bin/sh
# Builds the library for C++, and runs the callers in hosts/cpp. It runs in the package's folder.
set -eu

stet build --lib c wildfire.stet -o dist/c

# Builds hosts/cpp/NAME.cpp as dist/NAME, with any further flags.
compile() {
  name=$1
  shift
  c++ -std=c++20 -Wall -Wextra -Werror -Idist/c "$@" "hosts/cpp/$name.cpp" dist/c/libwildfire.a -pthread -o "dist/$name"
}

compile tests
dist/tests

compile holder
dist/holder

compile console
dist/console dist/map.svg > dist/log.txt
diff hosts/cpp/console.expected dist/log.txt
grep -q '</svg>' dist/map.svg

compile county -O2
dist/county
