#!/bin/sh
# Builds the library for C++, and runs the callers in hosts/cpp. It runs in the package's folder.
set -eu

stet build --lib c wildfire.stet -o dist/c

# Builds hosts/cpp/NAME.cpp as dist/NAME, with any further flags.
compile() {
  name=$1
  shift
  c++ -std=c++20 -Wall -Wextra -Werror -Idist/c "$@" "hosts/cpp/$name.cpp" dist/c/libwildfire.a -pthread -o "dist/$name"
}

compile tests
dist/tests

# The flags in README.md's build line.
flags=$(sed -n 's/^    c++ \(.*\) -Iout .*/\1/p' README.md)
compile holder $flags
dist/holder

# A console's class may hold any type in either header.
{
  echo '#include "wildfire.hpp"'
  sed -nE 's/^(using|struct|class) ([A-Z][A-Za-z]*).*/struct Holds\2 { wildfire::\2 *held; };/p' hosts/cpp/wildfire.hpp
  sed -nE 's/.*\} (wildfire_[A-Za-z0-9]*);$/struct Holds_\1 { \1 *held; };/p' dist/c/wildfire.h
} > dist/holders.cpp
grep -q HoldsExercise dist/holders.cpp
grep -q Holds_wildfire_TownPlan dist/holders.cpp

c++ $flags -Wall -Wextra -Werror -Idist/c -Ihosts/cpp -fsyntax-only dist/holders.cpp

compile console
dist/console dist/map.svg > dist/log.txt
diff hosts/cpp/console.expected dist/log.txt
grep -q '</svg>' dist/map.svg

compile county -O2
dist/county
