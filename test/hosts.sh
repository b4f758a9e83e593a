#!/bin/sh
# Checks what a console's author is given, and burns the county with no vehicles in it.
. test/cpp/build.sh

compile test/cpp/wrapper.cpp
"$out/wrapper"

# The flags in README.md's build line.
flags=$(sed -n 's/^    c++ \(.*\) -Iout .*/\1/p' README.md)
compile test/cpp/holder.cpp $flags
"$out/holder"

# A console's class may hold any type in either header.
{
  echo '#include "wildfire.hpp"'
  sed -nE 's/^(using|struct|class) ([A-Z][A-Za-z]*).*/struct Holds\2 { wildfire::\2 *held; };/p' hosts/cpp/wildfire.hpp
  sed -nE 's/.*\} (wildfire_[A-Za-z0-9]*);$/struct Holds_\1 { \1 *held; };/p' "$out/wildfire.h"
} > "$out/holders.cpp"
grep -q HoldsExercise "$out/holders.cpp"
grep -q Holds_wildfire_TownPlan "$out/holders.cpp"
strict_cxx $flags -fsyntax-only "$out/holders.cpp"

compile hosts/cpp/console.cpp
"$out/console" "$out/map.svg" > "$out/log.txt"
diff test/cpp/console.expected "$out/log.txt"
grep -q '</svg>' "$out/map.svg"

compile test/cpp/county.cpp -O2
"$out/county"
