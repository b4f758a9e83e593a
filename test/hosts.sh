#!/bin/sh
# Checks what a console's author is given, and burns the county with no vehicles in it.
. test/cpp/build.sh

compile test/cpp/wrapper.cpp
"$out/wrapper"

# Prints README.md's fenced block in a language. It has one each of cpp, sh and text.
readme_block() {
  sed -n '/^```'"$1"'$/,/^```$/p' README.md | grep -v '^```'
}

# README.md's example, built and run by its own commands, prints what it shows.
folder=$(mktemp -d)
trap 'rm -r "$folder"' EXIT
ln -s "$PWD/$out" "$folder/out"
ln -s "$PWD/hosts" "$folder/hosts"
readme_block cpp > "$folder/example.cpp"
readme_block sh | (cd "$folder" && sh -e) > "$out/example.txt"
readme_block text | diff - "$out/example.txt"

# With the flags in those commands, neither the example nor a console's own class gets a warning.
flags=$(readme_block sh | sed -n 's/^c++ \(.*\) -Iout .*/\1/p')
strict_cxx $flags -fsyntax-only "$folder/example.cpp"
compile test/cpp/holder.cpp $flags
"$out/holder"

# A console's class may hold any type in either header.
{
  echo '#include "wildfire.hpp"'
  sed -nE 's/^(using|struct|class) ([A-Z][A-Za-z]*).*/struct Holds\2 { wildfire::\2 *held; };/p' hosts/cpp/wildfire.hpp
  sed -nE 's/.*\} (wildfire_[A-Za-z0-9]*);$/struct Holds_\1 { \1 *held; };/p' "$out/wildfire.h"
} > "$out/holders.cpp"
grep -q HoldsExercise "$out/holders.cpp"
grep -q Holds_wildfire_TownPlan "$out/holders.cpp"
strict_cxx $flags -fsyntax-only "$out/holders.cpp"

compile hosts/cpp/console.cpp
"$out/console" "$out/map.svg" > "$out/log.txt"
diff test/cpp/console.expected "$out/log.txt"
grep -q '</svg>' "$out/map.svg"

compile test/cpp/county.cpp -O2
"$out/county"
