#!/bin/sh
# Checks the fire's speed with embers, at each size of cell. An argument gives the number of weathers.
. test/cpp/build.sh

compile test/cpp/cell_sizes.cpp -O2
"$out/cell_sizes" "${1:-9}"
