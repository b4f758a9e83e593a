#!/bin/sh
# Checks the fire's speed with embers, at each size of cell. An argument gives the number of weathers.
set -eu

out=dist/cell_sizes
stet build --lib c wildfire.stet -o $out
c++ -std=c++20 -O2 -Wall -Wextra -Werror -I$out hosts/cpp/cell_sizes.cpp $out/libwildfire.a -pthread -o $out/cell_sizes
$out/cell_sizes "${1:-9}"
