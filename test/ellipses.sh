#!/bin/sh
# Checks the fire's speed out to 1,000 cells. An argument gives the number of fires.
set -eu

out=dist/ellipses
stet build --lib c wildfire.stet -o $out
c++ -std=c++20 -O2 -Wall -Wextra -Werror -I$out hosts/cpp/ellipses.cpp $out/libwildfire.a -pthread -o $out/ellipses
$out/ellipses "${1:-5}" steady
