#!/bin/sh
# Burns the county with a million vehicles in it, which is the most that a town may have, and
# ten crashes an hour.
set -eu

out=dist/million
stet build --lib c wildfire.stet -o $out
c++ -std=c++20 -O2 -I$out hosts/cpp/county.cpp $out/libwildfire.a -pthread -o $out/county
$out/county 2500 10
