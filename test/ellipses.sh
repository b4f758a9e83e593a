#!/bin/sh
# Checks the fire's speed out to 1,000 cells. Two arguments give the number of fires in steady
# moisture, and the number in changing moisture.
. test/cpp/build.sh

compile test/cpp/ellipses.cpp -O2
"$out/ellipses" "${1:-5}" steady
"$out/ellipses" "${2:-3}" changing
