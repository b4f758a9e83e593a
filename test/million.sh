#!/bin/sh
# Burns the county with a million vehicles in it, which is the most that a town may have, and
# ten crashes an hour.
. test/cpp/build.sh

compile test/cpp/county.cpp -O2
"$out/county" 2500 10
