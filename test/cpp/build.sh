# What the scripts in test/ share. Each runs in the package's folder, and begins by sourcing this.
set -eu

# The scripts run side by side, so each builds the library in a folder of its own.
out=dist/$(basename "$0" .sh)
stet build --lib c wildfire.stet -o "$out"

# Runs the compiler against that build, with every warning an error.
strict_cxx() {
  c++ -std=c++20 -Wall -Wextra -Werror -I"$out" -Ihosts/cpp "$@"
}

# Builds DIR/NAME.cpp as $out/NAME, with any further flags.
compile() {
  strict_cxx "$@" "$out/libwildfire.a" -pthread -o "$out/$(basename "$1" .cpp)"
}
