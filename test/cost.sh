#!/bin/sh
# Checks how the cost of each call grows with the length of a queue, using tests/cost.tests.
# It counts work and not time, so a slow or busy machine gets the same numbers.
set -eu

# The large size is the square of the small one, so a logarithmic cost at most doubles.
small=256
large=65536
logarithmic=200

# work TREND SIZE CALL prints the work that it takes to fill a feed and then make the call on it.
work() {
  if ! report=$(stet eval tests/cost.tests --cost "var feed = Feed.full(:$1, $2); feed.$3"); then
    echo "$report" >&2
    exit 1
  fi

  echo "$report" | grep -o '[0-9]* units of work' | grep -o '[0-9]*'
}

# check METHOD PERCENT fails if 1,000 rounds of the method take more than that share of the work on
# a large feed that they take on a small one.
check() {
  for trend in falling rising; do
    small_start=$(work $trend $small "$1(0)")
    small_end=$(work $trend $small "$1(1000)")
    large_start=$(work $trend $large "$1(0)")
    large_end=$(work $trend $large "$1(1000)")
    percent=$((100 * (large_end - large_start) / (small_end - small_start)))
    echo "$1, $trend: a large feed takes $percent% of a small one's work, and the limit is $2%"
    [ "$percent" -le "$2" ] || exit 1
  done
}

check ask_across $logarithmic
check ask_outside $logarithmic
