#!/bin/sh
# Checks how the cost of each call grows with the length of a queue, using tests/feed.tests.
# It counts work and not time, so a slow or busy machine gets the same numbers.
set -eu

# The large size is the square of the small one, so a logarithmic cost at most doubles.
small=256
large=65536
logarithmic=200
constant=105

# work LINE prints the work that a line of Stet takes.
work() {
  if ! report=$(stet eval tests/feed.tests --cost "$1"); then
    echo "$report" >&2
    exit 1
  fi

  echo "$report" | grep -o '[0-9]* units of work' | grep -o '[0-9]*'
}

# compare NAME SMALL_WORK LARGE_WORK LIMIT fails if the large is over LIMIT percent of the small.
compare() {
  percent=$((100 * $3 / $2))
  echo "$1: a large feed takes $percent% of a small one's work, and the limit is $4%"
  [ "$percent" -le "$4" ] || exit 1
}

# work_of_call TREND SIZE CALL prints the work of a call on a full feed, leaving out filling it.
work_of_call() {
  before=$(work "var feed = Feed.full(:$1, $2, $allowance)") || exit 1
  after=$(work "var feed = Feed.full(:$1, $2, $allowance); feed.$3") || exit 1
  echo $((after - before))
}

# check CALL LIMIT compares the call's work on a large feed and a small one.
check() {
  for trend in falling rising; do
    small_work=$(work_of_call $trend $small "$1")
    large_work=$(work_of_call $trend $large "$1")
    compare "$1, $trend" "$small_work" "$large_work" "$2"
  done
}

# check_amortized CALL [LIMIT] compares the work, for each reading, of filling a feed and then the
# call.
check_amortized() {
  for trend in falling rising; do
    small_work=$(work "var feed = Feed.full(:$trend, $small, $allowance); feed.$1")
    large_work=$(work "var feed = Feed.full(:$trend, $large, $allowance); feed.$1")
    compare "filling and $1, $trend" $((small_work / small)) $((large_work / large)) "${2:-$constant}"
  done
}

allowance=0s
check 'ask_across(1000)' $logarithmic
check 'ask_outside(1000)' $logarithmic
check 'add_more(1000)' $constant
check 'add_ties(1000)' $constant
check 'idle(1000)' $constant
check_amortized 'spike()'
check_amortized 'go_quiet()'
check 'shorten(200)' $constant
check 'lengthen_and_undo(1000)' $constant
check_amortized 'retain(feed.size / 4)'

# This allowance covers the whole queue, so it isn't what limits the work.
allowance=24h
check 'add_more(1000)' $constant
check 'add_late(250)' $constant
check_amortized 'late_spike()'

# These make a query for each reading, so their work is logarithmic.
for shift in -2 0 2; do
  for live_count in 0 3; do
    check_amortized "catch_up($shift, $live_count)" $logarithmic
  done
done
