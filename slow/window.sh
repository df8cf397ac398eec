#!/bin/sh
# Runs the built program, $PROGRAM, on a large pool with the longest window. Run it in an empty
# folder. It takes a minute or two.
set -eu

awk 'BEGIN {
  print "name,capacity,sessions,half_life"
  for (i = 0; i < 1000; i++)
    printf "web-%d,%d,%d,%ds\n", i, 40000 + i * 7919 % 20000, 20000 + i * 104729 % 15000, 30 + i * 31337 % 43200
}' > pool.csv
"$PROGRAM" pool.csv --maintenance 20m --within 10000m > schedule
[ "$(sed -n 1p schedule)" = 'Draining 1,000 backends takes 6d 22h 40m' ]
"$PROGRAM" pool.csv --maintenance 20m --timeout 3d7h58m | cmp - schedule

# The longest minimum leaves no default.
code=0
"$PROGRAM" pool.csv --maintenance 20m --within 10000m --min-drain 365d 2> refusal || code=$?
[ "$code" = 1 ]
grep -q 'with the minimum of 365d, the job takes' refusal
