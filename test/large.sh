#!/bin/sh
# Runs the built program, $PROGRAM, on a large pool and on the largest numbers that it accepts.
set -eu

awk 'BEGIN {
  print "name,capacity,sessions,half_life"
  for (i = 0; i < 1000; i++)
    printf "web-%d,%d,%d,%ds\n", i, 40000 + i * 7919 % 20000, 20000 + i * 104729 % 15000, 30 + i * 31337 % 43200
}' > pool.csv
"$PROGRAM" pool.csv --maintenance 20m > schedule

# Every backend is printed once, and has a strip.
tail -n +2 pool.csv | cut -d, -f1 | sort > expected
awk '$2 ~ /^web-/ { print $2 }' schedule | sort | diff expected -
[ "$(grep -c 'class="strip"' drain.svg)" = 1000 ]

# In every row, lingering + moved <= room.
tr -d , < schedule | awk '$2 ~ /^web-/ && $(NF - 2) + $(NF - 1) > $NF { print; exit 1 }'

cat > extreme.csv <<END
name,capacity,sessions,half_life
slow,1000000000,1000000000,365d
quick,1000000000,1000000000,1us
spare,1000000000,0,365d
END
for step in 1s 365d; do
  "$PROGRAM" extreme.csv --step "$step" --maintenance 365d -o extreme.svg > schedule
  grep -q '^Draining 3 backends takes' schedule
  grep -q '</svg>' extreme.svg

  "$PROGRAM" extreme.csv --step "$step" --maintenance 365d --min-drain 365d -o extreme.svg > schedule
  grep -q 'Minimum drain: 365d\.$' schedule
  grep -q '</svg>' extreme.svg
done

# An idle pool goes out as fast as it may, and the counts have commas.
awk 'BEGIN {
  print "name,capacity,sessions,half_life"
  for (i = 0; i < 1200; i++) printf "web-%d,10,0,1m\n", i
}' > idle.csv
"$PROGRAM" idle.csv --maintenance 1d --max-out 1100 > schedule
[ "$(sed -n 3p schedule)" = 'At most 1,100 out at once, of 1,100 allowed.' ]

sed 's/,10,0,/,10000,2000,/' idle.csv > busy.csv
"$PROGRAM" busy.csv --max-out 1 --timeout 1m > schedule
[ "$(sed -n 4p schedule)" = 'Default timeout: 1m. Timed out: 1,200 of 1,200. Sessions closed: 1,201,199.' ]

# The longest minimum, at the shortest step.
"$PROGRAM" pool.csv --step 1s --min-drain 365d --max-out 1 > schedule
[ "$(sed -n 1p schedule)" = 'Draining 1,000 backends takes 365000d' ]

# The longest window, on part of the pool. slow/window.sh has all of it.
head -n 101 pool.csv > part.csv
"$PROGRAM" part.csv --maintenance 20m --within 10000m > schedule
chosen=$(sed -n 's/^Default timeout: \([^.]*\)\..*/\1/p' schedule)
"$PROGRAM" part.csv --maintenance 20m --timeout "$chosen" -o chosen.svg | cmp - schedule
cmp chosen.svg drain.svg

code=0
"$PROGRAM" pool.csv --maintenance 1h --step 1s --within 4000s 2> refusal || code=$?
[ "$code" = 1 ]
grep -q 'with one step, the job takes' refusal

# The longest window again, with a minimum.
"$PROGRAM" part.csv --maintenance 20m --min-drain 12h --within 10000m > schedule
chosen=$(sed -n 's/^Default timeout: \([^.]*\)\..*/\1/p' schedule)
"$PROGRAM" part.csv --maintenance 20m --min-drain 12h --timeout "$chosen" | cmp - schedule
