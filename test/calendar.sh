#!/bin/sh
# Plans 100,000 days that run up to the last date there is, with 300,000 closed dates.
set -e

# Each day paints one cell of 1 m², which takes 100 ml.
{ echo 'P2 1000 100 255'; yes 0 | head -n 100000; } > design.pgm

# Lists so many Fridays, from the last one backward.
fridays() {
  awk -v count="$1" 'BEGIN {
    split("31 28 31 30 31 30 31 31 30 31 30 31", lengths)
    year = 9999; month = 12; day = 31
    for (i = 0; i < count; i++) {
      printf "%04d-%02d-%02d\n", year, month, day
      if ((day -= 7) > 0) continue
      if (--month == 0) { month = 12; year-- }
      day += lengths[month] + (month == 2 && year % 4 == 0 && (year % 100 != 0 || year % 400 == 0))
    }
  }'
}

# Of the last 400,000 Fridays, three in four are closed.
fridays 400000 > all
awk 'NR % 4 == 1' all | sort > open
closed=$(awk 'NR % 4 != 1 { printf "%s\"%s\"", (NR > 2 ? ", " : ""), $0 }' all)

# Takes the start, and how long the paint keeps.
plan() {
  cat > job.json <<JOB
{
  "wall": { "width": 1000, "height": 100, "roughness_percent": 0 },
  "scaffold": { "bay_width": 1, "lift_height": 1, "sections_per_day": 1 },
  "paint": { "square_meters_per_liter": 10, "coats": 1, "reserve_percent": 0 },
  "mixing": { "keeps_days": $2 },
  "calendar": { "start": "$1", "weekdays": ["Fri"], "closed": [$closed] },
  "stocks": [{ "name": "red", "can_liters": 1 }],
  "colors": [{ "value": 0, "name": "red", "recipe": { "red": 1 } }]
}
JOB
  "$PROGRAM" job.json design.pgm > plan 2> errors
}

# Takes how long the paint keeps, and the number of batches that the plan should have.
expect_batches() {
  plan "$(tail -n 1 all)" "$1"
  sed -n 's/^DAY .*, Fri //p' plan | cmp - open
  found=$(sed -n 4p plan)
  [ "$found" = "To mix: 10,000,000 ml in $2 batches, with 0 ml thrown out" ] ||
    { echo "keeping for $1 days, found '$found'"; exit 1; }
}

# The crew comes every 28 days, so in a year a batch covers 14 visits.
expect_batches 27 100,000
expect_batches 28 50,000
expect_batches 365 7,143

# Starting just after the first open Friday leaves one date too few.
code=0
plan "$(sed -n 399996p all)" 0 || code=$?
[ "$code" = 1 ] || { echo "a job that ends too late exited with $code"; exit 1; }
[ ! -s plan ]
[ "$(cat errors)" = 'mural: bad job: the last day falls after 9999-12-31' ]
