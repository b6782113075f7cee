#!/bin/sh
# Plans 100,000 days in 256 colors, with paint that keeps for as long as a job allows.
set -e

# Each day paints one cell of 1 m², which takes 100 ml, and the colors take turns.
colors=
cycle=
for value in $(seq 0 255); do
  colors="$colors${colors:+, }{ \"value\": $value, \"name\": \"c$value\", \"recipe\": { \"red\": 1 } }"
  cycle="$cycle $value"
done

{ echo 'P2 1000 100 255'; yes "$cycle" | tr ' ' '\n' | grep . | head -n 100000; } > design.pgm

# Takes the inside of `mixing`, and the totals that the plan should give.
expect_totals() {
  cat > job.json <<JOB
{
  "wall": { "width": 1000, "height": 100, "roughness_percent": 0 },
  "scaffold": { "bay_width": 1, "lift_height": 1, "sections_per_day": 1 },
  "paint": { "square_meters_per_liter": 10, "coats": 1, "reserve_percent": 0 },
  "mixing": { $1 },
  "stocks": [{ "name": "red", "can_liters": 1 }],
  "colors": [$colors]
}
JOB
  "$PROGRAM" job.json design.pgm > plan
  found=$(sed -n 4p plan)
  [ "$found" = "To mix: $2" ] || { echo "with $1, found '$found'"; exit 1; }
}

# A color's turn comes every 256 days, so a batch covers two turns. 160 colors have 391 turns, and
# the other 96 have 390.
expect_totals '"keeps_days": 365' '10,000,000 ml in 50,080 batches, with 0 ml thrown out'
expect_totals '"keeps_days": 255' '10,000,000 ml in 100,000 batches, with 0 ml thrown out'
expect_totals '"keeps_days": 365, "step_ml": 1000, "smallest_ml": 1000000, "bucket_ml": 1000000' \
  '50,080,000,000 ml in 50,080 batches, with 50,070,000,000 ml thrown out'
expect_totals '"keeps_days": 365, "bucket_ml": 1' \
  '10,000,000 ml in 10,000,000 batches, with 0 ml thrown out'
