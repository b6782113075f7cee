#!/bin/sh
# Plans windows of 100,000 corners or more. Trying every pair of their edges would take far too long.
set -e

{ printf 'P5 400 400 255\n'; head -c 160000 /dev/zero; } > design.pgm

side=100

# Takes an outline's corners.
plan_outline() {
  cat > job.json <<JOB
{
  "wall": { "width": $side, "height": $side, "roughness_percent": 0 },
  "scaffold": { "bay_width": $side, "lift_height": $side, "sections_per_day": 1 },
  "paint": { "square_meters_per_liter": 1, "coats": 1, "reserve_percent": 0 },
  "windows": [[$1]],
  "stocks": [{ "name": "blue", "can_liters": 1 }],
  "colors": [{ "value": 0, "name": "sea", "recipe": { "blue": 1 } }]
}
JOB
  timeout 5 "$PROGRAM" job.json design.pgm > plan 2> error
}

# Takes the radius of the odd corners, and a corner to swap with the next but one, or -1.
plan_window() {
  corners=$(awk -v odd="$1" -v swapped="$2" 'BEGIN {
    for (i = 0; i < 100000; i++) {
      at = swapped < 0 ? i : i == swapped ? i + 2 : i == swapped + 2 ? i - 2 : i
      angle = at * 8 * atan2(1, 1) / 100000
      radius = at % 2 ? odd : 40
      printf "%s[%.3f, %.3f]", i ? ", " : "", 50 + radius * cos(angle), 50 + radius * sin(angle)
    }
  }')
  plan_outline "$corners"
}

# A round window has 80,452 of the cells' centers.
plan_window 40 -1
grep -qx 'Windows: 5,028.25 m²' plan

# In a star, tens of thousands of edges are side by side.
plan_window 30 -1
[ ! -s error ]

code=0
plan_window 30 70001 || code=$?
[ "$code" = 1 ]
[ ! -s plan ]
grep -q 'crosses itself' error

# This goes 50,001 times round the largest wall, so twice its area doesn't fit in 64 bits.
side=10000
lap='[0, 0], [10000, 0], [10000, 10000], [0, 10000]'
laps=$(yes "$lap" | head -n 50001 | paste -s -d , -)
plan_outline "$laps"
grep -qx 'Windows: 100,000,000.00 m²' plan
[ "$(grep -vc 'the grid is coarse' error)" = 0 ]

# After one more lap, nothing is inside it.
plan_outline "$laps, $lap"
grep -qx 'Windows: 0.00 m²' plan
grep -q 'leaves out no cell' error
