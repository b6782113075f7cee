#!/bin/sh
# Plans windows of 100,000 corners. Trying every pair of their edges would take far too long.
set -e

{ printf 'P5 400 400 255\n'; head -c 160000 /dev/zero; } > design.pgm

# Takes the radius of the odd corners, and a corner to swap with the next but one, or -1.
plan_window() {
  corners=$(awk -v odd="$1" -v swapped="$2" 'BEGIN {
    for (i = 0; i < 100000; i++) {
      at = swapped < 0 ? i : i == swapped ? i + 2 : i == swapped + 2 ? i - 2 : i
      angle = at * 8 * atan2(1, 1) / 100000
      radius = at % 2 ? odd : 40
      printf "%s[%.3f, %.3f]", i ? ", " : "", 50 + radius * cos(angle), 50 + radius * sin(angle)
    }
  }')
  cat > job.json <<JOB
{
  "wall": { "width": 100, "height": 100, "roughness_percent": 0 },
  "scaffold": { "bay_width": 100, "lift_height": 100, "sections_per_day": 1 },
  "paint": { "square_meters_per_liter": 1, "coats": 1, "reserve_percent": 0 },
  "windows": [[$corners]],
  "stocks": [{ "name": "blue", "can_liters": 1 }],
  "colors": [{ "value": 0, "name": "sea", "recipe": { "blue": 1 } }]
}
JOB
  timeout 5 "$PROGRAM" job.json design.pgm > plan 2> error
}

# A round window has 80,452 of the cells' centers.
plan_window 40 -1
grep -qx 'Windows: 5,028.25 m²' plan

# In a star, tens of thousands of edges are side by side.
plan_window 30 -1
[ ! -s error ]

code=0
plan_window 30 70001 || code=$?
[ "$code" = 1 ]
[ ! -s plan ]
grep -q 'crosses itself' error
