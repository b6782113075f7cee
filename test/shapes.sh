#!/bin/sh
# Plans the widest and the tallest grids that are allowed, from a file and from a pipe. The first
# is counted a row at a time, and the second is too narrow for tiles.
set -e

cat > job.json <<'JOB'
{
  "wall": { "width": 10, "height": 10, "roughness_percent": 0 },
  "scaffold": { "bay_width": 5, "lift_height": 10, "sections_per_day": 2 },
  "paint": { "square_meters_per_liter": 1, "coats": 1, "reserve_percent": 0 },
  "windows": [[[0, 0], [5, 0], [5, 5], [0, 5]]],
  "stocks": [{ "name": "blue", "can_liters": 1 }],
  "colors": [{ "value": 0, "name": "sea", "recipe": { "blue": 1 } }]
}
JOB

# Takes the grid's columns and rows, and the lines that the two bays should have.
expect_plan() {
  { printf 'P5 %s %s 255\n' "$1" "$2"; head -c $(($1 * $2)) /dev/zero; } > design.pgm
  "$PROGRAM" job.json design.pgm > plan
  cat design.pgm | "$PROGRAM" job.json - | cmp plan -
  printf '%s\n' "$3" "$4" > expected
  tr -s ' ' < plan | grep '^ sea ' | grep -v ' ml ' | diff expected -
}

expect_plan 10000000 2 \
  ' sea 5,000,000 25.00 0-5 5-10 0-4999999 0-0' \
  ' sea 10,000,000 50.00 5-10 0-10 5000000-9999999 0-1'
expect_plan 2 10000000 \
  ' sea 5,000,000 25.00 0-5 5-10 0-0 0-4999999' \
  ' sea 10,000,000 50.00 5-10 0-10 1-1 0-9999999'
