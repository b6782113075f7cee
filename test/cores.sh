#!/bin/sh
# Plans one design from files, which are shared out among the real cores, and from pipes, which are
# read in order. Both kinds of grid have to give the same plan each way.
set -e

# The top has uneven digits, the middle is flat, and the bottom has more colors than a tile takes.
{
  seq 1 2000000 | head -c 3000000
  head -c 3000000 /dev/zero | tr '\0' 7
  yes abcdefghijklmnopqrstuvwxyz | head -c 3000000
} > cells
{ printf 'P5 5000 1800 255\n'; cat cells; } > binary.pgm
{
  printf 'P2 5000 1800 255\n'
  od -An -v -tu1 cells | awk 'NR % 9000 == 0 { print "# 1 2 3" } { print }'
} > text.pgm

colors=
for value in $(seq 48 57) $(seq 97 122); do
  colors="$colors, { \"value\": $value, \"name\": \"color$value\", \"recipe\": { \"red\": 1 } }"
done

cat > job.json <<JOB
{
  "wall": { "width": 50, "height": 18, "roughness_percent": 0 },
  "scaffold": { "bay_width": 2.5, "lift_height": 4, "sections_per_day": 6 },
  "paint": { "square_meters_per_liter": 10, "coats": 1, "reserve_percent": 0 },
  "windows": [[[4, 7], [6, 7], [6, 9], [5, 10], [4, 9]]],
  "stocks": [{ "name": "red", "can_liters": 4 }],
  "colors": [{ "value": 10, "name": "color10", "recipe": { "red": 1 } } $colors]
}
JOB

"$PROGRAM" job.json binary.pgm > plan
"$PROGRAM" job.json text.pgm | cmp plan -
for grid in binary.pgm text.pgm; do
  "$PROGRAM" job.json - < $grid | cmp plan -
  cat $grid | "$PROGRAM" job.json - | cmp plan -
done

# The window hides only 7s, so these colors' cells can be counted in the design itself.
expect_cells() {
  planned=$(grep -v ' ml ' plan | tr -d , | awk -v name="$1" '$1 == name { n += $2 } END { print n }')
  actual=$(tr -cd "$2" < cells | wc -c)
  [ "$planned" -eq "$actual" ] || { echo "$1 has $actual cells, but the plan has $planned"; exit 1; }
}

expect_cells color51 3
expect_cells color122 z
expect_cells color10 '\n'
