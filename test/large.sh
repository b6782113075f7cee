#!/bin/sh
# Plans a wall of 104 by 30 m in cells of 2 mm, which is 780 million of them. Unlike the tests in src/,
# this runs the processor's real vector instructions.
set -e

# The top half has stripes of the 13 values in "ABCDEFGHIJKL\n", which are all in every tile.
# The bottom half is all 0.
design() {
  printf 'P5 52000 15000 255\n'
  yes ABCDEFGHIJKL | head -c 390000000
  head -c 390000000 /dev/zero
}

stripes=
for value in 65 66 67 68 69 70 71 72 73 74 75 76 10; do
  stripes="$stripes, { \"value\": $value, \"name\": \"stripe$value\", \"recipe\": { \"red\": 1 } }"
done

cat > job.json <<JOB
{
  "wall": { "width": 104, "height": 30, "roughness_percent": 25 },
  "scaffold": { "bay_width": 2.6, "lift_height": 2, "sections_per_day": 40 },
  "paint": { "square_meters_per_liter": 10, "coats": 2, "reserve_percent": 10 },
  "windows": [
    [[0, 0], [4, 0], [4, 2], [0, 2]],
    [[1.3, 28], [2.6, 28], [2.6, 30], [1.3, 30]]
  ],
  "stocks": [{ "name": "white", "can_liters": 4 }, { "name": "red", "can_liters": 4 }],
  "colors": [{ "value": 0, "name": "base", "recipe": { "white": 1 } } $stripes]
}
JOB

design | "$PROGRAM" job.json - | tr -s ' ' > plan

expect_lines() {
  found=$(grep -c -- "$2" plan || true)
  [ "$found" = "$1" ] || { echo "expected $1 lines like '$2', but found $found"; exit 1; }
}

# The door hides one whole section.
expect_lines 1 '^To paint: 3,109.40 m², in 599 sections$'
expect_lines 15 '^DAY'

# The base is 1,560 m² less the door's 8, which takes 388 liters.
expect_lines 1 '^ white 107 4,000 388,000 426,800$'
expect_lines 1 '^ base 600,000 2.40 4-5.2 0-2 2000-2599 14000-14999$'

# A stripe has 100 columns of each bay. Seven lifts are all stripes, and the next is half.
expect_lines $((13 * (7 * 40 - 1))) '^ stripe[0-9]* 100,000 '
expect_lines $((13 * 40)) '^ stripe[0-9]* 50,000 0.20 [-0-9.]* 15-16 [-0-9]* 7000-7499$'
expect_lines 1 '^ stripe65 50,000 0.20 0-1.276 28-30 0-637 0-999$'
expect_lines 1 '^ stripe10 100,000 0.40 101.424-104 28-30 50712-51999 0-999$'
