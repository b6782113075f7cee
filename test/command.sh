#!/bin/sh
# Runs the built program, $PROGRAM, with real files and pipes.
set -e

cat > job.json <<'JOB'
{
  "wall": { "width": 2, "height": 1, "roughness_percent": 0 },
  "scaffold": { "bay_width": 2, "lift_height": 2, "sections_per_day": 1 },
  "paint": { "square_meters_per_liter": 1, "coats": 1, "reserve_percent": 0 },
  "stocks": [{ "name": "blue", "can_liters": 1 }],
  "colors": [{ "value": 65, "name": "sea", "recipe": { "blue": 1 } }]
}
JOB
printf 'P5 2 1 255\nAA' > design.pgm

"$PROGRAM" job.json design.pgm > plan
grep -qx 'To paint: 2.00 m², in 1 section' plan
grep -Eqx '  blue +2 +1,000 +2,000 +2,000' plan

cat design.pgm | "$PROGRAM" job.json - > piped
cmp plan piped

# A pipe that has a name can't be read at an offset either.
mkfifo named
cat design.pgm > named &
"$PROGRAM" job.json named | cmp plan -
wait

# Its time changes as it's written, which doesn't mean that the grid has.
{ printf 'P5 2 1 255\nA'; sleep 0.2; printf A; } > named &
"$PROGRAM" job.json named | cmp plan -
wait

# Standard input may be a file that has been partly read.
{ echo title; cat design.pgm; } > titled
{ read -r title; "$PROGRAM" job.json -; } < titled | cmp plan -

# A plan that can't be saved isn't reported as a success.
if [ -w /dev/full ]; then
  code=0
  "$PROGRAM" job.json design.pgm > /dev/full 2> error || code=$?
  [ "$code" = 3 ]
  grep -q 'output was lost' error
fi
