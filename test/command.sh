#!/bin/sh
# Runs the built program, $PROGRAM, with real files and pipes.
set -e

cat > job.json <<'JOB'
{
  "wall": { "width": 2, "height": 1, "roughness_percent": 0 },
  "scaffold": { "bay_width": 2, "lift_height": 2, "sections_per_day": 1 },
  "paint": { "square_meters_per_liter": 1, "coats": 1, "reserve_percent": 0 },
  "stocks": [{ "name": "blue", "can_liters": 1 }],
  "colors": [{ "value": 65, "name": "sea", "recipe": { "blue": 1 } }]
}
JOB
printf 'P5 2 1 255\nAA' > design.pgm

"$PROGRAM" job.json design.pgm > plan
grep -qx 'To paint: 2.00 m², in 1 section' plan
grep -Eqx '  blue +2 +1,000 +2,000 +2,000' plan

cat design.pgm | "$PROGRAM" job.json - > piped
cmp plan piped

# A pipe that has a name can't be read at an offset either.
mkfifo named
cat design.pgm > named &
"$PROGRAM" job.json named | cmp plan -
wait

# Its time changes as it's written, which doesn't mean that the grid has.
{ printf 'P5 2 1 255\nA'; sleep 0.2; printf A; } > named &
"$PROGRAM" job.json named | cmp plan -
wait

{ printf 'P5 2 1 255\nA'; sleep 0.2; printf A; } > named &
"$PROGRAM" job.json - < named | cmp plan -
wait

# Standard input may be a file that has been partly read.
{ echo title; cat design.pgm; } > titled
{ read -r title; "$PROGRAM" job.json -; } < titled | cmp plan -

# A plan that can't be saved isn't reported as a success.
if [ -w /dev/full ]; then
  code=0
  "$PROGRAM" job.json design.pgm > /dev/full 2> error || code=$?
  [ "$code" = 3 ]
  grep -q 'output was lost' error
fi

# With a vent, this grid is too coarse, and the vent has no cell. Both warnings follow the whole plan.
sed 's/"stocks"/"windows": [[[0, 0], [0.1, 0], [0, 0.1]]], &/' job.json > vent.json
"$PROGRAM" vent.json design.pgm > both 2>&1
cat plan - <<'WARNINGS' | cmp - both
mural: warning: the grid is coarse, so the areas around windows may be wrong; use at least 8 x 4 cells
mural: warning: "windows[0]" leaves out no cell; check its corners, or use a finer grid
WARNINGS

# A warning that can't be written changes nothing, even if its pipe has lost its reader.
"$PROGRAM" vent.json design.pgm 2>&- > warned
cmp plan warned
: < named &
exec 3> named
wait
"$PROGRAM" vent.json design.pgm 2>&3 > warned
cmp plan warned

if [ -w /dev/full ]; then
  "$PROGRAM" vent.json design.pgm 2> /dev/full > warned
  cmp plan warned

  # A plan that was lost gets no warning.
  code=0
  "$PROGRAM" vent.json design.pgm > /dev/full 2> error || code=$?
  [ "$code" = 3 ]
  [ "$(grep -c 'warning' error)" = 0 ]
fi
