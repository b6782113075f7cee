#!/bin/sh
# Saves one design over another during a real run, which then has to refuse it.
set -e
export STET_CORES=2

cat > job.json <<'JOB'
{
  "wall": { "width": 8, "height": 4, "roughness_percent": 0 },
  "scaffold": { "bay_width": 8, "lift_height": 4, "sections_per_day": 1 },
  "paint": { "square_meters_per_liter": 1, "coats": 1, "reserve_percent": 0 },
  "windows": [[[0, 0], [4, 0], [0, 4]]],
  "stocks": [{ "name": "blue", "can_liters": 1 }, { "name": "yellow", "can_liters": 1 }],
  "colors": [
    { "value": 0, "name": "sky", "recipe": { "blue": 1 } },
    { "value": 1, "name": "sun", "recipe": { "yellow": 1 } }
  ]
}
JOB

# The sloping window is worked out for each of these rows, so a run lasts long enough to be caught.
{ printf 'P5 2 5000000 255\n'; head -c 10000000 /dev/zero; } > sky.pgm
tr '\0' '\1' < sky.pgm > sun.pgm
"$PROGRAM" job.json sky.pgm > sky.plan 2> warnings
"$PROGRAM" job.json sun.pgm > sun.plan 2> warnings

# The ways to give the program a file.
named() { exec "$PROGRAM" job.json grid.pgm; }
redirected() { exec "$PROGRAM" job.json - < grid.pgm; }
open_for_writing() { exec "$PROGRAM" job.json - <> grid.pgm; }
named_descriptor() { exec "$PROGRAM" job.json /dev/stdin <> grid.pgm; }
partly_read() { exec < grid.pgm; read -r _; exec "$PROGRAM" job.json -; }

title=
save() { { printf "$title"; cat "$1"; } > grid.pgm; }

# Takes a function that starts the run, and the grid's name in the refusal. A save that misses the
# run gives the plan for one of the designs, and is tried again with another delay.
expect_refusal() {
  # A file that's left alone gets its plan.
  save sky.pgm
  ("$1") > plan 2> warnings
  cmp plan sky.plan

  for delay in $(yes '0.005 0.01 0.002 0.02 0.05 0.2' | head -n 5); do
    save sky.pgm
    "$1" > plan 2> error &
    sleep "$delay"
    kill -STOP $! 2> /dev/null || true
    save sun.pgm
    kill -CONT $! 2> /dev/null || true
    code=0
    wait $! || code=$?
    if [ "$code" != 0 ]; then
      echo "mural: $2: it has changed since it was read" | diff - error
      [ "$code" = 2 ]
      [ ! -s plan ]
      return
    fi

    cmp -s plan sky.plan || cmp -s plan sun.plan || { echo "$1 planned neither design"; exit 1; }
  done

  echo "$1 was never refused"
  exit 1
}

expect_refusal named '"grid.pgm"'
expect_refusal named_descriptor '"/dev/stdin"'
expect_refusal redirected '"standard input"'
expect_refusal open_for_writing '"standard input"'

title='A title\n'
expect_refusal partly_read '"standard input"'
