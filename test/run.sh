#!/bin/sh
# Tests the output and exit codes of the built program, $PROGRAM. It runs in an empty folder.
set -eu

# Runs a command, saves what it prints in the files out and err, and checks its exit code.
expect_exit() {
  expected_code=$1
  shift
  code=0
  "$@" > out 2> err || code=$?
  if [ "$code" != "$expected_code" ]; then
    echo "$*: expected exit code $expected_code, but got $code: $(cat err)"
    exit 1
  fi
}

expect_text() {
  grep -qF -- "$2" "$1" || { echo "expected '$2' in $1, but got: $(cat "$1")"; exit 1; }
}

echo '{}' > empty.json
expect_exit 1 "$PROGRAM" empty.json
expect_text err 'is needed'

expect_exit 2 "$PROGRAM" missing
expect_text err 'no such file or folder'

expect_exit 0 "$PROGRAM" --help
expect_text out usage

cat > survey.json <<'END'
{
  "start": "2027-01-10 00:00",
  "spreading": {"layer_mm": 20, "max_cover_mm": 80},
  "shifts": [],
  "flights": [],
  "sections": [{"name": "A", "snow_mm": 0, "dust": 0, "probes": [{"depth_cm": 10, "temp_c": -20}]}],
  "outlooks": [{"name": "dark", "sunlight_w_m2": [0], "air_c": [-20], "wind_m_s": [5], "cloud": [0]}]
}
END
expect_exit 0 "$PROGRAM" survey.json
expect_text out 'No section melts in any outlook.'

if [ -w /dev/full ]; then
  expect_exit 3 sh -c '"$PROGRAM" survey.json > /dev/full'
  expect_text err 'the output is incomplete'
fi
