#!/bin/sh
# Runs the built program, $PROGRAM, on the example town. It starts in an empty folder.
set -eu

# Runs a command, saves what it prints in the files out and err, and checks its exit code.
expect_exit() {
  expected_code=$1
  shift
  code=0
  "$@" > out 2> err || code=$?
  if [ "$code" != "$expected_code" ]; then
    echo "$*: expected exit code $expected_code, but got $code: $(cat err)"
    exit 1
  fi
}

expect_text() {
  grep -qF -- "$2" "$1" || { echo "expected '$2' in $1, but got: $(cat "$1")"; exit 1; }
}

example=$(dirname "$0")/../example
export TZ=UTC

# This is the example in README.md, which shows all that it prints and the log's first entry.
cp -R "$example" example
expect_exit 0 "$PROGRAM" example/town.net example/forecast.csv night.log \
  --rehearse --from 2027-01-07T22:00:00Z --hours 8
readme=$example/../README.md
grep -A 8 '^    Rehearsing example/' "$readme" | cut -c 5- | diff - out
sed -n 2,10p night.log > entry
grep -B 1 -A 7 '^      Tried ' "$readme" | cut -c 5- | diff - entry
test "$(grep -c '  balanced, ' night.log)" = 8
expect_text night.log 'valve north  20% -> 25%'

# An hour that has begun is run at once, on the real clock.
now=$(date +%Y-%m-%dT%H:%M:%SZ)
head -n 6 "$example/forecast.csv" | sed "s/2027-01-07T22:00:00Z/$now/" > now.csv
expect_exit 0 "$PROGRAM" "$example/town.net" now.csv live.log --from "$now" --hours 1
expect_text out 'balanced, 2 valves moved'

expect_exit 2 "$PROGRAM" missing.net now.csv live.log
expect_text err 'no such file or folder'

# The forecast may have yet to arrive, folder and all, but not in the log's place.
expect_exit 1 "$PROGRAM" "$example/town.net" later/forecast.csv early.log --rehearse --hours 1
ln -s later.csv link.log
expect_exit 2 "$PROGRAM" "$example/town.net" later.csv link.log --rehearse --hours 1
expect_text err "the log can't be one of the inputs"
