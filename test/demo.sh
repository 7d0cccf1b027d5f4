#!/bin/sh
# Runs the built program, $PROGRAM, on the demo's portfolio.
set -eu

python3 "$(dirname "$0")/../demo/made_up.py" .
"$PROGRAM" bills.csv temperatures.csv renovations.csv > report
grep -v '^ ' report | grep . > headlines
diff - headlines <<END
Library: savings established
School: savings not established, as the change is within the uncertainty
Workshop: no savings claimed, as the baseline fails its fit checks
Factory: savings established
END

# Only the Factory has levels, and they explain its fall in use.
"$PROGRAM" bills.csv temperatures.csv renovations.csv --activity activity.csv > adjusted
grep -qx 'Factory: savings not established, as the change is within the uncertainty' adjusted
[ "$(sed '/^Factory/,$d' adjusted)" = "$(sed '/^Factory/,$d' report)" ]

expect_exit() {
  expected=$1
  shift
  code=0
  "$@" || code=$?
  [ "$code" = "$expected" ] || { echo "$*: exited with $code, and not $expected" >&2; exit 1; }
}

[ ! -c /dev/full ] || expect_exit 2 "$PROGRAM" bills.csv temperatures.csv renovations.csv > /dev/full
expect_exit 2 "$PROGRAM" missing.csv temperatures.csv renovations.csv

echo 'School,2025-01-10,2025-01-12,40' >> bills.csv
expect_exit 1 "$PROGRAM" bills.csv temperatures.csv renovations.csv > report
grep -qx 'School: rejected' report
grep -qx 'Library: savings established' report
