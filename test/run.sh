#!/bin/sh
# Runs the built program, $PROGRAM, on the example bank and by the real clock.
set -e
bank="$(dirname "$0")/../examples/bank.json"
lengths="--rollout 45m --observe 1h --rollback 30m"

# Runs the program, saves what it prints in the file out, and checks its exit code.
expect_exit() {
  expected=$1
  shift
  code=0
  "$PROGRAM" "$@" > out 2>&1 || code=$?
  [ "$code" = "$expected" ] || { echo "$*: exited with $code: $(cat out)"; exit 1; }
}

expect_text() {
  grep -qF -- "$1" out || { echo "expected '$1', but got: $(cat out)"; exit 1; }
}

expect_exit 0 next "$bank" database $lengths --from 2027-01-07T12:00Z
expect_text 'start by Fri 2027-01-08T02:45Z'
expect_exit 0 check "$bank" database $lengths --at 2027-01-08T02:45Z
expect_exit 1 check "$bank" database $lengths --at 2027-01-08T02:46Z
expect_exit 1 check "$bank" database $lengths --at 2027-01-07T21:00Z
expect_text 'chain: database -> ledger -> payments'
expect_exit 2 next missing database $lengths

# An answer that couldn't be written mustn't pass for a go-ahead.
if [ -w /dev/full ]; then
  code=0
  "$PROGRAM" check "$bank" database $lengths --at 2027-01-08T02:45Z > /dev/full 2> out || code=$?
  [ "$code" = 3 ] || { echo "lost output: exited with $code"; exit 1; }
  expect_text 'the output is incomplete'
fi

cat > open.json <<'END'
{"calendars": {"c": {"zone": "UTC", "first_year": 1, "last_year": 9998, "holidays": []}},
 "systems": {"s": {"windows": [{"calendar": "c", "on": "every_day", "from": "00:00", "until": "24:00"}]}},
 "freezes": {}}
END

# Without --from, the search starts now.
before=$(date +%s)
expect_exit 0 next open.json s $lengths
opens=$(date -u -d "$(awk 'NR == 1 { print $3 }' out)" +%s)
[ "$opens" -ge "$before" ]
[ "$opens" -le $(($(date +%s) + 60)) ]

# The longest calendar, searched from end to end.
expect_exit 0 next open.json s $lengths --from 0000-01-01T00:00Z --until 9999-12-31T23:59Z
expect_text 'Window Mon 0001-01-01T00:00Z to Fri 9999-01-01T00:00Z'
expect_exit 0 ask open.json s $lengths --from 0000-01-01T00:00Z --until 9999-12-31T23:59Z
expect_text 'Allowed: Mon 0001-01-01T00:00Z'
