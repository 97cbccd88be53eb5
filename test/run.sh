#!/bin/sh
# Tests the output and exit codes of the built program, $PROGRAM. It runs in an empty folder.
set -eu

# Runs a command, saves what it prints in the files out and err, and checks its exit code.
expect_exit() {
  expected_code=$1
  shift
  code=0
  "$@" > out 2> err || code=$?
  if [ "$code" != "$expected_code" ]; then
    echo "$*: expected exit code $expected_code, but got $code: $(cat err)"
    exit 1
  fi
}

cat > league.json <<'END'
{"teams": ["A", "B"], "drafts": [{"year": 2027, "rounds": [["A", "B"]]}],
 "agreements": [{"id": "t", "date": "2026-01-01", "from": "A", "to": "B",
                 "terms": [{"year": 2027, "round": 1}]}]}
END
cat > expected <<'END'
2027 round 1
  #1  B  A -> B (t)
  #2  B  own pick

Agreements, most senior first
  t (2026-01-01), A to B: delivered
    A's 2027 round 1: conveyed #1
END
expect_exit 0 "$PROGRAM" league.json
diff expected out

expect_exit 1 "$PROGRAM" < /dev/null
expect_exit 2 "$PROGRAM" missing
if [ -w /dev/full ]; then
  expect_exit 3 sh -c '"$PROGRAM" league.json > /dev/full'
fi
