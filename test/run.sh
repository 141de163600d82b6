#!/bin/sh
# Tests the output and exit codes of the built program, $PROGRAM.
set -eu

scratch=$(mktemp -d)
trap 'rm -rf "$scratch"' EXIT
cd "$scratch"

# Runs a command, saves what it prints in the files out and err, and checks its exit code.
expect_exit() {
  expected_code=$1
  shift
  code=0
  "$@" > out 2> err || code=$?
  if [ "$code" != "$expected_code" ]; then
    echo "$*: expected exit code $expected_code, but got $code: $(cat err)"
    exit 1
  fi
}

expect_text() {
  grep -qF -- "$2" "$1" || { echo "expected '$2' in $1, but got: $(cat "$1")"; exit 1; }
}

cat > programme.json <<'END'
{
  "ceiling": 100,
  "exhibitions": [{"id": "show", "opens": "2027-03-10", "closes": "2027-03-20"}],
  "shipments": [
    {"id": "in", "departs": "2027-03-01", "arrives": "2027-03-02"},
    {"id": "out", "departs": "2027-03-30", "arrives": "2027-03-31"}
  ],
  "objects": [{"id": "vase", "exhibition": "show", "value": 100, "terms": "guarantee_only",
               "inbound": "in", "outbound": "out"}]
}
END
expect_exit 0 "$PROGRAM" programme.json
expect_text out '0.00  guaranteed'

sed 's/"ceiling": 100/"ceiling": 99/' programme.json | expect_exit 1 "$PROGRAM"
expect_text out 'UNPLACEABLE: 1.00 over the ceiling on 2027-03-01'

if [ -w /dev/full ]; then
  expect_exit 3 sh -c '"$PROGRAM" programme.json > /dev/full'
  expect_text err 'the report is incomplete'
fi

expect_exit 2 "$PROGRAM" missing
expect_text err 'no such file or folder'

expect_exit 0 "$PROGRAM" --help
expect_text out usage
