#!/bin/sh
# Tests the output and exit codes of the built program, $PROGRAM. It runs in an empty folder.
set -eu

# Runs a command, saves what it prints in the files out and err, and checks its exit code.
expect_exit() {
  expected_code=$1
  shift
  code=0
  "$@" > out 2> err || code=$?
  if [ "$code" != "$expected_code" ]; then
    echo "$*: expected exit code $expected_code, but got $code: $(cat err)"
    exit 1
  fi
}

expect_text() {
  grep -qF -- "$2" "$1" || { echo "expected '$2' in $1, but got: $(cat "$1")"; exit 1; }
}

expect_exit 2 "$PROGRAM" missing
expect_text err 'no such file or folder'

expect_exit 0 "$PROGRAM" --help
expect_text out usage

# The example in the README.
example="$(dirname "$0")/../examples/april.json"
expect_exit 1 "$PROGRAM" "$example" --csv shipments
cat > expected <<'END'
sheet,table,title,shipment,row_headings,doubt,仕向地,品名,出荷量 / 上旬,出荷量 / 上旬 unit,出荷量 / 下旬,出荷量 / 下旬 unit,数量(箱),数量(箱) unit
4月,A2:D10,横浜港,A4:D4,,,釜山,鋼材,1200,トン,300,トン,,
4月,A2:D10,横浜港,A5:D5,,,釜山,銅線,45.5,トン,,,,
4月,A2:D10,横浜港,A7:D7,,,上海,鋼材,800,トン,100,トン,,
4月,A2:D10,横浜港,A8:D8,,,上海,鉄板,-20,トン,100,トン,,
4月,F2:G6,神戸港,F4:G4,,,,置時計,,,,,10,箱
4月,F2:G6,神戸港,F5:G5,,,,温度計,,,,,25,箱
END
diff expected out
echo 'plainrows: 4月!C9: the total is 790, but the sum of C7:C8 is 780, a difference of 10' | diff - err

expect_exit 1 "$PROGRAM" < "$example"
expect_text out '"difference": "10"'

# Lost output has its own exit code, even if there's a mismatch too.
if [ -c /dev/full ]; then
  expect_exit 3 sh -c '"$PROGRAM" "$0" > /dev/full' "$example"
  expect_text err 'the output is incomplete'
fi

head -c 500 "$example" > truncated
expect_exit 2 "$PROGRAM" truncated
test ! -s out
