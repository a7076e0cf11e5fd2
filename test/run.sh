#!/bin/sh
# Runs the built program, $PROGRAM, on the made-up files in examples/. It starts in an empty folder.
set -eu
cp -R "$(dirname "$0")/../examples/." .

tables="--limit limit.csv --antenna antenna.csv --cable cable.csv"

# Runs a command, saves its output in the file out, and checks its exit code.
expect_exit() {
  expected_code=$1
  shift
  code=0
  "$PROGRAM" "$@" > out || code=$?
  if [ "$code" != "$expected_code" ]; then
    echo "$*: expected exit code $expected_code, but got $code"
    exit 1
  fi
}

expect_line() {
  grep -qxF -- "$1" out || { echo "expected '$1', but got: $(cat out)"; exit 1; }
}

expect_exit 0 check scans/kettle.csv $tables --spacing 5MHz
expect_line 'scans/kettle.csv: PASS'

expect_exit 1 check scans/*.csv $tables --spacing 5MHz
for device in charger drill monitor router; do expect_line "scans/$device.csv: FAIL"; done
expect_line 'scans/lamp.csv: INCOMPLETE'

# This is the report that README.md shows.
expect_exit 1 check scans/router.csv $tables --spacing 5MHz
diff - out <<'END'
scans/router.csv: FAIL
  8 readings from 30 to 900 MHz
  1 reading over the limit
  peak MHz   level   limit   margin
       230  32.629  30.000   -2.629
       900  24.659  37.000  +12.341
       200  17.350  30.000  +12.650
       100  16.850  30.000  +13.150
       450  22.710  37.000  +14.290
        30  26.500  45.000  +18.500
END

# This is the shorter report that README.md shows.
expect_exit 1 check scans/router.csv $tables --spacing 5MHz --peaks 100 --within 12.5dB
diff - out <<'END'
scans/router.csv: FAIL
  8 readings from 30 to 900 MHz
  1 reading over the limit
  peak MHz   level   limit   margin
       230  32.629  30.000   -2.629
       900  24.659  37.000  +12.341
END

expect_exit 2 check missing.csv $tables --spacing 5MHz

expect_exit 0 compare scans/kettle.csv scans/drill.csv $tables
expect_exit 1 compare scans/*.csv $tables
expect_line 'Past passes that no longer hold: 4 of 5'

# This is the summary that README.md shows.
expect_exit 1 compare scans/*.csv $tables --summary
diff - out <<'END'
Past passes that no longer hold: 4 of 5
  scans/charger.csv
    60 MHz went from +0.850 to -0.180 dB: antenna table +1.177, slope -2.207
  scans/lamp.csv
    1 reading beyond the cable table, which covers 30 to 930 MHz
  scans/monitor.csv
    450 MHz went from +1.277 to -1.210 dB: antenna table -2.487
  scans/router.csv
    230 MHz went from +5.012 to -2.629 dB: antenna table -0.641, boundary -7.000
END

# This is the test that README.md shows.
expect_exit 1 assess speaker --limit limit.csv --spacing 5MHz --step 200MHz --peaks 4
diff - out <<'END'
speaker: INCOMPLETE
  h_low.csv (horizontal): PASS
    3 readings from 30 to 230 MHz
  h_high.csv (horizontal): PASS
    4 readings from 400 to 1000 MHz
  v.csv (vertical): PASS
    5 readings from 30 to 600 MHz
  group horizontal: covered
  group vertical: 1 hole
    from 600 to 1000 MHz
  peak MHz   level   limit  margin       group        scan
       800  34.901  37.000  +2.099  horizontal  h_high.csv
       120  26.634  30.000  +3.366  horizontal   h_low.csv
       420  32.472  37.000  +4.528    vertical       v.csv
       230  24.245  30.000  +5.755  horizontal   h_low.csv
END
