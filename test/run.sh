#!/bin/bash
# Tries the built program, $PROGRAM, on what a simulated machine doesn't show: pipes, a real
# temporary folder and a full output device.
set -euo pipefail

expect_exit() {
  local expected=$1 code=0
  shift
  "$@" 2> err || code=$?
  [ "$code" = "$expected" ] || { echo "$*: exit code $code, not $expected: $(cat err)" >&2; exit 1; }
}

mkdir spill
export TMPDIR=$PWD/spill
printf 'id,ra,dec\n1,359.9999,0\n' > a.csv
printf 'id,ra,dec,magnitude\n2,0.0001,0,7.5\n' > b.csv

expect_exit 0 "$PROGRAM" match a.csv <(cut -d, -f1-3 b.csv) --radius 1 > out
diff - out <<'END'
catalog,id,counterpart,separation_arcsec,status
B,2,1,0.720000,unambiguous
A,1,2,0.720000,unambiguous
END

printf 'id,ra,dec\n101,359.5,60\n102,0.5,60.0001\n103,1.9,60\n104,2.5,60\n105,180,60\n' > field.csv
printf 'id,ra,dec\n1,359.5,60\n2,0.5,60\n3,1.9,60\n4,2.5,60\n5,180,60\n' |
  expect_exit 0 "$PROGRAM" pick /dev/stdin field.csv --radius 1 --clear 30 \
    --around 360,60 --within 3600 > out
diff - out <<'END'
a_id,b_id,ra,dec,a_mag,b_mag,separation_arcsec
2,102,0.5000000000,60.0000000000,,,0.360000
3,103,1.9000000000,60.0000000000,,,0.000000
1,101,359.5000000000,60.0000000000,,,0.000000
END

# A pipe is cut after each byte in turn. Its last star is far from the field.
whole=$'id,ra,dec,mag\n1,10,20,8\n2,200,-40,12.5\n \r\n'
for ((size = 1; size < ${#whole}; size++)); do
  cut=${whole:0:size}
  [[ $cut != *$'\n' ]] || continue
  for command in "match /dev/stdin a.csv" "pick a.csv /dev/stdin"; do
    printf %s "$cut" | expect_exit 1 "$PROGRAM" $command --radius 1 --around 10,20 --within 60 > out
    grep -q "/dev/stdin.*: line $(wc -l <<< "$cut"): .*cut short" err
    [ ! -s out ]
  done
done

expect_exit 1 "$PROGRAM" match a.csv b.csv --radius 1
expect_exit 3 env TMPDIR=missing "$PROGRAM" match a.csv a.csv --radius 1
if [ -e /dev/full ]; then
  expect_exit 3 "$PROGRAM" match a.csv a.csv --radius 1 > /dev/full
fi

[ -z "$(ls -A spill)" ] || { echo "temporary files were left behind"; exit 1; }
