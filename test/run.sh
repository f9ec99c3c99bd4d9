#!/bin/sh
# Runs the built program, $PROGRAM, with the real glibc. It starts in an empty folder.
set -eu

cat > clock.csv <<'END'
utc,offset
2026-10-25 01:00,+01:00
2027-03-28 01:00,+02:00
2027-10-31 01:00,+01:00
2028-03-26 01:00,+02:00
END

cat > trades.csv <<'END'
id,counterparty,side,period,load,kwh
short,Nord,buy,2027-03-28,base,1000
long,Nord,sell,2027-10-31,base,1001
END

# Only the table decides the hours, whatever the machine's time zone is.
TZ=Pacific/Auckland "$PROGRAM" hours --clock clock.csv trades.csv > hours.csv
hours_and_total() { awk -F, -v id="$1" '$1 == id { n++; kwh += $4 } END { print n, kwh }' hours.csv; }
test "$(hours_and_total short)" = '23 1000'
test "$(hours_and_total long)" = '25 -1001'

# Output that was lost mustn't pass for an answer.
code=0
"$PROGRAM" hours --clock clock.csv trades.csv > /dev/full 2> error.txt || code=$?
test "$code" = 101
grep -q '^powerhours: the output is incomplete' error.txt
