#!/bin/sh
# Loads, exports and changes over layouts of 200,000 feeders, which shows any work that's quadratic.
set -eu

# Fills one bank, from its last slot down. Every reel is the same, so they all have to be paired.
bank() {
  echo Bank,Slot,Feeder,Reel
  seq 200000 | sort -rn | sed "s/.*/$1,&,single,10k/"
}

"$PROGRAM" create M1 radio --banks 200000,200000 2> /dev/null
"$PROGRAM" create M1 tv --banks 200000,200000
bank 1 | "$PROGRAM" load M1 radio -
bank 2 | "$PROGRAM" load M1 tv -

"$PROGRAM" changeover M1 radio tv > steps
test "$(awk '$1 == "off" && $7 == "2:" $3' steps | wc -l)" -eq 200000
test "$(awk '$1 == "on" && $7 == "1:" $3' steps | wc -l)" -eq 200000

"$PROGRAM" export M1 radio > radio.csv
"$PROGRAM" export M1 radio | "$PROGRAM" load M1 tv - --replace
"$PROGRAM" export M1 tv | cmp radio.csv -
"$PROGRAM" load M1 tv radio.csv --preview | grep -qx 'Feeders that stay: 200000'

# Every bad row gets its line.
code=0
bank 3 | "$PROGRAM" load M1 tv - --replace 2> err || code=$?
test "$code" = 1
test "$(grep -c '^feeders: row ' err)" = 200000
