#!/bin/sh
# Runs each command on a large floor: 400 layouts of 240 feeders, which takes several checkpoints.
set -eu

"$PROGRAM" create M1 radio --banks 90,90,90,90 2> /dev/null
for bank in 1 2 3 4; do
  for slot in $(seq 1 3 90); do
    "$PROGRAM" assign M1 radio "$bank:$slot" "wide-$bank-$slot" --double
    "$PROGRAM" assign M1 radio "$bank:$((slot + 2))" "narrow-$bank-$slot"
  done
done

for machine in $(seq 2 400); do "$PROGRAM" copy M1 radio "M$machine"; done

"$PROGRAM" sheet M1 radio | tail -n +2 > original
"$PROGRAM" sheet M400 radio | tail -n +2 > copied
diff original copied

"$PROGRAM" remove M400 radio 1:1
"$PROGRAM" move M400 radio 4:89 1:1
"$PROGRAM" sheet M400 radio | grep -q '^1  *1-2  *double  wide-4-88$'
"$PROGRAM" swap M400 radio 1:2 3:4
"$PROGRAM" sheet M400 radio | grep -q '^3  *4-5  *double  wide-4-88$'
"$PROGRAM" delete M400 radio --force
test "$("$PROGRAM" list | grep -c ' 240$')" = 399
