#!/bin/sh
# Runs many copies of the built program at once, and kills some of them.
set -eu

"$PROGRAM" create M1 radio --banks 40 2> /dev/null

# Four engineers each try to load every slot. Each slot goes to exactly one of them.
for engineer in a b c d; do
  for slot in $(seq 40); do
    code=0
    "$PROGRAM" assign M1 radio "1:$slot" "$engineer$slot" 2> /dev/null || code=$?
    echo "$code $engineer$slot"
  done > "tried.$engineer" &
done
wait

test "$(cat tried.* | grep -c '^0 ')" = 40
test "$(cat tried.* | grep -c '^1 ')" = 120
cat tried.* | awk '$1 == 0 { print $2 }' | sort > confirmed
"$PROGRAM" sheet M1 radio | awk '$3 == "single" { print $4 }' | sort > loaded
diff confirmed loaded

# A copy that's killed is there in full or not at all.
for round in $(seq 40); do
  timeout -s KILL "0.00$((round % 9 + 1))" "$PROGRAM" copy M1 radio "S$round" 2> /dev/null || true
done
"$PROGRAM" list > layouts
test "$(awk 'NR > 1 { print $4 }' layouts | sort -u)" = 40
