#!/bin/sh
# Tests the output and exit codes of the built program, $PROGRAM. It runs in an empty folder.
set -eu

# Runs a command, saves what it prints in the files out and err, and checks its exit code.
expect_exit() {
  expected_code=$1
  shift
  code=0
  "$@" > out 2> err || code=$?
  if [ "$code" != "$expected_code" ]; then
    echo "$*: expected exit code $expected_code, but got $code: $(cat err)"
    exit 1
  fi
}

expect_text() {
  grep -qF -- "$2" "$1" || { echo "expected '$2' in $1, but got: $(cat "$1")"; exit 1; }
}

# Sets $file and $offset to where a folder's log has this reel, which may be in either of its files.
find_reel() {
  file=$(grep -al "$2" "$1"/layouts.[01])
  offset=$(grep -abo "$2" "$file" | cut -d : -f 1)
}

expect_exit 0 "$PROGRAM" create M1 radio --banks 4,4
expect_exit 0 "$PROGRAM" assign M1 radio 1:2 J4 --double
expect_exit 1 "$PROGRAM" assign M1 radio 1:4 U1 --double
expect_text err 'the last slot of its bank'
expect_exit 0 "$PROGRAM" sheet M1 radio
expect_text out '1     2-3    double  J4'

# A mistyped folder isn't created.
expect_exit 3 "$PROGRAM" --data dta assign M1 radio 1:1 R1
expect_exit 3 "$PROGRAM" --data dta list
expect_text err 'no journal in dta'
test ! -e dta
mkdir unused
(cd unused && expect_exit 3 "$PROGRAM" list && expect_text err 'no journal in data' && test ! -e data)

# A link to the folder is followed, and one that leads nowhere isn't taken for an empty folder.
ln -s data linked
expect_exit 0 "$PROGRAM" --data linked sheet M1 radio
ln -s unmounted broken
expect_exit 3 "$PROGRAM" --data broken list
expect_exit 3 "$PROGRAM" --data broken sheet M1 radio
expect_exit 3 "$PROGRAM" --data broken remove M1 radio 1:2
expect_exit 3 "$PROGRAM" --data broken create M1 radio --banks 4
mkdir elsewhere
ln -s unmounted elsewhere/data
(cd elsewhere && expect_exit 3 "$PROGRAM" list)

# Nobody else can read or change the journal.
test "$(ls -l data/layouts.0 data/layouts.1 data/last_change | cut -c 1-10 | sort -u)" = -rw-------

# A backup opens, and a copy of it that's cut short is refused and left as it is.
expect_exit 0 "$PROGRAM" assign M1 radio 2:1 SECOND
expect_exit 0 "$PROGRAM" assign M1 radio 2:2 THIRD
cp -R data backup
expect_exit 0 "$PROGRAM" --data backup sheet M1 radio
expect_text out THIRD
cp -R data cut
find_reel cut THIRD
truncate -s "$offset" "$file"
cp -R cut found
expect_exit 3 "$PROGRAM" --data cut sheet M1 radio
expect_text err 'finished changes are missing from cut'
diff -r cut found

# README.md's steps carry on with what's left, which is then protected again.
rm cut/last_change
expect_exit 0 "$PROGRAM" --data cut sheet M1 radio
expect_text out '2     2-4    empty'
expect_exit 0 "$PROGRAM" --data cut assign M1 radio 2:2 AGAIN
find_reel cut AGAIN
truncate -s "$offset" "$file"
expect_exit 3 "$PROGRAM" --data cut list

# Damage before the end takes their second step too.
cp -R data holed
find_reel holed SECOND
printf xxx | dd of="$file" bs=1 seek="$offset" conv=notrunc 2> /dev/null
rm holed/last_change
expect_exit 3 "$PROGRAM" --data holed list
truncate -s "$offset" "$file"
expect_exit 0 "$PROGRAM" --data holed sheet M1 radio
expect_text out '1     2-3    double  J4'

# An export is piped into a load of the same journal, even if the load is first to start.
expect_exit 0 "$PROGRAM" create M1 tv --banks 4,4
"$PROGRAM" export M1 radio > radio.csv
(sleep 0.2 && "$PROGRAM" export M1 radio) | expect_exit 0 timeout 20 "$PROGRAM" load M1 tv -
"$PROGRAM" export M1 tv | diff radio.csv -

# package.stet lets a load read its file, wherever that is and wherever the options stand.
ln -s "$PWD/radio.csv" unused/linked.csv
expect_exit 0 "$PROGRAM" --data data load --replace M1 tv unused/linked.csv
expect_exit 3 "$PROGRAM" load M1 tv missing.csv --replace

# A sheet that couldn't be written isn't reported as printed.
if [ -c /dev/full ]; then
  expect_exit 3 sh -c '"$PROGRAM" sheet M1 radio > /dev/full'
fi

expect_exit 0 "$PROGRAM" --help
expect_text out usage
expect_text out 'swap MACHINE PRODUCT SLOT1 SLOT2'
