#!/bin/sh
# Has a build write sample journals, for later builds to open. Usage: write.sh PROGRAM NEW_FOLDER
#
# Run it when a release can save something new, and add the folder to the table of builds in
# src/tests/helpers/samples.tests. Never rewrite a folder that's here: it stands for the journals
# that are already on a factory floor.
set -eu

program=$1
samples=$2
mkdir "$samples"

feeders() { "$program" --data "$data" "$@"; }

rows() { printf '%s\n' Bank,Slot,Feeder,Reel "$@"; }

# Each line does something that the rules allow today, and that a stricter rule might not.
make_changes() {
  feeders create M1 radio --banks 8,4,1
  feeders assign M1 radio 1:1 R1
  feeders assign M1 radio 1:2 J4 --double
  feeders assign M1 radio 1:4 J5 --double   # beside another double
  feeders assign M1 radio 1:7 J6 --double   # up to a bank's end
  feeders assign M1 radio 2:4 R1            # the same reel twice
  feeders assign M1 radio 3:1 'C 1/µF:2'    # a bank of one slot

  feeders copy M1 radio M2                  # to a new machine
  feeders move M2 radio 1:5 1:5             # by its second slot, and onto that slot
  feeders move M2 radio 1:1 1:1             # to where it is
  feeders move M2 radio 1:7 2:1             # to another bank
  feeders remove M2 radio 1:3               # by its second slot
  feeders remove M2 radio 2:4
  feeders assign M2 radio 1:2 r1            # to a slot that was freed

  feeders create M1 video --banks 8,4,1     # a second product
  feeders copy M1 video M2                  # an empty layout, to a machine that has another
  feeders copy M1 video M3 --replace        # with nothing to replace
  feeders assign M3 video 2:1 gone
  feeders assign M1 video 2:2 U1 --double
  feeders copy M1 video M3 --replace        # over a layout with feeders

  feeders create 7 x --banks 3
  feeders copy 7 x 8
  feeders copy 7 x 9
  feeders assign 7 x 1:1 gone
  feeders delete 7 x --force
  feeders delete 8 x
  feeders delete 9 x --force                # with no need for force
  feeders create 7 x --banks 2,2            # other banks, after its last layout has gone

  # Loads into an empty layout, of a layout's own export, of no feeders, and over other feeders.
  rows 3,1,single,R1 '1,7,double,"J, 1/4"""' 1,5,double,R1 | feeders load M2 video -
  feeders export M1 radio | feeders load M1 radio - --replace
  rows | feeders load 7 x -
  rows 1,1,double,gone 2,2,single,gone | feeders load 7 x - --replace
  rows 2,1,double,U2 | feeders load 7 x - --replace

  feeders swap M1 radio 3:1 1:1             # between banks
  feeders swap M1 radio 1:3 1:5             # neighbors, by their second slots
  feeders swap M1 radio 2:4 3:1             # with the same reel and width
  feeders swap M2 radio 1:2 2:1             # of different widths

  feeders create 'Linie Süd 2' '基板 A' --banks 9223372036854775807
  feeders assign 'Linie Süd 2' '基板 A' 1:9223372036854775806 "$(printf '%0300d' 7)" --double
}

print_layouts() {
  feeders list
  feeders sheet M1 radio
  feeders sheet M2 radio
  feeders sheet M1 video
  feeders sheet M2 video
  feeders sheet M3 video
  feeders sheet 7 x
  feeders sheet 'Linie Süd 2' '基板 A'
}

# This journal has each change as a record of its own.
data=$samples/changes
make_changes
print_layouts > "$samples/printed.txt"

# This one has the same layouts in a checkpoint, which the long name makes due.
data=$samples/checkpoint
make_changes
feeders assign 7 x 1:1 "$(printf '%017408d' 0)"
feeders remove 7 x 1:1
print_layouts | diff "$samples/printed.txt" -
