# Feeder Bank Setup Journal

`feeders` keeps a feeder layout for each placement machine and product, and prints the setup sheet
that an operator follows. Each change is journaled before it takes effect, so a power cut never
leaves a half-edited layout.

Build it with `stet build -o tmp/feeders`, and put that file on your PATH.

    feeders create M1 radio --banks 8,4      # M1 has a bank of 8 slots and a bank of 4
    feeders assign M1 radio 1:1 10k-0402     # a slot is BANK:SLOT, both counted from 1
    feeders assign M1 radio 1:2 USB-C --double
    feeders assign M1 radio 1:8 LED-red
    feeders move M1 radio 1:2 2:3
    feeders remove M1 radio 1:8
    feeders copy M1 radio M2                 # --replace overwrites a layout that M2 already has
    feeders list
    feeders delete M1 radio --force          # without --force, only an empty layout is deleted
    feeders sheet M2 radio

The last of those prints:

    Setup sheet for radio on M2

    Bank  Slots  Feeder  Reel
    1     1      single  10k-0402
    1     2-8    empty
    2     1-2    empty
    2     3-4    double  USB-C

The layouts are kept in ./data, or in the folder that `--data FOLDER` names. To back them up, copy
the whole folder while no command is running.

The exit code is 0 if the command was done, 1 if the rules refused it, 2 for a malformed command
line, and 3 if the files or the output failed.

## What's proved
- No slot of a layout holds parts of two feeders, and every feeder lies wholly in one bank.
- A reel is assigned exactly when its layout exists and its feeder has room, and it goes in the
  slot that was asked for.
- Assigning, moving or removing one reel leaves every other feeder where it was, and no change
  alters another layout.
- A change that the rules refuse leaves every layout as it was, and isn't committed.
- A copy equals its original, and overwrites a layout only if that was asked for.
- All of a machine's layouts have the same banks.
- Saving a change succeeds only after the journal has confirmed a record.

The claims about layouts are about those in memory. Saved changes are replayed through the same
rules on every run, so a journal that breaks them is reported as damaged.

## What's only tested
- That the journal and its checkpoints give back the layouts that were saved.
- That a change is all or nothing under a kill, a power cut or a failing disk. This is simulated at
  each file operation of each kind of change.
- That commands which run at the same time act as if they took turns.
- Reading the command line, and what the sheet and the list show. The exit codes and sheets are
  compared with a plain model.

## The code
src/rules has the slot rules and does no input or output, src/storage has the journal, and
src/command has the command line and what it prints.
