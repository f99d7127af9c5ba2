# Feeder Bank Setup Journal

`feeders` is a command for the setup engineers of a surface-mount assembly line. It keeps track of
which reel of parts goes where on each placement machine, and prints the setup sheet that an
operator follows. Each change is written to a journal on disk before it takes effect, so a power cut
never leaves one half made.

## A first example
Build the program with `stet build -o tmp/feeders`, and put that file on your PATH. Then run these
commands in an empty folder:

    feeders create M1 radio --banks 8,4
    feeders assign M1 radio 1:1 LED-red
    feeders assign M1 radio 1:2 USB-C --double
    feeders sheet M1 radio

The first says that it has started a journal in the folder data, the next two print nothing, and the
last prints this:

    Setup sheet for radio on M1

    Bank  Slots  Feeder  Reel
    1     1      single  LED-red
    1     2-3    double  USB-C
    1     4-8    empty
    2     1-4    empty

## Reels, feeders, slots and banks
- A **reel** is a roll of tape that carries one kind of part. You give it a name, such as LED-red.
- A **feeder** holds one reel, and feeds its parts to the machine.
- A **slot** is a numbered place for a feeder. A single-width feeder takes one slot, and a
  double-width feeder takes that slot and the next.
- A **bank** is a row of slots, and a feeder has to lie wholly in one bank. `--banks 8,4` says that
  M1 has a bank of 8 slots and a bank of 4. Give that option once, with all of the machine's banks.
- A **layout** says which feeders go in which slots, to make one product on one machine. The example
  makes the layout for the product radio on the machine M1.

A slot is written BANK:SLOT, and both are counted from 1. So 2:3 is the third slot of bank 2.

## Changing a layout
These commands carry on from the example, and `feeders --help` lists them all.

    feeders assign M1 radio 1:8 10k-0402
    feeders swap M1 radio 1:1 1:8            # the two feeders trade places, in one change
    feeders move M1 radio 1:2 2:3
    feeders remove M1 radio 1:8
    feeders copy M1 radio M2                 # --replace overwrites a layout that M2 already has
    feeders list
    feeders delete M1 radio --force          # without --force, only an empty layout is deleted

In a swap, each feeder starts where the other one started. So a double-width feeder only trades with
a single-width one if the slot after that one is empty and in the same bank. A swap that's repeated
undoes itself, so after a crash, check the sheet before you run it again.

A new machine or product is refused if its name looks like one in use, as m2 looks like M2.

The layouts are kept in ./data, or in the folder that `--data FOLDER` names. Only `create` starts a
journal there, and until then the other commands exit with 3 and make nothing. To back the layouts
up, copy the whole folder while no command is running.

The exit code is 0 if the command was done, 1 if the rules refused it, 2 for a malformed command
line, and 3 if the files or the output failed. After exit code 3 a change wasn't made, unless the
message says that it may or may not be saved.

## Whole layouts
You can export a layout as CSV, edit it in a spreadsheet and load it again. You can also print a
changeover, which has the steps that take a machine from one product's layout to another's.

    feeders export M2 radio > radio.csv
    feeders load M2 radio radio.csv --preview    # what would change, after you've edited the file
    feeders load M2 radio radio.csv --replace    # without --replace, only an empty layout is loaded
    feeders create M2 tv --banks 8,4
    feeders export M2 radio | feeders load M2 tv -
    feeders move M2 tv 2:3 1:2
    feeders changeover M2 radio tv

An export has a row for each feeder, and Slot is the feeder's first:

    Bank,Slot,Feeder,Reel
    1,1,single,10k-0402
    2,3,double,USB-C

An export alters no name, but a spreadsheet may. Open the Reel column as text, or the reel 0402 can
come back as 402, and =A1 be taken for a formula.

A load gives a layout exactly the file's feeders, in one change. The file is UTF-8 CSV, as a
spreadsheet saves it. Its first row names those four columns, in any order and case. The header's
other columns, named or not, are ignored. So are empty rows and every kind of space around a cell's
text, and a header alone means no feeders.

Put a name that has a comma in quotes, as in `1,1,single,"CAP 4,7uF"`. Without them, the rest of the
name spills into the next cell. If that's one of the header's other columns, the slip can't be
noticed, and the reel is loaded as CAP 4.

A row is bad if it has text past the header's last cell, if one of its four cells is missing or
malformed, or if `assign` would refuse it after the good rows above it. One bad row refuses the
whole load, with exit code 1, and each gets a line:

    feeders: row 4: slot 1:2 is taken by the double-width feeder with USB-C, from row 2

A changeover lists the feeders that come off, and then those that go on. A note links the two steps
of one that only moves. A preview has the same form.

    Changeover from radio to tv on M2

    Step  Bank  Slots  Feeder  Reel   Note
    off   2     3-4    double  USB-C  to 1:2
    on    1     2-3    double  USB-C  from 2:3

    Feeders that stay: 1

## Limits to know
- `load --replace` takes back any change that was made since the export, and doesn't say so. Run the
  load with `--preview` just before it.
- A lone quote that's used as a ditto mark joins rows, since everything up to the next quote is one
  cell. A file that's cut short loads as far as it goes, even in the middle of a reel's name. Either
  can lose feeders with exit code 0, which a preview would show.
- The last word of `copy` is a machine, and a new name makes a new one. So `copy M1 radio tv` makes
  a machine called tv, and not a product.
- Names that differ by a kind of space or by alphabet aren't taken for look-alikes. A no-break space
  in place of a plain one, or a Cyrillic М in place of a Latin M, makes a second machine or product.
- Every computer that uses a folder needs the same build of the program. A change by an earlier
  build can get the journal refused as damaged.
- A full disk that only refuses writes still lets you print. If it fails a sync, as a network share
  may, even `sheet` exits with 3.

## Damage
A journal is three files. layouts.0 and layouts.1 hold the changes, and last_change says how far the
finished ones go. If a bad disk or an interrupted copy has taken any of those, every command says
that finished changes are missing, exits with 3 and leaves the files as they are. Put the damaged
folder aside, and restore a backup whole, as the next section says.

With no backup, you can carry on with what's left. Any of the latest changes may be gone, and
nothing will warn of that again, so check every sheet before the line uses it.
1. Keep a copy of the folder, and then delete last_change from it. The next change makes a new one.
2. If it's still refused, the damage isn't only at the end. Cut the larger of layouts.0 and
   layouts.1 shorter, as `truncate -s -1000 FILE` does, until `list` works. That gives up every
   change after the damage.
3. If no length works, the damage is in the snapshot of all the layouts that the file begins with.
   They then have to be entered again, in a new folder.

The program can't notice two kinds of loss:
- A journal that has no last_change can lose its end. That's one that only an earlier build has
  changed, or one that has lost that file as well, as an interrupted copy may have.
- The latest changes can go if last_change goes back to an older copy too, as it does when an old
  backup is restored. The same goes for a whole folder that's replaced by another journal's.

## Restoring a backup
Copy the backup to a new folder beside data, and then move that into place, or turn a link to it:

    cp -R backup restored
    mv data aside
    mv restored data

A command may be running meanwhile. Its change is then saved in one of the two folders, or it exits
with 3, and both folders open afterwards. Exit code 0 doesn't say which, so check the sheet.

These can't be made safe, so stop every command first if you can:
- Between the two moves there's no data folder. A `create` makes a new one, and so does any command
  that's at the very instant of opening its log, though that one exits with 3. The second `mv` then
  puts the backup inside it, as data/restored, and `list` shows none of its layouts. The backup is
  unharmed: move it out, put the new data folder aside, and move the backup into place again.
- Copying a backup's files straight into data while a command runs can get the copy refused as
  damaged. Restore it again, as above.
- Putting a backup in place and the first folder back again, both during one command, can get that
  folder refused. It has lost nothing, so delete its last_change, as in step 1 under Damage.

## What's proved
Stet's compiler proves the statements in this section for every input, where a test only tries some.

These hold of the layouts in memory, before they're saved or printed:
- No slot of a layout holds parts of two feeders, and every feeder lies wholly in one bank.
- A reel is assigned exactly when its layout exists and its feeder has room. A feeder is removed
  exactly when the slot has one, and moved exactly when it also has room where it's going.
- Each of those does just what was asked. No other feeder is moved, added or lost.
- A swap is accepted exactly when its layout exists, its slots name two different feeders, and each
  would have room where the other starts. They then have traded places, with their reels and widths.
  No reel is lost, and every other feeder is where it was.
- A layout is created exactly when it's new and its machine has no layout with other banks. It's
  empty, and has the banks that were asked for. So all of a machine's layouts have the same banks.
- A copy is accepted exactly when its original exists, it goes elsewhere, the machine there has no
  layout with other banks, and it overwrites nothing or was asked to. It equals its original.
- A layout is deleted exactly when it exists, and is empty or the deletion is forced.
- A list of feeders is loaded exactly when its layout exists, is empty or was asked to be replaced,
  and has room for them all. The layout then has those feeders and no other, and the same banks.
- A layout's own list of feeders is in slot order, always fits, and gives that layout again. Writing
  it as CSV and reading that back are only tested.
- No change alters another layout, and one that's refused leaves every layout as it was.
- No change brings in a machine or product name that looks like one in use. That's the one exception
  to "exactly when" above. Which names look alike is only tested.

These hold of a changeover between two layouts with the same banks, before it's printed:
- Its steps are for just the feeders that the layouts don't have in common, each in slot order.
- Following them in order turns the first layout into the second, and never puts a feeder in a taken
  slot. The notes, the number that stay and the printed table are only tested.

A record is one entry in the journal, and a checkpoint is a snapshot of all the layouts that takes
the place of the records before it. These hold of saving:
- A run appends at most one record to the journal, which holds just the change that its parsed
  command line asks for. For a load, that has exactly the feeders that were found in its input.
  Finding them is only tested.
- `sheet`, `list`, `export`, `changeover`, a preview and a run that exits with 1 append none.
- A change exits with 0 exactly when the journal has confirmed its record, and last_change has then
  been saved.
- Replaying that record on the same layouts has the effect that the command had.
- Replaying the records that are made for a checkpoint gives back every layout, and no other. A
  checkpoint is only made after the change has been journaled.

The proofs of saving are about records, and not about the files. So it's only tested that a valid
command gets as far as being saved, that a checkpoint is written in full, and that the next command
finds what was saved. It's also only tested that last_change agrees with the journal.

## What's checked at run time
Saved changes are replayed through the rules on every run, so a journal that breaks them is
reported as damaged. Names and numbers are checked as they're read, from the command line or a file.

## What's only tested
- The files give back the records that were saved, in order and in the right folder.
- A change is all or nothing under a kill, a power cut or a failing disk. This is simulated at each
  file operation of each kind of change, and of a folder's first three checkpoints.
- A crash or a power cut alone never gets a journal refused, in those simulations.
- After exit code 3 a change wasn't made, unless the message says that it may have been.
- What a sheet, a list, an export or a refusal says still holds after a power cut, unless it warns.
- A journal with one file cut short, overwritten or removed shows every finished change, or is
  refused and left as it is. Damage is tried at each byte, and with older and foreign files, but
  only on a journal that has a last_change.
- With any mix of its files lost or cut short, a journal shows a `create` that it took, or is
  refused and left as it is.
- Both folders open after a backup is moved or linked into place, at each file operation of a
  command, and a change that exits with 0 is in one of them.
- No command but `create` answers, or makes anything, where there's no journal.
- Commands that run at the same time act as if they took turns.
- Journals that an earlier build wrote open as they were. old_journals/ has the samples.
- A CSV file is read as described above, its bad rows are found, and loading a layout's own export
  leaves the layout as it was.
- The command line is read as described above, a valid command is accepted, and each prints what it
  should. Every command is compared with a plain model, across checkpoints and power cuts.

## The code
- src/rules has the rules about slots and layouts, and does no input or output.
- src/storage has the journal and all other use of files. Start at `begin` in opening.stet, which
  has the steps of opening a journal, and then read about edits in journal.stet.
- src/command has the command line, the CSV format and what's printed. run.stet carries out a
  command, sheet.stet has the tables, and messages.stet has the refusals and the failures.
- src/tests runs the whole program on a simulated machine, with a file for each subject. The plain
  model is src/model.tests, and a module's own tests are beside it.
- test/ has scripts that run the built program.

To check a change, run `stet prove --thorough` and then `stet test --thorough --scripts`. NOTES.md
has the rules that must always hold, and the finer ones that this page leaves out.
