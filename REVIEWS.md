# Reviews

## 2027-01-07, of a02a724

### What was tried
All of it was run on the built program.
- 20,000 random commands against a model that was written for this review, with look-alike names,
  awkward reel names, and CSV files from another writer. Every exit code, export, changeover and bad
  row's number agreed.
- 2,000 swaps, eight at a time, with a third of them under a timer that kills them. No reel was lost.
- A kill, an I/O error and a full disk at each file call of a first `create`, an `assign`, a `swap`,
  a `load` and a `sheet`: about 3,700 runs. No change was half made or wrongly reported. A real power
  cut wasn't tried.
- Each file of a journal cut, overwritten or removed, and then README.md's steps for carrying on.
- Links, folders inside folders, pipes, closed standard streams, hand-edited CSV, and the largest
  slot number.
- A million feeders. A load takes 2 s, and a swap, a sheet or a changeover about 1 s or less.

Nothing was found wrong in `swap`, or in the slot rules.

### Bugs
**1. A change that's reported as done locks everyone out of a journal that has lost nothing.** An
interrupted copy has left out the smaller log file, and the engineer follows step 1 under Damage in
README.md:

    feeders create M1 radio --banks 8,4
    feeders assign M1 radio 1:1 A
    rm data/layouts.1                 # the 64-byte file, which holds no changes
    feeders list                      # exits with 3, and points to Damage in README.md
    rm data/last_change               # step 1
    feeders assign M1 radio 1:2 B     # exits with 0
    feeders sheet M1 radio

The sheet should show A and B. README.md says of step 1 that the next change makes a new
last_change, and nothing was harmed after that change was reported as done.

Instead `sheet` and `list` exit with 3 from then on: "the journal is damaged, and finished changes
are missing from data. Restore a backup". None is missing, since both reels show once last_change is
deleted a second time. Whoever restores a backup, as told, loses the changes since it for nothing.
It's the same after a checkpoint, but doesn't happen if `list` is run just before the change.

An earlier build's journal needs only the one file to be lost. Copy old_journals/27e0c95/changes to
data, and remove layouts.0. `create NEW p --banks 4` exits with 0, and `list` then says the same as
above. Either `create` should be refused, or `list` should show every layout.

With layouts.1 removed in its place, `create` is rightly refused, but leaves a new, empty layouts.1.
README.md says that the files are left as they are.

**2. A no-break space before a quoted cell loads the wrong reel, with no warning.**

    feeders create M1 radio --banks 4
    printf 'Bank,Slot,Feeder,Reel\n1,1,single,\302\240"10k, 1%%"\n' | feeders load M1 radio -

The reel should be `10k, 1%`, as NOTES.md says that any white space around a cell's text is dropped,
inside or outside its quotes. The load exits with 0, and the sheet has the reel `"10k`. With an
ideographic space (U+3000) before `"10k"`, the quotes become part of the name. A no-break space after
the closing quote makes the row bad. It takes a file that was edited or pasted together by hand.

**3. A folder whose path ends in `/.` is refused.** With a journal in data, `list --data data/.`
should list it, as `--data data/./` and `--data .` do. It exits with 3 and says "(an invalid path,
such as one with a name that's empty, . or .., or contains a slash)". `create` with `--data new/.`
fails in the same way, after it has made the folder. No data is at risk.

### For the owner to decide
These may be deliberate, or are gaps that README.md or NOTES.md names. Each was seen, and could hurt.
- **A comma that isn't quoted cuts a reel's name short.** Under the usual header, `1,1,single,4,7uF`
  loads the reel `4` with exit code 0, since cells past the header's end are ignored. Should a row
  with text there be bad?
- **Ditto marks drop a feeder.** In a hand-written file with a Note column, the rows
  `1,1,single,A,"` and `1,2,single,B,"` load A alone, with exit code 0. That's correct CSV, in which
  the two quotes enclose one cell. Should a load warn of a cell that spans lines?
- **A load can't tell that a name was altered.** A file that's cut short in its last row, as in
  `1,1,single,RC04`, loads that reel and lacks the rows below. A spreadsheet's 402 for 0402 loads
  too. Only `--preview` shows either.
- **With no backup, a cut can cost every layout, though most of the file is whole.** After `create`
  and 95 assignments, the log was cut to 3,096 bytes, which still hold 48 reel names. With
  last_change deleted, no length from there down to 0 opens, so step 3 under Damage applies. Cut to
  4,096 bytes, it gives back 64 feeders.
- **A copy that lacks last_change and the log's end prints a wrong sheet.** That same journal, cut to
  4,096 bytes, warns once of 37 bytes, and after that calls 31 loaded slots empty with exit code 0.
  An old backup that's restored over the folder takes back later changes with no warning at all.
- **A full disk can stop a sheet.** NOTES.md says that it still prints, and it does when writes are
  refused. When the want of room is reported by a sync or by a change of a file's length, as it can
  be on a network share, `sheet` and `list` exit with 3. This was seen with injected errors only.
- **Some names that read the same still make a second machine.** Beside `M 1`, `create` takes the
  same name with a no-break space, or with a Cyrillic М. It also takes a name that's only a blank
  Braille cell (U+2800), which shows as nothing.
- **A single-width feeder can't be swapped with the double-width one just after it.** That's the
  open question in NOTES.md. The refusal is clear, and changes nothing.

## 2027-01-07, a second look, of 0f72d6e

The code is the same as in the review above, so what that one found still stands.

### What was tried
All of it was run on the built program.
- About 88,000 loads and exports, in chains of 60, four in five with faults: up to three kills or
  disk errors at a time, passing or lasting, or a real limit on file size or open files. So faults
  also fell on checkpoints, on the recovery from earlier faults, and on earlier builds' journals. No
  change was half made, lost or wrongly reported, and no journal was refused as damaged.
- The folder replaced, or its link turned elsewhere, while a command runs or waits for its turn.
  Also linked files, files of another owner, and other files with the journal's names.
- Every Unicode character as a reel's name and inside one, through `load`, `export` and `sheet`, and
  3,874 pairs of letters in another case or form as machine names.
- Names that look like options, repeated options, odd paths, and malformed rows that span lines.
- Signals and a terminal's hang-up halfway through a load's input, and slow readers of a long export
  and of 200,000 bad rows.
- A 1.2 GB checkpoint, and an earlier build and this one on the same journal.

A real power cut, a really full disk, a network share and a second account weren't tried.

### Bugs
**1. If a backup is put in place while a change is running, the change exits with 0 and the backup
is then refused as damaged.** strace only makes one sync slow here, as a busy disk would:

    feeders create M1 radio --banks 8
    cp -r data backup
    feeders assign M1 radio 1:1 A
    strace -o /dev/null -e inject=fsync:delay_enter=1s:when=1 feeders assign M1 radio 1:2 B &
    sleep 0.5; mv data aside; mv backup data
    wait $!                           # exits with 0
    feeders sheet M1 radio

The backup was whole, so it should open, with B or without it. The `assign` should either be saved in
one of the two journals and leave both usable, or exit with 3, as it does when the folder is replaced
a moment later. README.md says to put the folder aside and restore a backup, and only asks that no
command be running while a backup is made.

Instead `sheet` exits with 3: "the journal is damaged, and finished changes are missing from data.
Restore a backup". None is missing: once last_change is deleted, data opens and has B. With
`fdatasync:delay_exit=1s:when=1`, B is saved in aside, and data is refused in the same way.

It happens without strace too, and when data is a link that's turned to the backup. Of 3,000 tries
with the folder replaced in the command's first 5 ms, 392 ended this way. So it takes bad luck on a
fast disk, and no layout is lost. Unlike bug 1 above, it needs no lost or deleted file.

**2. A carriage return inside quotes doesn't make a row bad, though NOTES.md says that it does.**

    feeders create M1 radio --banks 4
    printf 'Bank,Slot,Feeder,Reel,Note\n1,1,single,A,"a\rb"\n' | feeders load M1 radio -

By NOTES.md, "a carriage return that ends no line makes a row bad in whichever column it is", so
this should exit with 1. It loads A, with exit code 0. That's correct CSV and does no harm, so it may
be the note that's wrong.

### For the owner to decide
These may be deliberate, or are gaps that README.md or NOTES.md names. Each was seen, and could hurt.
- **Loading an edited export takes back a colleague's change.** Export a layout, let someone assign
  a reel, and then load the edited file with `--replace`. That reel is gone, with exit code 0 and
  nothing printed. An edited export of a layout with feeders always needs `--replace`, so the flag
  is no warning. Should a load say what it took off?
- **One computer with an earlier build can lock out all the others.** NOTES.md says that going back
  isn't supported, but nothing stops it. The build of 649f48f took changes to a journal that this
  build had started, and this build still opened it until the 382nd. It then said that finished
  changes are missing and to restore a backup, while the earlier build still listed the layout.
- **`--banks 8 --banks 4` makes a machine with one bank, of 4 slots.** It exits with 0, and the
  machine's banks are then fixed. Someone who gives the option once for each bank isn't told.
- **An old name with an invisible character gets a twin.** In old_journals/73a5e8a, `list` shows
  what reads as M1 and radio, but `sheet M1 radio` says that there's no such layout. `create M1 radio
  --banks 8` is then accepted, so two layouts read the same, and the one that can be typed is empty.
  The old machine can't be given another product, or be a copy's destination.
- **An administrator's change to an earlier build's journal leaves a file that its owner can't
  read.** With the folder and its log files owned by another account, a `create` by root made a
  last_change of root's, with mode 600. Every command reads that file, though the owner's next
  command wasn't tried. A journal that already had a last_change kept its owner.
- **`copy` takes a product's name for a new machine.** With radio and tv on M1, `copy M1 radio tv`
  exits with 0, prints nothing and makes a machine called tv. `changeover` takes those same words to
  mean two products. Should a copy say when it brings in a machine?
- **One stalled command holds up every sheet.** NOTES.md says that there's no time limit. After 10 s
  the waiting command says to "end the run that has it", without saying which, and goes on about
  WASI and a file that ends in .saving~, which mean nothing to an engineer.
