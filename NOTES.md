# Notes

## Rules that must always hold
1. No slot holds parts of two feeders.
2. Every feeder lies wholly in one of its machine's banks. A double-width feeder takes a slot and
   the next one, so it's refused at a bank's last slot.
3. Assigning, moving, removing or swapping never moves a feeder that it doesn't name, in this layout
   or in another, and a swap loses no reel.
4. A change that is refused changes nothing.
5. A copy has exactly the feeders of its original, and never overwrites a layout unless asked to.
6. A load that's accepted gives the layout exactly the file's feeders, so a layout's own export
   gives that layout again. A load never drops text that lies past the header's end, and spaces
   around a cell never change what's loaded.
7. Following a changeover's steps in order turns the first layout into the second, and never puts a
   feeder in a taken slot.
8. No command brings in a machine or product name that looks like one in use.
9. A change that exits with 0 is never lost, even if others work at the same time. The journal that
   took it opens and shows it, unless its files are harmed later.
10. After a crash or a power cut at any moment, the journal isn't refused as damaged, and every
    layout is exactly as some completed change left it. So no load or swap is ever half made.
11. A journal with one file cut short or overwritten either shows every finished change or is
    refused.
12. A whole backup that's put in place still opens.
13. A journal that an earlier build wrote opens with the same layouts, even if a rule has changed.

## Other rules that a user would notice
- A machine's first layout fixes its banks, and they're forgotten when its last layout is deleted.
  So a machine that is refitted needs a new name, or its old layouts deleted.
- A copy keeps the product's name. It goes to a sister machine, which is one with the same banks, or
  to a machine that has no layouts yet, which takes the original's banks.
- Giving `--banks` more than once exits with 2, even with the same sizes. Other options may be
  repeated, and the last one counts.
- One reel name may be in two feeders of a layout.
- Either slot of a double-width feeder names it for `move`, `swap` and `remove`. The slot that it
  moves to becomes its first, and in a `move` may overlap the slots that it's leaving.
- `swap` reports the first of these: a first slot that's empty or doesn't exist, the same of the
  second, one feeder named twice, and the want of room. Two feeders with the same reel and width
  aren't one feeder, so their swap is accepted.
- Assigning to a slot that's taken is refused. To change a reel, remove it and assign the new one.
- A name can't be blank, begin or end with a space, or hold a control character. A new one can't
  hold an invisible character either, such as a zero-width space or joiner, but a layout that has
  one in its name can still be used.
- Two names look alike if they differ only in case, or in whether an accented letter is stored as
  one character or several. Case goes by Unicode's default rules, so Straße looks like STRASSE, but
  the Turkish ı doesn't look like I. Sud and Süd don't look alike.
- `create` and `copy` refuse a machine that no layout has if it looks like one that some layout has.
  `create` does the same for a product, against those on every machine. The exit code is 1, and the
  message gives the spelling in use. A spelling is free once its last layout is deleted.
- Names are looked up exactly, and only a new machine or product is compared with others. So both M1
  and m1 in an old journal can be used, also as a copy's destination.
- `export` quotes a cell only if it holds a comma or a quote.
- A loaded file's first row is its header, even if it's blank. Only the four columns can't be
  repeated. A row that only has text in the header's other columns isn't empty, and is bad. A comma
  at the header's end makes one more column, which has no name.
- A quote in the middle of an unquoted cell is part of its text. Text after a closing quote, or a
  carriage return that's outside quotes and ends no line, makes a row bad in whichever column it is.
- A bad row gets one reason, and takes no slot from the rows below it. Text past the header's end
  is reported ahead of a missing or malformed cell. Rows count as in a spreadsheet: an empty one
  counts, and a line break inside a cell doesn't.
- A reel in a loaded file has to be a valid new name, unless that same layout already has it.
- `load` reads all of its file before it waits for its turn. It reports the first of these: a file
  that can't be read, a missing or damaged journal, a missing layout, what's wrong in the file, and
  the want of `--replace`. With `--preview`, `--replace` makes no difference.
- In a changeover, a feeder stays if both layouts have the same reel and width at the same first
  slot. Notes link the others that have the same reel and width, paired in slot order.
- A change that succeeds prints nothing, except that the first one in a folder says that it has
  started a journal. A `create` that fails to save its layout hasn't started one, but a journal
  whose layouts have all been deleted is still a journal.
- A file in the folder's place, or a link that leads nowhere, stops every command with exit code 3.
- If a full disk leaves the journal no room to recover, every command warns on standard error that
  an earlier failed change may show now and be gone after a power cut. The warning isn't on the
  sheet itself, which prints with exit code 0 unless the disk fails a sync. Then it exits with 3.
- Commands on one folder wait their turn, with no time limit.
- If a folder is replaced while a command waits its turn, the command uses the new one. If that
  happens as it opens the journal, it exits with 3, even if it only prints.
- A journal belongs to one account: its files are private to the user who created them. Commands
  that only print need to write them too, because they finish the recovery from a crash first. So a
  read-only backup has to be copied before it can be read.
- A damaged last_change, or a lost log file that held no changes, stops every command with exit code
  3, even though the layouts are all there. Once last_change is deleted the journal opens, and a
  lost log file is made anew.
- A change that was journaled, but couldn't be noted in last_change, exits with 3 and says that it
  may or may not be saved. The next command notes it, or warns on standard error that it can't. An
  older journal that has no such file yet gets one with its next change.
