# Notes

## Open questions
- **Do a machine's banks ever change?** The spec puts banks on the machine and doesn't say who
  describes them. Here a machine's first layout fixes its banks, and a sister machine is one with
  the same banks. A machine that is refitted needs a new name, or its old layouts deleted.
- **May one reel be in two feeders of a layout?** The spec doesn't forbid it, and a line may name
  reels by part number and load a busy part twice. So it's allowed.

## Rules that must always hold
1. No slot holds parts of two feeders.
2. Every feeder lies wholly in one of its machine's banks. A double-width feeder takes a slot and
   the next one, so it's refused at a bank's last slot.
3. Assigning, moving or removing one reel never moves any other, in this layout or in another.
4. A change that is refused changes nothing.
5. A copy has exactly the feeders of its original, and never overwrites a layout unless asked to.
6. A change that was reported as done is never lost, even if others work at the same time.
7. After a crash at any moment, every layout is exactly as some completed change left it.
