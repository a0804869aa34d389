# lash

Opens a deck bay's lashing pattern as a grid in your editor. When you close the editor, it checks
each rod against the bridge's eyes and the stacks' loaded heights, and reopens the grid with any
errors under their rows. A sound pattern is saved, and its rods are counted by length for the gang.
`--sheet` tells them which rod goes where, and `--undo` takes back the last save.

## Try it

    stet release
    cp -r examples/bay-22 /tmp/bay-22
    EDITOR=vi out/main /tmp/bay-22

Stacks go across and tiers go down, with tier 1 at the bottom. A cell is a dot for no rod, or the way
the rod pulls (`L` or `R`) and its angle in whole degrees from the horizontal. `L` pulls to port and
`R` to starboard, as in a bay plan seen from aft, whatever the order of the columns. Type these rods
and close the editor, and it comes back with the `#!` lines added:

    tier   04   02   01   03
       4    .    .    .    .
       3  L60  R60  L75  R60
    #! stack 01, tier 3, L75: no eye reaches it at 75 degrees (eye 01-high reaches 55 to 70)
    #! stack 03, tier 3, R60: the stack is only loaded to tier 1
       2  L45  R45  L45    .
       1    .    .    .    .
    #top    3    4    4    1

Make tier 3 `L60 R60 L60 .`, and the pattern is saved and counted:

      length  rods
     2400 mm     3
     4600 mm     3
       total     6

To cross-lash a container, give its cell an `L` rod and an `R` rod, as in `L45/R50`, in either order
and either case, with no spaces. `X45` means `L45/R45`. Each rod is checked and counted by itself,
so their lengths may differ. Two that pull the same way are refused. lash prints a pair as `X45` if
its angles are equal, and else with `L` first, in a column that's wide enough:

    tier      04   02   01   03
       4       .    .    .    .
       3     X60  X60  L60    .
       2 L45/R50  X45  X45    .
       1       .    .    .    .
    #top       3    4    4    1

Each time that the grid opens, its `#top` line gets the stacks' latest heights, in the order and
widths of the columns. Only a line that's `#top` and numbers alone is rewritten. A deleted one isn't
put back.

To cancel, empty the file. Closing it with its errors untouched also stops, but keeps your edits in a
draft, which `--resume DRAFT` opens. `EDITOR=true out/main /tmp/bay-22` prints the count again.

If someone has saved another pattern since a draft was begun, it opens with the cells that differ
listed below the grid. It isn't saved until you delete the `??` line:

    #? The saved pattern may have changed since this draft was begun:
    #? stack 01, tier 2: L45 in that pattern, . in yours
    ?? Copy what should stay, and then delete this line to replace it.

A pattern.txt that's damaged or cut short opens as it is, and is held back by a `??` line too. When
you've mended it, the damaged file goes to pattern.txt.damaged, and the backup stays as it was.

If pattern.txt is missing but there's a backup, the grid or a resumed draft is held back in the same
way, and a comment points to `--undo`. With neither file, the bay is new.

In the editor you may type the rows in any order. But a pattern.txt or a backup is whole only if its
rows run down, one tier at a time, to tier 1. Any other is damaged, whoever wrote it. **Lost top rows
can't be noticed,** since they look like a stow that has grown, and the sheet then lacks their rods.

The exit code is 0 if the pattern is saved or unchanged, 1 if editing ended with nothing saved, 2 for
trouble with the arguments, a file or finding an editor, and 3 if only printing the count failed.

A save copies the old pattern to pattern.txt.replaced, writes the new one, and only then makes that
copy the backup. So one that fails leaves the backup as it was. If it's cut off just after it has
written pattern.txt, `--undo` still brings back the pattern that it replaced.

## The rigging sheet

`lash BAY --sheet` prints the saved pattern for the gang. It needs no editor and writes no file.

    Rigging sheet for bay-22
    stack  tier      pulls  angle   length
       04     2       port     45  2400 mm
       04     2  starboard     45  2400 mm
       04     3       port     60  4600 mm

      length  rods
     2400 mm     2
     4600 mm     1
       total     3

The pattern is checked against the tables as they are now. If any rod can't be rigged, there's no
sheet, each such rod's error goes to standard error, and the exit code is 1. It's 2 for a bad table,
a pattern.txt that's missing or damaged, or `--resume`, and 3 if only the printing failed.

## Undoing a save

`lash BAY --undo` makes the pattern in pattern.txt.bak the saved pattern again, and prints its count.
It needs no editor and asks nothing. The pattern that it replaces becomes the backup, so a second
undo brings that back. If pattern.txt is missing or damaged, the backup stays as it is, and a damaged
file goes to pattern.txt.damaged. If pattern.txt is whole and already has the backup's rods, nothing
is written.

The backup is checked against the tables as they are now. If any of its rods can't be rigged, each
one's error is printed, nothing is undone, and the exit code is 1. It's also 1 if someone else saves
just then. It's 2 for a bad table, a backup that's missing or damaged, other trouble with a file, or
`--sheet` or `--resume`, and 3 if only printing the count failed.

The old pattern waits in pattern.txt.undone until the backup's is safely in pattern.txt. So if a
power cut or a failing disk stops an undo, both are still there, and that file may be left behind.
If lash says that the undo may not have finished, pattern.txt may be either one, so run it again.

## A bay's folder

| File | What's in it |
|---|---|
| stacks.csv | `stack,height`: how many containers each stack has, in the order of the grid's columns |
| bridge.csv | `eye,stack,tier,min_angle,max_angle,length_mm`: a row for each container that an eye reaches, with the angles (both ends count) and the rod's length |
| pattern.txt | the saved grid, which lash writes |
| pattern.txt.bak | the last whole pattern before it |
| pattern.txt.damaged | the last damaged pattern.txt that was replaced |
| pattern.txt.part | a copy that lash was still writing, if it was cut off |
| pattern.txt.replaced | the pattern that a save was replacing, if it couldn't finish |
| pattern.txt.undone | the pattern that an undo was replacing, if it couldn't finish |

When a copy is written, it gets pattern.txt's permissions, whatever an older copy had. A symbolic
link out of the bay's folder is refused, with exit code 2.

To take an eye out, as when it's broken, delete each of its rows from bridge.csv. The tables have no
comments, so a row of either whose first cell begins with `#` is refused, with exit code 2.

A `length_mm` below 1000 is refused, in any row, since it may be a number that was cut short. Other
cuts in a table can go unnoticed, and a table needs no last line break.

## What's proved

These rules start from what lash has read from the two tables. They also assume that none of a bay's
files is a link to another of them, or out of the bay.

Checking a grid:

- A grid is accepted exactly when it's sound, which means three things. Every line is the heading, a
  well-formed row, a comment or blank. There's a column for each stack and a row for each loaded
  tier. And each rod is at or below its stack's loaded height, with an eye for its stack, tier and
  angle.
- A pattern has at most one rod each way for each container, so no casting gets two pulling the same
  way.
- A printed grid reads back as the same pattern, cell for cell, pairs included.
- A pattern file is taken for whole exactly when it's a well-formed grid, its rows run down one tier
  at a time to tier 1, and it ends with a line break. The rows that lash saves always run that way.
- Laying a saved pattern out on a changed stow drops no rod, and moves none.
- Before a grid opens, its heights are refreshed from the latest reading of the tables. That adds or
  drops no line, and changes only lines that are `#top` and numbers alone.

Saving:

- A sound grid is never reopened, and goes on to the save, which can still fail.
- What's saved is the grid that the planner last closed, with no rod left out, moved or added. It was
  checked against tables that were read after the editor closed.
- A save that succeeds has written the pattern. The exception is a whole pattern.txt that already has
  the same rods, and then the backup is left alone too.
- The old pattern.txt is copied before it's replaced: to pattern.txt.replaced if it's whole, and else
  only to pattern.txt.damaged.
- A save that fails hasn't replaced the backup, unless with the whole pattern that an earlier save
  left waiting. Its own copy only goes there once pattern.txt has been written, and never if it's
  damaged.
- A save that succeeds in replacing a whole pattern has then moved that copy to pattern.txt.bak, or
  else has tried to and reports that it couldn't.
- What's copied is the pattern.txt that was read before the editor first opened. Stet's library is
  trusted to refuse the save if that file has changed since.
- The comparison that's used for a resumed draft finds exactly the cells in which two patterns
  differ. Giving it the draft's rods, and showing the planner what it finds, are only tested.

The count and the sheet:

- The count is that of the saved pattern. It has each rod once, under the length in the first row of
  bridge.csv that reaches it, with the lengths from the shortest up, and then the total.
- No rod is counted as shorter than 1000 mm.
- A sheet is printed only for a whole pattern.txt, and only if each of its rods can be rigged by the
  tables that were read in that run. Printing it writes no file and runs no editor.
- The list of rods that the sheet is made from has each saved rod exactly once and no other, with the
  length that it's counted under. Stacks are in the order of stacks.csv, each from its lowest tier
  up, with port before starboard. Printing that list, and the count below it, is only tested.

Undoing:

- An undo that succeeds has written exactly the backup's rods to pattern.txt, and the count is of
  those rods. If pattern.txt was whole and already had them, it writes nothing.
- It puts back only a whole backup, whose rods can all be rigged by the tables that were read in that
  run. It runs no editor.
- An undo that's refused doesn't write pattern.txt. "The undo may not have finished" isn't a refusal,
  and pattern.txt may then have been replaced.
- An undo copies the old pattern.txt first, and then replaces it. Only after both does it write that
  file to the backup, and never a damaged one. Before then, it can only finish an earlier save.

## What's only tested

- That each option runs the job that it names, in the bay that was given.
- Reading the two tables, the names of a bay's files, and refusing a file that's linked to another of
  them or out of the bay.
- The permissions of the copies, and of a pattern.txt that an undo makes again.
- That nothing which a failed save or undo leaves behind stops a colleague, and that an undo after a
  save that was cut off takes the right file for the backup.
- Putting the text that the editor first opens together, and holding it back if the pattern is lost
  or damaged.
- That a refreshed `#top` line has the right heights, and nothing else.
- The columns' widths, and which of a pair's spellings is printed.
- The errors' wording and places, and that a reopened grid has all that was typed.
- How a line of the count is written, the sheet's layout, the messages and the exit codes.
- That a pattern which can be rigged does get its sheet, and that a refusal names every bad rod.
- That a backup which can be rigged does get put back, and that the old pattern then becomes the
  backup.
- Writing a draft and resuming it. That includes noticing that the saved pattern has changed since,
  and holding the draft back until its planner confirms.
- Two or three planners at once, a sheet or an undo during a save, two undos at once, a failing disk,
  a signal, and a power cut during a save or an undo, or after a draft.
- The largest bay, of 100 stacks and 99 tiers, with a pair on every container.
