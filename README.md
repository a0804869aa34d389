# lash

Opens a deck bay's lashing pattern as a grid in your editor. When you close the editor, it checks
each rod against the bridge's eyes and the stacks' loaded heights, and reopens the grid with any
errors under their rows. A sound pattern is saved, and its rods are counted by length for the gang.

## Try it

    stet release
    cp -r examples/bay-22 /tmp/bay-22
    EDITOR=vi out/main /tmp/bay-22

Stacks go across and tiers go down, with tier 1 at the bottom. A cell is a dot for no rod, or the way
the rod pulls (`L` or `R`) and its angle in whole degrees from the horizontal. Type these rods and
close the editor, and it comes back with the `#!` lines added:

    tier   04   02   01   03
       4    .    .    .    .
       3  L60  R60  L75  R60
    #! stack 01, tier 3, L75: no eye reaches it at 75 degrees (eye 01-high reaches 55 to 70)
    #! stack 03, tier 3, R60: the stack is only loaded to tier 1
       2  L45  R45  L45    .
       1    .    .    .    .
    #top    3    4    4    1

Make tier 3 `L60 R60 L60 .`, and the pattern is saved and counted:

      length  rods
     2400 mm     3
     4600 mm     3
       total     6

To cancel, empty the file. Closing it with its errors untouched also stops, but keeps your edits in a
draft, which `--resume DRAFT` opens. `EDITOR=true out/main /tmp/bay-22` prints the count again.

The exit code is 0 if the pattern is saved or unchanged, 1 if editing ended with nothing saved, 2 for
trouble with the arguments, a file or finding an editor, and 3 if only printing the count failed.

## A bay's folder

| File | What's in it |
|---|---|
| stacks.csv | `stack,height`: how many containers each stack has, in the order of the grid's columns |
| bridge.csv | `eye,stack,tier,min_angle,max_angle,length_mm`: a row for each container that an eye reaches, with the angles (both ends count) and the rod's length |
| pattern.txt | the saved grid, which lash writes |
| pattern.txt.bak | the one before it |

## What's proved

- A pattern is approved exactly when each of its rods has a container, at or below its stack's
  loaded height, and an eye for its stack, tier and angle.
- Only a pattern that was approved against the latest reading of its bay's tables is saved.
- A pattern has at most one rod for each container, so no casting gets two pulling the same way.
- A printed grid reads back as the same pattern, cell for cell.
- The old pattern is written to the backup before it's replaced.
- The count has each rod once, under the length that was looked up for it. That every rod has a
  length is checked on every call.

## What's only tested

Reading the two tables, and reading a grid that was typed by hand. Laying the saved pattern out on
the stow. Placing the errors, reopening the grid, and going on to save a sound one. Looking up a
rod's length, and printing the count. The names of the pattern's file and its backup. Drafts, two
planners at once, a power cut during a save, and the largest bay, of 100 stacks and 99 tiers.
