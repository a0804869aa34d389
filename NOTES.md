# Notes

## Open questions about the spec
None.

## Rules that must always hold
1. A rod is accepted exactly when its container is loaded, and the bridge has an eye for its stack,
   tier and angle. No pattern is saved, and no sheet is printed, with any other rod.
2. No container, and so no corner casting, gets two rods pulling the same way.
3. A printed grid reads back as the same pattern, cell for cell, pairs included.
4. The count and the sheet each have every saved rod exactly once, under the same length, which is
   never below 1000 mm.
5. Whatever pattern.txt held is safely copied before it's replaced, so a save or an undo that fails or
   is cut off loses neither the pattern nor its backup. An undo that's refused leaves pattern.txt as
   it was. After any failure that leaves it so, the backup is as it was, permissions included, and
   nothing that's left behind stops a colleague.
6. A damaged file never becomes the backup, and no sheet or undo uses one. Editing never replaces a
   lost or damaged pattern until the planner deletes a `??` line.
7. Nobody's work is dropped without a word: not a saved rod, not a planner's edits, and not a pattern
   that someone else saved meanwhile. So refreshing the heights changes no cell, and no comment of the
   planner's.
8. A backup or a damaged copy is never written for anyone to read whom pattern.txt shuts out.
9. After an undo, the saved pattern has exactly the rods that the backup had, and the count is of
   those rods.

## Other rules

### The tables
- stacks.csv has to list at least one stack, and none twice. An unlisted stack counts as empty. Both
  tables may have extra columns.
- A table's first row that begins with `#` is reported ahead of any other fault in it. The `#` may
  come after spaces or tabs, or inside the first cell's quotes.

### The grid
- A tier with two rows and a stack with two columns are refused. `L45/`, `L45/.`, `L45R45`, `X45/R50`
  and three rods can't be read.
- Each rod that fails gets an error under its own code, L first, even if its pair was typed with `X`.
  A rod above the load gets that error alone. So do two rods that pull the same way, with their codes
  in capitals and in the order typed.
- A grid is saved with its columns in the order of stacks.csv, each as wide as its widest cell and at
  least 4. The `#top` line follows those widths, and a refreshed one follows the cells that were
  typed with a `/`. It's left alone if the heading can't be read or names no stack.
- A saved rod whose container has since gone is still shown, for the planner to take off.
- Comments that begin with `#!` or the word `#?` are lash's own, and it may replace them.
- A grid that's closed with its errors untouched reopens only if the tables have since changed its
  errors or its heights.

### Drafts
- Drafts are kept in the temporary folder, or printed if they can't be. An editor that fails may have
  written only part of its changes, so those are one draft, and the grid that was closed before them
  is another.
- A hangup, a plain `kill` or Ctrl-C keeps the edits too, and then ends lash by that signal. While
  the editor is open, Ctrl-C is the editor's alone.
- A draft's name ends with a stamp of the saved pattern that it was begun from, so a renamed draft
  counts as stale. So does a draft of a stale one, whose name ends with `.stale`. A cell that can't
  be read counts as differing, and the cells that still differ are printed after the save.
- While the pattern is lost or damaged, a draft gets a `??` line each time that it's resumed, even if
  one was deleted from it before. A missing pattern counts as lost even if the backup is damaged.

### Saving and undoing
- A bay's first save is refused if a backup has appeared meanwhile, and an undo is refused if the
  pattern or the backup has changed since it read them.
- If the old pattern's copy can't be written, nothing is saved or undone. If pattern.txt then can't be
  written, the copy is removed again, even one that had replaced an older pattern.txt.damaged or
  pattern.txt.undone.
- A save is refused if the planner may not write the backup, but an undo isn't. Either succeeds if
  only the last step, of filling the backup, fails.
- pattern.txt.replaced counts as the backup while it's whole and differs from pattern.txt. The next
  save or undo that writes anything first moves it there, or else removes it.
- A planner who can't keep pattern.txt's group is refused, if that group has rights of its own. If the
  disk won't give a copy pattern.txt's permissions, it's private to the planner. A pattern.txt that
  an undo has to create gets the backup's permissions, and is private until then.
- A link is refused, even one that leads to nothing yet, if a run needs that file and it leads out of
  the bay. So is a copy that has to be written, if it's the same file as pattern.txt, a table or the
  backup, and a pattern.txt.undone that's the same file as pattern.txt.damaged.

### The sheet and the undo
- Neither needs a column or a row for what was loaded after the save, and a stack or a tier that has
  gone matters only if it had rods. An undo lays the pattern out as any save does.
- Both refuse a clash of options before they read anything, then a bad table, and then their pattern.
  So a backup that can't be rigged is refused even if pattern.txt has the same rods.
- The sheet never reads the backup, and doesn't wait for a planner who is editing or saving.
