# Notes

## Open questions about the spec
None.

## Rules that must always hold
1. A rod on a loaded container is accepted exactly when the bridge has an eye for its stack, tier
   and angle.
2. No saved pattern has a rod above its stack's loaded height.
3. No container, and so no corner casting, gets two rods pulling the same way.
4. A printed grid reads back as the same pattern, cell for cell, pairs included.
5. Whatever pattern.txt held is safely copied before it's replaced, and a damaged file never takes
   the backup's place.
6. The gang's count has every saved rod once, under its length, which is never below 1000 mm.
7. Nobody's work is dropped without a word: not a saved rod, not a planner's edits, and not a pattern
   that someone else saved meanwhile.
8. A backup or a damaged copy is never written for anyone to read whom pattern.txt shuts out.
9. Refreshing the heights changes no cell, and no comment of the planner's.
10. The sheet has every saved rod exactly once, with the length that it's counted under.
11. No sheet is printed with a rod that can't be rigged in the present stow.
12. After an undo, the saved pattern has exactly the rods that the backup had, and the count is of
    those rods.
13. An undo that's refused leaves pattern.txt as it was.
14. An undo that fails or is cut off loses neither the backup's pattern nor the one in pattern.txt.
15. No sheet or undo uses a pattern whose rows have a gap or are out of order.
16. Editing never replaces a lost or damaged pattern until the planner deletes a `??` line.
17. A save that fails costs neither the pattern nor its backup. After a failure that leaves
    pattern.txt as it was, the backup is as it was, permissions included, and nothing that's left
    behind stops a colleague.

## Other rules
- A tier with two rows and a stack with two columns are refused.
- Each rod of a pair is checked and counted by itself. Each that fails gets an error under its own
  code, L first, even if the pair was typed with `X`.
- Two rods that pull the same way get that error alone, with their codes in capitals and in the
  order typed. `L45/`, `L45/.`, `L45R45`, `X45/R50` and three rods can't be read. A pattern.txt with
  any of these is damaged.
- A pair is printed as `X45` if its angles are equal, and else with L first, also in a stale draft's
  differences. Respelling a pair changes no rod, but adding or removing half of one does.
- When lash lays a grid out, each column is as wide as its widest cell, and at least 4. The `#top`
  line follows those widths. A refreshed one follows the pairs as they were typed, so `L45/R45` and
  `L45/L50` make a column 7 wide. Only cells with a `/` count for that.
- A rod needs both an eye and a container.
- One eye may take several rods, even both of a pair.
- A rod's length is that of the first row of bridge.csv that reaches it.
- The eyes don't limit a rod's direction, and it keeps its letter if the columns change their order.
- Stacks are numbered 0 to 99 and tiers 1 to 99, as in a stowage position. Angles are 0 to 90.
- stacks.csv has to list at least one stack, and none twice. Both tables may have extra columns.
- A table's first row that begins with `#` is reported ahead of any other fault in it. The `#` may
  come after spaces or tabs, or inside the first cell's quotes.
- The tables are read again each time the editor closes, since the stow may have changed.
- The editor is the one in VISUAL, or else EDITOR.
- A rod's code may be in lower case. A line that begins with `#` is a comment, and isn't saved.
  Comments that begin with `#!` or the word `#?` are lash's own, and it may replace them.
- A line that's `#top` and one or more whole numbers is lash's own, and a bare `#top` is the
  planner's. It shows 0 for an unlisted stack, and is left as it is if the heading can't be read or
  names no stack.
- A grid that's closed with its errors untouched reopens only if the tables have since changed its
  errors or its heights.
- A grid needs a column for each of the bay's stacks, and a row for each loaded tier.
- A rod above the load gets that error alone, whatever its angle. An unlisted stack counts as empty.
- A saved rod that the stow has since left without a container is still shown, for the planner to
  take off.
- A pattern is saved with its columns in the order of stacks.csv and its tiers from the top down,
  however it was typed.
- A pattern.txt that's empty, or lacks its last line break, counts as damaged. A missing one counts
  as lost even if the backup is damaged.
- While the pattern is lost or damaged, a draft gets a `??` line each time that it's resumed, even if
  one was deleted from it before.
- Only one backup and one damaged copy are kept. If the copy can't be written, or the planner may not
  write the backup, nothing is saved. If only its move to the backup fails, the save succeeds.
- If pattern.txt then can't be written, the copy is removed again, even one that had replaced an
  older pattern.txt.damaged or pattern.txt.undone.
- A planner who can't keep pattern.txt's group is refused, if that group has rights of its own.
- If the disk won't give a copy pattern.txt's permissions, it's private to the planner. One that a
  save doesn't write keeps the permissions that it has.
- pattern.txt.replaced counts as the backup while it's whole and differs from pattern.txt. The next
  save or undo that writes anything first moves it there, or else removes it.
- A save that changes no rod writes nothing, so the backup stays, even if the stow has changed.
- A save is refused if someone else changed the pattern while the editor was open. So is a
  bay's first save, if a backup has appeared meanwhile.
- Edits that weren't saved are kept in the temporary folder, unless the planner canceled. If they
  can't be kept, they're printed. An editor that fails may have written only part of its changes, so
  those are one draft, and the grid that was closed before them is another.
- A hangup, a plain `kill` or Ctrl-C keeps the edits too, and then ends lash by that signal. While
  the editor is open, Ctrl-C is the editor's alone.
- A draft's name ends with a stamp of the saved pattern that it was begun from. If another has been
  saved since, or the draft was renamed, `--resume` lists the cells that differ, above a `??` line.
  The grid isn't saved until that line is deleted, and the cells that still differ are then printed.
  A cell that can't be read counts as differing. A draft of such a draft ends with `.stale`, and
  asks again.
- A run that needs one of the bay's files refuses it if it's a symbolic link out of the bay's folder,
  wherever that folder is, and even if the link leads to nothing yet.
- A save is refused if the copy that it has to write is the same file as pattern.txt or a table. So
  is one whose copy is the same file as the backup, even by a link to a file that isn't there yet.
- The sheet needs no column or row for what was loaded after the save. A stack or tier that has gone
  matters only if it had rods.
- `--sheet` refuses `--resume` before it reads anything, and a bad table before it looks at
  pattern.txt. It never reads the backup, and doesn't wait for a planner who is editing or saving.
- `--undo` refuses `--sheet` or `--resume` before it reads anything, then a bad table, and then a
  backup that's missing or damaged. A backup is damaged by the same test as pattern.txt.
- A backup that can't be rigged is refused even if pattern.txt has the same rods.
- Like the sheet, an undo needs no column or row for what has been loaded since. It lays the pattern
  out as any save does.
- An undo is refused if someone else changes the pattern or the backup after it has read them, as
  while it waits for their save.
- An undo is refused if pattern.txt.undone, which it needs for a whole pattern.txt, can't be written
  or is the same file as another of the bay's. If only the backup can't be written, it succeeds.
- A pattern.txt that an undo has to create gets the backup's permissions, and is private until then.
