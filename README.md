# lash

lash is a command for a ship's cargo planner, who decides how the containers in a deck bay are lashed
to the lashing bridge. It opens the bay's lashing pattern as a grid in your own editor. When you close
the editor, it checks that each rod has a container to hold and an eye on the bridge that reaches it.
It then saves the pattern, and counts the rods by length for the lashing gang.

## Try it

From the top of this project, build the program, copy the example bay and open it:

    stet build -o tmp/lash
    cp -r examples/bay-22 tmp/
    VISUAL=vi tmp/lash tmp/bay-22

The editor shows some instructions, and then a grid of dots. Stacks go across and tiers go down, and
the `#top` line says how high each stack is loaded. Replace three of the dots with rods, like this:

    tier   04   02   01   03
       4    .    .    .    .
       3  L60    .    .    .
       2  L45  R45    .    .
       1    .    .    .    .
    #top    3    4    4    1

`L60` is a rod that pulls to port at 60 degrees, and `R45` pulls to starboard at 45. Save the file and
close the editor. lash saves the pattern and prints the count:

    lash: saved tmp/bay-22/pattern.txt
      length  rods
     2400 mm     2
     4600 mm     1
       total     3

Now ask for the sheet, which tells the gang where each rod goes:

    tmp/lash tmp/bay-22 --sheet

It prints this:

    Rigging sheet for tmp/bay-22
    stack  tier      pulls  angle   length
       04     2       port     45  2400 mm
       04     3       port     60  4600 mm
       02     2  starboard     45  2400 mm

      length  rods
     2400 mm     2
     4600 mm     1
       total     3

For real use, build it with `stet release -o out/lash`, which first runs the proofs and the tests. The
rest of this page calls the program `lash`.

## Setting up a bay

A bay is a folder with two CSV tables, which you supply. examples/bay-22 shows both.

- **stacks.csv** has the columns `stack,height`. Each row says how many containers a stack has, and
  the rows are in the order of the grid's columns.
- **bridge.csv** has the columns `eye,stack,tier,min_angle,max_angle,length_mm`. It has a row for each
  container that an eye reaches, with the range of angles (both ends count) and the rod's length. One
  eye may take several rods.

Stacks are numbered from 0 to 99 and tiers from 1 to 99, and angles run from 0 to 90. A `length_mm`
below 1000 is refused in any row, since it may be a number that was cut short.

To take an eye out, as when it's broken, delete each of its rows from bridge.csv. The tables have no
comments, so a row of either whose first cell begins with `#` is refused.

## Editing a pattern

`lash BAY` opens the editor that's named in VISUAL, or else in EDITOR. A cell is a dot for no rod, or
the way the rod pulls and its angle in whole degrees from the horizontal. `L` pulls to port and `R` to
starboard, as in a bay plan seen from aft, whatever the order of the columns. You may type the codes
in either case, and the rows in any order. A line that begins with `#` is a comment, and isn't saved.

If a rod can't be rigged, the grid reopens with a `#!` line under its row:

    tier   04   02   01   03
       4    .    .    .    .
       3  L60  R60  L75  R60
    #! stack 01, tier 3, L75: no eye reaches it at 75 degrees (eye 01-high reaches 55 to 70)
    #! stack 03, tier 3, R60: the stack is only loaded to tier 1
       2  L45  R45  L45    .
       1    .    .    .    .
    #top    3    4    4    1

To cross-lash a container, give its cell an `L` rod and an `R` rod, as in `L45/R50`, in either order
and with no spaces. `X45` means `L45/R45`. Each rod is checked and counted by itself, so their lengths
may differ. Two that pull the same way are refused. lash prints a pair as `X45` if its angles are
equal, and otherwise with `L` first.

Each time that the grid opens, its `#top` line gets the stacks' latest heights. Only a line that's
`#top` and numbers alone is rewritten, and a deleted one isn't put back.

To cancel, empty the file. To print the count again without editing, run `VISUAL=true lash BAY`. A
save that changes no rod writes nothing, and any other keeps the old pattern as the backup.

## Printing the sheet

`lash BAY --sheet` needs no editor and writes no file. It checks the saved pattern against the tables
as they are now. If any rod can't be rigged, there's no sheet, and each such rod's error goes to
standard error. There's no sheet for a pattern that's missing or damaged either.

## Undoing a save

`lash BAY --undo` makes the backup the saved pattern again, and prints its count. It needs no editor
and asks nothing. The pattern that it replaces becomes the backup, so a second undo brings that back.
If the saved pattern is whole and already has the backup's rods, nothing is written.

The backup is checked against the tables as they are now. If any of its rods can't be rigged, each
one's error is printed and nothing is undone. A backup that's missing or damaged is refused too.

## Limits

- **The sheet doesn't mention a container that was loaded after the save,** so the gang would leave
  it unlashed. Whenever the stow changes, open the grid and give the new containers their rods before
  you print the sheet.
- **A stack that has no rods can drop out of stacks.csv unnoticed,** as when the file is cut short or
  has a stray `"`. Check the grid's columns against the bay plan.
- **Other cuts in a table can go unnoticed too,** since a table needs no last line break. A length of
  12000 may be read as 1200. After you copy a table, check its last row.
- **Lost top rows of pattern.txt can't be noticed,** since they look like a stow that has grown, and
  the sheet then lacks their rods. Change that file only through lash.
- **The editor has to wait until its window is closed.** If its command returns at once, lash takes
  the grid as it was, and never reads what you type. In a new bay it saves a pattern with no rods.
  Give such an editor its option for waiting, as in `VISUAL="code --wait"`.
- **Sending the count to a file sends the editor's screen there too,** so you see no grid. Edit first,
  and then run `VISUAL=true lash BAY > count.txt`.
- **A bay whose path ends with `/.` can't be saved or undone.** Write `bay` in place of `bay/.`. Any
  edits that you had made are kept in a draft.
- **A pattern that's left in pattern.txt.undone can be written over by the next undo.** If you see
  that file and want its pattern, copy it elsewhere first. `lash BAY --resume COPY` opens the copy.

## When something goes wrong

### Your edits weren't saved

If you close the grid with its errors untouched, lash stops. It also stops if the editor fails, or if
someone else has saved while you were editing. It then keeps your edits in a draft and prints the
draft's name, and `lash BAY --resume DRAFT` opens it again.

If someone has saved another pattern since the draft was begun, the cells that differ are listed below
the grid. The grid is held back, which means that it isn't saved until you delete the `??` line:

    #? The saved pattern may have changed since this draft was begun:
    #? stack 01, tier 2: L45 in that pattern, . in yours
    ?? Copy what should stay, and then delete this line to replace it.

### The saved pattern is damaged or lost

A pattern.txt or a backup is whole only if it's a well-formed grid whose rows run down, one tier at a
time, to tier 1, and it ends with a line break. Any other is damaged, whoever wrote it. A damaged
pattern.txt opens as it is, and is held back by a `??` line. Either mend the grid, or cancel and use
`--undo`. In both cases the damaged file goes to pattern.txt.damaged, and the backup stays as it was.

If pattern.txt is missing but there's a backup, the pattern is lost. The grid or a resumed draft is
held back in the same way, and `--undo` makes pattern.txt again from the backup. With neither file,
the bay is new.

### A save or an undo was cut off

A save copies the old pattern to pattern.txt.replaced, writes the new one, and only then makes that
copy the backup. So a save that fails leaves the backup as it was. If it's cut off just after it has
written pattern.txt, `--undo` still brings back the pattern that it replaced.

An undo keeps the old pattern in pattern.txt.undone until the backup's is safely in pattern.txt. So
after a power cut or a disk failure both are still there, and that file may be left behind. If lash
says that the undo may not have finished, pattern.txt may hold either one, so run the undo again.

## The files that lash writes

| File | What's in it |
|---|---|
| pattern.txt | the saved grid |
| pattern.txt.bak | the backup, which is the last whole pattern before it |
| pattern.txt.damaged | the last damaged pattern.txt that was replaced |
| pattern.txt.part | a copy that lash was still writing, if it was cut off |
| pattern.txt.replaced | the pattern that a save was replacing, if it couldn't finish |
| pattern.txt.undone | the pattern that an undo was replacing, if it couldn't finish |

They're all in the bay's folder. When a copy is written, it gets pattern.txt's permissions, whatever
an older copy had. A symbolic link out of the bay's folder is refused.

## Exit codes

| Code | What it means |
|---|---|
| 0 | The job is done, or the pattern is unchanged. |
| 1 | Editing ended with nothing saved, a rod can't be rigged, or someone else saved just then. |
| 2 | There's trouble with the arguments, a table, another file or finding an editor. That includes a sheet or an undo whose pattern is missing or damaged, and giving more than one of `--resume`, `--sheet` and `--undo`. |
| 3 | Only printing the count or the sheet failed. |

## What's proved

`stet prove` shows that the rules below hold for every input. They start from what lash has read from
the two tables. They also assume that none of a bay's files is a link to another of them, or out of
the bay.

### Checking a grid

- A grid is accepted exactly when it's sound, which means three things. Every line is the heading, a
  well-formed row, a comment or blank. There's a column for each stack and a row for each loaded
  tier. And each rod is at or below its stack's loaded height, with an eye for its stack, tier and
  angle.
- A pattern has at most one rod each way for each container, so no casting gets two pulling the same
  way.
- A printed grid reads back as the same pattern, cell for cell, pairs included.
- A pattern file is taken for whole exactly when it's a well-formed grid, its rows run down one tier
  at a time to tier 1, and it ends with a line break. The rows that lash saves always run that way.
- Laying a saved pattern out on a changed stow drops no rod, and moves none.
- Before a grid opens, its heights are refreshed from the latest reading of the tables. That adds or
  drops no line, and changes only lines that are `#top` and numbers alone.

### Saving

- A sound grid is never reopened, and goes on to the save, which can still fail.
- What's saved is the grid that the planner last closed, with no rod left out, moved or added. It was
  checked against tables that were read after the editor closed.
- A save that succeeds has written the pattern. The exception is a whole pattern.txt that already has
  the same rods, and then the backup is left alone too.
- The old pattern.txt is copied before it's replaced: to pattern.txt.replaced if it's whole, and else
  only to pattern.txt.damaged.
- A save that fails hasn't replaced the backup, unless with the whole pattern that an earlier save
  left waiting. Its own copy only goes there once pattern.txt has been written, and never if it's
  damaged.
- A save that succeeds in replacing a whole pattern has then moved that copy to pattern.txt.bak, or
  else has tried to and reports that it couldn't. A move that fails counts as done if the copy has
  gone from its old name, as when only the sync failed. Printing the report is only tested.
- What's copied is the pattern.txt that was read before the editor first opened. Stet's library is
  trusted to refuse the save if that file has changed since.
- The comparison that's used for a resumed draft finds exactly the cells in which two patterns
  differ. Giving it the draft's rods, and showing the planner what it finds, are only tested.

### The count and the sheet

- The count is that of the saved pattern. It has each rod once, under the length in the first row of
  bridge.csv that reaches it, with the lengths from the shortest up, and then the total.
- No rod is counted as shorter than 1000 mm.
- A sheet is printed only for a whole pattern.txt, and only if each of its rods can be rigged by the
  tables that were read in that run. Printing it writes no file and runs no editor.
- The list of rods that the sheet is made from has each saved rod exactly once and no other, with the
  length that it's counted under. Stacks are in the order of stacks.csv, each from its lowest tier
  up, with port before starboard. Printing that list, and the count below it, is only tested.

### Undoing

- An undo that succeeds has written exactly the backup's rods to pattern.txt, and the count is of
  those rods. If pattern.txt was whole and already had them, it writes nothing.
- It puts back only a whole backup, whose rods can all be rigged by the tables that were read in that
  run. It runs no editor.
- An undo that's refused doesn't write pattern.txt. "The undo may not have finished" isn't a refusal,
  and pattern.txt may then have been replaced.
- An undo copies the old pattern.txt first, and then replaces it. Only after both does it write that
  file to the backup, and never a damaged one. Before then, it can only finish an earlier save.

## What's only tested

`stet test --scripts` tries the following on examples, generated inputs and simulated faults.

- Each option runs the job that it names, in the bay that was given.
- The two tables are read correctly, and a bay's files have the names given above. A file that's
  linked to another of them, or out of the bay, is refused.
- The copies get the right permissions, and so does a pattern.txt that an undo makes again.
- Nothing that a failed save or undo leaves behind stops a colleague. An undo after a save that was
  cut off takes the right file for the backup.
- The editor first opens the right text, and it's held back if the pattern is lost or damaged.
- A refreshed `#top` line has the right heights, and nothing else.
- The columns have the right widths, and a pair is printed in the right spelling.
- Each error has the right words and place, and a reopened grid has all that was typed.
- The count's lines, the sheet's layout, the messages and the exit codes are as described here.
- A pattern that can be rigged does get its sheet, and a refusal names every bad rod.
- A backup that can be rigged does get put back, and the old pattern then becomes the backup.
- A draft is written and can be resumed. If the saved pattern has changed since, that's noticed, and
  the draft is held back until its planner confirms.
- No work is lost with two or three planners at once, a sheet or an undo during a save, or two undos
  at once. Nor is it lost to a failing disk, a signal, or a power cut during a save or an undo, or
  after a draft.
- lash handles the largest bay, of 100 stacks and 99 tiers, with a pair on every container.
