# Reviews

## Independent review, 2027-01-07

Read the spec, the code, its claims and its guards. Ran the built program on patterns and tables that
were cut short, odd CSV, links, a changed stow, stale drafts, failing editors, signals, a terminal
that closed, a held lock, and full or closed outputs. Ran `stet test --for 5m` after the fixes, which
found nothing more. No fault was found in the checking of rods against eyes and heights.

Seven bugs were found and fixed, all around saving and drafts. The commits have each one's story.

### What was left to the owner

Each of these was tried, and the table says what happened at the time. The owner has since settled
the first four, which are now rules in NOTES.md and README.md. The cut length, the lost backup, the
`#top` line and the backup's permissions have been mended. The other two stay as they are.

| What was tried | What happens | The alternative |
|---|---|---|
| Cross-lashing a container, as `L45R45` | Refused. The spec's "two rods pulling the same way" suggests that opposite ones are allowed | Let a cell hold a left and a right rod |
| Six rods on one eye, or two eyes that give a rod different lengths | Accepted. The first row's length is counted, without a word | Limit the rods on an eye, and refuse lengths that disagree |
| A rod that has an eye but no container | Refused | Let the eye decide alone |
| Reversing the order of stacks.csv | Each rod keeps its letter, so it reads as pulling the other way | Name directions by port and starboard |
| bridge.csv cut within its last number | 4600 is read as 46, and the gang is counted a 46 mm rod | Require a last line break, which some exports lack, or a shortest length |
| Mending a damaged pattern.txt | The damaged file replaces the only backup | Keep several backups |
| Linking several bays to one bridge.csv outside their folders | Refused, with a message that's meant for a programmer | Let lash read outside the bay's folder |
| Changing the stow while the editor is open | The errors use the new heights, but the `#top` line keeps the old ones | Rewrite that line each time |
| A pattern.txt that only its owner may read | A new backup gets the usual permissions, so others may read it | Copy the pattern's permissions |
| `kill -9` while the editor is open | The editor's file stays in the temporary folder, and nobody is told. After a hangup there's a draft, but no terminal to name it on | Keep drafts in the bay's folder, and offer them at the next run |

A pattern.txt that an earlier version saved with tier 1 above other rows could be cut after that row
and pass for whole. That ends with the first save that changes one of its rods.

## Second review, 2027-01-07, after pairs, `--sheet` and `--undo`

Ran the built program about 4,000 times against a separate model, with random edits, sheets, undos,
changed tables and cut files, and 200 rounds of five saves and undos at once. Gave saves and undos a
disk error, a `kill` and a `kill -9` at their file calls, one call at a time. None of that gave a wrong
count or sheet, and no undo lost either pattern. Also tried vim and ed in a terminal (Ctrl-C, Ctrl-Z,
a hangup), odd CSV, encodings, arguments, links, owners, closed outputs and the largest bay. It all
ran as root, so refusals for lack of permission weren't tried.

Two bugs were found, and neither is fixed. Both need an unusual setup.

### 1. In the temporary folder, a link out of the bay is followed, and another bay's pattern is lost

Input: copy examples/bay-22 to /tmp/bay-22, as README.md says, and also to /tmp/bay-26. Save `L40` at
stack 04, tier 2 in bay-22, and `L41` there in bay-26. Run
`ln -s ../bay-26/pattern.txt /tmp/bay-22/pattern.txt.bak`, and then save `L42` in bay-22.

Right answer: the save is refused, and bay-26 is untouched. NOTES.md says that none of a bay's files
can be a symbolic link to a file outside its folder, and its rule 7 that no saved rod is dropped
without a word. The same link is refused, with exit code 2, if the bays aren't under /tmp.

What happened: "saved", and exit code 0. bay-26's pattern.txt now has bay-22's `L40`, its sheet tells
the gang to rig that, and `L41` is in no file. `--undo` also overwrites the other bay's pattern, through
a linked pattern.txt, pattern.txt.bak, pattern.txt.damaged or pattern.txt.undone.

### 2. A draft replaces an empty pattern.txt with no `??` line

Input: in a bay with no pattern yet, leave a draft of a sound grid, by an editor that writes it and
exits with 1. Save a different pattern, and cut pattern.txt to 0 bytes. Then run
`EDITOR=true lash BAY --resume DRAFT`.

Right answer: the draft is held back by a `??` line, with exit code 1, as it is if 1 byte is left.
NOTES.md says that an empty pattern.txt is damaged, and that a damaged one isn't replaced until the
planner deletes a `??` line. Another pattern has also been saved since the draft was begun.

What happened: the draft was saved and counted at once, with exit code 0. Only afterward does lash
mention a damaged file. The backup isn't touched.

### For the owner to decide

Each of these was tried. They may be what you want, but could hurt a planner or the gang.

| What was tried | What happens | The alternative |
|---|---|---|
| Deleting tier 2's line from a saved pattern.txt that has tiers 4 to 1 | It passes for whole. The sheet leaves out that tier's rods, with exit code 0, and the next save makes it the backup | Count a gap between tiers as damage, since lash never writes one |
| A hand-written pattern.txt with tier 1 first, which is later cut at a line's end | It passes for whole too, and the sheet lacks the lost rods. A save that changes no rod doesn't put its rows in order | Count it as whole only if tier 1 is last |
| `EDITOR=true lash BAY`, for the count, when pattern.txt is missing but there's a backup | A pattern with no rods is saved, and gets a sheet. The next save writes it over the only real pattern, in the backup | Mention the backup, and hold the empty grid back |
| A full disk just as a save writes pattern.txt | Nothing is saved, but the backup has already been replaced. `--undo` then says "is unchanged", and the earlier pattern is gone | Keep the backup until the save has succeeded, as an undo does |
| Killing an undo just after it has replaced pattern.txt, and running it again | "is unchanged". The replaced pattern is only in pattern.txt.undone, which lash doesn't mention, and a later undo removes it | Name that file, or finish moving it to the backup |
| `--undo` when both files have the same rod, whose container has gone | Refused with exit code 1, where the ticket says "is unchanged" and 0. This is an open question in NOTES.md | Say that it's unchanged, as well as listing the rod |
| `EDITOR=vim lash BAY > count` | The editor's screen goes into the file, ahead of the count, and the planner sees no grid | Give the editor the terminal, or refuse |
| A length of 12000 at the end of bridge.csv, cut to 1200 | The gang is counted a 1200 mm rod. README.md warns that such cuts can go unnoticed | Require a last line break |
| Resuming one bay's draft in another bay, when neither has a pattern yet | It's saved there with no warning, if its rods fit | Put the bay in the draft's stamp |
| pattern.txt linked to a file of mode 644 in a private subfolder | The backup gets mode 644 in the bay's own folder, where others can read it, despite rule 8's intent | Keep such a copy private |
| pattern.txt linked to stacks.csv, and then `--undo` | The table is taken for a damaged pattern and replaced. Its text goes to pattern.txt.damaged | Refuse, as for a copy that's linked to a table |

## Third review, 2027-01-07, of what the second left out

Ran the built program about 47,000 times against a separate model of drafts and reopened grids: which
drafts are held back, the differences that they list, the errors' places, the `#top` line, and that all
that was typed is kept. Nothing differed. Tried refusals for lack of permission, as root without its
right to override them, with 21 setups of modes, owners, groups and sticky folders, each for a save and
an undo. No second user was used, so a colleague's files were made with `chown`. Also tried access
lists, hard links, links within a bay, a folder replaced while the editor was open, odd spellings of
BAY and TMPDIR, more odd CSV, piping lash into itself, the quit key, and an editor left open for 400 s.
The largest bay with a bridge.csv of 306,900 rows got its sheet in 17 s.

One small bug was found, and isn't fixed. It loses nothing. The second review's two are still open.

### 1. A bay whose path ends with `/.` can be edited, but not saved or undone

Input: copy examples/bay-22 to bay. Run `lash bay/.`, type `L45` at stack 04, tier 2, and close the
editor. Or save two patterns with `lash bay`, and run `lash bay/. --undo`.

Right answer: the pattern is saved, or put back, with exit code 0, since `bay/.` is the bay's folder.
That's what happens for `bay/./`, `./bay` and, from inside it, `.`. `lash bay/. --sheet` works too.

What happened: the grid opens and passes its checks, but nothing is saved, and the exit code is 2. The
edits are kept as a draft. The undo fails in the same way, and so does `EDITOR=true lash bay/.` for the
count. The message names no file:

    lash: (an invalid path, such as one with a name that's empty, . or .., or contains a slash): the path or the operation is invalid

### For the owner to decide

Each of these was tried. They may be what you want, but could hurt a planner or the gang.

| What was tried | What happens | The alternative |
|---|---|---|
| A save by a planner who may write pattern.txt but isn't in its group, as with mode 664 after a `chgrp` | It's refused, but has already replaced the backup with a private copy of pattern.txt. The earlier pattern is gone, and that copy then gets a colleague's saves and undos refused | Find out that pattern.txt can't be replaced before writing the backup |
| `--undo` by that planner | It says that it's safe to try again, which can't help. It leaves a private pattern.txt.undone, which gets a colleague's undos refused | Refuse before writing anything |
| Putting `# ` before a broken eye's row in bridge.csv, as one would in the grid | The `#` is read as part of the eye's name, so a rod on that eye is still accepted and counted | Skip such a row, or refuse it |
| An editor that returns at once and leaves its window open, as some do without `--wait` | In a new bay, a pattern with no rods is saved, with exit code 0. What the planner then types goes to a temporary file that lash never reads | Say that the grid came back untouched, and mention `--wait` |
| A stack of four containers added to stacks.csv after the save, and then `--sheet` | The sheet doesn't mention it, and the exit code is 0, so the gang leaves it unlashed. NOTES.md allows this | Name the loaded stacks and tiers that the pattern has no cell for |
| stacks.csv cut at a line's end, or with `"` for "ditto" in a notes column on two rows running | A loaded stack drops out, and the pattern is saved without it. There's no warning unless it had rods | Warn of a stack that has eyes but isn't in stacks.csv |
| Running `--undo` twice for one mistake, as two planners might | Both say "put back the previous pattern", and the mistake is the saved pattern again. This is an open question in NOTES.md | Print the cells that an undo changed |
| Lowering a stack while a save waits for the folder's lock | A rod above the new height is saved and counted, with exit code 0. `--sheet` then refuses it | Read the tables again once the lock is held |

## Since those reviews

Both of the second review's bugs have been mended. So have these cases, as the owner decided: a lost
or misplaced row, a missing pattern that has a backup, a save that finds the disk full, a save or an
undo from outside pattern.txt's group, and a `#` before an eye's row. An undo keeps its two rules that
were open questions. The third review's bug, a bay whose path ends with `/.`, is still open.
