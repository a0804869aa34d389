# Reviews

## Independent review, 2027-01-07

Read the spec, the code, its claims and its guards. Ran the built program on patterns and tables that
were cut short, odd CSV, links, a changed stow, stale drafts, failing editors, signals, a terminal
that closed, a held lock, and full or closed outputs. Ran `stet test --for 5m` after the fixes, which
found nothing more. No fault was found in the checking of rods against eyes and heights.

Seven bugs were found and fixed, all around saving and drafts. The commits have each one's story.

### What was left to the owner

Each of these was tried, and the table says what happened at the time. The owner has since settled
the first four, which are now rules in NOTES.md and README.md. The cut length, the lost backup, the
`#top` line and the backup's permissions have been mended. The other two stay as they are.

| What was tried | What happens | The alternative |
|---|---|---|
| Cross-lashing a container, as `L45R45` | Refused. The spec's "two rods pulling the same way" suggests that opposite ones are allowed | Let a cell hold a left and a right rod |
| Six rods on one eye, or two eyes that give a rod different lengths | Accepted. The first row's length is counted, without a word | Limit the rods on an eye, and refuse lengths that disagree |
| A rod that has an eye but no container | Refused | Let the eye decide alone |
| Reversing the order of stacks.csv | Each rod keeps its letter, so it reads as pulling the other way | Name directions by port and starboard |
| bridge.csv cut within its last number | 4600 is read as 46, and the gang is counted a 46 mm rod | Require a last line break, which some exports lack, or a shortest length |
| Mending a damaged pattern.txt | The damaged file replaces the only backup | Keep several backups |
| Linking several bays to one bridge.csv outside their folders | Refused, with a message that's meant for a programmer | Let lash read outside the bay's folder |
| Changing the stow while the editor is open | The errors use the new heights, but the `#top` line keeps the old ones | Rewrite that line each time |
| A pattern.txt that only its owner may read | A new backup gets the usual permissions, so others may read it | Copy the pattern's permissions |
| `kill -9` while the editor is open | The editor's file stays in the temporary folder, and nobody is told. After a hangup there's a draft, but no terminal to name it on | Keep drafts in the bay's folder, and offer them at the next run |

A pattern.txt that an earlier version saved with tier 1 above other rows could be cut after that row
and pass for whole. That ends with the first save that changes one of its rods.
