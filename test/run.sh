#!/bin/sh
# Runs the built program, $PROGRAM, with a real child process for its editor.
set -eu
unset VISUAL
mkdir bay drafts
export TMPDIR="$PWD/drafts"

printf 'stack,height\n02,2\n01,1\n' > bay/stacks.csv
printf 'eye,stack,tier,min_angle,max_angle,length_mm\nA,02,1,30,45,2400\nA,02,2,50,60,4600\n' \
  > bay/bridge.csv

# This planner first asks for too steep a rod, and mends it on seeing the error under its row.
cat > planner <<'END'
if grep -A1 L75 "$1" | grep -q '^#! stack 02, tier 2, L75: no eye'; then
  sed 's/L75/L55/' "$1" > edited
else
  sed 's/^ *2 .*/2 L75 ./' "$1" > edited
fi
cat edited > "$1"
END

EDITOR='sh planner' "$PROGRAM" bay > out
printf '  length  rods\n 4600 mm     1\n   total     1\n' | diff - out
printf 'tier   02   01\n   2  L55    .\n   1    .    .\n' > first
diff first bay/pattern.txt

printf 'tier 2 1\n2 . .\n1 r30 .\n' > second
EDITOR='cp second' "$PROGRAM" bay > out
printf 'tier   02   01\n   2    .    .\n   1  R30    .\n' | diff - bay/pattern.txt
diff first bay/pattern.txt.bak
test -z "$(ls -A drafts)"

# One planner's editor fails, a second planner saves, and the first resumes from the draft.
printf 'tier 2 1\n2 L55 .\n1 . .\n' > mine
echo 'cat mine > "$1"; exit 1' > crash
if EDITOR='sh crash' "$PROGRAM" bay 2> err; then exit 1; fi
draft=$(sed -n 's/.*add --resume //p' err)
printf 'tier 2 1\n2 . .\n1 R45 .\n' > theirs
EDITOR='cp theirs' "$PROGRAM" bay > out
if EDITOR=true "$PROGRAM" bay --resume "$draft" 2> err; then exit 1; fi
grep -q R45 bay/pattern.txt

# The first planner copies the second's rod, and confirms.
cat > merge <<'END'
grep -q '^#? stack 02, tier 1: R45 in that pattern' "$1" || exit 1
sed -e '/^??/d' -e 's/^1 .*/1 R45 ./' "$1" > edited
cat edited > "$1"
END

EDITOR='sh merge' "$PROGRAM" bay --resume "$draft" > out
printf 'tier   02   01\n   2  L55    .\n   1  R45    .\n' | diff - bay/pattern.txt

# A draft that nobody overtook is found by its stamp, and saved as it is.
if EDITOR='sh crash' "$PROGRAM" bay 2> err; then exit 1; fi
EDITOR=true "$PROGRAM" bay --resume "$(sed -n 's/.*add --resume //p' err)" > out
diff first bay/pattern.txt

# The planner is stopped after closing the editor, while the save waits for someone else's lock.
mkfifo held release
flock bay sh -c 'echo > held; cat release' &
cat held
echo 'cat theirs > "$1"; (sleep 2; kill "$(cat pid)") &' > impatient
EDITOR='sh impatient' sh -c 'echo $$ > pid; exec "$0" bay' "$PROGRAM" 2> err || code=$?
echo > release
wait
test "$code" = 143
diff first bay/pattern.txt
diff theirs "$(sed -n 's/.*add --resume //p' err)"

# Each copy gets the pattern's permissions, though the older backup is open to all.
chmod 666 bay/pattern.txt.bak
chmod 640 bay/pattern.txt
EDITOR='cp theirs' "$PROGRAM" bay > out
: > bay/pattern.txt
EDITOR='cp mine' "$PROGRAM" bay > out
diff first bay/pattern.txt.bak
test ! -s bay/pattern.txt.damaged
test "$(ls -l bay/pattern.txt* | grep -c '^-rw-r-----')" = 3

# An undo swaps the two files, and makes a lost pattern again, with the same permissions.
EDITOR='cp theirs' "$PROGRAM" bay > out
cp bay/pattern.txt mistake
"$PROGRAM" bay --undo > out
diff first bay/pattern.txt
diff mistake bay/pattern.txt.bak
rm bay/pattern.txt
"$PROGRAM" bay --undo > out
diff mistake bay/pattern.txt
test ! -e bay/pattern.txt.undone
test "$(ls -l bay/pattern.txt* | grep -c '^-rw-r-----')" = 3

# In the temporary folder too, a backup that's linked to another bay's pattern isn't followed.
cp -R bay drafts/near
cp -R bay drafts/far
cp first drafts/far/pattern.txt
ln -sf ../far/pattern.txt drafts/near/pattern.txt.bak
code=0
EDITOR='cp second' "$PROGRAM" drafts/near > out 2> err || code=$?
test "$code" = 2
grep -q '^lash: drafts/near/pattern.txt.bak' err
diff first drafts/far/pattern.txt
diff mistake drafts/near/pattern.txt
