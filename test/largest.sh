#!/bin/sh
# The largest bay: 100 stacks of 99 containers, each with a rod and three rows of eyes.
set -eu
unset VISUAL
mkdir bay drafts
export TMPDIR="$PWD/drafts"

awk 'BEGIN { print "stack,height"; for (s = 0; s < 100; s++) print s ",99" }' > bay/stacks.csv
awk 'BEGIN {
  print "eye,stack,tier,min_angle,max_angle,length_mm"
  for (e = 1; e <= 3; e++) for (s = 0; s < 100; s++) for (t = 1; t < 100; t++)
    print s "-" e "," s "," t "," e * 20 "," e * 20 + 19 "," e * 1000
}' > bay/bridge.csv

# An editor that puts the rod $1 in every empty cell of the grid $2.
cat > fill <<'END'
sed "/^#/!s/[.]/$1/g" "$2" > edited
cat edited > "$2"
END

code=0
EDITOR='sh fill L80' "$PROGRAM" bay 2> err || code=$?
test "$code" = 1
test "$(grep -c 'no eye reaches it at 80 degrees' err)" = 9900
test ! -e bay/pattern.txt

EDITOR='sh fill L79' "$PROGRAM" bay > out
printf '  length  rods\n 3000 mm  9900\n   total  9900\n' | diff - out
EDITOR=true "$PROGRAM" bay | diff - out
test ! -e bay/pattern.txt.bak

# A draft that differs from the saved pattern in every cell.
sed 's/L79/R20/g' bay/pattern.txt > draft
if EDITOR=true "$PROGRAM" bay --resume draft 2> err; then exit 1; fi
test "$(grep -c 'L79 in that pattern, R20 in yours' "$(sed -n 's/.*add --resume //p' err)")" = 9900
test ! -e bay/pattern.txt.bak

# A pattern that has lost its last byte opens with fresh heights, and is mended.
{ echo '#top 1'; printf %s "$(cat bay/pattern.txt)"; } > cut
cp cut bay/pattern.txt
cat > mend <<'END'
grep -Eq '^#top( +99){100}$' "$1" && cat draft > "$1"
END

EDITOR='sh mend' "$PROGRAM" bay > out
diff draft bay/pattern.txt
cmp cut bay/pattern.txt.damaged
test ! -e bay/pattern.txt.bak

# Every container is cross-lashed, with two lengths and the widest cells.
sed 's/R20/r20\/l79/g' draft > crossed
EDITOR='cp crossed' "$PROGRAM" bay > out
printf '  length  rods\n 1000 mm  9900\n 3000 mm  9900\n   total 19800\n' | diff - out
test "$(grep -Ec '^ +[0-9]+( L79/R20){100}$' bay/pattern.txt)" = 99

awk 'BEGIN {
  line = "%5s %5s %10s %6s %8s\n"
  print "Rigging sheet for bay"
  printf line, "stack", "tier", "pulls", "angle", "length"
  for (s = 0; s < 100; s++) for (t = 1; t < 100; t++) {
    printf line, sprintf("%02d", s), t, "port", 79, "3000 mm"
    printf line, sprintf("%02d", s), t, "starboard", 20, "1000 mm"
  }
  print ""
}' | cat - out > expected
"$PROGRAM" bay --sheet > sheet
cmp expected sheet

# Only the printing fails.
code=0
"$PROGRAM" bay --sheet > /dev/full 2> err || code=$?
test "$code" = 3

# An undo brings the single rods back, and a second one the pairs.
"$PROGRAM" bay --undo > undone
printf '  length  rods\n 1000 mm  9900\n   total  9900\n' | diff - undone
cmp draft bay/pattern.txt
"$PROGRAM" bay --undo > undone
cmp out undone
cmp draft bay/pattern.txt.bak

# Once the bay is unloaded, every rod has an error.
sed 's/,99$/,0/' bay/stacks.csv > unloaded
cat unloaded > bay/stacks.csv
code=0
"$PROGRAM" bay --sheet > sheet 2> err || code=$?
test "$code" = 1
test ! -s sheet
test "$(grep -c 'the stack is empty' err)" = 19800
code=0
"$PROGRAM" bay --undo > undone 2> err || code=$?
test "$code" = 1
test ! -s undone
test "$(grep -c 'the stack is empty' err)" = 9900
