#!/bin/sh
# Runs the built program, $PROGRAM, with a real child process for its editor.
set -eu
unset VISUAL
mkdir bay drafts
export TMPDIR="$PWD/drafts"

printf 'stack,height\n02,2\n01,1\n' > bay/stacks.csv
printf 'eye,stack,tier,min_angle,max_angle,length_mm\nA,02,1,30,45,2400\nA,02,2,50,60,4600\n' \
  > bay/bridge.csv

# This planner first asks for too steep a rod, and mends it on seeing the error under its row.
cat > planner <<'END'
if grep -A1 L75 "$1" | grep -q '^#! stack 02, tier 2, L75: no eye'; then
  sed 's/L75/L55/' "$1" > edited
else
  sed 's/^ *2 .*/2 L75 ./' "$1" > edited
fi
cat edited > "$1"
END

EDITOR='sh planner' "$PROGRAM" bay > out
printf '  length  rods\n 4600 mm     1\n   total     1\n' | diff - out
printf 'tier   02   01\n   2  L55    .\n   1    .    .\n' > first
diff first bay/pattern.txt

printf 'tier 2 1\n2 . .\n1 r30 .\n' > second
EDITOR='cp second' "$PROGRAM" bay > out
printf 'tier   02   01\n   2    .    .\n   1  R30    .\n' | diff - bay/pattern.txt
diff first bay/pattern.txt.bak
test -z "$(ls -A drafts)"
