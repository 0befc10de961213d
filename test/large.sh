#!/bin/sh
# Cuts large trees of several shapes with the built program, $PROGRAM. It runs in an empty folder.
set -eu
size=${SIZE:-100000}

# Cuts standard input with the options after the first argument, which is the summary to expect.
check_cut() {
  expected=$1
  shift
  "$PROGRAM" cut - --out out "$@" 2> err
  if [ "$(tr -d , < err)" != "branch: wrote $expected" ]; then
    echo "expected $expected, but got: $(head -5 err)"
    exit 1
  fi
  if grep -q Secret out; then
    echo "a living person's details were written"
    exit 1
  fi
  awk '$1 == 0 { defined[$2] = 1 } $1 > 0 && $3 ~ /^@/ { used[$3] = 1 }
    END { for (id in used) if (!(id in defined)) { print id " leads nowhere"; exit 1 } }' out
}

# One long line of descent, in which every other person may be living.
awk -v size="$size" 'BEGIN {
  print "0 HEAD"
  for (i = 1; i <= size; i++) {
    print "0 @I" i "@ INDI\n1 FAMS @F" i "@"
    if (i > 1) print "1 FAMC @F" i - 1 "@"
    print "1 BIRT\n2 DATE 3 MAY 1990\n2 SOUR @S" i "@"
    if (i % 2) print "1 NAME Ann /Lee/\n1 DEAT Y\n1 NOTE She kept bees and so\n2 CONC ld the honey."
    else print "1 NAME Secret /Lee/"
    print "0 @F" i "@ FAM\n1 WIFE @I" i "@"
    if (i < size) print "1 CHIL @I" i + 1 "@"
    print "0 @S" i "@ SOUR\n1 TITL " (i % 2 ? "Register" : "Secret")
  }
  print "0 TRLR"
}' | check_cut "$size people ($((size / 2)) withheld) $size families and $((size / 2)) sources" -d I1

# One family that has everyone as a child.
awk -v size="$size" 'BEGIN {
  print "0 HEAD\n0 @I1@ INDI\n1 DEAT Y\n1 FAMS @F1@\n0 @F1@ FAM"
  for (i = 2; i <= size; i++) print "0 @I" i "@ INDI\n1 NAME Secret\n1 FAMC @F1@"
  print "0 TRLR"
}' | check_cut "$size people ($((size - 1)) withheld) 1 family and 0 sources" -d I1

# One person, with a very long note and very deep levels.
awk -v size="$size" 'BEGIN {
  print "0 HEAD\n0 @I1@ INDI\n1 DEAT Y\n1 NOTE A long note"
  for (i = 1; i <= size; i++) print "2 CONC  that goes on "
  for (i = 1; i <= size; i++) print i " _DEEP"
  print "0 TRLR"
}' > in
check_cut "1 person (0 withheld) 0 families and 0 sources" -a I1 < in
tail -n +2 in > expected
tail -n +5 out | cmp - expected

# One family whose links are all private but one, with each mark under a CONT.
awk -v size="$size" 'BEGIN {
  print "0 HEAD\n0 @I1@ INDI\n1 DEAT Y\n0 @F1@ FAM\n1 WIFE @I1@"
  for (i = 2; i <= size; i++) print "1 CHIL @I" i "@\n2 CONT\n3 RESN privacy"
  for (i = 2; i <= size; i++) print "0 @I" i "@ INDI\n1 NAME Secret\n1 DEAT Y\n1 FAMC @F1@"
  print "0 TRLR"
}' | check_cut "1 person (0 withheld) 1 family and 0 sources" -d I1

# A note with a mark at each of very many levels, and a chain of notes that ends in no text.
awk -v size="$size" 'BEGIN {
  print "0 HEAD\n0 @I1@ INDI\n1 DEAT Y\n1 NOTE @N1@\n1 NOTE Secret"
  for (i = 2; i <= size; i++) print i " CONT Secret\n" i + 1 " RESN privacy"
  for (i = 1; i < size; i++) print "0 @N" i "@ NOTE @N" i + 1 "@\n1 CONT Secret"
  print "0 @N" size "@ NOTE @VOID@\n0 TRLR"
}' | check_cut "1 person (0 withheld) 0 families and 0 sources" -a I1

# Half of the people are I1's ancestors, and the rest descend from I1, and so from all of them. The
# last descendant is also the parent of the last ancestor.
half=$((size / 4 * 2 + 1))
awk -v size="$size" -v half="$half" 'BEGIN {
  print "0 HEAD"
  for (i = 1; i <= size; i++) print "0 @I" i "@ INDI\n1 DEAT Y"
  for (i = 1; 2 * i < half; i++)
    print "0 @F" i "@ FAM\n1 CHIL @I" i "@\n1 HUSB @I" 2 * i "@\n1 WIFE @I" 2 * i + 1 "@"
  for (i = half + 1; i <= size; i++)
    print "0 @F" i "@ FAM\n1 CHIL @I" i "@\n1 WIFE @I" (i == half + 1 ? 1 : i - 1) "@"
  print "0 @F0@ FAM\n1 CHIL @I" half "@\n1 WIFE @I" size "@\n0 TRLR"
}' > in
families=$((half / 2 + size - half + 1))
check_cut "$size people (0 withheld) $families families and 0 sources" -r I1 < in

# The same, from a thousand starts and without the last thousand descendants, whose families go too
# but for the first and the one that closed the loop.
options=$(awk -v size="$size" 'BEGIN { for (i = 1; i <= 1000; i++) print "-r I" i " -x I" size + 1 - i }')
check_cut "$((size - 1000)) people (0 withheld) $((families - 999)) families and 0 sources" $options < in
"$PROGRAM" list in $options | cut -f 1 > listed
awk '$3 == "INDI" { print $2 }' out | tr -d @ | cmp - listed

# Very many mentions: in one person's notes, at each of very many levels, in sources of their own, and
# at the end of a chain of notes.
awk -v size="$size" 'BEGIN {
  print "0 HEAD\n0 @I2@ INDI\n1 NAME Secret /Lee/\n0 @I1@ INDI\n1 DEAT Y\n1 NOTE @N1@\n1 NOTE Secret"
  for (i = 2; i <= size + 1; i++) print i " CONT Secret Lee"
  for (i = 1; i <= size; i++) print "1 NOTE Secret Lee\n1 SOUR @S" i "@"
  for (i = 1; i <= size; i++) print "0 @S" i "@ SOUR Secret Lee"
  for (i = 1; i < size; i++) print "0 @N" i "@ NOTE @N" i + 1 "@\n1 CONT Secret"
  print "0 @N" size "@ NOTE Secret Lee\n0 TRLR"
}' | "$PROGRAM" cut - -a I1 --drop-mentions 2> err | tail -n +5 > out
printf '0 @I1@ INDI\n1 DEAT Y\n0 TRLR\n' | cmp - out
[ "$(grep -c 'was dropped' err)" = $((3 * size + 1)) ] || { echo "warnings are missing"; exit 1; }

# A chain of pictures, each of which has a file in common with the next, and very deep ones that are
# written out inside each other. A living person has the last file. The dead man has very many names.
awk -v size="$size" 'BEGIN {
  print "0 HEAD\n0 @I1@ INDI\n1 DEAT Y"
  for (i = 1; i <= size; i++) print "1 NAME Mary Zoë /Díaz/"
  for (i = 1; i <= size; i++) print "1 OBJE\n2 FILE Secret" i "\n2 FILE Secret" i + 1 "\n1 OBJE @O" i "@"
  for (i = 1; i <= size; i++) print i " OBJE\n" i + 1 " FILE Secret-" i - 1
  for (i = 1; i <= size; i++) print "0 @O" i "@ OBJE\n1 FILE Secret-" i - 1
  print "0 @I2@ INDI\n1 NAME Zoë /Díaz/\n1 OBJE\n2 FILE Secret-0\n2 FILE Secret" size + 1 "\n0 TRLR"
}' | check_cut "1 person (0 withheld) 0 families and 0 sources" -a I1 --drop-mentions
[ "$(grep -c Mary out)" = "$size" ] || { echo "names are missing"; exit 1; }
