#!/bin/sh
# Runs the built program, $PROGRAM, on real files. It starts in an empty folder.
set -eu

printf '0 HEAD\n0 @I1@ INDI\n1 NAME Rose /Hale/\n0 TRLR\n' > a.ged
printf '0 HEAD\n0 @P1@ INDI\n1 NAME Rosie /Marsh/\n0 TRLR\n' > b.ged
"$PROGRAM" a.ged b.ged --guest 'Rose Hale=P1' --out combined.ged > report
test "$(grep -c ' INDI$' combined.ged)" = 1

# A link doesn't get around the rule that the two trees are left alone.
cp a.ged original
ln -s a.ged symbolic.ged
ln a.ged hard.ged
for link in symbolic.ged hard.ged; do
  code=0
  "$PROGRAM" a.ged b.ged --guest I1=P1 --out "$link" 2> err || code=$?
  test "$code" = 2
  cmp a.ged original
done

# Nor does it for the answers file.
echo 'same I1=P1' > answers.txt
ln -s answers.txt symbolic.txt
ln answers.txt hard.txt
for link in symbolic.txt hard.txt; do
  code=0
  "$PROGRAM" a.ged b.ged --guest I1=P1 --answers answers.txt --out "$link" 2> err || code=$?
  test "$code" = 2
  test "$(cat answers.txt)" = 'same I1=P1'
done
