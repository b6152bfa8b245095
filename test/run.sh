#!/bin/sh
# Tests the output and exit codes of the built program, $PROGRAM. It runs in an empty folder.
set -eu

# Runs a command, saves what it prints in the files out and err, and checks its exit code.
expect_exit() {
  expected_code=$1
  shift
  code=0
  "$@" > out 2> err || code=$?
  if [ "$code" != "$expected_code" ]; then
    echo "$*: expected exit code $expected_code, but got $code: $(cat err)"
    exit 1
  fi
}

expect_text() {
  grep -qF -- "$2" "$1" || { echo "expected '$2' in $1, but got: $(cat "$1")"; exit 1; }
}

octavo='--page 148x210 --pages 32 --folds left,top,left --thickness 0.1'

expect_exit 0 "$PROGRAM" $octavo --sheet 640x450
expect_text out 'Signature 2, back plate'

expect_exit 1 "$PROGRAM" $octavo --sheet 640x445
expect_text err 'intrudes on the gripped margin by 2 mm'
test ! -s out

expect_exit 2 "$PROGRAM" $octavo
expect_text err '--sheet is needed'

# A plan that can't be written isn't passed off as whole.
expect_exit 3 sh -c '"$@" > /dev/full' sh "$PROGRAM" $octavo --sheet 640x450
expect_text err 'the output is incomplete'

# The most folds, in a book of two signatures.
eight=left,top,right,bottom,left,top,right,bottom
expect_exit 0 "$PROGRAM" --sheet 1000000x1000000 --page 148x210 --pages 262144 \
  --folds $eight,$eight --thickness 0.001 --inner-margin 40
test "$(grep -cE '^ *[0-9]+  .*\.[0-9]{3}$' out)" = 262144

# Its tables have each page once, and each diagram shows a page in the panel where its table puts
# it. The form starts at y 10, and is 256 panels each way. The pages lie on their sides.
awk -v panel_width=216 -v panel_height=151 '
  BEGIN { arrow[90] = "→"; arrow[270] = "←"; left = (1000000 - 256 * panel_width) / 2 }
  /^Signature/ { row = 256; split("", drawn) }
  /→|←/ {
    row--
    for (at = 1; at < NF; at += 2) drawn[$at] = (at - 1) / 2 " " row " " $(at + 1)
    cells += NF / 2
  }
  /^ *[0-9]+  .*\.[0-9][0-9][0-9]$/ {
    middle_x = $2 + 210 / 2 - left
    middle_y = $3 + 148 / 2 - 10
    listed = int(middle_x / panel_width) " " int(middle_y / panel_height) " " arrow[$4]
    if (drawn[$1] != listed) { print "page " $1 " is drawn at " drawn[$1] ", not " listed; exit 1 }
    if ($1 < 1 || $1 > 262144 || seen[$1]++) { print "page " $1 " is one too many"; exit 1 }
  }
  END { exit cells != 262144 }
' out

# Every number at its limit is refused, and nothing overflows.
most=1000000
expect_exit 1 "$PROGRAM" --sheet ${most}x$most --page ${most}x$most --pages 1000000000 \
  --folds "$(echo $eight,$eight | sed 's/[a-z][a-z]*/left/g')" --thickness $most \
  --gripper $most --margin $most --head-trim $most --foot-trim $most --face-trim $most \
  --method work-and-turn
expect_text err 'too wide'
expect_exit 1 "$PROGRAM" --sheet 640x450 --page 148x210 --pages 1000000000 --folds left \
  --thickness $most --binding nested
expect_text err 'creep by 249999999000000 mm'
expect_text err 'No inner margin can hold that'

# The longest book starts printing at once.
"$PROGRAM" $octavo --sheet 640x450 --pages 1000000000 | head -n 1 > out
expect_text out '62,500,000 signatures'

# A reader that stops long before the warnings still learns that a bleed is cut short.
"$PROGRAM" $octavo --sheet 640x450 --pages 1000000000 --bleed 3 --head-trim 0 | head -n 3 > out
expect_text out 'Bleed   3 mm, cut short on some pages: head 0 mm'

# Every size at once: one signature of each, from 131,072 pages down to 4, has every page once.
shorts=
folds=left
for fold in top right bottom left top right bottom left top right bottom left top right bottom; do
  shorts="$shorts --short $folds"
  folds=$folds,$fold
done
every_size="--sheet 1000000x1000000 --page 148x210 --folds $folds $shorts --thickness 0"
expect_exit 0 "$PROGRAM" $every_size --pages 262140
expect_text out 'Book    262,140 pages, in 16 signatures'
expect_text out 'Signature 16: 65536 pages'
grep -E '^ *[0-9]+  .*\.[0-9]{3}$' out | awk '{ print $1 }' | sort -n > pages
seq 262140 | cmp - pages

# The longest book starts printing at once with them too.
"$PROGRAM" $every_size --pages 999999999 --binding nested | head -n 5 > out
expect_text out 'Book    999,999,999 pages and 1 blank, in 7,633 signatures'
expect_text out 'Signatures 5-7633: 131072 pages'
"$PROGRAM" $octavo --sheet 640x450 --pages 999999996 --short left | head -n 5 > out
expect_text out 'Signatures 1-62499998, 62500002: 16 pages'

# The widest bleed, with every size at once. Each page has an area, within the sheet's margins.
expect_exit 0 "$PROGRAM" $every_size --pages 262140 --bleed $most
expect_text err 'warning: the head has room for only 3 mm of bleed'
expect_text err "warning: --head-trim $most --foot-trim $most --face-trim $most would hold all"
test "$(grep -c 'warning: with that change, for [0-9]*-page signatures' err)" = 16
awk '
  /^ *[0-9]+  .*\.[0-9][0-9][0-9]$/ {
    rows++
    if (!(NF == 10 && 5 <= $7 && $7 < $9 && $9 <= 999995 && 10 <= $8 && $8 < $10 && $10 <= 999995)) {
      print "a wrong area: " $0
      exit 1
    }
  }
  END { if (rows != 262140) exit 1 }
' out
