#!/bin/sh
# Plans twenty wishes on thirty beds with thirty years of records, four plantings to a bed each year.
set -eu
. "$(dirname "$0")/helpers.sh"

"$PROGRAM" init 40x40
for bed in $(seq 0 29); do
  "$PROGRAM" bed draw "bed$bed" "$((bed % 10 * 3)),$((bed / 10 * 10)),2x8" > /dev/null
done

awk 'BEGIN {
  split("potato cabbage pea onion carrot beet lettuce", crops)
  split("nightshade brassica legume onion carrot beet aster", families)
  for (year = 1997; year < 2027; year++) {
    for (cell = 0; cell < 120; cell++) {
      bed = int(cell / 4)
      kind = (bed + year) % 7 + 1
      shift = (year * 7 + cell) % 20 / 100
      x = bed % 10 * 3 + shift
      y = int(bed / 10) * 10 + cell % 4 * 2 + shift
      area = sprintf("%.2f,%.2f,1.8x1.8", x, y)
      print area, year "-05-10", year "-09-20", crops[kind], families[kind], "annual"
    }
  }
}' | write_records

# Expects this many of the wishes to get a place. It takes about a second.
places() {
  count=$1
  shift
  timeout 15 "$PROGRAM" plan "$@" --on 2027-05-10 > out
  [ "$(grep -c 'freshly manured' out)" -eq "$count" ] || { cat out; exit 1; }
}

# Twenty wishes, each with the same ending.
mixed() {
  for crop in corn cucumber potato cabbage pea onion carrot beet lettuce tomato; do
    echo "$crop$1 $crop$1"
  done
}

places 20 $(mixed '')
places 20 $(mixed ,1x1)

# Only twelve beds have rested from the brassicas, so trying every way to fit them would never end.
places 12 $(yes cabbage | head -n 20)
[ "$(grep -c 'promised to the wishes above' out)" -eq 8 ]
places 12 $(yes cabbage,2x5 | head -n 20)

places 20 $(mixed ,2x4) --record
grep -qF 'Recorded #3620 tomato' out
