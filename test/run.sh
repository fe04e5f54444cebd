#!/bin/sh
# Runs the built program on real files: a few seasons, and then many people recording at once.
set -eu

garden() { "$PROGRAM" "$@"; }

garden init 20x30
garden bed draw gate 0,0,2x4
garden bed draw well 3,0,2x4
garden plant potato gate --on 2024-05-10
garden bed rename gate bathhouse
garden bed draw bathhouse 1.5,0,1x4
garden advise tomato --on 2027-05-25 > out
diff - out <<'END'
Places for tomato, 2027-05-25 to 2028-01-01:
  1.  well  3,0,2x4  0% freshly manured  no nightshade on record
Ruled out:
  bathhouse  resting until 2028-01-01 after #1 potato at 0,0,2x4, 2024-05-10 to 2025-01-01
END

# Ten plantings on their own ground are all kept. Of ten on the same ground, only one is.
for at in 0 1 2 3 4 5 6 7 8 9; do
  garden plant pea "$at,10,1x1" --on 2027-05-01 > /dev/null &
  (
    code=0
    garden plant currant well --on 2026-10-01 > /dev/null 2>&1 || code=$?
    echo "$code" > "code.$at"
  ) &
done
wait
garden history > out
[ "$(grep -c ' pea ' out)" -eq 10 ]
[ "$(grep -c ' currant ' out)" -eq 1 ]
[ "$(sort code.* | tr -d '\n')" = 0111111111 ]

# If the reply can't be written, the exit code says so, and the record is still kept.
if [ -w /dev/full ]; then
  code=0
  garden manure well --on 2026-10-10 > /dev/full 2> err || code=$?
  [ "$code" -eq 3 ]
  grep -qF 'the command was carried out' err
  garden history well | grep -qF ' manure '
fi

# A closed pipe ends it quietly, and the record is kept then too. `yes` runs until the pipe closes.
{
  yes 2> /dev/null || true
  garden trouble wilt well 2> err || echo $? > code
} | true
[ "$(cat code err)" = 141 ]
garden history well | grep -qF ' wilt '

# Of five plans at once, three find two beds each. The others are refused, and record nothing.
garden -f plans.json init 20x30
for at in 0 1 2 3 4 5 6; do garden -f plans.json bed draw "row $at" "$at,0,1x4"; done
for at in 0 1 2 3 4; do
  (
    code=0
    garden -f plans.json plan pea beet --record > "plan.$at" 2> /dev/null || code=$?
    echo "$code" > "planned.$at"
  ) &
done
wait
[ "$(sort planned.* | tr -d '\n')" = 00011 ]
cat plan.* | sed -n 's/^Recorded \([^ ]* [^ ]*\) at \([^ ]*\),.*/\1 \2/p' | sort > printed
garden -f plans.json history | awk 'NR > 1 { print $4, $5, $7 }' | sort | diff printed -
[ "$(wc -l < printed)" -eq 6 ]
