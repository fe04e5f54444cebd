#!/bin/sh
# Asks for history, advice, a plan and the strawberry schedule, and records some changes, on fifty
# years of a large garden: 200 plantings a year, each on slightly different ground, with manure and
# forty strawberry rows. One bed covers the whole plot, which is the hardest case for finding a
# patch.
set -eu
. "$(dirname "$0")/helpers.sh"

"$PROGRAM" init 50x60
"$PROGRAM" bed draw everything 0,0,50x60
for at in $(seq 0 19); do "$PROGRAM" bed draw "strip $at" "$((at * 2)),0,2x50" > /dev/null; done

awk 'function jitter() { seed = (seed * 75 + 74) % 65537; return seed % 50 / 100 }
BEGIN {
  split("potato cabbage pea onion carrot", crops)
  split("nightshade brassica legume onion carrot", families)
  for (year = 1977; year < 2027; year++) {
    for (cell = 0; cell < 200; cell++) {
      area = sprintf("%.2f,%.2f,1.5x4.5", cell % 20 * 2 + jitter(), int(cell / 20) * 5 + jitter())
      kind = (cell + year) % 5 + 1
      print area, year "-05-10", year "-09-20", crops[kind], families[kind], "annual"
      if (kind == 1) print area, year "-10-01", year + 1 "-10-01", "manure"
    }
  }
  for (row = 0; row < 40; row++) {
    print row ",55,1x5", 2020 + row % 6 "-08-15", "-", "strawberry rose strawberry"
  }
}' | write_records

prints '#12040 strawberry' history
[ "$(wc -l < out)" -eq 12041 ]
prints 'No, potato' check potato everything --on 2027-05-10
prints '1.  strip 13  26,0,2x50  0% freshly manured  no nightshade since 2022-09-20' \
  advise potato cabbage pea --on 2027-05-10
prints '1.  everything' advise cabbage --size 1.2x4 --on 2027-05-10
prints 'plant its replacement' strawberries
[ "$(grep -c 'plant its replacement' out)" -eq 40 ]
prints '3.  pea' plan potato cabbage,1.2x4 pea --on 2027-05-10
prints 'Recorded #12041' plant pea 'strip 3' --on 2027-05-10
prints '2027-07-20' remove 12041 --on 2027-07-20
prints 'Left #12040 strawberry' clear everything --on 2026-08-01
[ "$(grep -c '^Recorded .* to 2026-08-01 (it was' out)" -eq 200 ]
[ "$(grep -c '^Left' out)" -eq 40 ]
prints 'Nothing to clear.' clear everything --on 2026-08-01
prints 'Renamed' bed rename everything field

# Every row has to wait for the middle of a later August, and then only ten have room.
prints '70 years' row-life 70
prints 'Recorded #12042' trouble wilt field --on 2090-08-17
prints 'plant its replacement' strawberries
[ "$(grep -c 'plant its replacement on 2095-08-17' out)" -eq 40 ]
prints 'Recorded #12043' trouble wet 0,0,50x55 --on 2026-05-01
prints 'promised to the rows above' strawberries
[ "$(grep -c 'promised to the rows above' out)" -eq 30 ]
