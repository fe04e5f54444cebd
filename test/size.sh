#!/bin/sh
# Runs each command on fifty years of a large garden: 200 plantings a year, each on slightly
# different ground, with manure and forty strawberry rows. One bed covers the whole plot, which is
# the hardest case for finding a patch.
set -eu

"$PROGRAM" init 50x60
"$PROGRAM" bed draw everything 0,0,50x60
for at in $(seq 0 19); do "$PROGRAM" bed draw "strip $at" "$((at * 2)),0,2x50" > /dev/null; done

sed '/"records"/,$d' garden.json > settings
awk 'function add(event, area, from, until) {
  printf "%s{\"number\":%d,\"event\":%s,\"area\":\"%s\",\"span\":{\"from\":\"%s\"%s}}\n",
    count ? "," : "", count + 1, event, area, from, until ? ",\"until\":\"" until "\"" : ""
  count++
}
function planting(name, family, habit) {
  return "{\"planting\":{\"name\":\"" name "\",\"family\":\"" family "\",\"habit\":\"" habit \
    "\",\"manure\":\"ignores\"}}"
}
function jitter() { seed = (seed * 75 + 74) % 65537; return seed % 50 / 100 }
BEGIN {
  split("potato cabbage pea onion carrot", crops)
  split("nightshade brassica legume onion carrot", families)
  print "\"records\":["
  for (year = 1977; year < 2027; year++) {
    for (cell = 0; cell < 200; cell++) {
      area = sprintf("%.2f,%.2f,1.5x4.5", cell % 20 * 2 + jitter(), int(cell / 20) * 5 + jitter())
      kind = (cell + year) % 5 + 1
      add(planting(crops[kind], families[kind], "annual"), area, year "-05-10", year "-09-20")
      if (kind == 1) add("\"manure\"", area, year "-10-01", year + 1 "-10-01")
    }
  }
  for (row = 0; row < 40; row++) {
    add(planting("strawberry", "rose", "strawberry"), row ",55,1x5", 2020 + row % 6 "-08-15", "")
  }
  print "]}"
}' > records
cat settings records > garden.json

# Runs a command, which has to finish within a minute and print the given text.
prints() {
  text=$1
  shift
  timeout 60 "$PROGRAM" "$@" > out
  grep -qF -- "$text" out || { echo "$*: expected '$text', but got: $(head -n 5 out)"; exit 1; }
}

prints '#12040 strawberry' history
[ "$(wc -l < out)" -eq 12041 ]
prints 'No, potato' check potato everything --on 2027-05-10
prints '1.  strip 13  26,0,2x50  0% freshly manured  no nightshade since 2022-09-20' \
  advise potato cabbage pea --on 2027-05-10
prints '1.  everything' advise cabbage --size 1.2x4 --on 2027-05-10
prints 'plant its replacement' strawberries
[ "$(grep -c 'plant its replacement' out)" -eq 40 ]
prints '3.  pea' plan potato cabbage,1.2x4 pea --on 2027-05-10
prints 'Recorded #12041' plant pea 'strip 3' --on 2027-05-10
prints '2027-07-20' remove 12041 --on 2027-07-20
prints 'Left #12040 strawberry' clear everything --on 2026-08-01
[ "$(grep -c '^Recorded .* to 2026-08-01 (it was' out)" -eq 200 ]
[ "$(grep -c '^Left' out)" -eq 40 ]
prints 'Nothing to clear.' clear everything --on 2026-08-01
prints 'Renamed' bed rename everything field

# Every row has to wait for the middle of a later August, and then only ten have room.
prints '70 years' row-life 70
prints 'Recorded #12042' trouble wilt field --on 2090-08-17
prints 'plant its replacement' strawberries
[ "$(grep -c 'plant its replacement on 2095-08-17' out)" -eq 40 ]
prints 'Recorded #12043' trouble wet 0,0,50x55 --on 2026-05-01
prints 'promised to the rows above' strawberries
[ "$(grep -c 'promised to the rows above' out)" -eq 30 ]

# A line of 3,000 rows to come, each replacing the one before. Only the first and last two stand.
rm garden.json
"$PROGRAM" init 60x60 > /dev/null
sed '/"records"/,$d' garden.json > settings
awk 'BEGIN {
  print "\"records\":["
  for (at = 0; at < 3000; at++) {
    printf "%s{\"number\":%d,\"event\":{\"planting\":{\"name\":\"strawberry\",", at ? "," : "", at + 1
    printf "\"family\":\"rose\",\"habit\":\"strawberry\",\"manure\":\"ignores\"}},"
    printf "\"area\":\"%d,%d,1x1\",\"span\":{\"from\":\"%d-08-01\"", at % 60, int(at / 60), 3000 + at
    if (at > 0 && at < 2998) printf ",\"until\":\"%d-08-01\"", 3002 + at
    printf "}%s}\n", at ? ",\"replaces\":" at : ""
  }
  print "]}"
}' > records
cat settings records > garden.json

prints 'replacement is in: #2999 strawberry' strawberries
prints 'Recorded #3001' trouble wet 0,0,60x60 --on 2026-05-01
[ "$(grep -c '^Warning' out)" -eq 3000 ]
prints 'Recorded #3001' cure 3001 --on 3100-08-01
[ "$(grep -c '^Warning' out)" -eq 0 ]
prints 'Warning: #101 ' cure 3001 --on 9000-08-01
[ "$(grep -c '^Warning' out)" -eq 2900 ]
