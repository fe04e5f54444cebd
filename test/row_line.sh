#!/bin/sh
# Follows a line of 3,000 strawberry rows to come, each replacing the one before, and then warns of
# every one. Only the first and the last two stand.
set -eu
. "$(dirname "$0")/helpers.sh"

"$PROGRAM" init 60x60
awk 'BEGIN {
  for (at = 0; at < 3000; at++) {
    area = sprintf("%d,%d,1x1", at % 60, int(at / 60))
    until = at > 0 && at < 2998 ? 3002 + at "-08-01" : "-"
    print area, 3000 + at "-08-01", until, "strawberry rose strawberry", (at ? at : "")
  }
}' | write_records

prints 'replacement is in: #2999 strawberry' strawberries
prints 'Recorded #3001' trouble wet 0,0,60x60 --on 2026-05-01
[ "$(grep -c '^Warning' out)" -eq 3000 ]
prints 'Recorded #3001' cure 3001 --on 3100-08-01
[ "$(grep -c '^Warning' out)" -eq 0 ]
prints 'Warning: #101 ' cure 3001 --on 9000-08-01
[ "$(grep -c '^Warning' out)" -eq 2900 ]
