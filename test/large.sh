#!/bin/bash
# Matches two catalogs of about three million stars each, and checks that every star is listed once,
# and that the list is the same on one core as on all of them, and from pipes as from files.
set -euo pipefail
export LC_ALL=C TMPDIR=$PWD

"$PROGRAM" invent a --stars 3300000 > A
"$PROGRAM" invent b --stars 3300000 > B
"$PROGRAM" match A B --radius 1 > out
STET_CORES=1 "$PROGRAM" match A B --radius 1 | cmp - out
"$PROGRAM" match <(cat A) <(cat B) --radius 1 | cmp - out

# The reader goes away while several cores have lines waiting.
code=0
"$PROGRAM" match A B --radius 1 | head -c 5000000 > /dev/null || code=$?
[ "$code" = 141 ]

for catalog in A B; do
  tail -n +2 $catalog | cut -d, -f1 > ids
  grep "^$catalog," out | cut -d, -f2 | sort -n | cmp - ids
done
