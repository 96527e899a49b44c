#!/bin/sh
# Runs the built program, $PROGRAM, on the demo that README.md shows.
set -eu

cp -R "$(dirname "$0")/../demo" .
cat > expected <<'END'
arm: measured 19 of 100 revisions, up to r100
  sort: 20.0% slower (3000 -> 3600)
    culprit: r37 Check bounds twice
  hash: 10.0% slower (1200 -> 1320)
    narrowest range: after r59, up to r62 (3 revisions)
    r60 won't build: exit code 2: hash.c: unknown type
    r61 won't build: exit code 2: hash.c: unknown type
  copy: 100.0% slower (150 -> 300)
    culprit: r83 Drop the NEON path

x86: measured 15 of 100 revisions, up to r100
  sort: 20.0% slower (1000 -> 1200)
    culprit: r37 Check bounds twice
  hash: 10.0% slower (400 -> 440)
    narrowest range: after r59, up to r62 (3 revisions)
    r60 won't build: exit code 2: hash.c: unknown type
    r61 won't build: exit code 2: hash.c: unknown type
END

"$PROGRAM" once --config demo/sentry.json --state state > printed 2> log
diff expected printed
grep -q '^arm: r51 hung: a run was killed after 5s' log

"$PROGRAM" report --config demo/sentry.json --state state > printed
diff expected printed
