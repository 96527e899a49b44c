#!/bin/sh
# Runs the built program, $PROGRAM, on the two examples that README.md shows.
set -eu

cp -R "$(dirname "$0")/../demo" .
cat > expected <<'END'
arm: measured 19 of 100 revisions, up to r100
  sort: 20.0% slower (3000 -> 3600)
    culprit: r37 Check bounds twice
  hash: 10.0% slower (1200 -> 1320)
    narrowest range: after r59, up to r62 (3 revisions)
    r60 won't build: exit code 2: hash.c: unknown type
    r61 won't build: exit code 2: hash.c: unknown type
  copy: 100.0% slower (150 -> 300)
    culprit: r83 Drop the NEON path

x86: measured 15 of 100 revisions, up to r100
  sort: 20.0% slower (1000 -> 1200)
    culprit: r37 Check bounds twice
  hash: 10.0% slower (400 -> 440)
    narrowest range: after r59, up to r62 (3 revisions)
    r60 won't build: exit code 2: hash.c: unknown type
    r61 won't build: exit code 2: hash.c: unknown type
END

"$PROGRAM" once --config demo/sentry.json --state state > printed 2> log
diff expected printed
grep -q '^arm: r51 hung: a run was killed after 5s' log

"$PROGRAM" report --config demo/sentry.json --state state > printed
diff expected printed

# The small config under `watch`, which finds what `once` did on x86.
"$PROGRAM" watch --config demo/small.json --state watched 2> log &
sentry=$!
trap 'kill $sentry; wait' EXIT
sed -n '/^x86/,$p' expected > expected_x86
for _ in $(seq 300); do
  "$PROGRAM" report --config demo/small.json --state watched > printed 2>&1 || true
  if cmp -s expected_x86 printed; then break; fi
  sleep 0.1
done

diff expected_x86 printed
