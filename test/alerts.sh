#!/bin/sh
# Follows a library's alerts through notices, acceptances and a reopening, with real processes.
set -eu

cat > sentry.json <<'END'
{"revisions": "sh list.sh", "notify": "sh notify.sh", "machines": [
  {"name": "x86", "build": "sh build.sh $1", "measure": "sh measure.sh $1 $2"},
  {"name": "arm", "build": "sh build.sh $1", "measure": "sh measure.sh $1 $2"}]}
END

echo 'seq $(cat newest) | sed "s/^2$/2 Check bounds twice/"' > list.sh
echo 'if grep -qx $1 broken; then echo "unknown type" >&2; exit 2; fi' > build.sh
echo 'cut -d " " -f 1,$(($1 + 1)) times.$2' > measure.sh
echo 'cat >> told; echo sent' > notify.sh

# A line is a benchmark, and then its time at r1, r2 and so on.
cat > times.x86 <<'END'
sort 1000 1200 1200 1200 1200 1200 1200 1200 1500
hash 400 400 400 440 440 440 550 550 550
END

cat > times.arm <<'END'
sort 3000 3600 3600 3600 3600 3600 3600 3600 3600
hash 1200 1200 1200 1320 1320 1320 1320 1320 1320
copy 150 300 300 300 300 300 150 150 150
END

# Usage: check EXIT_CODE ARGUMENT... < EXPECTED_OUTPUT
check() {
  expected=$1 status=0
  shift
  "$PROGRAM" "$@" --config sentry.json --state state < /dev/null > printed 2> log || status=$?
  diff - printed
  test $status = "$expected"
}

echo 6 > newest
echo 4 > broken
check 0 once <<'END'
x86: measured 5 of 6 revisions, up to r6
  sort: 20.0% slower (1000 -> 1200)
    culprit: r2 Check bounds twice
  hash: 10.0% slower (400 -> 440)
    narrowest range: after r3, up to r5 (2 revisions)
    r4 won't build: exit code 2: unknown type

arm: measured 5 of 6 revisions, up to r6
  sort: 20.0% slower (3000 -> 3600)
    culprit: r2 Check bounds twice
  copy: 100.0% slower (150 -> 300)
    culprit: r2 Check bounds twice
  hash: 10.0% slower (1200 -> 1320)
    narrowest range: after r3, up to r5 (2 revisions)
    r4 won't build: exit code 2: unknown type
END

check 3 alerts <<'END'
culprit: r2 Check bounds twice
  x86 sort: 20.0% slower (1000 -> 1200)
  arm copy: 100.0% slower (150 -> 300)
  arm sort: 20.0% slower (3000 -> 3600)
narrowest range: after r3, up to r5 (2 revisions)
  x86 hash: 10.0% slower (400 -> 440)
  arm hash: 10.0% slower (1200 -> 1320)
END

diff printed told
rm told

echo 'accepted 2 slowdowns' |
  check 0 accept --after 3 --revision 5 --reason 'A stronger hash'

echo 'accepted 1 slowdown' |
  check 0 accept --revision 2 --machine arm --benchmark sort --reason 'Safety first'

echo 8 > newest
echo none > broken
check 0 once --retry-failed <<'END'
x86: measured 8 of 8 revisions, up to r8
  sort: 20.0% slower (1000 -> 1200)
    culprit: r2 Check bounds twice
  hash: 10.0% slower (400 -> 440)
    culprit: r4
    accepted: A stronger hash
  hash: 25.0% slower (440 -> 550)
    culprit: r7

arm: measured 7 of 8 revisions, up to r8
  sort: 20.0% slower (3000 -> 3600)
    culprit: r2 Check bounds twice
    accepted: Safety first
  copy: 100.0% slower (150 -> 300), since recovered
    culprit: r2 Check bounds twice
  hash: 10.0% slower (1200 -> 1320)
    culprit: r4
    accepted: A stronger hash
END

check 3 alerts <<'END'
culprit: r2 Check bounds twice
  x86 sort: 20.0% slower (1000 -> 1200)
culprit: r7
  x86 hash: 25.0% slower (440 -> 550)
END

tail -n 2 printed | diff - told
rm told

echo 'reopened 2 slowdowns' |
  check 0 reopen --revision 4

echo 9 > newest
echo 'cat >> told; exit 1' > notify.sh
check 1 once <<'END'
x86: measured 9 of 9 revisions, up to r9
  sort: 20.0% slower (1000 -> 1200)
    culprit: r2 Check bounds twice
  hash: 10.0% slower (400 -> 440)
    culprit: r4
  hash: 25.0% slower (440 -> 550)
    culprit: r7
  sort: 25.0% slower (1200 -> 1500)
    culprit: r9

arm: measured 8 of 9 revisions, up to r9
  sort: 20.0% slower (3000 -> 3600)
    culprit: r2 Check bounds twice
    accepted: Safety first
  copy: 100.0% slower (150 -> 300), since recovered
    culprit: r2 Check bounds twice
  hash: 10.0% slower (1200 -> 1320)
    culprit: r4
END

printf 'culprit: r9\n  x86 sort: 25.0%% slower (1200 -> 1500)\n' | diff - told

# A notice may be larger than a pipe holds, and the command needn't read it.
seq 3000 | sed 's/.*/benchmark& 100 120/' | tee times.x86 > times.arm
echo 2 > newest
for command in 'echo sent >> told' 'tee -a told'; do
  rm -r state told
  echo "$command" > notify.sh
  "$PROGRAM" once --config sentry.json --state state > printed 2> log
done

check 3 alerts < told
echo 'accepted 6000 slowdowns' | check 0 accept --revision 2 --reason 'All of them'
echo 'reopened 6000 slowdowns' | check 0 reopen --revision 2
