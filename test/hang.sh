#!/bin/sh
# Checks with real processes that a hung run is killed, along with all that it started.
set -eu

# Both processes ignore SIGTERM, and one leaves the process group.
cat > stuck.sh <<'END'
trap '' TERM
setsid sleep 100 &
echo "$$ $!" >> pids
exec sleep 100
END

configure() {
  cat > sentry.json <<END
{"revisions": "echo 1", "machines": [
  {"name": "m", "build": "true", "measure": "$1", "run_timeout_seconds": $2}]}
END
  rm -rf state pids
}

eventually() {
  for _ in $(seq 200); do
    if "$@"; then return; fi
    sleep 0.1
  done
  echo "still not true: $*" >&2
  exit 1
}

all_gone() {
  for pid in $(cat pids); do
    if kill -0 "$pid" 2> /dev/null; then return 1; fi
  done
}

# At its time limit.
configure 'sh stuck.sh' 2
"$PROGRAM" once --config sentry.json --state state > printed 2> log
grep -q 'r1 hung: a run was killed after 2s' printed
test -s pids
all_gone

# When the sentry is stopped, or killed outright. Neither counts against the revision.
for signal in 15 9; do
  configure 'sh stuck.sh' 60
  "$PROGRAM" once --config sentry.json --state state &
  sentry=$!
  eventually test -s pids
  kill -$signal $sentry
  status=0
  wait $sentry || status=$?
  test $status = $((128 + signal))
  eventually all_gone
  test ! -e state/machines
done

# A run that heeds SIGTERM has time to clean up.
cat > tidy.sh <<'END'
trap 'sleep 0.2; touch tidied; exit 1' TERM
sleep 100 &
echo $$ >> pids
wait
END

configure 'exec sh tidy.sh' 60
"$PROGRAM" once --config sentry.json --state state &
sentry=$!
eventually test -s pids
kill -15 $sentry
status=0
wait $sentry || status=$?
test $status = 143
test -e tidied

# A run that something else kills gives no timings, whatever it had printed.
configure 'echo sort 100; kill -9 $$' 60
"$PROGRAM" once --config sentry.json --state state > printed 2> log
grep -q "r1 couldn't be measured: killed by signal 9" printed

# A run that prints without end is stopped.
configure yes 60
"$PROGRAM" once --config sentry.json --state state > printed 2> log
grep -q "r1 couldn't be measured: it printed over 256 MiB" printed
