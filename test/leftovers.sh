#!/bin/sh
# Checks with real processes what becomes of output that's still on its way when a command exits.
set -eu

once() {
  cat > sentry.json <<END
{"revisions": "$1", "machines": [{"name": "m", "build": "true", "measure": "$2"}]}
END
  rm -rf state
  status=0
  "$PROGRAM" once --config sentry.json --state state > printed 2> log || status=$?
}

# A timing that comes a little late, as through `exec > >(tee log)`, isn't lost.
once 'seq 2' 'echo hash 400; (sleep 0.1; echo sort ${1}000) &'
grep -q 'culprit: r2' printed

# A line that's cut off isn't taken for a smaller number.
stall() {
  echo "(printf '$1'; touch begun; sleep 100; echo 00) & until rm begun; do sleep 0.1; done"
}

once "$(stall 1)" 'echo sort 100'
test $status = 1
grep -q "couldn't list the revisions: .* in the middle of a line" log

once 'seq 1' "$(stall 'sort 1')"
grep -q "r1 couldn't be measured: .* in the middle of a line" printed

# A command may leave a daemon behind, as git and ssh do. It's killed, and the log says so.
once 'seq 1; sleep 100 & echo $! > pid' 'echo sort 100'
grep -q 'measured 1 of 1 revision' printed
grep -q 'may have had more to print' log
if kill -0 "$(cat pid)" 2> /dev/null; then exit 1; fi
