#!/bin/sh
# With a leader that hears 3 s late, 50,000 sets with a read after each take at most ten times as
# long. This takes about a minute, so run it by hand, as `PROGRAM=tmp/main slow/late_sets.sh`.
set -eu

sets() {
  seq 0 49999 | awk '{ print 40 * $1, "set amina crop", $1; print 40 * $1 + 20, "read amina crop" }'
}

# Prints how many seconds the scenario on standard input took to play.
time_run() {
  start=$(date +%s)
  summary=$("$PROGRAM" run - --summary) || exit 1
  case $summary in *Unanswered*) echo 'some were unanswered' >&2; exit 1 ;; esac
  echo $(($(date +%s) - start))
}

prompt=$(sets | time_run)
late=$({ echo '0 lag r0 3000'; sets; echo '2060000 heal'; } | time_run)
echo "$late s with the lag, and $prompt s without"
[ "$late" -le $((10 * prompt)) ]
