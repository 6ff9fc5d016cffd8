#!/bin/bash
# What a leader that hears late adds to a run's time. Scripts run side by side, so this goes by
# processor time and not by the clock.
set -eu

# Prints how many milliseconds the scenario in the file $1 took to play.
time_run() {
  TIMEFORMAT=%3U
  { time "$PROGRAM" run "$1" --summary > out; } 2> took || exit 1
  if grep -q 'Unanswered when the run ended' out; then cut -c 1-200 out >&2; exit 1; fi
  echo $((10#$(tr -dc 0-9 < took)))
}

# Once the leader has a lag of $2 from $4 ms on, the scenario in the file `prompt` takes at most $1
# times the $3 ms that it did.
expect_factor() {
  last_step=$(tail -n 1 prompt | cut -d ' ' -f 1)
  { echo "$4 lag r0 $2"; cat prompt; } | sort -s -n -k 1,1 > late
  echo "$((last_step + 60000)) heal" >> late
  late_ms=$(time_run late)
  echo "$(tail -n 1 prompt): $late_ms ms with a lag of $2, and $3 ms without"
  [ "$late_ms" -le $(($1 * $3)) ]
}

# However often a question of any kind is repeated, its log is replayed just once. These logs are
# long enough that the replays are most of the time.
while IFS='|' read -r update question; do
  seq 60000 | awk -v update="$update" '{ print $1, update, $1 }' > prompt
  seq 2000 | awk -v question="$question" '{ print 61000 + 40 * $1, question }' >> prompt
  prompt_ms=$(time_run prompt)
  for lag in 400 3000; do expect_factor 3 "$lag" "$prompt_ms" 61000; done
done << END
note amina|read amina notes
set amina crop|read amina crop
set amina crop|change amina crop maize beans
set amina crop|profile amina
END

seq 0 15999 | awk '{ print 40 * $1, "note amina aphids in plot", $1
                     print 40 * $1 + 20, "read amina notes" }' > prompt
prompt_ms=$(time_run prompt)
expect_factor 10 3000 "$prompt_ms" 0
