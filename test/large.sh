#!/bin/sh
# Runs the built program, $PROGRAM, on large scenarios. It exits with 1 if its audit finds a fault.
set -eu

expect_text() {
  grep -qF -- "$1" out || { echo "expected '$1', but got: $(tail -n 12 out)"; exit 1; }
}

expect_all_answered() {
  if grep -q 'Unanswered when the run ended' out; then tail -n 12 out; exit 1; fi
  expect_text 'no rule was broken'
}

"$PROGRAM" random --operations 20000 --failures 100 > out
expect_all_answered

"$PROGRAM" random --replicas 255 --operations 300 --failures 5 > out
expect_all_answered

"$PROGRAM" random --operations 20000 --failures 100 --profiles 5000 > out
expect_all_answered

"$PROGRAM" random --replicas 255 --operations 100 --failures 2 --profiles 50 > out
expect_all_answered

# One profile covers 20,000 fields, and the leader crashes before it can answer a second.
seq 20000 | awk '{ print 0, "set amina field" $1, $1 }' > in
printf '100 profile amina\n200 profile amina\n208 crash leader\n' >> in
"$PROGRAM" run in > out
expect_text '#20001 SLOW in 20 ms -> field1 "1", field10 "10", '
expect_text 'field9999 "9999" (its answer'
expect_all_answered

# 10,000 profiles, among the records of 50,000 farmers.
seq 50000 | awk '{ print 0, "set farmer" $1, "crop", $1 }' > in
seq 10000 | awk '{ print 100 + $1, "profile farmer" $1 }' >> in
"$PROGRAM" run in > out
expect_text '#60000 SLOW in 20 ms -> crop "10000" ('
expect_all_answered

# 100,000 notes on one record are still unordered when the leader crashes.
seq 100000 | awk '{ print $1, "note amina", $1 }' > in
printf '100020 crash leader\n100020 read amina notes\n' >> in
"$PROGRAM" run in > out
expect_text '100000 QUICK'
expect_text '100000 notes, ending "99996", "99997", "99998", "99999", "100000"'

# Plays $1 notes for one farmer, with a read after every $2.
play_busy_record() {
  seq 0 $(($1 - 1)) | awk -v every="$2" '
    { print 40 * $1, "note amina aphids in plot", $1 }
    NR % every == 0 { print 40 * $1 + 20, "read amina notes" }' > in
  "$PROGRAM" run in > out
  expect_text "$(($1 / $2)) SLOW"
  expect_text "$1 notes, ending \"aphids in plot $(($1 - 5))\""
  expect_all_answered
}

play_busy_record 16000 1
play_busy_record 50000 10

# The same, and then a new leader has a slow follower.
printf '2000000 lag r4 30000\n2000000 crash leader\n2060000 heal\n' >> in
"$PROGRAM" run in --summary > out
expect_all_answered

# A follower is a minute behind all along.
echo '0 lag r4 60000' > in
"$PROGRAM" random --operations 20000 --failures 0 --print-scenario >> in
"$PROGRAM" run in --summary > out
expect_all_answered

# 10,000 senders wait for a majority to come back.
printf '0 crash r2\n0 crash r3\n0 crash r4\n' > in
seq 10000 | awk '{ print int($1 / 4), "note amina", $1 }' >> in
echo '3000 restart all' >> in
"$PROGRAM" run in --summary > out
expect_text '10000 SLOW'
expect_all_answered

# The power fails after the last answer, and for an hour only the next leader and one other are up.
"$PROGRAM" random --operations 20000 --failures 0 --print-scenario > in
printf '210000 crash r%s\n' 0 1 2 3 4 >> in
printf '211000 restart r0\n211000 restart r1\n3810000 restart all\n3810000 read amina notes\n' >> in
"$PROGRAM" run in --summary > out
expect_all_answered

# 50,000 updates go ahead without two replicas that are away.
printf '0 crash r3\n0 crash r4\n0 excuse r3 r4\n' > in
seq 50000 | awk '{ print $1, "set farmer" $1 % 1000, "crop", $1 }' >> in
"$PROGRAM" run in --summary > out
expect_text '50000 SLOW   too few replicas replied in time    median 30 ms'
expect_all_answered

# The largest cluster does without all that it can, and then has every replica excused.
seq 128 254 | awk '{ print "0 crash r" $1 }' > in
echo "0 excuse $(seq -s ' ' -f 'r%g' 128 254)" >> in
seq 200 | awk '{ print $1, "note amina", $1 }' >> in
echo "200 excuse $(seq -s ' ' -f 'r%g' 0 254)" >> in
seq 201 400 | awk '{ print $1, "note amina", $1 }' >> in
"$PROGRAM" run in --replicas 255 > out
[ "$(grep -c 'SLOW in 30 ms -> receipt (128 of 255 ' out)" = 400 ] || { tail -n 12 out; exit 1; }
expect_all_answered
