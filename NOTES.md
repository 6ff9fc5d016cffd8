# Notes

## Rules that must always hold
1. An operation whose answer reveals stored data never takes the quick path.
2. A read, or a conditional change, reflects every update to its record that was acknowledged before
   it began.
3. Recovery keeps every acknowledged update.
4. Recovery never puts an update after one that was sent later than its receipt.
5. Nothing is applied twice, and an answer that was given stays true, whatever fails afterwards.
6. An update with a quick receipt stays unordered until its own record is asked about, by itself or
   in a profile, another update to that record falls back to the leader, or the leader is replaced.
7. The audit checks the whole of every answer, including the notes that aren't printed. A profile
   with a wrong, stale, missing or extra field, or with a mix of moments, is a broken rule.
8. A profile shows the covered fields as they all stood at one moment between its sending and its
   answer. It reflects every update to them that was acknowledged before it began. If it reflects an
   update, it reflects every covered one that was acknowledged before that was sent.
9. What a profile showed stays true, and no later question sees an earlier state.
10. No profile is answered until a majority has stored all that it shows, and has confirmed the
    leader since it began. That goes for an empty profile too, and one with nothing to order.
11. A profile takes no place in any field.
12. No sender waits out the quick path's 30 ms for excused replicas alone.
13. Excusing changes nothing in a scenario with no `excuse`, or in a random run, which draws none.
14. An idle outage costs about what other idle time does, whichever replicas are up or in touch.
15. Every line of a scenario is played, refused, blank or a comment, however it ends.
16. A slow replica doesn't make a run's memory grow with its lag times the size of the logs.
17. Every operation is answered once the faults are mended, or while a majority is up on a network
    that's only slow.

## Other rules
- **Each record has its own order.** The spec leaves an update unordered until a question that it
  *affects*, and also never puts it after one that was sent later than its receipt. In a single log,
  a question about one farmer would break one of the two for another. So recovery may order one
  record's update after another record has ordered a later one. The timeline shows that, but no
  answer can.
- **A quick receipt needs a large quorum at one place, or every replica.** With five replicas, the
  three surviving lists can read `a b c`, `b c a` and `c a b`. If any four replicas were enough,
  a's receipt might have come before b was sent, or b's before c, or c's before a, and no order is
  safe for all three. A place isn't stored data: it tells the sender how many operations the record
  has had, but not what they were.
- **An update with no quick receipt goes to the leader,** as a question does, so that the line stays
  open while a majority is up.
- **A sender goes ahead at the end of the millisecond** in which the last replica that isn't excused
  replies. Excused replicas' replies count until then, so their numbers make no difference. It goes
  ahead even if the one that's missing is the leader. A reply that comes once it has asked the
  leader makes nothing quick.
- **A replica that's between views declines an update,** and the sender doesn't wait for it. It
  isn't counted in a reason such as "3 of 5 replicas replied in time".
- **If every replica is excused, a sender gives them one round trip,** of 10 ms, so that its update
  is still quick on a sound network.
- On a sound network, with the leader and a majority up and the rest excused, an update takes 10 ms
  if it can be quick, and otherwise 30. That holds while others come back, if the majority doesn't
  need them.
- A sender goes by who was excused when its update was sent.
- The timeline shows an `excuse` as it was written, with any repeats, as it does a `split`.
- **A leader that's heard is kept, however late it hears.** With `lag r0 3000`, r0 stays the leader
  and every question takes 6 seconds, though the other four are well.
- **No replica loses its disk, and no sender crashes or reuses an id.** A crashed replica keeps its
  view, logs and arrival lists. One wiped disk and a leader crash could lose an acknowledged update,
  and an update that reused an id would get a receipt and be dropped.
- **A scenario has no size limit.** The costs that README.md gives for many sets of one field, many
  slow updates at once, operations that pile up in an outage and idle time are accepted.
- A record's memory grows in step with its notes and reads. 16,000 notes with a read after each, or
  50,000 with a read after every tenth, run in 500 MB at most, with or without a slow follower and a
  leader crash.
- A leader that hears 3 s late makes those 16,000 notes, or 50,000 sets with a read after each, take
  at most ten times as long. That limit is for updates 40 ms apart.
- A profile is answered whenever a read would be. Each field is stored and sent again on its own,
  as it is for a read, so the majority needn't be the same for each, and on a network that loses
  packets a profile waits for its slowest field.
- A profile that's sent again to the same leader keeps its first moment, and orders nothing more.
  A new leader that recovered it shows the fields as they stood when it took over. One that didn't
  takes it afresh.
- Other farmers' records don't slow a profile. 10,000 profiles add no more than half to the time or
  memory of 100,000 random operations with 100 failures.
- `--profiles` leaves the seed's other steps as they are, though their ids and their packets' luck
  change. The profiles come no later than the last other operation. Half cover every field, and
  half name some of `crop`, `town` and `phone`, which is never set.
- A leader sends a heartbeat every 20 ms. A replica that has missed four complains, and moves to the
  next view once enough others to make a majority have replied that they miss the leader too.
  After a second of silence, a cluster of more than five takes turns, about five at each heartbeat.
- A sender that's waiting for the leader asks again every 60 ms, counted from when it first asked.
  It asks a replica whose lag is 480 ms or more only about four times in each lag. The simulator
  tells it the lag, which a real sender would measure.
- A leader sends a follower what it's missing when it replies to a heartbeat, but at most once in
  each quarter of that reply's round trip. So on a slow link, a loss takes longer to make good.
- A leader that restarts doesn't resume, even if it was still gathering reports. It calls for the
  next view.
- Recovery drops an update that too few lists hold to have had a receipt. Its sender asks again.
- In the account of a rebuild, a replica that missed the latest view is shown with an empty list.
- An operation that's unanswered when the run ends may still have an answer on its way. On a very
  slow network, for a profile under heavy loss, or with dozens of leaders in a row down, a later
  step such as `20000 heal` gives the cluster longer.
- An answer's notes and values are quoted as JSON strings. Of two middle times, the median is the
  later.
