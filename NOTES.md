# Notes

## Rules that must always hold
1. An operation whose answer reveals stored data never takes the quick path.
2. A read, a conditional change or a profile reflects every update to the records that it covers
   that was acknowledged before it began.
3. Recovery keeps every acknowledged update, and never puts it after one on its record that was sent
   later than its receipt.
4. Nothing is applied twice. An answer that was given stays true, whatever fails afterwards, and no
   later question sees an earlier state.
5. An update with a quick receipt stays unordered until its own record is asked about, by itself or
   in a profile, another update to that record falls back to the leader, or the leader is replaced.
6. A profile shows the covered fields as they all stood at one moment between its sending and its
   answer. If it reflects an update, it reflects every covered one that was acknowledged before that
   was sent.
7. No profile is answered until a majority has stored all that it shows, and has confirmed the
   leader since it began. That goes for an empty profile too, and one with nothing to order.
8. A profile takes no place in any field.
9. Every operation is answered once the faults are mended, or while a majority is up on a network
   that's only slow.
10. No sender waits out the quick path's 30 ms for excused replicas alone.
11. The audit checks the whole of every answer, including the notes that aren't printed. A profile
    with a wrong, stale, missing or extra field, or with a mix of moments, is a broken rule.
12. Every line of a scenario is played, refused, blank or a comment, however it ends.
13. An idle outage costs about what other idle time does, whichever replicas are up or in touch.
14. A slow replica doesn't make a run's memory grow with its lag times the size of the logs.

## Other rules
- **Recovery may order one record's update after another record has ordered a later one.** The
  timeline shows that, but no answer can. In a single log for all records, a question about one
  farmer would have to break rule 3 or rule 5 for another.
- **A place isn't stored data.** It tells the sender how many operations the record has had, but not
  what they were.
- **A sender goes ahead at the end of the millisecond** in which the last replica that isn't excused
  replies. Excused replicas' replies count until then, so their numbers make no difference. It goes
  ahead even if the one that's missing is the leader.
- **A replica that's between views declines an update,** and the sender doesn't wait for it. It
  isn't counted in a reason such as "3 of 5 replicas replied in time".
- **If every replica is excused, a sender gives them one round trip,** of 10 ms, so that its update
  is still quick on a sound network.
- The timeline shows an `excuse` as it was written, with any repeats, as it does a `split`.
- **A leader that's heard is kept, however late it hears.** With `lag r0 3000`, r0 stays the leader
  and every question takes 6 seconds, though the other four are well.
- **A scenario has no size limit.** The costs that README.md gives for many sets of one field, many
  slow updates at once, operations that pile up in an outage and idle time are accepted.
- 16,000 notes for one farmer with a read after each, or 50,000 with a read after every tenth, run
  in 500 MB at most, with or without a slow follower and a leader crash.
- A leader that hears 3 s late makes those 16,000 notes, or 50,000 sets with a read after each, take
  at most ten times as long. That limit is for updates 40 ms apart.
- A profile is answered whenever a read would be. Each field is stored and sent again on its own,
  as it is for a read, so the majority needn't be the same for each, and on a network that loses
  packets a profile waits for its slowest field.
- A profile that's sent again to the same leader keeps its first moment, and orders nothing more.
  A new leader that recovered it shows the fields as they stood when it took over. One that didn't
  takes it afresh.
- Other farmers' records don't slow a profile. 10,000 profiles add no more than half to the time or
  memory of 100,000 random operations with 100 failures.
- `--profiles` leaves the seed's other steps as they are, though their ids and their packets' luck
  change. The profiles come no later than the last other operation. Half cover every field, and
  half name some of `crop`, `town` and `phone`, which is never set.
- A leader sends a heartbeat every 20 ms. A replica that has missed four complains, and moves to the
  next view once enough others to make a majority have replied that they miss the leader too.
  After a second of silence, a cluster of more than five takes turns, about five at each heartbeat.
- A sender that's waiting for the leader asks again every 60 ms, counted from when it first asked.
  It asks a replica whose lag is 480 ms or more only about four times in each lag. The simulator
  tells it the lag, which a real sender would measure.
- A leader sends a follower what it's missing when it replies to a heartbeat, but at most once in
  each quarter of that reply's round trip. So on a slow link, a loss takes longer to make good.
- Recovery drops an update that too few lists hold to have had a receipt. Its sender asks again.
- In the account of a rebuild, a replica that missed the latest view is shown with an empty list.
- An operation that's unanswered when the run ends may still have an answer on its way. On a very
  slow network, for a profile under heavy loss, or with dozens of leaders in a row down, a later
  step such as `20000 heal` gives the cluster longer.
- An answer's notes and values are quoted as JSON strings. Of two middle times, the median is the
  later.
