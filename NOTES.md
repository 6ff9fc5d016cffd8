# Notes

## Open questions
1. **Is there one order, or one for each record?** The spec leaves an update unordered until a
   question that it *affects*, and also never puts it after one that was sent later than its
   receipt. In a single log, a question about one farmer would break one of the two for another.
   So each record (a farmer's notes, or one field of a profile) has its own order, and updates to
   different records are never ordered against each other. Recovery may therefore order one record's
   update after another record has ordered a later one. The timeline shows that, but no answer can.
2. **Is a large quorum always enough for a quick receipt?** It can't be. With five replicas, the
   three surviving lists can read `a b c`, `b c a` and `c a b`. If any four replicas were enough,
   a's receipt might have come before b was sent, or b's before c, or c's before a, and no order is
   safe for all three. So a quick receipt needs either a large quorum that filed the update at the
   same place in their lists, or every replica. A place does tell the sender how many operations the
   record has had, though not what they were. Is that "revealing stored data"? It's taken not to be.
3. **What if an update can't get a quick receipt?** The spec doesn't say. Its sender asks the leader
   to order it, as for a question, so that the line stays open while a majority is up.
4. **Should a leader that hears late be replaced?** Only one that isn't *heard* is. With
   `lag r0 3000`, r0 stays the leader and every question takes 6 seconds, though the other four are
   well. A leader could stand down when no majority replies in time, but that needs a time limit.
5. **Can a replica lose its disk, or a sender crash or reuse an id?** It's taken that none can, and
   no scenario can ask for it. One wiped disk and a leader crash can lose an acknowledged update. An
   update that reuses an id gets a receipt and is dropped. One that a crashed sender left on a
   single follower puts its places out of step until the next view. Covering these would take a step
   in which a wiped replica catches up, and a session for each sender.
6. **How large may a scenario be?** The spec gives no size, and README.md lists four kinds whose
   cost grows with the square of it. The worst reads one farmer's notes again and again, and runs
   out of memory at some tens of thousands of lines. A read that returned only the latest notes
   would mend that. The others need an index on each log and arrival list, and retries that slow
   down.

## Rules that must always hold
1. An operation whose answer reveals stored data never takes the quick path.
2. A read, or a conditional change, reflects every update to its record that was acknowledged before
   it began.
3. Recovery keeps every acknowledged update.
4. Recovery never puts an update after one that was sent later than its receipt.
5. Nothing is applied twice, and an answer that was given stays true, whatever fails afterwards.
6. An update with a quick receipt stays unordered until its own record is asked about, another
   update to that record falls back to the leader, or the leader is replaced.

## Other rules
- A crashed replica keeps its view, logs and arrival lists, as if on disk. Senders don't crash.
- A leader sends a heartbeat every 20 ms. A replica that has missed four complains, and moves to the
  next view once enough others to make a majority have replied that they miss the leader too.
- A sender that's waiting for the leader asks again every 60 ms.
- A leader that restarts doesn't resume, even if it was still gathering reports. It calls for the
  next view.
- Recovery drops an update that too few lists hold to have had a receipt. Its sender asks again.
- In the account of a rebuild, a replica that missed the latest view is shown with an empty list.
- "Never answered" means by the end of the run. On a very slow network, or with dozens of leaders in
  a row down, a later step such as `20000 heal` gives the cluster longer.
- An answer's notes and values are quoted as JSON strings. Of two middle times, the median is the
  later.
