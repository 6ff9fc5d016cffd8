# Notes

## Open questions
1. **Is there one order, or one for each record?** The spec leaves an update unordered until a
   question that it *affects*, and also never puts it after one that was sent later than its
   receipt. In a single log, a question about one farmer would break one of the two for another.
   So each record (a farmer's notes, or one field of a profile) has its own order, and updates to
   different records are never ordered against each other.
2. **Is a large quorum always enough for a quick receipt?** It can't be. With five replicas, the
   three surviving lists can read `a b c`, `b c a` and `c a b`. If any four replicas were enough,
   a's receipt might have come before b was sent, or b's before c, or c's before a, and no order is
   safe for all three. So a quick receipt needs either a large quorum that filed the update at the
   same place in their lists, or every replica.
3. **What if an update can't get a quick receipt?** The spec doesn't say. Its sender asks the leader
   to order it, as for a question, so that the line stays open while a majority is up.

## Rules that must always hold
1. An operation whose answer reveals stored data never takes the quick path.
2. A read, or a conditional change, reflects every update to its record that was acknowledged before
   it began.
3. Recovery keeps every acknowledged update.
4. Recovery never puts an update after one that was sent later than its receipt.
5. Nothing is applied twice, and an answer that was given stays true, whatever fails afterwards.
6. An update with a quick receipt stays unordered until its own record is asked about, another
   update to that record falls back to the leader, or the leader is replaced.

## Other rules
- A crashed replica keeps its view, logs and arrival lists, as if on disk. Senders don't crash.
- A leader that restarts doesn't resume, even if it was still gathering reports. It calls for the
  next view.
- Recovery drops an update that too few lists hold to have had a receipt. Its sender asks again.
