# Order It When Someone Asks

A replicated store for a farmers' advice line, and a simulator that shows it at work.

- **Quick path.** A note or a profile update only needs a receipt. It goes straight to the replicas,
  and each files it in its own arrival list. The sender has its receipt after one round trip, once a
  large quorum (4 of 5, with the leader) has filed it at the same place, or every replica has filed
  it anywhere. Nothing is ordered.
- **Slow path.** A read or a conditional change goes to the leader, which orders that record's
  arrivals, puts the question behind them, and answers when a majority has stored it all. An update
  that has no quick receipt after 30 ms goes this way too.
- **Recovery.** A new leader collects a majority's logs and lists. It keeps the longest log of the
  latest view, and sorts the unordered updates by a middle one of their places in the lists.

A *record* is one farmer's notes, or one field of a profile, and each has its own order. An update's
*place* is how many operations on its record, questions included, a replica knew of when it arrived.
NOTES.md says why the design needs both.

## Running it

    stet build
    tmp/main run scenarios/recovery.txt
    tmp/main random --seed 7
    tmp/main random --replicas 7 --operations 5000 --failures 30 --summary
    tmp/main random --seed 7 --print-scenario | tmp/main run - --seed 7

The first run prints this. scenarios/ has two more.

    5 replicas, led by r0. A quick receipt takes 4, and an ordering takes 3.

         0 ms  ! lag r1 40
         0 ms  #1 set amina crop maize
        10 ms    #1 QUICK in 10 ms -> receipt (reveals nothing, and 4 of 5 replicas filed it at place 0)
        20 ms  ! lag r1 0
        20 ms  #2 set amina crop beans
        30 ms    #2 QUICK in 10 ms -> receipt (reveals nothing, and 4 of 5 replicas filed it at place 1)
        60 ms  ! crash r0
       135 ms  r1 takes over for view 1, with reports from r1 r2 r3
       135 ms    r1 rebuilds amina's crop from r1 [#2 #1], r2 [#1 #2], r3 [#1 #2] -> [#1 #2]
       200 ms  #3 read amina crop
       205 ms    r1 orders amina's crop for #3 -> [#3]
       220 ms    #3 SLOW in 20 ms -> "beans" (its answer reveals stored data)

         2 QUICK  a large quorum agreed on its place  median 10 ms
         1 SLOW   its answer reveals stored data      median 20 ms
    Checked every answer and 1 recovery: no rule was broken.

The exit code is 0, or 1 if the run's audit found a broken rule, or 2 for bad input.

## Writing a scenario

Each line is a time in milliseconds and an action, and times never go down. A line that begins with
`#` is a comment. The replicas are `r0`, `r1` and so on. There are five unless `--replicas` gives
another number, from 1 to 255.

| Action | What it does |
|-|-|
| `note FARMER TEXT…` | Adds a note |
| `set FARMER FIELD VALUE` | Sets a field of the profile to one word |
| `read FARMER notes`, `read FARMER FIELD` | Reads a record |
| `change FARMER FIELD FROM TO` | Sets the field if it holds FROM, where `-` means unset |
| `crash r2`, `crash leader` | Stops a replica, or the one that led last |
| `restart r2`, `restart all` | Starts replicas that have crashed |
| `split r0 r1`, `heal` | Cuts these replicas off from the others, until `heal` or the next `split`. Senders reach both sides |
| `lag r2 40` | Adds 40 ms to each packet sent to r2 from now on |
| `jitter 4` | Adds up to 4 ms to every packet |
| `loss 10`, `repeat 10` | Loses or repeats 10% of packets |

A packet takes 5 ms. A run ends 5 simulated seconds after its last step or answer, and lists any
operation that's still unanswered or unordered. Logs are never trimmed, and each recovery sends them
whole, so 100,000 operations with 100 failures take about 15 seconds and 500 MB.

## What's proved, checked and tested

**Proved,** for every cluster size:
- A sender never offers a read or a conditional change on the quick path, and never counts one as
  quick. What may go that way is answered with a bare receipt, whatever is stored.
- Replies add up to a quick receipt exactly when, within one view, they meet the rule above.
- Filing an update in a record orders nothing, and a new arrival's place is after those of the
  updates that are waiting there.
- When a record orders a new question, every update that was filed there goes ahead of it.
- Rebuilding a record from any majority keeps the longest log, keeps an update that had a quick
  receipt, and puts it ahead of every unordered update that was sent after that receipt. This
  assumes that the reports are true to what the replicas told the sender, that those replicas gave
  the later update a later place, and that their logs came from one leader.

**Checked in every run,** by an audit of each recovery and of the final order: nothing that was
answered is lost, repeated or put after something sent later to its record, and every answer fits
that order.

**Only tested:** the protocol that joins those pieces, which is the copying of logs and the changing
of leaders. So it's tests, and not proofs, that show that the assumptions above hold, that a read
reflects every earlier receipt across failures, and that every operation is answered once the faults
are mended. They play over a thousand storms of crashes, splits, loss, delay and repeats, and a
separate model searches for an order that explains every answer. Scenario files and the printed
timeline are only tested too.

## Where things are

The nodes' rules use no clock or network: src/sender.stet, src/replica.stet and src/view_change.stet,
built on src/quorum.stet, src/record.stet, src/progress.stet and src/recovery.stet.
src/simulator.stet drives them over src/network.stet, and src/audit.stet checks what they did.
