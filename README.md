# Order It When Someone Asks

A replicated store for a farmers' advice line, and a simulator that shows it at work.

- **Quick path.** A note or a `set` only needs a receipt. It goes straight to the replicas,
  and each files it in its own arrival list. The sender has its receipt after one round trip, once a
  large quorum (4 of 5, with the leader) has filed it at the same place, or every replica has filed
  it anywhere. Nothing is ordered.
- **Slow path.** A read or a conditional change goes to the leader, which orders that record's
  arrivals, puts the question behind them, and answers when a majority has stored it all. An update
  that has no quick receipt after 30 ms goes this way too.
- **Excused replicas.** A sender doesn't wait for replicas that are known to be away. Once all the
  others have replied, it has a quick receipt or goes to the leader. With two of five down and
  excused, an update takes 30 ms in place of 50. The quorums are the same. A replica that's just
  back, by a restart or a `heal`, holds an update up only if the majority needs it, and then the
  update waits for it to catch up. Until a scenario first excuses a replica, a sender waits its
  whole 30 ms for a quick receipt, even once every replica has replied. After a later `excuse none`,
  it waits for every replica's reply, and no longer.
- **Profiles.** A profile is slow too. In one step, the leader orders the covered fields'
  arrivals, notes where their logs end, and logs it among that farmer's profiles. It answers with
  the fields as they then stood, when a majority has stored each of them and that entry.
- **Recovery.** A new leader collects a majority's logs and lists. It keeps the longest log of the
  latest view, and sorts the unordered updates by a middle one of their places in the lists.

A *record* is one farmer's notes, or one field of a profile, and each has its own order. An update's
*place* is how many operations on its record, questions included, a replica knew of when it arrived.
NOTES.md says why the design needs both. A farmer's profiles are a record of their own, so they
take no place in a field.

## Running it

    stet build
    tmp/main run scenarios/recovery.txt
    tmp/main random --seed 7
    tmp/main random --replicas 7 --operations 5000 --failures 30 --summary
    tmp/main random --seed 7 --profiles 10
    tmp/main random --seed 7 --print-scenario | tmp/main run - --seed 7

The first run prints this. scenarios/ has three more. In moved.txt, two reads give a pair of values
that was never true, and the profiles beside them don't.

    5 replicas, led by r0. A quick receipt takes 4, and an ordering takes 3.

         0 ms  ! lag r1 40
         0 ms  #1 set amina crop maize
        10 ms    #1 QUICK in 10 ms -> receipt (reveals nothing, and 4 of 5 replicas filed it at place 0)
        20 ms  ! lag r1 0
        20 ms  #2 set amina crop beans
        30 ms    #2 QUICK in 10 ms -> receipt (reveals nothing, and 4 of 5 replicas filed it at place 1)
        60 ms  ! crash r0
       140 ms  r1 takes over for view 1, with reports from r1 r2 r3
       140 ms    r1 rebuilds amina's crop from r1 [#2 #1], r2 [#1 #2], r3 [#1 #2] -> [#1 #2]
       200 ms  #3 read amina crop
       205 ms    r1 orders amina's crop for #3 -> [#3]
       220 ms    #3 SLOW in 20 ms -> "beans" (its answer reveals stored data)

         2 QUICK  a large quorum agreed on its place  median 10 ms
         1 SLOW   its answer reveals stored data      median 20 ms
    Checked every answer and 1 recovery: no rule was broken.

The exit code is 0, or 1 if the run's audit found a broken rule, or 2 for bad input. It's 101
if the output couldn't be written, and 141 if a pipe was closed.

## Writing a scenario

Each line is a time in milliseconds and an action, and times never go down. A line ends with LF,
CR LF or CR, in any mixture. One that begins with `#` is a comment. Only a whole line can be, so
after a step, `#` is an ordinary word. The replicas are `r0`, `r1` and so on. There are five unless
`--replicas` gives another number, from 1 to 255.

| Action | What it does |
|-|-|
| `note FARMER TEXT…` | Adds a note |
| `set FARMER FIELD VALUE` | Sets a field of the profile to one word |
| `read FARMER notes`, `read FARMER FIELD` | Reads a record |
| `profile FARMER` | Reads every field that's set, as they stood at one moment |
| `profile FARMER FIELD…` | The same for just these fields, set or not. None may be named twice |
| `change FARMER FIELD FROM TO` | Sets the field if it holds FROM, where `-` means unset |
| `crash r2`, `crash leader` | Stops a replica, or the one that led last |
| `restart r2`, `restart all` | Starts replicas that have crashed |
| `excuse r3 r4`, `excuse none` | Excuses just these replicas, until the next `excuse`. Updates that are sent meanwhile don't wait for them |
| `split r0 r1`, `heal` | Cuts these replicas off from the others, until `heal` or the next `split`. Senders reach both sides |
| `lag r2 40` | Adds 40 ms to each packet sent to r2 from now on |
| `jitter 4` | Adds up to 4 ms to every packet |
| `loss 10`, `repeat 10` | Loses 10% of packets, or repeats them up to 300 ms later |

A note's words are joined by single spaces. Characters that could disturb a terminal, such as
direction marks, print as U+FFFD.

A packet takes 5 ms. A run ends 5 simulated seconds after its last step or answer, whichever is
later. It lists any operation that's still unordered, and any that's still waiting, as in
`Unanswered when the run ended at 5010 ms: #1`.

## What a run costs

Logs are never trimmed, and each recovery sends them whole, so `random` takes about 10 seconds and
400 MB for 100,000 operations with 100 failures. It spreads them over many farmers. These scenarios
cost more, and each takes four times as much at twice the size:

| Scenario | Cost | Why |
|-|-|-|
| 50,000 sets of one field, with a read after each | 10 s | Each answer replays the record's log |
| 40,000 updates to one record at once, all slow | 20 s | Each ordering scans the arrival list |
| 10,000 operations that pile up in a 100 s outage | 15 s | Each is sent again every 60 ms |

Answers share their notes, so a busy record's memory only doubles at twice the size. 16,000 notes
for one farmer, with a read after each, take 70 MB and 2 seconds. The time still goes up fourfold,
since each answer is worked out and audited in full.

Adding `--profiles 10000` to that random run adds about 20% to its time and 15% to its memory. A
profile replays each covered field's log as a read does, and its answer holds a copy of each value.
One of 50,000 fields takes about a second.

A slow replica adds little memory, since only a few copies of anything are on their way to it. The
16,000 notes, and then a leader crash with `lag r4 30000`, take 110 MB. If senders have to wait for
the slow replica, they go on asking the others every 60 ms, and that takes time. With `lag r0 3000`,
those notes or the 50,000 sets, 40 ms apart, take two or three times as long. If thousands of
updates to one record are sent within the lag, the table's second cost comes on top.

Heartbeats are played even when nothing else happens, so a simulated day takes about 3 seconds. An
outage in which nothing is waiting costs about the same.

## What's proved, checked and tested

A *view* is one leader's turn, and a record's *log* is the operations on it that have been ordered.

**Proved of a whole cluster,** in src/safety.stet. This is for every cluster size and every run of
the replicas' real rules, whichever replicas crash and restart, and whichever packets are lost,
repeated or delayed.
- A read or a conditional change reflects every update to its record that was acknowledged before it
  began.
- Recovery keeps every acknowledged update. From the view that acknowledged it on, no replica's log
  puts it after an operation on its record that was sent later than its receipt.
- A slow answer, other than a profile, is just what the operations ahead of it add up to. No slow
  answer is given until a majority has stored those and the operation itself, in its leader's view,
  and every later view's log begins with the same.
- A profile shows every covered field that's set, and no other, as its leader's logs had them at one
  moment between its sending and its answer. It reflects every update to them that was acknowledged
  before it began. If it reflects an update, it reflects every covered one that was acknowledged
  before that was sent.
- A profile isn't answered until a majority has stored each field as it's shown, and every later
  view's logs begin with the same. No question that's sent after its answer sees an earlier state of
  those fields, and nor does a profile with a later moment.
- The replicas of one view agree on each record's order. Nothing is in it twice, and nothing is in
  it that a sender didn't send for that record.

**Proved of each node:**
- A sender never offers a read, a profile or a conditional change on the quick path, and never
  counts one as quick. What may go that way is answered with a bare receipt, whatever is stored.
- An update gets a quick receipt exactly when its sender has heard, within one view, that a large
  quorum with the leader filed it at one place, or that every replica filed it. Excusing doesn't
  change that, but no receipt is quick once the sender has turned to the leader. It's proved that a
  large quorum is enough to be safe. That it's 4 of 5, and not all 5, is only tested.
- A sender only counts replies that it got, and the latest from each replica. A slow outcome is the
  answer that it was sent.
- A sender on the quick path is ready to go ahead exactly when it has been told who is excused, and
  all the others have filed its update or declined it. A replica only declines between views. That
  a sender is told the right ones, and then turns to the leader on time, is only tested.
- The reason that a sender gives for its path is true of its request, or of the replies that it had
  counted when it took that path.
- Filing an update orders nothing. Within a view, a leader's log for a record only grows when it's
  asked to order something on that record, or for a profile that covers it.
- A replica ignores a message from an earlier view. Its logs only grow within a view, and once it
  has reported for a later view it stores nothing more for an earlier one.
- A leader that restarts moves on to the next view, even if it was still gathering reports.

**Where those proofs stop.** They take it that a replica keeps its state through a crash, that the
network doesn't forge or alter a packet, and that no sender crashes or reuses an id. The simulator
is written that way, but that's only tested. Senders aren't part of the cluster's proof, which
counts an operation as acknowledged once the replicas have sent the replies that a sender is proved
to need. The proofs say that no answer is wrong, and not that one is ever given, or that nothing
panics.

**Checked in every run,** by an audit of each recovery and of the final order:
- Nothing that was answered is lost, repeated or on the wrong record.
- Nothing is put behind an operation on its record that was sent after its answer. Operations that
  overlap may go in either order, whichever was sent first.
- Every answer fits the final order. A profile fits if its fields can all have had the values shown
  at one moment while it waited, and it shows no field that it doesn't cover.

It's proved that an audit which finds nothing means all this of the calls and orders that it was
given, and that the exit code is 1 if any audit finds something. That every recovery is audited,
with the right calls and orders, and that the summary prints the findings, is tested by harming a
run on purpose. The audit also finds a profile that shows an earlier state than one taken before it,
which is only tested.

**Only tested:**
- Every operation is answered once the faults are mended, or while a majority is up on a network
  that's only slow.
- An update is quick when it can be.
- On a sound network, with the leader and a majority up and the rest excused, an update takes 30 ms
  at most. So it does while excused replicas come back, if the majority doesn't need them.
- A profile takes 20 ms, and no place in a field.
- A record's memory grows in step with its notes and reads.
- What a slow replica, a leader that hears late or an idle outage adds to a run's cost. The tests
  count packets, bytes and time, and the figures for peak memory were measured by hand.
- When a leader is replaced, and when a run ends.
- The simulated network, scenario files, the random mix, and the printed timeline with its sorting
  of a profile's fields.

The tests play over two thousand storms of crashes, splits, loss, delay and repeats, and a separate
model searches for an order that explains every answer.

## Where things are

The nodes' rules use no clock or network: src/sender.stet, src/replica.stet, src/profiles.stet and
src/view_change.stet, built on src/excusing.stet, src/quorum.stet, src/record.stet, src/progress.stet, src/cuts.stet,
src/waits.stet, src/pacing.stet and src/recovery.stet. src/simulator.stet drives them over
src/network.stet, and src/audit.stet and src/moments.stet check what they did. src/answers.stet
keeps a leader's answers for requests that are repeated, and src/notes.stet lets answers share their
notes. The scripts in slow/ are too slow for every run of the tests.

src/promises.stet says what one step of a replica may do, in `can_become`, and the replica's code is
proved to keep to it. src/safety.stet proves the cluster's rules from that alone, with its lemmas in
src/proofs/. So a change to the code that keeps `can_become` needs no change to those proofs.
