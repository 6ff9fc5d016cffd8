# Order It When Someone Asks

This program simulates the store behind a farmers' advice line, which keeps their notes and profiles
on several servers so that they outlive a crash. Most senders only need a receipt, so the servers
acknowledge an update at once, and put off agreeing on its order until someone asks a question that
it affects. You give the program a scenario of updates, questions and failures. It shows which
operations were quick and why, and checks that no answer was wrong.

## Running it

Build the program, and then play a scenario with two updates and a question. Each line begins with
its time in milliseconds.

    stet build
    tmp/main run - << END
    0 note amina aphids on the beans
    20 set amina crop maize
    40 read amina notes
    END

It prints this timeline:

    5 replicas, led by r0. A quick receipt takes 4, and an ordering takes 3.

         0 ms  #1 note amina aphids on the beans
        10 ms    #1 QUICK in 10 ms -> receipt (reveals nothing, and 4 of 5 replicas filed it at place 0)
        20 ms  #2 set amina crop maize
        30 ms    #2 QUICK in 10 ms -> receipt (reveals nothing, and 4 of 5 replicas filed it at place 0)
        40 ms  #3 read amina notes
        45 ms    r0 orders amina's notes for #3 -> [#1 #3]
        60 ms    #3 SLOW in 20 ms -> "aphids on the beans" (its answer reveals stored data)

         2 QUICK  a large quorum agreed on its place  median 10 ms
         1 SLOW   its answer reveals stored data      median 20 ms
    Still unordered: #2
    Checked every answer and 0 recoveries: no rule was broken.

The servers are called *replicas*, and r0 is their *leader*. Both updates had their receipts in 10
ms. The read took 20, because the leader first had to order amina's notes. Nobody asked about her
crop, so #2 was never ordered.

You can also play a file, or have the program make up a scenario from a seed. `--summary` leaves out
the timeline, and `--help` and `random --help` list the other options.

    tmp/main run scenarios/recovery.txt
    tmp/main random --seed 7
    tmp/main random --replicas 7 --operations 5000 --failures 30 --summary
    tmp/main random --seed 7 --profiles 10
    tmp/main random --seed 7 --print-scenario | tmp/main run - --seed 7

There are four samples in scenarios/. In recovery.txt the leader crashes, and its replacement works
out the order of two updates that reached it the wrong way round. In moved.txt, two reads give a
pair of values that was never true, and the profiles beside them don't.

The exit code is 0, or 1 if the run's audit found a broken rule, or 2 for bad input. It's 101
if the output couldn't be written, and 141 if a pipe was closed.

## How it works

An operation is an *update*, which adds a note or sets a field, or a *question*, whose answer
reveals stored data. Reads, conditional changes and profiles are questions.

A *record* is one farmer's notes, or one field of a profile, and each record has its own order. For
each record, a replica keeps a *log* of the operations that have been ordered, and an *arrival list*
of the updates that haven't. An update's *place* is how many operations on its record, questions
included, a replica knew of when it arrived. The replicas take turns to lead, and one leader's turn
is a *view*.

**An update takes the quick path if it can.** Its sender sends it straight to the replicas, and each
files it in its own arrival list. The sender has its receipt after one round trip, once a *large
quorum* (4 of 5, with the leader) has filed it at the same place, or every replica has filed it
anywhere. Nothing is ordered.

**A question takes the slow path.** The leader orders that record's arrivals, puts the question
behind them, and answers when a majority has stored it all. An update that has no quick receipt
after 30 ms goes this way too, so the line stays open while a majority is up.

**A profile shows several fields at one moment.** In one step, the leader orders the arrivals of the
fields that it covers, and notes where their logs end. It logs the profile among that farmer's
profiles, which are a record of their own, so it takes no place in a field. It answers with the
fields as they then stood, when a majority has stored each of them and that entry.

**A new leader recovers the order.** It collects a majority's logs and arrival lists. It keeps the
longest log of the latest view, and sorts the unordered updates by a middle one of their places in
the lists.

**A scenario can excuse replicas that are known to be away.** A sender doesn't wait for those that
were excused when its update was sent. Once all the others have replied, it has a quick receipt or
goes to the leader. The quorums are the same. So on a sound network, with the leader and a majority
up and the rest excused, an update takes 10 ms if it can be quick, and otherwise 30 in place of 50.
A replica that's just back, by a restart or a `heal`, holds an update up only if the majority needs
it, and then the update waits for it to catch up.

Until a scenario first excuses a replica, a sender waits its whole 30 ms for a quick receipt, even
once every replica has replied. After a later `excuse none`, it waits for every replica's reply, and
no longer. `random` never excuses a replica.

## Writing a scenario

Each line is a time in milliseconds and an action, and times never go down. A line ends with LF,
CR LF or CR, in any mixture. One that begins with `#` is a comment. Only a whole line can be, so
after a step, `#` is an ordinary word. The replicas are `r0`, `r1` and so on. There are five unless
`--replicas` gives another number, from 1 to 255.

| Action | What it does |
|-|-|
| `note FARMER TEXT…` | Adds a note |
| `set FARMER FIELD VALUE` | Sets a field of the profile to one word |
| `read FARMER notes`, `read FARMER FIELD` | Reads a record |
| `profile FARMER` | Reads every field that's set, as they stood at one moment |
| `profile FARMER FIELD…` | The same for just these fields, set or not. None may be named twice |
| `change FARMER FIELD FROM TO` | Sets the field if it holds FROM, where `-` means unset |
| `crash r2`, `crash leader` | Stops a replica, or the one that led last |
| `restart r2`, `restart all` | Starts replicas that have crashed |
| `excuse r3 r4`, `excuse none` | Excuses just these replicas, until the next `excuse`. Updates that are sent meanwhile don't wait for them |
| `split r0 r1`, `heal` | Cuts these replicas off from the others, until `heal` or the next `split`. Senders reach both sides |
| `lag r2 40` | Adds 40 ms to each packet sent to r2 from now on |
| `jitter 4` | Adds up to 4 ms to every packet |
| `loss 10`, `repeat 10` | Loses 10% of packets, or repeats them up to 300 ms later |

A note's words are joined by single spaces. Characters that could disturb a terminal, such as
direction marks, print as U+FFFD.

A packet takes 5 ms. A run ends 5 simulated seconds after its last step or answer, whichever is
later. It lists any operation that's still unordered, and any that's still waiting, as in
`Unanswered when the run ended at 5010 ms: #1`.

## What a run costs

Logs are never trimmed, and each recovery sends them whole, so `random` takes about 10 seconds and
400 MB for 100,000 operations with 100 failures. It spreads them over many farmers. These scenarios
cost more, and each takes four times as much at twice the size:

| Scenario | Cost | Why |
|-|-|-|
| 50,000 sets of one field, with a read after each | 10 s | Each answer replays the record's log |
| 40,000 updates to one record at once, all slow | 20 s | Each ordering scans the arrival list |
| 10,000 operations that pile up in a 100 s outage | 15 s | Each is sent again every 60 ms |

Answers share their notes, so a busy record's memory only doubles at twice the size. 16,000 notes
for one farmer, with a read after each, take 70 MB and 2 seconds. The time still goes up fourfold,
since each answer is worked out and audited in full.

A field's value isn't shared in that way. Every read of a field keeps copies of its value, so a
100 KB value that's read 5,000 times takes 974 MB with `--summary`, and more with the timeline.

Adding `--profiles 10000` to that random run adds about 20% to its time and 15% to its memory. A
profile replays each covered field's log as a read does, and its answer holds a copy of each value.
One of 50,000 fields takes about a second.

A slow replica adds little memory, since only a few copies of anything are on their way to it. The
16,000 notes, and then a leader crash with `lag r4 30000`, take 110 MB. If senders have to wait for
the slow replica, they go on asking the others every 60 ms, and that takes time. With `lag r0 3000`,
those notes or the 50,000 sets, 40 ms apart, take two or three times as long. If thousands of
updates to one record are sent within the lag, the table's second cost comes on top.

Heartbeats are played even when nothing else happens, so a simulated day takes about 3 seconds. An
outage in which nothing is waiting costs about the same.

## What's proved, checked and tested

The compiler proves that no answer is wrong and that no acknowledged update is lost, within the
limits below. That every operation gets an answer, and how soon, is only tested.

**These rules are proved of a whole cluster,** in src/safety.stet. They hold for every cluster size
and every run of the replicas' real rules, whichever replicas crash and restart, and whichever
packets are lost, repeated or delayed.
- A read or a conditional change reflects every update to its record that was acknowledged before it
  began.
- Recovery keeps every acknowledged update. From the view that acknowledged it on, no replica's log
  puts it after an operation on its record that was sent later than its receipt.
- A slow answer, other than a profile, is just what the operations ahead of it add up to. No slow
  answer is given until a majority has stored those and the operation itself, in its leader's view,
  and every later view's log begins with the same.
- A profile shows every covered field that's set, and no other, as its leader's logs had them at one
  moment between its sending and its answer. It reflects every update to them that was acknowledged
  before it began. If it reflects an update, it reflects every covered one that was acknowledged
  before that was sent.
- A profile isn't answered until a majority has stored each field as it's shown, and every later
  view's logs begin with the same. No question that's sent after its answer sees an earlier state of
  those fields, and nor does a profile with a later moment.
- The replicas of one view agree on each record's order. Nothing is in it twice, and nothing is in
  it that a sender didn't send for that record.

**These are proved of each sender and replica:**
- A sender never offers a read, a profile or a conditional change on the quick path, and never
  counts one as quick. What may go that way is answered with a bare receipt, whatever is stored.
- An update gets a quick receipt exactly when its sender has heard, within one view, that a large
  quorum with the leader filed it at one place, or that every replica filed it. Excusing doesn't
  change that, but no receipt is quick once the sender has turned to the leader. It's proved that a
  large quorum is enough to be safe. That it's 4 of 5, and not all 5, is only tested.
- A sender only counts replies that it got, and the latest from each replica. A slow outcome is the
  answer that it was sent.
- A sender on the quick path is ready to go ahead exactly when it has been told who is excused, and
  all the others have filed its update or declined it. A replica only declines between views. That
  a sender is told the right ones, and then turns to the leader on time, is only tested.
- The reason that a sender gives for its path is true of its request, or of the replies that it had
  counted when it took that path.
- Filing an update orders nothing. Within a view, a leader's log for a record only grows when it's
  asked to order something on that record, or for a profile that covers it.
- A replica ignores a message from an earlier view. Its logs only grow within a view, and once it
  has reported for a later view it stores nothing more for an earlier one.
- A leader that restarts moves on to the next view, even if it was still gathering reports.

**Those proofs have limits.** They take it that a replica keeps its view, logs and arrival lists
through a crash, that the network doesn't forge or alter a packet, and that no sender crashes or
reuses an id. The simulator is written that way, but that's only tested. One wiped disk and a leader
crash could lose an acknowledged update, and an update that reused an id would get a receipt and be
dropped. Senders aren't part of the cluster's proof, which counts an operation as acknowledged once
the replicas have sent the replies that a sender is proved to need. The proofs say that no answer is
wrong, and not that one is ever given, or that nothing panics.

**These are checked in every run,** by an audit of each recovery and of the final order:
- Nothing that was answered is lost, repeated or on the wrong record.
- Nothing is put behind an operation on its record that was sent after its answer. Operations that
  overlap may go in either order, whichever was sent first.
- Every answer fits the final order. A profile fits if its fields can all have had the values shown
  at one moment while it waited, and it shows no field that it doesn't cover.

It's proved that an audit which finds nothing means all this of the calls and orders that it was
given, and that the exit code is 1 if any audit finds something. That every recovery is audited,
with the right calls and orders, and that the summary prints the findings, is tested by harming a
run on purpose. The audit also finds a profile that shows an earlier state than one taken before it,
which is only tested.

**These are only tested:**
- Every operation is answered once the faults are mended, or while a majority is up on a network
  that's only slow.
- An update is quick when it can be.
- On a sound network, with the leader and a majority up and the rest excused, an update takes 30 ms
  at most. So it does while excused replicas come back, if the majority doesn't need them.
- A profile takes 20 ms, and no place in a field.
- A record's memory grows in step with its notes and reads.
- A slow replica, a leader that hears late or an idle outage adds only so much to a run's cost. The
  tests count packets, bytes and time, and the figures for peak memory were measured by hand.
- A leader is replaced, and a run ends, when it should.
- The simulated network, the scenario files and the random mix work as they're described here. The
  printed timeline tells what happened, and sorts a profile's fields.

The tests play over two thousand storms of crashes, splits, loss, delay and repeats, and a separate
model searches for an order that explains every answer.

## Where things are

The rules of senders and replicas use no clock or network. A sender's are in src/sender.stet, with
all its timing, and src/excusing.stet says whom it waits for. A replica's are in src/replica.stet,
src/profiles.stet and src/view_change.stet. They're built on src/quorum.stet, src/record.stet,
src/progress.stet, src/cuts.stet, src/waits.stet, src/pacing.stet and src/recovery.stet.
src/answers.stet keeps a leader's answers for requests that are repeated, and src/notes.stet lets
answers share their notes. src/simulator.stet drives them all over src/network.stet, and
src/audit.stet and src/moments.stet check what they did.

src/promises.stet says what one step of a replica may do, in `can_become`, and the replica's code is
proved to keep to it. src/safety.stet proves the cluster's rules from that alone, with its lemmas in
src/proofs/. So a change to the code that keeps `can_become` needs no change to those proofs.

A module's tests are beside it. Tests of whole runs are in src/ too, grouped by subject in
paths.tests, leaders.tests, profiles.tests, excusing.tests, lag.tests, ending.tests, memory.tests,
idle.tests and storm.tests. Shared helpers are in helpers.tests and playing.tests. `stet prove`
proves the claims, and `stet test --scripts` runs the tests and the scripts in test/. The scripts in
slow/ are too slow for that, so run them by hand.
