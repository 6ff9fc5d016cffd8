# Reviews

Bugs 1 to 4 and the bare CR have since been fixed, and the owner has settled the other questions.

## 2027-01-09, of 7e6b74b

Two bugs, one of memory and one of timing. I saw no wrong answer, lost update or panic.

**Tried:**
- 20,000 drawn scenarios on 1 to 9 replicas, with every action. All were answered once mended, and
  passed the audit. A checker of my own found an order that explains the printed answers in 18,466,
  and gave up on the rest as too large. Those with no `excuse` print what they did before it came.
- 20,000 more on a sound network, with replicas going away and coming back, timing each note.
- 300 `random` runs, and replaying `--print-scenario`.
- Odd files: empty, a BOM, CR LF, control characters, bad UTF-8, huge numbers and a folder.
- A million notes, 100,000 profiles, 10,000 failures, 255 replicas, and long lags on large runs.

### Bug 1: a slow follower and one leader crash take gigabytes

    { seq 0 15999 | awk '{ print 40 * $1, "note amina aphids in plot", $1
                           print 40 * $1 + 20, "read amina notes" }'
      printf '640000 lag r4 30000\n640000 crash leader\n700000 heal\n'
    } | tmp/main run - --summary

**Right:** 500 MB at most, which is NOTES.md's limit for 16,000 notes with a read after each. The
last three lines add no operation, and a lag isn't among the costs that README.md gives and the
owner accepted. With `lag r4 0` it takes 139 MB and 4 s.

**Seen:** 6.3 GB and 21 s. With `lag r4 3000` it takes 717 MB, and NOTES.md's other case, 50,000
notes with a read after every tenth, takes 1.3 GB. A long lag does it with no crash too:
`0 lag r4 60000` ahead of the scenario from `random --operations 20000 --failures 0` takes 2.6 GB in
place of 48 MB.

### Bug 2: an update takes 50 ms, though all that are away are excused

    0 crash r0
    0 crash r4
    0 excuse r0 r4
    500 restart r4
    500 excuse r0
    510 note amina rust
    510 read bao crop

**Right:** a receipt within 30 ms, as the ticket asks on a sound network with the leader and a
majority up and the rest excused. NOTES.md's exception is for a majority that needs the restarted
replica, and then a read waits too. Here r1, r2 and r3 are a majority, and the read takes 20 ms.

**Seen:** `#1 SLOW in 50 ms -> receipt (3 of 5 replicas replied in time, and it needed 4)`. It
happens to notes sent from 501 to 510 ms. The limit is also missed with no restart:
- `0 crash r4`, `0 excuse r4`, `0 split r0`, `200 heal`, `210 note amina rust` takes 50 ms.
- `0 crash r3`, `0 crash r4`, `0 excuse r3 r4`, `0 split r2`, `10 read amina notes`, `101 heal`,
  `101 note amina rust` takes 44 ms.

### For the owner to decide

- **Excusing a replica that's up can make updates slow** (NOTES.md's open question). In the mix of
  `random --operations 1000 --failures 0`, 22 of 762 updates are slow. With `excuse r3 r4` it's 93,
  and with `excuse r0` it's 132.
- **The ticket's 30 ms has no exception for a restart,** but NOTES.md makes one, for a majority that
  needs the restarted replica. Is that wanted, and should it go for a `heal` too?
- **A profile can go unanswered where a read is answered.** Under `loss 50`, one of 200 freshly set
  fields took 1,150 ms, and a read of another field 185. Under `loss 70`, only the read was answered
  before the run ended. NOTES.md allows it.
- **A comment after a step is read as part of it.** `20 profile amina # all of it` asks for the
  fields `#`, `all`, `of` and `it`, and shows none of amina's. README.md only offers whole-line
  comments.

A late-hearing leader and each record's own order behave as NOTES.md says, and the owner has settled
both. No scenario can wipe a disk, crash a sender or reuse an id, so I didn't try those.

## 2027-01-09, of 24a5b80

A second review of the same code, which looked where the first didn't. Two more bugs, both of
running time. I saw no wrong answer, lost update or panic. Bugs 1 and 2 above are still open.

**Tried:**
- 30,000 drawn scenarios on 1 to 21 replicas that are never mended. They end with a bare majority in
  touch, on a network that's still slow. Every operation was answered, and the audit passed.
- A checker of my own on those timelines. Each ordering has a cause on its own record (rule 6), no
  quick update vanishes, and the times, counts, medians and `Still unordered` fit the timeline.
- Time and memory of three large workloads under 14 faults each, such as a leader that's cut off or
  hears late, heavy jitter, and outages that begin once the logs are long.
- The costs that README.md gives for its table, `random`, `--profiles` and an idle day. They hold.
- The options' limits, extreme seeds, a full or closed output, a link, the program piped into
  itself, and notes in other scripts.

### Bug 3: ten idle minutes without a majority take a minute and a half

The power fails after the last answer. Two replicas come back at once, and the rest ten minutes on.

    { tmp/main random --operations 20000 --failures 0 --print-scenario
      printf '210000 crash r%s\n' 0 1 2 3 4
      printf '211000 restart r0\n211000 restart r1\n810000 restart all\n'
    } | tmp/main run - --summary

**Right:** under a second. With `restart r2` in place of `restart r1` it takes 0.3 s, or 0.5 s for
an outage of an hour. The outage that README.md gives and the owner accepted is one in which
operations pile up, and here none is waiting. It gives idle time as 3 seconds for a whole day.

**Seen:** 92 s, with the right answers. An outage of 20 minutes takes 180 s, and half the operations
take 35 s. It's as slow if the steps from `printf` are `210000 crash r4`, `210000 split r0 r1`,
`210000 crash r0`, `211000 restart r0` and `810000 restart all`. Unlike bug 1, it needs no lag, and
memory stays near 105 MB.

### Bug 4: a leader that hears late makes a busy record over 30 times slower

    { echo '0 lag r0 3000'
      seq 0 15999 | awk '{ print 40 * $1, "note amina aphids in plot", $1
                           print 40 * $1 + 20, "read amina notes" }'
      echo '700000 heal'
    } | tmp/main run - --summary

**Right:** seconds. README.md gives 2 s for these operations, and the lag is NOTES.md's own example.
With the same lag, 20,000 random operations take 10 s. The owner accepted that each answer replays
its log, and that waiting senders ask again, but at 10 s and 15 s, and not the two multiplied.

**Seen:** 67 s, with the right answers. README.md's 50,000 sets with a read after each take 11 s
without the lag. With it, I stopped the run after 7½ minutes.

### For the owner to decide

- **A large cluster can end unanswered with a majority up.** With `--replicas 255` and r0 to r126
  crashed, a note needs 10,180 ms, so the run ends at 5,000 without it. NOTES.md allows it.
- **A receipt's place counts reads too.** After one note and two reads, the next note is filed at
  place 3, so its sender can tell how often the record was read. NOTES.md says that isn't stored
  data.
- **A file whose lines end in a bare CR is read as one line,** with no warning. If it begins with a
  note, the other steps become that note's text. If it begins with a comment, nothing is played, and
  the run says that no rule was broken.
- **A note isn't always shown as it was written.** Tabs and runs of spaces become one space, and the
  right-to-left mark that Arabic or Hebrew text may hold is printed as U+FFFD. Neither README.md nor
  NOTES.md says so.
