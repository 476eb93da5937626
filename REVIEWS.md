# Reviews

## 2027-01-07, at 9dd5553
Three bugs, all at the edges. I found none in pairing, finality, recovery or `--double-reads`.

### What I tried
- 30,000 drawn scripts against a model of my own. They were unsorted and full of ties, with slips,
  edits, double reads, cuts and overlapping crashes, on good and bad networks. The findings, edits,
  doubles, line numbers and totals all matched. Each was also stopped midway, and passed its audit.
- Odd text: a byte order mark, CR LF, keywords as names, invisible characters, and 12,564 letters
  typed both composed and decomposed. Also a script's events twice, a link, a folder, an empty file,
  the program's own output, and the options at and past their limits.
- Reconcilers that keep restarting, and each gap that README.md or NOTES.md names in the rules.
- Size: 1,000 garages, 500 gates, a year, 99% loss, delays of 100 hours, and 300,000 visits behind a
  silent gate. The slow cases are under "For the owner to decide".

### Bugs
**1. An invisible character in a plate loses the stay, with no warning.** This exit ends in a
zero-width space (U+200B), as text that's pasted from a web page can:

    printf 'garage g on r has a\n8:00 a entry AB123\n9:00 a exit AB123\342\200\213\n' | tmp/main play -

- Right answer: one stay, or else bad input, as a left-to-right mark (U+200E) already is. The plates
  have the same letters, and NOTES.md says that any kind of space separates words.
- What it did: `no entry  AB123`, with `AB123` under "Still parked", and exit 0. The two plates print
  alike. `9:30 a void exit AB123 at 9:00` gets "no such event", and `--double-reads` misses such a
  double. U+FEFF, U+2060, U+00AD, U+200C, U+FE0F and U+3164 lose the stay too.

**2. Amending a mistake back can take away another car's stay.**

    garage g on r has a b
    8:00 a entry AB123
    8:00 b entry AB128
    9:00 a amend entry AB123 at 8:00 to AB128
    9:10 a amend entry AB128 at 8:00 to AB123
    10:00 a exit AB123
    10:00 b exit AB128

- Right answer: both stays, since README.md says "A mistaken amendment can be amended back".
- What it did: `no entry  AB128`, and a stay for AB123 that begins at gate b, which it didn't use.
  Neither edit's line hints at the loss, and a slip for the lost entry at 8:00 is dropped.
- Each step does follow the rules for edits in NOTES.md, so it's those or README.md's promise that
  has to give. It needs two cars in one second, which is easy in a script that gives only minutes.

**3. Sound gates are blamed for their reconciler's outage.** Play this with
`--loss 0 --repeat 0 --max-delay 1s --until 10:00:20`:

    garage g on r has a b
    7:59:50 a entry X
    8:00 r crash until 10:00:05

- Right answer: no gate is blamed, by rule 6. Both sent every watermark, on a perfect network.
- What it did: "Held up" has `g by gate a: no watermark since 07:59:30, 1 event waits for it`, and
  the same for b. With `--quiet`, nothing mentions the reconciler. It clears by 10:00:31.

An alert can do the same. Give one gate `8:01 a entry X` and `8:02 a exit X`, and add
`8:00 r crash until 8:04` and its like every five minutes, up to `8:55 r crash until 8:59`. With
`--loss 0 --seed 24`, it prints `08:49:00  HELD UP at g by gate a: its watermark of 08:44:00 covers
1 missing event`. Three seeds in 100 alert, and none does without the crashes.

NOTES.md's lesser rules allow both ("however briefly", and ten minutes in all), but rule 6 is one
that must always hold.

### For the owner to decide
These look deliberate, or are documented, but each could hurt a user.
- **A late slip for a voided event vanishes.** After `9:30 a void exit X at 9:00`, the line
  `10:00 b exit X written 9:00` shows nowhere and is in no total. The car stays parked.
- **An edit that's timed before its slip depends on the network.** With `8:00 a entry X`,
  `9:00 a void exit X at 8:20` and `9:00:40 b exit X written 8:20`, the stay stands on seeds 1 and 2,
  and is withdrawn on 3, 4 and 5. A cut link can flip it too.
- **A silent gate can go unreported for hours.** With a reconciler that ran for 50 seconds of each
  minute from 8:00 to 10:00, a gate that was cut at 7:59 was first reported at 10:08.
- **`--double-reads` can drop a real entry.** With 60, a car that enters by a at 8:00, leaves by b at
  8:00:20 and is back by a at 8:00:50 loses its second stay. README.md warns of this.
- **A double at a crashed gate is ignored,** though the kept read is shown as "(handwritten)" and the
  ticket says that a slip isn't a kept read. This is the open question in NOTES.md.
- **A car that goes in and out in one second is left parked,** with a `no entry` for its exit.
- **A `#` in a plate starts a comment,** so `TEMP#1` and `TEMP#2` are one car, and one's entry pairs
  with the other's exit.
- **Amending a backlog under one plate takes quadratic time.** With entries all read as `NOREAD`, and
  then amended oldest first, 10,000 take 0.4 s, 100,000 take 36 s and 200,000 take 153 s. Under
  plates of their own, 200,000 take 4 s. I don't count it a bug, since no garage would have so many.
- **Many crashes slow a long run,** since each restart replays the whole journal.
  `run --visits 100000 --hours 168 --crashes 1000` takes 32 s.

## 2027-01-07, a second review, at c6a09a9
Two small bugs. Each breaks a lesser rule in NOTES.md, and neither loses a stay or gives a wrong
one. The code hasn't changed since the review above, so its three bugs are still open.

### What I tried
- 20,000 drawn scripts on two garages, with slips, cuts and crashes but no edits, each stopped at a
  drawn second. The totals counted each event once and matched the lists, "Down" matched the
  timeline, and `--quiet` gave the same summary.
- 2,000 drawn `run` commands, each with and without crashes, cuts, loss and `--misread`. They ended
  with the same findings and parked cars, at the same gates.
- A restart in the same second as a car or the slips, gates that keep restarting, and the order of
  the summary with several garages behind.
- Odd ways to write a number, duration or seed, closed standard streams, a named pipe, UTF-16, and
  examples/harbor.txt cut short at every byte. Nothing panicked or failed its audit.
- Size: long delays and 99% loss under heavy traffic, and a year of alerts behind a silent gate.
  README.md's figures for a million visits hold. The costly case is the last one below.

### Bugs
**1. Slips miss their turn if a further crash ends just as they're due.** Play this with
`--loss 0 --repeat 0 --max-delay 1s`:

    garage g on r has a
    7:00 a entry X
    8:00 a crash until 8:01
    8:00:30 a exit X
    8:05 a crash until 8:06

- Right answer: the stay at 08:06:01, and no alert. NOTES.md has slips keyed in five minutes after
  the restart, "along with any from a further crash that's over by then". This one is over at
  08:06:00: the timeline has the restart then, and a gate with no slips sends that second's watermark.
- What it did: `08:10:00  HELD UP at g by gate a`, and the stay at 08:11:01. With `until 8:05:59`,
  it gives the right answer.
- The wait can repeat. With a crash of ten seconds every five minutes from 8:00 to 17:55, a slip for
  8:00:05 held up the whole garage until 18:00:31.
- NOTES.md makes an exception for a reconciler's check in such a second, but none for slips.

**2. The summary doesn't put the gate that's furthest behind first, if it's at a later garage.**

    tmp/main run --quiet --silence G3.1 --until 9:00 --visits 5000

- Right answer: "Held up" begins with G3.1, which has been silent for three hours. NOTES.md says of
  the summary's gates, "The one that's furthest behind comes first."
- What it did: G3.1 is fifth, after four sound gates whose watermarks are a minute old at most.
  With `--garages 50 --silence G50.1 --visits 20000`, it's 48th of 49, in the same words as the rest.
- The order does hold within each garage, so the owner may prefer to reword the rule.

### For the owner to decide
These follow the rules as written, but each could hurt a user.
- **A gate that keeps restarting can keep its slips all day,** even without bug 1's tie. Down for ten
  seconds in every 301, it held up its garage for ten hours, though it ran for 97% of them. Down for
  ten in every 299, it did so for five minutes. The alert says only "no watermark since".
- **Two cars that get the same wrong plate can't both be amended.** Take entries read as `NOREAD` at
  8:00:00 and 8:00:04. With `--double-reads 5`, the second is ignored, its amendment gets "no such
  event", and that car shows as `no entry`. Without the option, the same happens in one second, even
  at two gates.
- **An edit that's made again in the same second vanishes.** Amend A to B, B to A and A to B, all at
  `9:00` and one gate. The third gets no line, the entry stays with A, and B's stay is lost.
- **Edits in one second go by gate, and not as written.** With `has a b`, amend A to B at gate b and
  then B to C at gate a, both at `9:00`. The second gets "no such event", and C's stay is lost.
- **A car that passes in the second of a restart goes on a slip.** `8:00 a crash until 8:05` and
  `8:05 a exit X` hold the garage up for five more minutes, and bring on an alert.
- **A stay over midnight is split, with no warning,** if its exit is typed as `00:10` and not `24:10`.
  After `23:50 a entry X`, that gives a `no entry` and leaves the car parked.
- **The limit of 10,000 hours doesn't bound memory,** which grows with gates times hours.
  `run --garages 30 --gates 4 --hours 8760 --visits 1000` takes 85 s and 12.6 GB.
