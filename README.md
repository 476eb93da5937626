# lategate

lategate works out how long each car stayed in a parking garage, from gate reports that may be late,
lost or repeated. It's a simulation: you give it a script of cars and faults, or it makes them up,
and it prints what the garages' operator would have seen. Use it to see when a stay can be trusted,
what late evidence does to it, and which gate is holding things up.

## The words that it uses
- An **event** is a car's entry or exit. A **gate** records events, and sends them over the network
  to its garage's **reconciler**. Gates and reconcilers are the **nodes**, and any of them may
  crash.
- The reconciler pairs each exit with the entry just before it, for the same plate at the same
  garage. What it concludes is a **finding**. That's a **stay**, a `no exit` if the car entered
  again without leaving, or a `no entry` if it left without having entered.
- Every 30 seconds a gate sends a **watermark**, which is its word that it has reported everything
  before a certain time. The gate **vouches** for the time before that, once the watermark and all
  that it covers have reached the reconciler.
- A finding is **final** once every gate at its garage vouches for its time, so one silent gate
  keeps the whole garage waiting. It then gets a numbered line in the garage's **ledger**.
- A **slip** is an attendant's handwritten note of an event, which is keyed in later. An **edit** is
  an attendant's word that a recorded event was wrong.
- A final line is never rewritten. If a slip or an edit contradicts it, the ledger gets a
  **correction**, which is a new line that points back to it.

## A first run
The script examples/morning.txt follows one car:

    garage harbor on r1 has north south   # one garage, its reconciler and its two gates
    08:00 north entry AB123
    08:30 south cut until 09:00           # the south gate can't be heard for half an hour
    08:45 north exit AB123
    10:00 south exit AB123 written 08:20  # a slip for 08:20 is keyed in at 10:00

Build the program, and play that script:

    stet build
    tmp/main play examples/morning.txt

This is all that it prints:

    08:30:00  gate south loses its link until 09:00:00
    08:40:00  HELD UP at harbor by gate south: no watermark since 08:29:30, 0 events wait for it
    09:00:44  harbor #1  stay      AB123  in 08:00:00 north, out 08:45:00 north
    09:01:00  gate south has caught up
    10:00:39  harbor #2  CORRECTS #1
                was  stay      AB123  in 08:00:00 north, out 08:45:00 north
                now  stay      AB123  in 08:00:00 north, out 08:20:00 south (handwritten)
                now  no entry  AB123  out 08:45:00 north

    Still unmatched
      harbor #2  no entry  AB123  out 08:45:00 north

    At 11:04:00
      garage  final before  stays  no exit  no entry  corrections  parked  waiting  to arrive
      harbor      11:03:00      1        0         1            1       0        0          0

    Messages: 2665 sent, 337 lost, 233 repeated
    The audit passed.

The north gate saw the car leave at 08:45, but its stay wasn't final until the south gate was heard
again. The slip then showed an exit at 08:20, so line #2 corrects line #1, and the later exit is
left unmatched.

By default the network loses a tenth of the messages, repeats a tenth of the rest, and takes up to a
minute. The same `--seed` always gives the same run.

## Running it
`play` runs a script, and `run` makes up the traffic and the faults. Here are some more to try:

    tmp/main play examples/harbor.txt                 # a whole day, with each kind of trouble
    tmp/main play examples/harbor.txt --until 10:00   # stop while a gate is silent
    tmp/main run                                      # made-up traffic and faults
    tmp/main run --quiet --silence G2.1               # one gate goes silent for good
    tmp/main run --misread 10                         # some plates are misread, and amended later
    tmp/main run --quiet --seed 7 --visits 5000 --loss 40 --crashes 100
    tmp/main run --help

The output begins with a timeline. Then it lists what's unmatched, which cars are still parked and
what isn't final yet. It ends with a summary, which is all that `--quiet` prints. That has each
garage's totals, and who is holding things up. A car whose exit was missed stays under "Still
parked" until it comes back. In the totals, `waiting` events are at the reconciler, and those
`to arrive` are still at a gate.

The program audits each run, which means that it checks the ledgers against what the nodes saved. It
exits with 0, or with 1 if that audit fails, 2 for bad input and 3 if output was lost.

A run may end no later than 10000:00:00. Without `--until`, it ends an hour, plus four times
`--max-delay`, after the last thing that happens. One that would end past the limit is refused as
bad input before it starts. A script may have later times, if `--until` stops short of them.

### Scripts
A script has these lines. Declare a garage before you use its names. Times may have seconds, and
hours go on past 24. An outage with no `until` never ends.

    garage harbor on r1 has north south     # a garage, its reconciler and its gates
    08:00 north entry AB123
    11:00 south exit AB123 written 09:10    # a slip for 09:10, keyed in at 11:00
    09:00 south cut until 10:00             # the gate runs, but its link is down
    09:30 north crash until 09:45           # a gate or a reconciler
    07:55 r1 crash before-saving until 08:05    # at its next write; or after-saving
    12:00 north void exit AB123 at 08:20
    12:05 north amend entry AB1O8 at 08:00 to AB108

A `#` starts a comment at the start of a line, or after any kind of space. Straight after other
text, as in `TEMP#1`, it's bad input. Inside a comment it's ordinary.

A plate is bad input, in an edit too, if it has a character that Unicode calls default ignorable,
such as a zero-width space. Those are invisible, so the message gives the first as, say, U+200B.

### Who is holding things up
A gate is reported in the timeline, with `HELD UP`, once its reconciler has run for ten minutes in
all since the time that the gate vouched for.

In the summary, "Held up" names each gate that something is waiting for, or that was reported and is
still behind. Whoever is furthest behind comes first, at whichever garage.

While a reconciler is down, it's named in place of its gates. For a minute after it restarts, it's
named in place of those that haven't vouched up to the restart, unless they were reported and are
still behind:

    g by reconciler r: it restarted at 10:00:05

**On a slow or lossy network, a sound gate can still be named** after that minute, or be reported
if its reconciler keeps restarting.

**A reported gate can be named though it has caught up.** If it did so just before its reconciler
crashed, and the operator hadn't yet been told, it may be named until it's heard again.

**A gate that keeps restarting can hold up its garage,** even if it's running most of the time. Cars
that pass while it's down go on slips, and it sends no watermark until those are keyed in, five
minutes after a restart. They miss that turn if it's down again, or restarts in that very second.

### Edits
`void` and `amend` are edits. Each names an event by direction, plate and second, whichever gate of
the garage saw it. A void strikes the event out, and an amendment also adds it under the new plate.
An edit travels and is counted as an event is, and takes effect once every gate has vouched past the
edit's own time. It then gets a line, and so does each finding that it corrects. For example, an
amendment that puts a misread exit right adds these lines to the timeline:

    12:00:31  harbor #3  amend     AB1O8  out 09:00:00 to AB108, made 12:00:00 north
    12:00:31  harbor #4  CORRECTS #1
                was  no entry  AB1O8  out 09:00:00 south
                now  withdrawn
    12:00:31  harbor #5  stay      AB108  in 08:00:00 north, out 09:00:00 south (amended)

If the garage doesn't hold the event by then, the line ends ": no such event", and nothing changes.

If it does, but an amendment's new plate has that event too, nothing says whether they're one car or
two. So again nothing changes, and the line ends ": AB108 has that event already". **Where they
really are one car, use a void** for the wrong one.

Reporting a struck event again doesn't bring it back. So **a mistaken void is made good by a slip
for a neighbouring second,** such as `12:30 north exit AB123 written 08:20:01`. A mistaken amendment
can be amended back. But a slip of that very event under the new plate, if it comes after the
amendment, is taken for a repeat. If that was a second car, amending back leaves it without the
event.

`run --misread N` records N percent of events under a wrong plate, such as BAD001, and amends each
between ten minutes and six hours later. The traffic is otherwise the same.

### Double reads
A camera sometimes reads one car twice, which leaves a false `no exit` or `no entry`. With
`play --double-reads N`, a gate ignores a read if the last one that it kept of that plate was in the
same direction, and from 0 to N seconds before. N is a whole number up to 60, and the default of 0
ignores nothing. A double isn't saved, sent or counted, and starts no N seconds of its own. The
timeline shows it at its own time, with the time of the kept read:

    08:00:02  gate north ignores a double of AB123 in 08:00:00

Each gate goes by its own reads alone, so **keep N shorter than a car needs to leave by another gate
and come back.** Otherwise its second entry is ignored.

A `written` slip is never ignored, and doesn't count as a kept read. Edits have no bearing on what's
ignored, and nor do crashes: a car that's read twice at a crashed gate goes on one slip.

## How it works
The code has one name for each of these. A *passage* is one gate's account of an event. A *record*
is what a gate logs, which is a passage or an edit. A *report* is a gate's message, which is a
record or a watermark. A *step* is one thing that the simulation does.

- **A camera** (src/camera.stet) picks out the doubles before its gate records anything. What it
  remembers outlasts the gate's crashes.
- **A gate** (src/gate.stet) numbers each record, saves it in its log and sends it. Its watermark
  says "everything before this time is among my first N records".
- **A reconciler** (src/reconciler.stet) saves each new report in its journal, and answers a
  watermark by asking for the records that it lacks. Passages wait (src/garage.stet) until every
  gate's feed (src/feed.stet) is complete past their time, and are then paired (src/pairing.stet)
  into a ledger that only grows (src/ledger.stet).
- **An edit** (src/edits.stet) is logged, sent and kept waiting like a passage. When the gates vouch
  for more time (src/settling.stet), the passages that are due are gathered (src/batch.stet), the
  edits that are due act on those and on the ledger, and then what's left is paired.
- **After a crash,** a gate reads its log back. Cars that passed meanwhile are on handwritten slips,
  and it sends no watermark until those are keyed in. A reconciler replays its journal of reports,
  which gives the same lines again, since it shows no line before the report behind it is saved.
- **The operator's side** (src/operator.stet) has the timeline, the alerts and each reconciler's
  running time (src/uptime.stet), so those outlast every crash.
- **A run** (src/simulation.stet) takes one step at a time, in a world that hosts the nodes
  (src/world.stet). From its outcome (src/outcome.stet), src/blame.stet decides who is holding
  things up, src/display.stet words it all, and src/audit.stet checks it.

Each module's tests are beside it. The tests of whole commands are in src/main.tests and, by topic,
in src/commands/. `stet prove` checks the proofs, and `stet test --scripts` runs every test.

Logs and journals are never trimmed, and a restart replays the whole journal. A million visits over
a week take about 30 seconds and 3.3 GB, and `run --until 10000:00` about 5 seconds and 1 GB.

## What you can rely on
These are proved, for any script, network and crashes:
- **No stay is final too soon.** It waits until every gate at its garage vouches for its exit.
- **A final line is never changed,** even by a crash. What contradicts it gets a correction.
- **The ledger counts no event twice,** however often it's reported.
- **An event that its reconciler has saved is never lost.** Only an edit can strike it out.

These are only tested:
- Every event does get through to its reconciler in the end.
- Crashes and network faults alone cause no correction.
- The right gates are named as holding things up.
- A script is read correctly, and the results are printed correctly.

The rest of this page gives the details.

## What's proved
For each garage, whatever reports reach its reconciler and in whatever order:
- No event is in a final line until every gate at its garage vouches for its time. None is kept
  waiting after that, and waiting events are paired oldest first.
- No line is changed or removed. Every finding that's contradicted gets a correction, which points
  to the earlier line that stated it.
- Only late evidence or an edit causes a correction. Late evidence is an event that arrives after
  every gate has vouched for its time, and the correction includes it. An edit's correction is about
  the car whose event it struck, or includes the amended event.
- An event that has arrived is either waiting or final, and counts once, even if it was recorded
  twice. It stays until an edit strikes it, and then only an amendment brings it back.
- No event is made up, and an amended one keeps its time, direction and gate.
- An edit that has arrived gets one line, exactly when every gate vouches for the edit's own time.
  Edits that become final together go by time, and then by gate as declared.
- An edit finds its event exactly if that's waiting or final at its turn. It then strikes just that
  event, and adds just the amended one. If it finds nothing, or the new plate has that event too,
  waiting or final, it changes no event.
- No amendment changes how many events the garage holds, waiting or final. Only a new event adds
  one, and only a void takes one away.
- Read with their corrections, the lines give each finding that follows from the final events once,
  and no other. Each final event is in just one finding, except the entry of a car that's still
  parked.
- A watermark is answered with a request for exactly the records that it covers and that are
  missing.
- A holdup's numbers are right: how many events and edits wait for the gate, its newest watermark,
  and how many of that watermark's records are missing.
- A gate counts as overdue exactly when its reconciler's running time comes to ten minutes, since
  the time up to which the gate has vouched.

For a reconciler:
- Each report goes to its own garage, and leaves the others as they were.
- It saves a report exactly when that's new, and one that isn't new changes nothing.
- Restarted from its journal, it has the very same garages: the lines, the waiting events and edits,
  and what each gate has sent.

For a gate: it restarts with its whole log, and recording only adds to that. A watermark names its
own gate and counts the whole log, and a record keeps its number when it's sent again.

For a script that's accepted: each plate, in an edit too, is a whole word of the script, put in
capitals and with its accents composed, and has no default ignorable character.

For the simulation, on any scenario, network and crashes:
- Between steps, each running node's log or journal is exactly what's on its disk, and disks are
  only added to. A gate sends no record that it hasn't saved.
- A gate sends no watermark while it has a slip that isn't in its log.
- A report that reaches a running reconciler is taken in, unless the reconciler crashes on it. A
  journal gets nothing but reports, just as they arrived.
- A reconciler waits for as many gates as its garage has in the scenario.
- A reconciler's running time goes from each start to the next crash. A spell that a crash ended
  counts exactly if it lasted at least a minute.
- The operator is shown a line only once a restart would give it back. By the end they've been shown
  every line of every ledger, once, in order and under its own number, and no other.
- An event or edit that reaches its gate goes in the log or on a slip, unless it's a double. A slip
  is kept until it's in the log.
- A read is ignored exactly if it's a double of the last read of that plate that its own gate kept.
  The kept read is then in that gate's log or on a slip. No crash, edit or `written` slip has a
  bearing on what's ignored, and with an N of 0 nothing is.
- A double is shown once, when it reaches its gate, and changes nothing else. Nothing else is shown
  as a double.
- No run goes past 10000:00:00. One is refused for its length exactly if its end is later than that,
  and then exits with 2 and prints nothing to standard output. Working out that end from the
  scenario is only tested.
- A run exits with 0 only if the audit of that very run passed, with 1 if that failed, and with 3 if
  a write of its output failed.

### Where the proofs stop
- They don't show that every car is counted. They say what happens once an event reaches its gate,
  and once a report reaches a running reconciler. That each does get there, on time and unchanged,
  is only tested.
- They take plates, times and N as given. Apart from that one rule for plates, reading those from a
  script or an option is only tested. That includes which word is the plate, which spellings are the
  same plate, where a comment starts, and which scripts are refused.
- A line or a double counts as shown once it's in the simulation's list for the operator. Printing
  that list is only tested, and so are the alerts, the totals and which gates get the blame.
- They cover calls that return, and so don't rule out a panic or running out of memory. `stet prove`
  lists `Garage.after` and `new_garage` as assumed to return. Those only repeat, for the proofs,
  calls of `Garage.receive` and `Garage.new` that the reconciler makes.
- A crash is the simulated kind, which saves a record whole or not at all.

## What's checked on every run
The audit has its own pairing and its own reading of the watermarks. From the disks and from what
the operator was shown, it checks that no line came too soon, that a restart gives back the same
lines, that each record in a journal is the one in its gate's log, that each edit that was due took
effect once, in turn and with the right result, and that the ledgers are exactly the pairing of the
events that had become final, as edited. It doesn't look at the script or the traffic, so it can
pass though an event never arrived.

## What's only tested
- That slips are keyed in, and that every recorded event gets through to its garage in the end. The
  tests crash each node around each step of a stay, and compare whole stormy runs with what the cars
  really did.
- That crashes and network faults alone cause no correction and no wrong line. In drawn runs, some
  stopped midway, the final lines and the watermarks are compared with what the cars did.
- That crashes, network faults and `--misread` don't change the stays that a settled run ends with.
  Drawn scripts full of edits are compared with a plain reading of the script, and misread traffic
  with what the cars did.
- That edits go before the events that become final with them, that an amended event takes the
  struck one's place among those, and the order of an edit's corrections.
- That edits with the same time and gate go in script order, and that those that are alike are one.
- That reads take their turns by time and then in script order, that `--double-reads` sets the
  scenario's N, and that crashes and network faults don't change the stays with it on. Drawn runs
  are compared with the same script with its doubles deleted, and with its crashes deleted.
- That a gate's watermarks resume after its slips, and when.
- When the operator is alerted, which gates and reconcilers the summary names and in what order, its
  totals, and all else that's printed.
- The network, the timing of crashes, the scripts, the made-up traffic, and the audit itself.
