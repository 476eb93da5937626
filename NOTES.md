# Notes

## Open questions about the spec
- **Should a slip that comes after an amendment be kept apart from it?** Amend AB123's entry at 8:00
  to AB128 by mistake, and then key in a slip for AB128's own entry at 8:00. That's a repeat, so
  amending back leaves AB128 with `no entry`. The ticket judges an amendment only at its turn, and
  makes this order an exception to rule 10, so it stays.
- **Is a gate "still behind" if it caught up just before its reconciler crashed?** If the crash came
  before the next check, the operator was never told that it had caught up. Here it counts as still
  behind, so just after a long outage it's named, and not its reconciler, until it's heard again.

## Rules that must always hold
1. **No stay is final too soon.** It waits until every gate at its garage has a watermark past its
   exit, and the events that those watermarks cover have arrived. Then it waits no longer.
2. **A final line is never rewritten,** not by late evidence, an edit or a crash.
3. **Late evidence gets a correction of its own,** which points back to the line that it corrects.
4. **No stay is lost,** whatever the network drops and whichever node crashes.
5. **No stay is counted twice,** however often it's reported, and no entry or exit is in two stays.
   The totals count each event once too, whether it's final, waiting or still to arrive.
6. **The operator is told which gates are holding things up,** and no other gate is blamed. A gate
   that stays silent is reported once its reconciler has run for ten minutes, and no gate is blamed
   for its reconciler's outages. On a slow or lossy network, that has the limit in README.md.
7. **Only late evidence or an edit causes a correction,** and never crashes or network faults alone.
   If no event is edited, `written` or made late by `--late`, no final line contradicts what the
   gates and their slips recorded, whenever the run stops.
8. **Each edit takes effect once, and never too soon:** when every gate at its garage has vouched
   past the edit's own time.
9. **Read with their corrections, the lines give exactly the pairing of the final events as
   edited,** and no entry or exit is in two findings.
10. **Crashes and network faults don't change the stays that a settled run ends with,** if no edit
    is timed before the script line of its event, and no amendment before a slip of that event under
    its new plate. Nor does `--misread`.
11. **Only a double is ignored,** and each one that's ignored is shown once.
12. **Without `--double-reads`, or with 0, nothing is ignored,** not even a repeat in the same second.
13. **No plate is silently cut short, or holds a default ignorable character.**
14. **An amendment never changes how many events a garage holds,** waiting or final.

## Other rules that a user would notice
- A watermark vouches for the time before its own second. So one of 10:00:00 settles an exit at
  09:59:59, and not one at 10:00:00.
- Any complete watermark past the exit will do. A newer one whose events are still on their way
  doesn't hold the stay back.
- Late evidence makes a correction only if it contradicts a final line. If its stay is still
  waiting, it's simply used. If it contradicts nothing, as with the exit of a car that was thought
  to be parked, it makes an ordinary line.
- An exit pairs with the entry just before it, for the same plate at the same garage.
- Within one second, a car's exit comes before its entry. So a stay lasts at least a second, and a
  car that goes in and straight out shows as `no entry` and `parked`.
- An entry is shown as `no exit` only once the car's next entry is final. Until then it's `parked`,
  however long that is. An exit with no entry just before it is shown as `no entry`. Both are final
  lines, which wait for the gates and can be corrected just as a stay can.
- "Still parked" gives the entry of just those cars that the totals count as `parked`, even if a
  later event of theirs is waiting. It's ordered by garage, as the totals are, then oldest first,
  then by plate in code point order. It's left out when it's empty, and under `--quiet`.
- Reports with the same garage, plate, direction and second are one event, even from different
  gates. The line names the gate of the one that reached the reconciler first. A second apart,
  they're two events. Only a watermark's "missing events" count each report, since nobody has seen
  them yet.
- If a correction is itself contradicted, the new one points to it, and so back to the first line.
- Each garage has one reconciler. While that's down, its garages wait, and no other takes over.
- Cars that pass a crashed gate are written on slips, which are keyed in five minutes after it
  restarts, along with any from a further crash. They miss that turn if the gate is down, or
  restarts in that very second, and then wait for the next.
- A gate sends no watermark while it has slips to be keyed in. That includes a slip for an event
  that it crashed while saving, even an earlier slip, and a `written` one that reached it while it
  was down. Meanwhile it records, sends and resends events, and is reported like any other silent
  gate. Its watermarks resume on their usual beat once the last slip is in its log, in that very
  second if one is due. A gate that restarts with no slips doesn't wait.
- A gate is overdue once its reconciler has been running for ten minutes in all, across restarts,
  since the time up to which the gate has vouched. Time spent down doesn't count, and nor does a
  spell of running that a crash ended in under a minute.
- A reconciler's current spell counts before it's a minute old. An alert that it brings on stands,
  even if a crash then ends the spell in under a minute.
- The operator is alerted once when a gate is overdue, even if nothing waits for it yet, and once
  when it has caught up, to less than ten minutes behind the clock. The summary names each such gate
  that's still behind, and any gate that something is waiting for, however briefly.
- "Held up" is ordered across all garages, furthest behind first. A gate goes by the time up to
  which it has vouched, and a reconciler by that garage's "final before". Ties go by garage and then
  by gate, both as declared, with the reconciler last.
- Gates are checked only on the minute, so an alert can come that much later. A reconciler misses a
  check in the very second that an outage of under a minute ends. One that's down at every check
  alerts nobody until it's running at one, however long it has run in between.
- Lines that a reconciler had saved are shown when the run ends, even if it's down.
- If a reconciler is down when a run ends, the summary blames it alone at its garages, even where a
  gate is behind too.
- If it restarted less than a minute before the end, the summary leaves out each of its gates that
  hasn't vouched up to the restart, unless that was reported overdue and is still behind. Only a
  garage that so loses a line names the reconciler. Its first start isn't a restart.
- A node's outages that overlap end with the last of them, even if that's a crash at a write that
  never came.
- Without `--until`, a run ends an hour, plus four times `--max-delay`, after the last thing in its
  scenario. What a very bad network hasn't delivered by then is shown as waiting or to arrive.
- A time of more than 4294967295 hours isn't read as a time, so it's refused even if `--until` would
  stop short of it.
- A script's plates are put in capitals, in any alphabet, and it doesn't matter how an accent was
  typed. Letters that only look alike, such as a Latin and a Cyrillic A, make different plates.
- Any kind of space separates a script's words. Its lines end with LF or CR LF, and any other line
  break inside one is refused, even in a comment.
- No two gates or reconcilers in a script have the same name, even at different garages.
- A slip can't be dated later than it's keyed in.
- All nodes share one clock, and a crash never damages what a disk has already saved.

### Edits
- An edit names an event by direction, plate and second, whichever gate of its garage saw it. Naming
  a time after its own, or amending to the same plate, is bad input.
- An edit travels as an event does, slips included, and keeps its own time. Until it takes effect it
  counts as an event in `waiting`, `to arrive` and holdups. "Not final yet" lists a garage's waiting
  edits after its events, in turn.
- Edits take their turns by time, then by gate as declared, then in script order. Those alike in
  time, gate and content are one, which has the turn of the first.
- Edits go before any events that become final with them, even a late one that has only just
  arrived.
- An edit that finds no such event, waiting or final, still gets its line. It changes nothing, then
  or later. The same goes for an amendment that finds its event, if the new plate has that event
  too, waiting or final. A struck one doesn't count, and "no such event" goes first.
- A struck event isn't brought back by reporting it again, and such a report isn't counted as
  `to arrive`. An amendment can bring it back, and an amended event can be edited again.
- Striking a waiting event makes no correction. Striking a final one gives each finding that no
  longer follows a correction, straight after the edit's line, in the order of the car's passages.
  The last gives the new finding, if there is one, and any that gives none says `now  withdrawn`.
- A report isn't `to arrive` if an amendment has already added its event.
- An amended event keeps its time, direction and gate, and is marked "(amended)" in place of any
  "(handwritten)". It's paired at once if the struck one was final, and otherwise takes its place
  among those waiting.
- `--misread N` gives each recorded event an N percent chance of a wrong plate, which is its own and
  no real car's. Its gate amends it between ten minutes and six hours after it reaches the gate,
  even if a crash keeps it on a slip for longer. The amendment still finds its event.

### Double reads
- A gate's reads are judged by time, and then in script order. Each is compared with just the last
  read of its plate that the gate kept, so in, out and in again has no double, however quick.
- A read is judged whatever state its gate is in, and only `written` slips are spared. So a double
  at a crashed gate gets no slip, and a kept read counts even if it then goes on one.
- A crash doesn't make a gate forget the reads that it kept, and a double is shown even while its
  gate is down.
- A double isn't a write, so it doesn't set off a crash `before-saving` or `after-saving`.
- A double is in no total, but it can be the last thing in a scenario, and so set when the run ends.
- Edits have no bearing on what's ignored. Voiding the kept read doesn't bring its double back, and
  an edit can't find an ignored read. One that names a double in the kept read's own second finds
  the kept read.
