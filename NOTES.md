# Notes

## Rules that must always hold
1. **No stay is final too soon.** It waits until every gate at its garage has a watermark past its
   exit, and the records that those watermarks cover have arrived. Then it waits no longer.
2. **A final line is never rewritten,** not by late evidence, an edit or a crash.
3. **Late evidence gets a correction of its own, and only that or an edit causes one.** It points
   back to the line that it corrects. Crashes and network faults alone never cause one: if no event
   is edited, `written` or made late by `--late`, no final line contradicts what the gates and their
   slips recorded, whenever the run stops.
4. **No stay is lost,** whatever the network drops and whichever node crashes.
5. **Nothing is counted twice,** however often it's reported. Read with their corrections, the lines
   give exactly the pairing of the final events as edited, and no entry or exit is in two findings.
   The totals count each event once too, whether it's final, waiting or still to arrive.
6. **The operator is told which gates are holding things up,** and no other gate is blamed. A gate
   that stays silent is reported once its reconciler has run for ten minutes, and no gate is blamed
   for its reconciler's outages. That has the two limits in README.md.
7. **Each edit takes effect once, and never too soon:** when every gate at its garage has vouched
   past the edit's own time.
8. **An amendment never changes how many events a garage holds,** waiting or final.
9. **Crashes and network faults don't change the stays that a settled run ends with,** if no edit is
   timed before the script line of its event, and no amendment before a slip of that event under its
   new plate. Nor does `--misread`.
10. **Only a double is ignored,** and each one that's ignored is shown once. Without
    `--double-reads`, or with 0, nothing is a double, not even a repeat in the same second.
11. **No plate is silently cut short, or holds a default ignorable character.**

## Other rules that a user would notice
These are the ones that neither SPEC.md nor README.md gives.

### Pairing and corrections
- A watermark of 10:00:00 settles an exit at 09:59:59, and not one at 10:00:00.
- Any complete watermark past the exit will do. A newer one whose records are still on their way
  doesn't hold the stay back.
- Within one second, a car's exit comes before its entry. So a stay lasts at least a second, and a
  car that goes in and straight out shows as `no entry` and `parked`.
- An entry is shown as `no exit` only once the car's next entry is final. Until then it's `parked`,
  however long that is.
- Passages with the same garage, plate, direction and second are one event, even from different
  gates. The line names the gate of the one that reached the reconciler first. A second apart,
  they're two events. Only a watermark's "missing events" count each passage, since nobody has seen
  them yet.
- Late evidence makes a correction only if it contradicts a final line. If its stay is still
  waiting, it's simply used. If it contradicts nothing, as with the exit of a car that was thought
  to be parked, it makes an ordinary line.
- If a correction is itself contradicted, the new one points to it, and so back to the first line.

### Crashes and slips
- All nodes share one clock, and a crash never damages what a disk has already saved.
- While a reconciler is down, its garages wait, and no other takes over.
- A node's outages that overlap end with the last of them, even if that's a crash at a write that
  never came.
- A gate also has a slip to key in if it crashed while saving a record, even an earlier slip, or if
  a `written` one reached it while it was down.
- Slips from a further crash are keyed in along with the earlier ones. Those that miss their turn
  wait for the next.
- Slips hold back only a gate's watermarks. Those resume on their usual beat once the last slip is
  in its log, in that very second if one is due.

### Alerts
- The operator is alerted once when a gate is overdue, even if nothing waits for it yet, and once
  when it has caught up, to less than ten minutes behind the clock.
- A reconciler's current spell of running counts before it's a minute old. An alert that it brings
  on stands, even if a crash then ends the spell in under a minute.
- Gates are checked only on the minute, so an alert can come that much later. A reconciler misses a
  check in the very second that an outage of under a minute ends. One that's down at every check
  alerts nobody until it's running at one, however long it has run in between.

### The end of a run
- Lines that a reconciler had saved are shown when the run ends, even if it's down.
- What a very bad network hasn't delivered by then is shown as waiting or to arrive.
- "Still parked" gives the entry of just those cars that the totals count as `parked`, even if a
  later event of theirs is waiting. It's ordered by garage, as the totals are, then oldest first,
  then by plate in code point order. It's left out when it's empty, and under `--quiet`.
- "Held up" names a gate however briefly something has waited for it.
- In its order, a gate goes by the time up to which it has vouched, and a reconciler by that
  garage's "final before". Ties go by garage and then by gate, both as declared, with the reconciler
  last.
- A reconciler that's down is named alone at its garages, even where a gate is behind too. One that
  has just restarted is named only at a garage where it takes a gate's place. Its first start isn't
  a restart.

### Scripts
- Plates are put in capitals, in any alphabet, and it doesn't matter how an accent was typed.
  Letters that only look alike, such as a Latin and a Cyrillic A, make different plates.
- Any kind of space separates words. Lines end with LF or CR LF, and any other line break inside one
  is refused, even in a comment.
- No two gates or reconcilers have the same name, even at different garages.
- A slip can't be dated later than it's keyed in. An edit can't name a time after its own, or amend
  to the same plate.
- A time of more than 4294967295 hours isn't read as a time, so it's refused even if `--until` would
  stop short of it.

### Edits
- An edit keeps its own time, even on a slip. "Not final yet" lists a garage's waiting edits after
  its events, in turn.
- Of edits that are alike in time, gate and content, the first gives the turn.
- An edit goes before even a late event that has only just arrived, if they become final together.
- An edit that changes nothing at its turn changes nothing later. A struck event doesn't stand in an
  amendment's way, and "no such event" goes before "has that event already".
- A record isn't `to arrive` if its event has been struck, or an amendment has already added it.
- Striking a waiting event makes no correction. Striking a final one gives each finding that no
  longer follows a correction, straight after the edit's line, in the order of the car's passages.
  The last gives the new finding, if there is one, and any that gives none says `now  withdrawn`.
- An amended event can be edited again. It's marked "(amended)" in place of any "(handwritten)", and
  is paired at once if the struck one was final.
- A plate that `--misread` makes up is that event's own, and no real car's. The amendment is timed
  from when the event reaches its gate, and finds it even if a crash keeps it on a slip for longer.

### Double reads
- A double is shown even while its gate is down.
- A double isn't a write, so it doesn't set off a crash `before-saving` or `after-saving`.
- A double can be the last thing in a scenario, and so set when the run ends.
- An edit can't find an ignored read. One that names a double in the kept read's own second finds
  the kept read.
