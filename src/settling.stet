// Moves what a garage's gates have all vouched for into its ledger.
import ./batch { Batch }
import ./clock { Time }
import ./edits { Edit, goes_before }
import ./ledger { Ledger, Line, Ruling, Verdict, voids_in, was_struck }
import ./passage { EventKey, Passage, is_older }

pub spec fn has_event(passages: [Passage], event: EventKey) -> Bool {
  any passage in passages {
    passage.plate == event.plate and passage.rank() == event.rank
  }
}

pub spec fn passages_for(passages: [Passage], event: EventKey) -> Int {
  claim result >= 0 and (result > 0) == has_event(passages, event)

  passages.count(passage => passage.plate == event.plate and passage.rank() == event.rank)
}

pub spec fn each_once(passages: [Passage]) -> Bool {
  every event: EventKey { passages_for(passages, event) <= 1 }
}

pub spec fn is_held(waiting: [Passage], ledger: Ledger, event: EventKey) -> Bool {
  ledger.knows(event) or has_event(waiting, event)
}

// How many times an edit is waiting or has a line.
pub spec fn times_kept(
  waiting_edits: [Frozen<Edit>],
  rulings: [Ruling],
  change: Frozen<Edit>,
) -> Int {
  waiting_edits.count_of(change) + rulings.count(ruling => ruling.change == change)
}

// Whether an event is held after the rulings from `first` on. The last to touch it decides.
pub spec fn is_held_after(was_held: Bool, rulings: [Ruling], first: Int, event: EventKey) -> Bool {
  if rulings.size <= max(first, 0) { return was_held }
  last = rulings[rulings.size - 1]
  last.adds(event)
    or (not last.strikes(event)
      and is_held_after(was_held, rulings[..rulings.size - 1], first, event))
}

// What has to come of an edit, given whether its own event and the one that it would add are held.
spec fn verdict_for(holds_target: Bool, holds_replacement: Bool) -> Verdict {
  if not holds_target {
    :no_such_event
  } else if holds_replacement {
    :already_there
  } else {
    :applied
  }
}

// Each ruling from `first` on goes by what was held at its turn. `was_held` says what was held
// before any of them.
pub spec fn have_right_verdicts(
  rulings: [Ruling],
  first: Int,
  was_held: fn(EventKey) -> Bool,
) -> Bool {
  every turn in max(first, 0)..rulings.size {
    (change, earlier) = (rulings[turn].change, rulings[..turn])
    target = change.target()
    rulings[turn].verdict == verdict_for(
      is_held_after(was_held(target), earlier, first, target),
      change.replacement() is some(added) and is_held_after(was_held(added), earlier, first, added),
    )
  }
}

// The edits that were ruled on from `first` on took their turns by time, gate and script order.
pub spec fn are_in_turn(rulings: [Ruling], first: Int) -> Bool {
  every turn in max(first, 0) + 1..rulings.size {
    (a, b) = (rulings[turn - 1].change, rulings[turn].change)
    (a.time, a.gate.lane, a.order) <= (b.time, b.gate.lane, b.order)
  }
}

// The line corrects a finding of the car whose event the ruling struck, or has the amended event.
pub spec fn explains(ruling: Ruling, line: Line) -> Bool {
  ruling.verdict == :applied
    and (line.corrects?.finding.first().plate == ruling.change.plate
      or any passage: Passage { ruling.adds(passage.key()) and line.cites(passage) })
}

// Makes everything before the horizon final: first the edits, and then the passages.
pub fn settle(
  horizon: Time,
  edit waiting: Heap<Passage>,
  edit waiting_edits: Heap<Frozen<Edit>>,
  edit ledger: Ledger,
  edit arrived: Set<EventKey>,
) {
  proved require is_heap(waiting.items(), is_older)
  proved require is_heap(waiting_edits.items(), goes_before)
  proved require each_once(waiting.items())
  proved require every event: EventKey {
    not (ledger.knows(event) and has_event(waiting.items(), event))
  }

  proved require every event: EventKey {
    arrived.has(event)
      == (is_held(waiting.items(), ledger, event) or was_struck(ledger.rulings, event))
  }

  claim is_heap(waiting.items(), is_older)
  claim is_heap(waiting_edits.items(), goes_before)
  claim each_once(waiting.items())
  claim every event: EventKey {
    arrived.has(event)
      == (is_held(waiting.items(), ledger, event) or was_struck(ledger.rulings, event))
  }

  claim every event in old arrived { arrived.has(event) }
  claim (old ledger.lines).is_prefix_of(ledger.lines)
  claim (old ledger.rulings).is_prefix_of(ledger.rulings)

  claim waiting.size + ledger.size() + voids_in(ledger.rulings)
    == old waiting.size + (old ledger).size() + voids_in(old ledger.rulings)

  // Just what's before the horizon is final.
  spec first = old ledger.rulings.size
  claim every passage in waiting.items() {
    passage.time >= horizon and (old waiting).items().has(passage)
  }

  claim every change in waiting_edits.items() { change.time >= horizon }
  claim every turn in first..ledger.rulings.size { ledger.rulings[turn].change.time < horizon }
  claim every passage: Passage {
    if ledger.has(passage) {
      any given: Passage {
        passage.comes_from(given)
          and ((old ledger).has(given)
            or ((old waiting).items().has(given) and given.time < horizon))
      }
    }
  }

  claim are_in_turn(ledger.rulings, first)
  claim every change: Frozen<Edit> {
    times_kept(waiting_edits.items(), ledger.rulings, change)
      == times_kept((old waiting_edits).items(), old ledger.rulings, change)
  }

  claim every event: EventKey {
    is_held(waiting.items(), ledger, event) == is_held_after(
      is_held((old waiting).items(), old ledger, event),
      ledger.rulings,
      first,
      event,
    )
  }

  claim have_right_verdicts(
    ledger.rulings,
    first,
    event => is_held((old waiting).items(), old ledger, event),
  )

  claim every at in old ledger.lines.size..ledger.lines.size {
    if ledger.lines[at].corrects is not none {
      (any late in (old waiting).items() {
        ledger.lines[at].cites(late) and (old ledger).has_any_later(late)
      })
        or any turn in first..ledger.rulings.size {
          explains(ledger.rulings[turn], ledger.lines[at])
        }
    }
  }

  var due = take_due(horizon, edit waiting)
  prove every event: EventKey {
    has_event((old waiting).items(), event)
      == (due.place_of.has(event) or has_event(waiting.items(), event))
  }

  prove every event: EventKey {
    if has_event(waiting.items(), event) { event.rank >= 2 * horizon }
  }

  apply_edits(horizon, edit waiting_edits, edit due, edit ledger, edit arrived)

  // No edit that's due can name an event that isn't.
  prove every event: EventKey {
    if has_event(waiting.items(), event) { is_held_after(true, ledger.rulings, first, event) }
  } by {
    unstruck_stays_held(ledger.rulings, first, event)
  }

  // What's out of order after the edits was so before them, or is an amendment.
  prove every late: Passage {
    if ledger.has_later(late) { ledger.has_any_later(late) }
  }

  prove every late: Passage {
    if ledger.has_any_later(late) { (old ledger).has_any_later(late) }
  }

  prove every late: Passage {
    if due.has(late) {
      (old waiting).items().has(late)
        or any turn in first..ledger.rulings.size { ledger.rulings[turn].adds(late.key()) }
    }
  }

  spec edited = ledger.lines.size
  file_all(due, edit ledger)
  prove every at in old ledger.lines.size..edited {
    if ledger.lines[at].corrects is not none {
      any turn in first..ledger.rulings.size { explains(ledger.rulings[turn], ledger.lines[at]) }
    }
  }

  // An edit explains each correction up to there, and late evidence each one after it.
  prove every at in edited..ledger.lines.size {
    if ledger.lines[at].corrects is not none {
      any late: Passage {
        due.has(late) and ledger.lines[at].cites(late) and (old ledger).has_any_later(late)
      }
    }
  }
}

proof fn unstruck_stays_held(rulings: [Ruling], first: Int, event: EventKey) {
  require every turn in max(first, 0)..rulings.size { not rulings[turn].strikes(event) }
  claim is_held_after(true, rulings, first, event)

  if rulings.size > 0 {
    unstruck_stays_held(rulings[..rulings.size - 1], first, event)
  }
}

fn take_due(horizon: Time, edit waiting: Heap<Passage>) -> Batch {
  proved require is_heap(waiting.items(), is_older)
  proved require each_once(waiting.items())
  claim is_heap(waiting.items(), is_older)
  claim each_once(waiting.items())
  claim every passage: Passage {
    waiting.items().has(passage) == ((old waiting).items().has(passage) and passage.time >= horizon)
  }

  claim every passage: Passage {
    result.has(passage) == ((old waiting).items().has(passage) and passage.time < horizon)
  }

  claim waiting.size + result.size() == old waiting.size

  var due = Batch()
  while waiting.peek() is some(oldest) and oldest.time < horizon {
    invariant waiting.size + due.size() == old waiting.size
    invariant every event: EventKey {
      passages_for(waiting.items(), event) <= if due.place_of.has(event) { 0 } else { 1 }
    }

    invariant every passage: Passage {
      (old waiting).items().has(passage) == (waiting.items().has(passage) or due.has(passage))
    }

    // Nothing that's left is older than what has been taken, which keeps the batch in order.
    invariant every passage: Passage {
      if due.has(passage) {
        passage.time < horizon and every next in waiting.items() { passage.rank() <= next.rank() }
      }
    }

    // Without this step, the proof needs a long search.
    prove every next in waiting.items() { oldest.rank() <= next.rank() }
    due.push(oldest)
    waiting.pop(is_older)
  }

  due
}

// An edit that's due could find the event.
spec fn is_at_hand(due: Batch, ledger: Ledger, event: EventKey) -> Bool {
  due.place_of.has(event) or ledger.knows(event)
}

spec fn is_accounted_for(due: Batch, ledger: Ledger, event: EventKey) -> Bool {
  is_at_hand(due, ledger, event) or was_struck(ledger.rulings, event)
}

spec fn at_hand_or_voided(due: Batch, ledger: Ledger) -> Int {
  due.size() + ledger.size() + voids_in(ledger.rulings)
}

spec fn are_apart(due: Batch, ledger: Ledger) -> Bool {
  every event: EventKey { not (due.place_of.has(event) and ledger.knows(event)) }
}

fn apply_edits(
  horizon: Time,
  edit waiting_edits: Heap<Frozen<Edit>>,
  edit due: Batch,
  edit ledger: Ledger,
  edit arrived: Set<EventKey>,
) {
  proved require is_heap(waiting_edits.items(), goes_before)
  proved require are_apart(due, ledger)
  proved require every event: EventKey {
    if is_accounted_for(due, ledger, event) { arrived.has(event) }
  }

  claim are_apart(due, ledger)
  claim at_hand_or_voided(due, ledger) == at_hand_or_voided(old due, old ledger)
  claim every change in waiting_edits.items() { change.time >= horizon }
  claim (old ledger.lines).is_prefix_of(ledger.lines)
  claim (old ledger.rulings).is_prefix_of(ledger.rulings)
  claim is_heap(waiting_edits.items(), goes_before)
  claim every change: Frozen<Edit> {
    times_kept(waiting_edits.items(), ledger.rulings, change)
      == times_kept((old waiting_edits).items(), old ledger.rulings, change)
  }

  claim every turn in old ledger.rulings.size..ledger.rulings.size {
    ledger.rulings[turn].change.time < horizon
  }

  claim are_in_turn(ledger.rulings, old ledger.rulings.size)
  claim every event: EventKey {
    is_at_hand(due, ledger, event) == is_held_after(
      is_at_hand(old due, old ledger, event),
      ledger.rulings,
      old ledger.rulings.size,
      event,
    )
  }

  claim have_right_verdicts(
    ledger.rulings,
    old ledger.rulings.size,
    event => is_at_hand(old due, old ledger, event),
  )

  claim every event: EventKey {
    if is_accounted_for(old due, old ledger, event) { is_accounted_for(due, ledger, event) }
  }

  claim every event: EventKey {
    arrived.has(event) == ((old arrived).has(event) or is_accounted_for(due, ledger, event))
  }

  claim every passage: Passage {
    if ledger.has(passage) {
      any given: Passage { (old ledger).has(given) and passage.comes_from(given) }
    }
  }

  claim every passage: Passage {
    if due.has(passage) {
      any given: Passage { (old due).has(given) and passage.comes_from(given) }
    }
  }

  claim every passage: Passage {
    if due.has(passage) and not (old due).has(passage) {
      any turn in old ledger.rulings.size..ledger.rulings.size {
        ledger.rulings[turn].adds(passage.key())
      }
    }
  }

  claim every at in old ledger.lines.size..ledger.lines.size {
    if ledger.lines[at].corrects is not none {
      any turn in old ledger.rulings.size..ledger.rulings.size {
        explains(ledger.rulings[turn], ledger.lines[at])
      }
    }
  }

  while waiting_edits.peek() is some(next) and next.time < horizon {
    invariant if ledger.rulings.size > old ledger.rulings.size {
      every later in waiting_edits.items() {
        not goes_before(later, ledger.rulings[ledger.rulings.size - 1].change)
      }
    }

    prove every later in waiting_edits.items() { not goes_before(later, next) }
    apply(next, edit due, edit ledger, edit arrived)
    waiting_edits.pop(goes_before)
  }
}

// An edit's event is no later than the edit, so if it's still waiting, it's among those that are
// due. A struck event stays in `arrived`, so that reporting it again doesn't bring it back.
fn apply(change: Frozen<Edit>, edit due: Batch, edit ledger: Ledger, edit arrived: Set<EventKey>) {
  proved require are_apart(due, ledger)
  proved require every event: EventKey {
    if is_accounted_for(due, ledger, event) { arrived.has(event) }
  }

  claim are_apart(due, ledger)
  claim at_hand_or_voided(due, ledger) == at_hand_or_voided(old due, old ledger)
  claim (old ledger.lines).is_prefix_of(ledger.lines)

  spec ruling = Ruling {
    change,
    verdict: verdict_for(
      is_at_hand(old due, old ledger, change.target()),
      change.replacement() is some(added) and is_at_hand(old due, old ledger, added),
    ),
  }

  claim ledger.rulings == old ledger.rulings + [ruling]
  claim every event: EventKey {
    is_at_hand(due, ledger, event)
      == (ruling.adds(event)
        or (is_at_hand(old due, old ledger, event) and not ruling.strikes(event)))
  }

  claim every event: EventKey {
    if is_accounted_for(old due, old ledger, event) { is_accounted_for(due, ledger, event) }
  }

  claim every event: EventKey {
    arrived.has(event) == ((old arrived).has(event) or is_accounted_for(due, ledger, event))
  }

  claim every passage: Passage {
    if ledger.has(passage) {
      any given: Passage { (old ledger).has(given) and passage.comes_from(given) }
    }
  }

  claim every passage: Passage {
    if due.has(passage) {
      any given: Passage { (old due).has(given) and passage.comes_from(given) }
    }
  }

  claim every passage: Passage {
    if due.has(passage) and not (old due).has(passage) { ruling.adds(passage.key()) }
  }

  // Only striking a final event makes a correction.
  claim (old ledger).knows(change.target()) or ledger.lines.size == old ledger.lines.size + 1
  claim every at in old ledger.lines.size..ledger.lines.size {
    if ledger.lines[at].corrects is not none { explains(ruling, ledger.lines[at]) }
  }

  (target, replacement) = (change.target(), change.replacement())
  verdict: Verdict = if not can_find(due, ledger, target) {
    :no_such_event
  } else if replacement is some(event) and can_find(due, ledger, event) {
    :already_there
  } else {
    :applied
  }

  ledger.add_ruling(Ruling { change, verdict })
  if verdict != :applied { return }

  // An amended event takes the struck one's place: among those that are due, or in the ledger.
  if due.knows(target) {
    due.strike(target, change.new_plate)
  } else {
    struck = ledger.strike(target)
    if change.new_plate is some(plate) { ledger.file(struck.amended_to(plate)) }
  }

  if replacement is some(event) { arrived.add(event) }
}

fn can_find(due: Batch, ledger: Ledger, event: EventKey) -> Bool {
  due.knows(event) or ledger.find(event) is not none
}

// Files the oldest first, so that only late evidence can contradict a line.
fn file_all(due: Batch, edit ledger: Ledger) {
  claim (old ledger.lines).is_prefix_of(ledger.lines)
  claim every passage: Passage {
    if ledger.has(passage) { (old ledger).has(passage) or due.has(passage) }
  }

  claim every event: EventKey { ledger.knows(event) == is_at_hand(due, old ledger, event) }
  claim ledger.rulings == old ledger.rulings
  claim if are_apart(due, old ledger) { ledger.size() == (old ledger).size() + due.size() }

  // **Oldest first,** so a correction needs a passage that was out of order before this call.
  claim before Ledger.file(_, next) {
    every Ledger.file(_, earlier) returned _ { earlier.rank() <= next.rank() }
  }

  claim every at in old ledger.lines.size..ledger.lines.size {
    if ledger.lines[at].corrects is not none {
      any late: Passage {
        due.has(late) and ledger.lines[at].cites(late) and (old ledger).has_later(late)
      }
    }
  }

  for done, place in due.places {
    invariant every event: EventKey {
      ledger.knows(event)
        == ((old ledger).knows(event) or (due.place_of.get(event) is some(at) and at < done))
    }

    invariant every passage: Passage {
      if ledger.has(passage) { (old ledger).has(passage) or due.places[..done].has(passage) }
    }

    invariant if are_apart(due, old ledger) {
      ledger.size() == (old ledger).size() + due.places[..done].count(place => place is not none)
    }

    invariant every Ledger.file(_, earlier) returned _ { due.places[..done].has(earlier) }
    invariant every at in old ledger.lines.size..ledger.lines.size {
      if ledger.lines[at].corrects is not none {
        any late: Passage {
          due.has(late) and ledger.lines[at].cites(late) and (old ledger).has_later(late)
        }
      }
    }

    passage = place else continue

    // Nothing that this loop has filed is later than this passage.
    prove due.has(passage)
    prove if ledger.has_later(passage) { (old ledger).has_later(passage) }
    ledger.file(passage)
  }
}
