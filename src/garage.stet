// Decides when a garage's passages and edits are final. They wait here until every gate vouches for
// their time, and then go into the ledger.
import ./batch { Batch }
import ./clock { Time }
import ./edits { Edit, goes_before }
import ./feed { Feed, complete_until_is_exact }
import ./ledger { Ledger, Line, Ruling, was_struck }
import ./pairing { mentions }
import ./passage { EventKey, Passage }
import ./protocol { Report, Watermark }

pub type Garage {
  pub readonly feeds: List<Feed>,  // by lane
  pub readonly waiting: Heap<Passage>,
  pub readonly ledger: Ledger,
  pub readonly arrived: Set<EventKey> = Set(),  // each event that's waiting, filed or struck out
  pub readonly waiting_edits: Heap<Frozen<Edit>> = Heap(),
  pub readonly arrived_edits: Set<Frozen<Edit>> = Set(),  // each that's waiting or has its line
}
  claim @feeds.size > 0
  claim is_heap(@waiting.items(), (a, b) => a.rank() < b.rank())

  // Nothing is filed until every gate is complete past its time.
  claim every passage: Passage {
    if @ledger.has(passage) {
      every feed in @feeds { passage.time < feed.complete_until }
    }
  }

  // Nothing waits any longer than that.
  claim every passage in @waiting.items() {
    any feed in @feeds { feed.complete_until <= passage.time }
  }

  // **Counted once,** even before it's final. No event waits twice, however often it was recorded.
  claim each_once(@waiting.items())
  claim every event: EventKey { @arrived.has(event) == @accounts_for(event) }

  // **Each edit takes effect once,** as soon as every gate is complete past its time.
  claim is_heap(@waiting_edits.items(), goes_before)
  claim every change: Frozen<Edit> {
    times_kept(@waiting_edits.items(), @ledger.rulings, change)
      == if @arrived_edits.has(change) { 1 } else { 0 }
  }

  claim every ruling in @ledger.rulings {
    every feed in @feeds { ruling.change.time < feed.complete_until }
  }

  claim every change in @waiting_edits.items() {
    any feed in @feeds { feed.complete_until <= change.time }
  }

// How many times an edit is waiting or has a line.
spec fn times_kept(waiting: [Frozen<Edit>], rulings: [Ruling], change: Frozen<Edit>) -> Int {
  waiting.count_of(change) + rulings.count(ruling => ruling.change == change)
}

spec fn each_once(passages: [Passage]) -> Bool {
  every event: EventKey { reports_of(passages, event) <= 1 }
}

spec fn reports_of(passages: [Passage], event: EventKey) -> Int {
  claim result >= 0 and (result > 0) == has_event(passages, event)

  passages.count(passage => passage.plate == event.plate and passage.rank() == event.rank)
}

pub fn Garage.new(gate_count: Size) -> Garage {
  require gate_count > 0

  // Every gate has a feed to be waited for, and none has vouched for anything yet.
  claim result.feeds.size == gate_count
  claim every feed in result.feeds {
    feed.heard.size == 0 and every number: Size { not feed.has(number) }
  }

  claim result.waiting.items().is_empty() and result.ledger.lines.is_empty()
  claim result.waiting_edits.items().is_empty()
  claim every passage: Passage { not result.ledger.has(passage) }

  Garage { feeds: List.filled(gate_count, Feed()), waiting: Heap(), ledger: Ledger() }
}

// **Never final too soon.** For each entry or exit in a final line, every gate has sent a watermark
// past it, and the events that the watermark covers have arrived.
pub proof fn never_too_soon(garage: Garage, passage: Passage) {
  require any line in garage.ledger.lines {
    any finding in line.findings { mentions(finding, passage) }
  }

  claim every feed in garage.feeds { feed.vouches_for(passage.time) }
}

// **Nothing waits without cause.** Some gate doesn't vouch for a passage that's waiting.
pub proof fn never_waits_longer(garage: Garage, passage: Passage) {
  require garage.waiting.items().has(passage)
  claim any feed in garage.feeds { not feed.vouches_for(passage.time) }

  prove every feed in garage.feeds {
    (passage.time < feed.complete_until) == feed.vouches_for(passage.time)
  } by {
    complete_until_is_exact(feed, passage.time)
  }
}

// **Nor is an edit too soon or too late.** One that has arrived has its line exactly when every
// gate vouches for the edit's own time, and never has two.
pub proof fn edits_are_on_time(garage: Garage, change: Frozen<Edit>) {
  claim garage.ledger.rulings.count(ruling => ruling.change == change)
    == if garage.arrived_edits.has(change)
        and every feed in garage.feeds { feed.vouches_for(change.time) } {
          1
        } else {
          0
        }

  prove every feed in garage.feeds {
    (change.time < feed.complete_until) == feed.vouches_for(change.time)
  } by {
    complete_until_is_exact(feed, change.time)
  }
}

// If a later passage is final, every gate has vouched for this one's time, so it can't be waiting.
proof fn later_means_vouched(garage: Garage, passage: Passage) {
  require garage.ledger.has_any_later(passage)
  claim every feed in garage.feeds { feed.vouches_for(passage.time) }
  claim not garage.waiting.items().has(passage)
}

// Some report of the event is waiting or filed.
pub spec fn Garage.holds(self, event: EventKey) -> Bool {
  is_held(@waiting.items(), @ledger, event)
}

spec fn is_held(waiting: [Passage], ledger: Ledger, event: EventKey) -> Bool {
  ledger.knows(event) or has_event(waiting, event)
}

spec fn has_event(passages: [Passage], event: EventKey) -> Bool {
  any passage in passages {
    passage.plate == event.plate and passage.rank() == event.rank
  }
}

pub spec fn Garage.accounts_for(self, event: EventKey) -> Bool {
  @holds(event) or was_struck(@ledger.rulings, event)
}

// The event would be held with this report in, if no edit then took effect. Reporting a struck
// event again doesn't bring it back.
pub spec fn Garage.would_hold(self, report: Report, event: EventKey) -> Bool {
  @holds(event)
    or (report is :event(_, :passage(passage))
      and passage.key() == event
      and not @has_report(report)
      and not was_struck(@ledger.rulings, event))
}

// Whether an event is held after the rulings from `first` on. The last to touch it decides.
pub spec fn is_held_after(was_held: Bool, rulings: [Ruling], first: Int, event: EventKey) -> Bool {
  if rulings.size <= max(first, 0) { return was_held }
  last = rulings[rulings.size - 1]
  last.adds(event)
    or (not last.strikes(event)
      and is_held_after(was_held, rulings[..rulings.size - 1], first, event))
}

// The edits that were ruled on from `first` on took their turns by time, gate and script order.
pub spec fn are_in_turn(rulings: [Ruling], first: Int) -> Bool {
  every turn in max(first, 0) + 1..rulings.size {
    (a, b) = (rulings[turn - 1].change, rulings[turn].change)
    (a.time, a.gate.lane, a.order) <= (b.time, b.gate.lane, b.order)
  }
}

// The passage is in the report, or is waiting or filed.
pub spec fn Garage.was_given(self, report: Report, passage: Passage) -> Bool {
  @waiting.items().has(passage)
    or @ledger.has(passage)
    or (report is :event(_, :passage(sent)) and sent == passage)
}

// The line corrects a finding of the car whose event the ruling struck, or has the amended event.
pub spec fn explains(ruling: Ruling, line: Line) -> Bool {
  ruling.is_found
    and (line.corrects?.finding.first().plate == ruling.change.plate
      or any passage: Passage { ruling.adds(passage.key()) and line.cites(passage) })
}

// The report has been taken in already, or would add nothing to those that have.
pub spec fn Garage.has_report(self, report: Report) -> Bool {
  match report {
    :event(number, record) => @feeds.get(record.gate().lane) is some(feed) and feed.has(number)
    :watermark(gate, mark) => @feeds.get(gate.lane) is some(feed) and feed.has_watermark(mark)
  }
}

// Everything before this time is final.
pub fn Garage.horizon(self) -> Time { horizon_of(@feeds) }

fn horizon_of(feeds: [Feed]) -> Time {
  require feeds.size > 0
  claim every feed in feeds { result <= feed.complete_until }
  claim any feed in feeds { result == feed.complete_until }

  feeds.map(feed => feed.complete_until).min() else panic("a garage has a gate")
}

// Takes in a report from one of this garage's gates. Returns false if it told us nothing new.
pub fn Garage.receive(edit self, report: Report) -> Bool {
  require report.sender().lane < @feeds.size

  // Only what's new has to be saved, since anything else changes nothing at all.
  claim result == not (old self).has_report(report)
  claim result or identical(self, old self)

  // No report is ignored or forgotten.
  claim every other: Report {
    if other == report or (old self).has_report(other) { @has_report(other) }
  }

  // **Never rewritten.**
  claim (old @ledger.lines).is_prefix_of(@ledger.lines)

  // **Only late evidence or an edit causes a correction:** an event that's in the correction, and
  // whose time every gate had already vouched for, or an edit that has just taken effect.
  claim every at in old @ledger.lines.size..@ledger.lines.size {
    if @ledger.lines[at].corrects is not none {
      (report is :event(_, :passage(passage))
          and @ledger.lines[at].cites(passage)
          and every feed in old @feeds { feed.vouches_for(passage.time) })
        or any turn in old @ledger.rulings.size..@ledger.rulings.size {
          explains(@ledger.rulings[turn], @ledger.lines[at])
        }
    }
  }

  // **Never lost.** An event is held from the moment that it counts as arrived, until it's struck.
  claim if report is :event(number, :passage(passage))
      and not (old @feeds)[passage.gate.lane].has(number) {
    result and @accounts_for(passage.key())
  }

  // **As edited.** The events that are held change only as the new rulings say, and each of those
  // found its event exactly if that was held at its turn.
  claim every event: EventKey {
    @holds(event) == is_held_after(
      (old self).would_hold(report, event),
      @ledger.rulings,
      old @ledger.rulings.size,
      event,
    )
  }

  claim every turn in old @ledger.rulings.size..@ledger.rulings.size {
    event = @ledger.rulings[turn].change.target()
    @ledger.rulings[turn].is_found == is_held_after(
      (old self).would_hold(report, event),
      @ledger.rulings[..turn],
      old @ledger.rulings.size,
      event,
    )
  }

  claim are_in_turn(@ledger.rulings, old @ledger.rulings.size)

  // No edit is lost or made up.
  claim every change: Frozen<Edit> {
    @arrived_edits.has(change)
      == ((old @arrived_edits).has(change)
        or (result and report is :event(_, :edit(sent)) and sent == change))
  }

  // No passage is made up. An amendment changes only its plate and its mark.
  claim every passage: Passage {
    if @waiting.items().has(passage) or @ledger.has(passage) {
      any given: Passage {
        (old self).was_given(report, given) and passage.comes_from(given)
      }
    }
  }

  // A report counts for its own gate, and only for what it says.
  claim @feeds.size == old @feeds.size
  claim every lane, feed in @feeds {
    every other: Size {
      feed.has(other)
        == ((old @feeds)[lane].has(other)
          or (report is :event(number, record) and record.gate().lane == lane and number == other))
    }
  }

  claim every lane, feed in @feeds {
    feed.heard
      == (old @feeds)[lane].heard
        + if result and report is :watermark(gate, mark) and gate.lane == lane {
          [mark]
        } else {
          []
        }
  }

  match report {
    :event(number, record) => {
      if not @feeds[record.gate().lane].add_event(number) { return false }
      match record {
        :passage(passage) => if @arrived.add(passage.key()) {
          prove reports_of(@waiting.items(), passage.key()) == 0
          @waiting.push(passage, (a, b) => a.rank() < b.rank())
        }
        :edit(change) => if @arrived_edits.add(change) { @waiting_edits.push(change, goes_before) }
      }
    }
    :watermark(gate, mark) => if not @feeds[gate.lane].add_watermark(mark) { return false }
  }

  // Only the event that has just arrived can be older than something that's filed.
  prove every late in @waiting.items() {
    if @ledger.has_any_later(late) {
      report is :event(_, :passage(passage))
        and passage == late
        and every feed in old @feeds { feed.vouches_for(late.time) }
    }
  } by {
    later_means_vouched(old self, late)
  }

  prove each_once(@waiting.items())
  prove every passage in @waiting.items() { (old self).was_given(report, passage) }
  prove every event: EventKey {
    (old self).would_hold(report, event)
      == (@ledger.knows(event) or has_event(@waiting.items(), event))
  }

  prove every event: EventKey {
    not (@ledger.knows(event) and has_event(@waiting.items(), event))
  }

  prove every event: EventKey {
    @arrived.has(event)
      == (@ledger.knows(event)
        or has_event(@waiting.items(), event)
        or was_struck(@ledger.rulings, event))
  }

  settle(horizon_of(@feeds), edit @waiting, edit @waiting_edits, edit @ledger, edit @arrived)
  true
}

// What a report would make of this garage. Proofs use it to say that a report was handed over, and
// to them it's none if `receive` doesn't return.
pub fn Garage.after(self, report: Report) -> Garage? {
  var garage = copy self
  _ = garage.receive(report)
  garage
}

// Makes everything before the horizon final: first the edits, and then the passages.
fn settle(
  horizon: Time,
  edit waiting: Heap<Passage>,
  edit waiting_edits: Heap<Frozen<Edit>>,
  edit ledger: Ledger,
  edit arrived: Set<EventKey>,
) {
  proved require is_heap(waiting.items(), (a, b) => a.rank() < b.rank())
  proved require is_heap(waiting_edits.items(), goes_before)
  proved require each_once(waiting.items())
  proved require every event: EventKey {
    not (ledger.knows(event) and has_event(waiting.items(), event))
  }

  proved require every event: EventKey {
    arrived.has(event)
      == (is_held(waiting.items(), ledger, event) or was_struck(ledger.rulings, event))
  }

  claim is_heap(waiting.items(), (a, b) => a.rank() < b.rank())
  claim is_heap(waiting_edits.items(), goes_before)
  claim each_once(waiting.items())
  claim every event: EventKey {
    arrived.has(event)
      == (is_held(waiting.items(), ledger, event) or was_struck(ledger.rulings, event))
  }

  claim every event in old arrived { arrived.has(event) }
  claim (old ledger.lines).is_prefix_of(ledger.lines)
  claim (old ledger.rulings).is_prefix_of(ledger.rulings)

  // Just what's before the horizon is final.
  spec first = old ledger.rulings.size
  claim every passage in waiting.items() {
    passage.time >= horizon and (old waiting).items().has(passage)
  }

  claim every change in waiting_edits.items() { change.time >= horizon }
  claim every turn in first..ledger.rulings.size { ledger.rulings[turn].change.time < horizon }
  claim every passage: Passage {
    if ledger.has(passage) {
      any given: Passage {
        passage.comes_from(given)
          and ((old ledger).has(given)
            or ((old waiting).items().has(given) and given.time < horizon))
      }
    }
  }

  claim are_in_turn(ledger.rulings, first)
  claim every change: Frozen<Edit> {
    times_kept(waiting_edits.items(), ledger.rulings, change)
      == times_kept((old waiting_edits).items(), old ledger.rulings, change)
  }

  claim every event: EventKey {
    is_held(waiting.items(), ledger, event) == is_held_after(
      is_held((old waiting).items(), old ledger, event),
      ledger.rulings,
      first,
      event,
    )
  }

  claim every turn in first..ledger.rulings.size {
    event = ledger.rulings[turn].change.target()
    was_held = is_held((old waiting).items(), old ledger, event)
    ledger.rulings[turn].is_found == is_held_after(was_held, ledger.rulings[..turn], first, event)
  }

  claim every at in old ledger.lines.size..ledger.lines.size {
    if ledger.lines[at].corrects is not none {
      (any late in (old waiting).items() {
        ledger.lines[at].cites(late) and (old ledger).has_any_later(late)
      })
        or any turn in first..ledger.rulings.size {
          explains(ledger.rulings[turn], ledger.lines[at])
        }
    }
  }

  var due = take_due(horizon, edit waiting)
  prove every event: EventKey {
    has_event((old waiting).items(), event)
      == (due.place_of.has(event) or has_event(waiting.items(), event))
  }

  prove every event: EventKey {
    if has_event(waiting.items(), event) { event.rank >= 2 * horizon }
  }

  apply_edits(horizon, edit waiting_edits, edit due, edit ledger, edit arrived)

  // No edit that's due can name an event that isn't.
  prove every event: EventKey {
    if has_event(waiting.items(), event) { is_held_after(true, ledger.rulings, first, event) }
  } by {
    unstruck_stays_held(ledger.rulings, first, event)
  }

  prove every late: Passage {
    if ledger.has_later(late) { ledger.has_any_later(late) }
  }

  prove every late: Passage {
    if ledger.has_any_later(late) { (old ledger).has_any_later(late) }
  }

  prove every late: Passage {
    if due.has(late) {
      (old waiting).items().has(late)
        or any turn in first..ledger.rulings.size { ledger.rulings[turn].adds(late.key()) }
    }
  }

  spec edited = ledger.lines.size
  file_all(due, edit ledger)
  prove every at in old ledger.lines.size..edited {
    if ledger.lines[at].corrects is not none {
      any turn in first..ledger.rulings.size { explains(ledger.rulings[turn], ledger.lines[at]) }
    }
  }

  prove every at in edited..ledger.lines.size {
    if ledger.lines[at].corrects is not none {
      any late: Passage {
        due.has(late) and ledger.lines[at].cites(late) and (old ledger).has_any_later(late)
      }
    }
  }
}

proof fn unstruck_stays_held(rulings: [Ruling], first: Int, event: EventKey) {
  require every turn in max(first, 0)..rulings.size { not rulings[turn].strikes(event) }
  claim is_held_after(true, rulings, first, event)

  if rulings.size > 0 {
    unstruck_stays_held(rulings[..rulings.size - 1], first, event)
  }
}

fn take_due(horizon: Time, edit waiting: Heap<Passage>) -> Batch {
  proved require is_heap(waiting.items(), (a, b) => a.rank() < b.rank())
  proved require each_once(waiting.items())
  claim is_heap(waiting.items(), (a, b) => a.rank() < b.rank())
  claim each_once(waiting.items())
  claim every passage: Passage {
    waiting.items().has(passage) == ((old waiting).items().has(passage) and passage.time >= horizon)
  }

  claim every passage: Passage {
    result.has(passage) == ((old waiting).items().has(passage) and passage.time < horizon)
  }

  var due = Batch()
  while waiting.peek() is some(oldest) and oldest.time < horizon {
    invariant every event: EventKey {
      reports_of(waiting.items(), event) <= if due.place_of.has(event) { 0 } else { 1 }
    }

    invariant every passage: Passage {
      (old waiting).items().has(passage) == (waiting.items().has(passage) or due.has(passage))
    }

    invariant every passage: Passage {
      if due.has(passage) {
        passage.time < horizon and every next in waiting.items() { passage.rank() <= next.rank() }
      }
    }

    due.push(oldest)
    waiting.pop((a, b) => a.rank() < b.rank())
  }

  due
}

spec fn is_at_hand(due: Batch, ledger: Ledger, event: EventKey) -> Bool {
  due.place_of.has(event) or ledger.knows(event)
}

spec fn is_accounted_for(due: Batch, ledger: Ledger, event: EventKey) -> Bool {
  is_at_hand(due, ledger, event) or was_struck(ledger.rulings, event)
}

spec fn are_apart(due: Batch, ledger: Ledger) -> Bool {
  every event: EventKey { not (due.place_of.has(event) and ledger.knows(event)) }
}

fn apply_edits(
  horizon: Time,
  edit waiting: Heap<Frozen<Edit>>,
  edit due: Batch,
  edit ledger: Ledger,
  edit arrived: Set<EventKey>,
) {
  proved require is_heap(waiting.items(), goes_before)
  proved require are_apart(due, ledger)
  proved require every event: EventKey {
    if is_accounted_for(due, ledger, event) { arrived.has(event) }
  }

  claim every change in waiting.items() { change.time >= horizon }
  claim (old ledger.lines).is_prefix_of(ledger.lines)
  claim (old ledger.rulings).is_prefix_of(ledger.rulings)
  claim is_heap(waiting.items(), goes_before)
  claim every change: Frozen<Edit> {
    times_kept(waiting.items(), ledger.rulings, change)
      == times_kept((old waiting).items(), old ledger.rulings, change)
  }

  claim every turn in old ledger.rulings.size..ledger.rulings.size {
    ledger.rulings[turn].change.time < horizon
  }

  claim are_in_turn(ledger.rulings, old ledger.rulings.size)
  claim every event: EventKey {
    is_at_hand(due, ledger, event) == is_held_after(
      is_at_hand(old due, old ledger, event),
      ledger.rulings,
      old ledger.rulings.size,
      event,
    )
  }

  claim every turn in old ledger.rulings.size..ledger.rulings.size {
    event = ledger.rulings[turn].change.target()
    ledger.rulings[turn].is_found == is_held_after(
      is_at_hand(old due, old ledger, event),
      ledger.rulings[..turn],
      old ledger.rulings.size,
      event,
    )
  }

  claim every event: EventKey {
    if is_accounted_for(old due, old ledger, event) { is_accounted_for(due, ledger, event) }
  }

  claim every event: EventKey {
    arrived.has(event) == ((old arrived).has(event) or is_accounted_for(due, ledger, event))
  }

  claim every passage: Passage {
    if ledger.has(passage) {
      any given: Passage { (old ledger).has(given) and passage.comes_from(given) }
    }
  }

  claim every passage: Passage {
    if due.has(passage) {
      any given: Passage { (old due).has(given) and passage.comes_from(given) }
    }
  }

  claim every passage: Passage {
    if due.has(passage) and not (old due).has(passage) {
      any turn in old ledger.rulings.size..ledger.rulings.size {
        ledger.rulings[turn].adds(passage.key())
      }
    }
  }

  claim every at in old ledger.lines.size..ledger.lines.size {
    if ledger.lines[at].corrects is not none {
      any turn in old ledger.rulings.size..ledger.rulings.size {
        explains(ledger.rulings[turn], ledger.lines[at])
      }
    }
  }

  while waiting.peek() is some(next) and next.time < horizon {
    invariant if ledger.rulings.size > old ledger.rulings.size {
      every later in waiting.items() {
        not goes_before(later, ledger.rulings[ledger.rulings.size - 1].change)
      }
    }

    prove every later in waiting.items() { not goes_before(later, next) }
    apply(next, edit due, edit ledger, edit arrived)
    waiting.pop(goes_before)
  }
}

// An edit's event is no later than the edit, so if it's still waiting, it's among those that are
// due. A struck event stays in `arrived`, so that reporting it again doesn't bring it back.
fn apply(change: Frozen<Edit>, edit due: Batch, edit ledger: Ledger, edit arrived: Set<EventKey>) {
  proved require are_apart(due, ledger)
  proved require every event: EventKey {
    if is_accounted_for(due, ledger, event) { arrived.has(event) }
  }

  claim are_apart(due, ledger)
  claim (old ledger.lines).is_prefix_of(ledger.lines)

  spec ruling = Ruling { change, is_found: is_at_hand(old due, old ledger, change.target()) }
  claim ledger.rulings == old ledger.rulings + [ruling]
  claim every event: EventKey {
    is_at_hand(due, ledger, event)
      == (ruling.adds(event)
        or (is_at_hand(old due, old ledger, event) and not ruling.strikes(event)))
  }

  claim every event: EventKey {
    if is_accounted_for(old due, old ledger, event) { is_accounted_for(due, ledger, event) }
  }

  claim every event: EventKey {
    arrived.has(event) == ((old arrived).has(event) or is_accounted_for(due, ledger, event))
  }

  claim every passage: Passage {
    if ledger.has(passage) {
      any given: Passage { (old ledger).has(given) and passage.comes_from(given) }
    }
  }

  claim every passage: Passage {
    if due.has(passage) {
      any given: Passage { (old due).has(given) and passage.comes_from(given) }
    }
  }

  claim every passage: Passage {
    if due.has(passage) and not (old due).has(passage) { ruling.adds(passage.key()) }
  }

  // Only striking a final event makes a correction.
  claim (old ledger).knows(change.target()) or ledger.lines.size == old ledger.lines.size + 1
  claim every at in old ledger.lines.size..ledger.lines.size {
    if ledger.lines[at].corrects is not none { explains(ruling, ledger.lines[at]) }
  }

  var added = change.replacement()
  if added is some(event) and (due.knows(event) or ledger.find(event) is not none) { added = none }

  is_waiting = due.knows(change.target())
  match ledger.apply(change, is_waiting) {
    some(struck) => if added is some(event) { ledger.file(struck.amended_to(event.plate)) }
    none if is_waiting => due.strike(change.target(), added?.plate)
    none => return
  }

  if added is some(event) { arrived.add(event) }
}

// Files the oldest first, so that only late evidence can contradict a line.
fn file_all(due: Batch, edit ledger: Ledger) {
  claim (old ledger.lines).is_prefix_of(ledger.lines)
  claim every passage: Passage {
    if ledger.has(passage) { (old ledger).has(passage) or due.has(passage) }
  }

  claim every event: EventKey { ledger.knows(event) == is_at_hand(due, old ledger, event) }
  claim ledger.rulings == old ledger.rulings

  // **Oldest first,** so a correction needs a passage that was out of order before this call.
  claim before Ledger.file(_, next) {
    every Ledger.file(_, earlier) returned _ { earlier.rank() <= next.rank() }
  }

  claim every at in old ledger.lines.size..ledger.lines.size {
    if ledger.lines[at].corrects is not none {
      any late: Passage {
        due.has(late) and ledger.lines[at].cites(late) and (old ledger).has_later(late)
      }
    }
  }

  for done, place in due.places {
    invariant every event: EventKey {
      ledger.knows(event)
        == ((old ledger).knows(event) or (due.place_of.get(event) is some(at) and at < done))
    }

    invariant every passage: Passage {
      if ledger.has(passage) { (old ledger).has(passage) or due.places[..done].has(passage) }
    }

    invariant every Ledger.file(_, earlier) returned _ { due.places[..done].has(earlier) }
    invariant every at in old ledger.lines.size..ledger.lines.size {
      if ledger.lines[at].corrects is not none {
        any late: Passage {
          due.has(late) and ledger.lines[at].cites(late) and (old ledger).has_later(late)
        }
      }
    }

    passage = place else continue

    // Nothing that this loop has filed is later than this passage.
    prove due.has(passage)
    prove if ledger.has_later(passage) { (old ledger).has_later(passage) }
    ledger.file(passage)
  }
}

// What a gate is keeping from becoming final, and why.
pub data Holdup {
  held: Int,  // how many passages and edits are waiting for it
  last_watermark: Time,
  missing: Int,  // how many events that watermark covers that haven't arrived
}

pub fn Garage.holdup(self, lane: Size) -> Holdup {
  require lane < @feeds.size

  // **The right gates are named:** those that don't vouch for something that's waiting.
  claim (result.held > 0)
    == ((any passage in @waiting.items() { not @feeds[lane].vouches_for(passage.time) })
      or any change in @waiting_edits.items() { not @feeds[lane].vouches_for(change.time) })

  claim result.held
    == @waiting.items().count(passage => not @feeds[lane].vouches_for(passage.time))
      + @waiting_edits.items().count(change => not @feeds[lane].vouches_for(change.time))

  // **And so is the reason:** the gate's newest watermark, if any, and how many events that lacks.
  claim every mark in @feeds[lane].heard { mark.until <= result.last_watermark }
  claim any mark in @feeds[lane].heard + [Watermark { until: 0, count: 0 }] {
    result.last_watermark == mark.until and result.missing == @feeds[lane].count_missing(mark)
  }

  feed = @feeds[lane]
  prove every passage in @waiting.items() {
    (passage.time < feed.complete_until) == feed.vouches_for(passage.time)
  } by {
    complete_until_is_exact(feed, passage.time)
  }

  prove every change in @waiting_edits.items() {
    (change.time < feed.complete_until) == feed.vouches_for(change.time)
  }

  held = @waiting.unordered().count(passage => passage.time >= feed.complete_until)
    + @waiting_edits.unordered().count(change => change.time >= feed.complete_until)
  match feed.pending.max_by(mark => mark.until) {
    some(mark) if mark.until > feed.complete_until => Holdup {
      held,
      last_watermark: mark.until,
      missing: feed.missing(mark).size,
    }
    else => Holdup { held, last_watermark: feed.complete_until, missing: 0 }
  }
}
