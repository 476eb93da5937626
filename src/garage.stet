// Decides when a garage's passages and edits are final. They wait here until every gate vouches for
// their time, and then go into the ledger.
import ./batch { Batch }
import ./clock { Time }
import ./edits { Edit, goes_before }
import ./feed { Feed, complete_until_is_exact }
import ./ledger { Ledger, filed }
import ./pairing { mentions }
import ./passage { EventKey, Passage }
import ./protocol { Report, Watermark }

pub type Garage {
  pub readonly feeds: List<Feed>,  // by lane
  pub readonly waiting: Heap<Passage>,
  pub readonly ledger: Ledger,
  pub readonly arrived: Set<EventKey> = Set(),  // each event that's waiting, filed or struck out
  pub readonly waiting_edits: Heap<Frozen<Edit>> = Heap(),
  pub readonly arrived_edits: Set<Frozen<Edit>> = Set(),  // each that's waiting or has its line
}
  claim @feeds.size > 0
  claim is_heap(@waiting.items(), (a, b) => a.rank() < b.rank())

  // Nothing is filed until every gate is complete past its time.
  claim every passage: Passage {
    if @ledger.has(passage) {
      every feed in @feeds { passage.time < feed.complete_until }
    }
  }

  // Nothing waits any longer than that.
  claim every passage in @waiting.items() {
    any feed in @feeds { feed.complete_until <= passage.time }
  }

  // **Counted once,** even before it's final. No event waits twice, however often it was recorded.
  claim each_once(@waiting.items())
  claim every passage: Passage { @arrived.has(passage.key()) == @holds(passage) }

spec fn each_once(passages: [Passage]) -> Bool {
  every passage in passages {
    passages.count(other => other.plate == passage.plate and other.rank() == passage.rank()) == 1
  }
}

pub fn Garage.new(gate_count: Size) -> Garage {
  require gate_count > 0

  // Every gate has a feed to be waited for, and none has vouched for anything yet.
  claim result.feeds.size == gate_count
  claim every feed in result.feeds {
    feed.heard.size == 0 and every number: Size { not feed.has(number) }
  }

  claim result.waiting.items().is_empty() and result.ledger.lines.is_empty()
  claim every passage: Passage { not result.ledger.has(passage) }

  Garage { feeds: List.filled(gate_count, Feed()), waiting: Heap(), ledger: Ledger() }
}

// **Never final too soon.** For each entry or exit in a final line, every gate has sent a watermark
// past it, and the events that the watermark covers have arrived.
pub proof fn never_too_soon(garage: Garage, passage: Passage) {
  require any line in garage.ledger.lines {
    any finding in line.findings { mentions(finding, passage) }
  }

  claim every feed in garage.feeds { feed.vouches_for(passage.time) }
}

// **Nothing waits without cause.** Some gate doesn't vouch for a passage that's waiting.
pub proof fn never_waits_longer(garage: Garage, passage: Passage) {
  require garage.waiting.items().has(passage)
  claim any feed in garage.feeds { not feed.vouches_for(passage.time) }

  prove every feed in garage.feeds {
    (passage.time < feed.complete_until) == feed.vouches_for(passage.time)
  } by {
    complete_until_is_exact(feed, passage.time)
  }
}

// If a later passage is final, every gate has vouched for this one's time, so it can't be waiting.
proof fn later_means_vouched(garage: Garage, passage: Passage) {
  require garage.ledger.has_later(passage)
  claim every feed in garage.feeds { feed.vouches_for(passage.time) }
  claim not garage.waiting.items().has(passage)
}

// The event is waiting or filed, perhaps as another report of it.
pub spec fn Garage.holds(self, passage: Passage) -> Bool {
  is_held(@waiting.items(), @ledger, passage)
}

spec fn is_held(waiting: [Passage], ledger: Ledger, passage: Passage) -> Bool {
  ledger.knows(passage) or any other in waiting {
    other.plate == passage.plate and other.rank() == passage.rank()
  }
}

// The report has been taken in already, or would add nothing to those that have.
pub spec fn Garage.has_report(self, report: Report) -> Bool {
  match report {
    :event(number, record) => @feeds.get(record.gate().lane) is some(feed) and feed.has(number)
    :watermark(gate, mark) => @feeds.get(gate.lane) is some(feed) and feed.has_watermark(mark)
  }
}

// Everything before this time is final.
pub fn Garage.horizon(self) -> Time { horizon_of(@feeds) }

fn horizon_of(feeds: [Feed]) -> Time {
  require feeds.size > 0
  claim every feed in feeds { result <= feed.complete_until }
  claim any feed in feeds { result == feed.complete_until }

  feeds.map(feed => feed.complete_until).min() else panic("a garage has a gate")
}

// Takes in a report from one of this garage's gates. Returns false if it told us nothing new.
pub fn Garage.receive(edit self, report: Report) -> Bool {
  require report.sender().lane < @feeds.size

  // Only what's new has to be saved, since anything else changes nothing at all.
  claim result == not (old self).has_report(report)
  claim result or identical(self, old self)

  // No report is ignored or forgotten.
  claim every other: Report {
    if other == report or (old self).has_report(other) { @has_report(other) }
  }

  // **Never rewritten.**
  claim (old @ledger.lines).is_prefix_of(@ledger.lines)

  // **Only late evidence causes a correction:** an event that's in the correction, and whose time
  // every gate had already vouched for.
  claim every at in old @ledger.lines.size..@ledger.lines.size {
    if @ledger.lines[at].corrects is not none {
      report is :event(_, :passage(passage))
        and @ledger.lines[at].cites(passage)
        and every feed in old @feeds { feed.vouches_for(passage.time) }
    }
  }

  // **Never lost.** An event is held from the moment that it counts as arrived.
  claim if report is :event(number, :passage(passage))
      and not (old @feeds)[passage.gate.lane].has(number) {
    result and @holds(passage)
  }

  claim every passage: Passage {
    if (old self).holds(passage) { @holds(passage) }
  }

  // No passage is made up.
  claim every passage: Passage {
    if @waiting.items().has(passage) or @ledger.has(passage) {
      (old @waiting).items().has(passage)
        or (old @ledger).has(passage)
        or (report is :event(_, :passage(sent)) and sent == passage)
    }
  }

  // A report counts for its own gate, and only for what it says.
  claim @feeds.size == old @feeds.size
  claim every lane, feed in @feeds {
    every other: Size {
      feed.has(other)
        == ((old @feeds)[lane].has(other)
          or (report is :event(number, record) and record.gate().lane == lane and number == other))
    }
  }

  claim every lane, feed in @feeds {
    feed.heard
      == (old @feeds)[lane].heard
        + if result and report is :watermark(gate, mark) and gate.lane == lane {
          [mark]
        } else {
          []
        }
  }

  match report {
    :event(number, record) => {
      if not @feeds[record.gate().lane].add_event(number) { return false }
      match record {
        :passage(passage) => if @arrived.add(passage.key()) {
          @waiting.push(passage, (a, b) => a.rank() < b.rank())
        }
        :edit(change) => if @arrived_edits.add(change) { @waiting_edits.push(change, goes_before) }
      }
    }
    :watermark(gate, mark) => if not @feeds[gate.lane].add_watermark(mark) { return false }
  }

  // Only the event that has just arrived can be older than something that's filed.
  prove every late in @waiting.items() {
    if @ledger.has_later(late) {
      report is :event(_, :passage(passage))
        and passage == late
        and every feed in old @feeds { feed.vouches_for(late.time) }
    }
  } by {
    later_means_vouched(old self, late)
  }

  horizon = horizon_of(@feeds)
  var due = take_due(horizon, edit @waiting)
  apply_edits(horizon, edit @waiting_edits, edit due, edit @ledger, edit @arrived)
  file_all(due, edit @ledger)
  true
}

// What a report would make of this garage. Proofs use it to say that a report was handed over, and
// to them it's none if `receive` doesn't return.
pub fn Garage.after(self, report: Report) -> Garage? {
  var garage = copy self
  _ = garage.receive(report)
  garage
}

fn take_due(horizon: Time, edit waiting: Heap<Passage>) -> Batch {
  proved require is_heap(waiting.items(), (a, b) => a.rank() < b.rank())
  proved require each_once(waiting.items())
  claim is_heap(waiting.items(), (a, b) => a.rank() < b.rank())
  claim each_once(waiting.items())
  claim every passage: Passage {
    waiting.items().has(passage) == ((old waiting).items().has(passage) and passage.time >= horizon)
  }

  claim every passage: Passage {
    result.has(passage) == ((old waiting).items().has(passage) and passage.time < horizon)
  }

  var due = Batch()
  while waiting.peek() is some(oldest) and oldest.time < horizon {
    due.push(oldest)
    waiting.pop((a, b) => a.rank() < b.rank())
  }

  due
}

fn apply_edits(
  horizon: Time,
  edit waiting: Heap<Frozen<Edit>>,
  edit due: Batch,
  edit ledger: Ledger,
  edit arrived: Set<EventKey>,
) {
  while waiting.peek() is some(next) and next.time < horizon {
    apply(next, edit due, edit ledger, edit arrived)
    waiting.pop(goes_before)
  }
}

// An edit's event is no later than the edit, so if it's still waiting, it's among those that are
// due. A struck event stays in `arrived`, so that reporting it again doesn't bring it back.
fn apply(change: Frozen<Edit>, edit due: Batch, edit ledger: Ledger, edit arrived: Set<EventKey>) {
  var added = change.replacement()
  if added is some(event) and (due.knows(event) or ledger.find(event) is not none) { added = none }

  is_waiting = due.knows(change.target())
  match ledger.apply(change, is_waiting) {
    some(struck) => if added is some(event) { ledger.file(struck.amended_to(event.plate)) }
    none if is_waiting => due.strike(change.target(), added?.plate)
    none => return
  }

  if added is some(event) { arrived.add(event) }
}

// Files the oldest first, so that only late evidence can contradict a line.
fn file_all(due: Batch, edit ledger: Ledger) {
  claim (old ledger.lines).is_prefix_of(ledger.lines)
  claim every passage: Passage {
    if ledger.has(passage) { (old ledger).has(passage) or due.has(passage) }
  }

  claim every passage: Passage {
    ledger.knows(passage) == ((old ledger).knows(passage) or due.knows(passage.key()))
  }

  // **Oldest first,** so a correction needs a passage that was out of order before this call.
  claim before Ledger.file(_, next) {
    every Ledger.file(_, earlier) returned _ { earlier.rank() <= next.rank() }
  }

  claim every at in old ledger.lines.size..ledger.lines.size {
    if ledger.lines[at].corrects is not none {
      any late: Passage {
        due.has(late) and ledger.lines[at].cites(late) and (old ledger).has_later(late)
      }
    }
  }

  for place in due.places {
    if place is some(passage) { ledger.file(passage) }
  }
}

// What a gate is keeping from becoming final, and why.
pub data Holdup {
  held: Int,  // how many passages and edits are waiting for it
  last_watermark: Time,
  missing: Int,  // how many events that watermark covers that haven't arrived
}

pub fn Garage.holdup(self, lane: Size) -> Holdup {
  require lane < @feeds.size

  // **The right gates are named:** those that don't vouch for something that's waiting.
  claim (result.held > 0)
    == any passage in @waiting.items() { not @feeds[lane].vouches_for(passage.time) }

  claim result.held == @waiting.items().count(passage => not @feeds[lane].vouches_for(passage.time))

  // **And so is the reason:** the gate's newest watermark, if any, and how many events that lacks.
  claim every mark in @feeds[lane].heard { mark.until <= result.last_watermark }
  claim any mark in @feeds[lane].heard + [Watermark { until: 0, count: 0 }] {
    result.last_watermark == mark.until and result.missing == @feeds[lane].count_missing(mark)
  }

  feed = @feeds[lane]
  prove every passage in @waiting.items() {
    (passage.time < feed.complete_until) == feed.vouches_for(passage.time)
  } by {
    complete_until_is_exact(feed, passage.time)
  }

  held = @waiting.unordered().count(passage => passage.time >= feed.complete_until)
    + @waiting_edits.unordered().count(change => change.time >= feed.complete_until)
  match feed.pending.max_by(mark => mark.until) {
    some(mark) if mark.until > feed.complete_until => Holdup {
      held,
      last_watermark: mark.until,
      missing: feed.missing(mark).size,
    }
    else => Holdup { held, last_watermark: feed.complete_until, missing: 0 }
  }
}
