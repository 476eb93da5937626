// Decides when a garage's passages and edits are final. They wait here until every gate vouches for
// their time, and then go into the ledger.
import ./clock { Time }
import ./edits { Edit, goes_before }
import ./feed { Feed, complete_until_is_exact }
import ./ledger { Ledger, voids_in, was_struck }
import ./pairing { mentions }
import ./passage { EventKey, Passage, is_older }
import ./protocol { Report, Watermark }
import ./settling {
  are_in_turn, each_once, explains, has_event, have_right_verdicts, is_held, is_held_after,
  passages_for, settle, times_kept,
}

pub type Garage {
  pub readonly feeds: List<Feed>,  // by lane
  pub readonly waiting: Heap<Passage>,
  pub readonly ledger: Ledger,
  pub readonly arrived: Set<EventKey> = Set(),  // each event that's waiting, filed or struck out
  pub readonly waiting_edits: Heap<Frozen<Edit>> = Heap(),
  pub readonly arrived_edits: Set<Frozen<Edit>> = Set(),  // each that's waiting or has its line
}
  claim @feeds.size > 0
  claim is_heap(@waiting.items(), is_older)

  // Nothing is filed until every gate is complete past its time.
  claim every passage: Passage {
    if @ledger.has(passage) {
      every feed in @feeds { passage.time < feed.complete_until }
    }
  }

  // Nothing waits any longer than that.
  claim every passage in @waiting.items() {
    any feed in @feeds { feed.complete_until <= passage.time }
  }

  // **Counted once,** even before it's final. No event waits twice, however often it was recorded.
  claim each_once(@waiting.items())
  claim every event: EventKey { @arrived.has(event) == @accounts_for(event) }

  // **Each edit takes effect once,** as soon as every gate is complete past its time.
  claim is_heap(@waiting_edits.items(), goes_before)
  claim every change: Frozen<Edit> {
    times_kept(@waiting_edits.items(), @ledger.rulings, change)
      == if @arrived_edits.has(change) { 1 } else { 0 }
  }

  claim every ruling in @ledger.rulings {
    every feed in @feeds { ruling.change.time < feed.complete_until }
  }

  claim every change in @waiting_edits.items() {
    any feed in @feeds { feed.complete_until <= change.time }
  }

pub fn Garage.new(gate_count: Size) -> Garage {
  require gate_count > 0

  // Every gate has a feed to be waited for, and none has vouched for anything yet.
  claim result.feeds.size == gate_count
  claim every feed in result.feeds {
    feed.heard.size == 0 and every number: Size { not feed.has(number) }
  }

  claim result.waiting.items().is_empty() and result.ledger.lines.is_empty()
  claim result.waiting_edits.items().is_empty()
  claim every passage: Passage { not result.ledger.has(passage) }

  Garage { feeds: List.filled(gate_count, Feed()), waiting: Heap(), ledger: Ledger() }
}

// **Never final too soon.** For each entry or exit in a final line, every gate has sent a watermark
// past it, and the records that the watermark covers have arrived.
pub proof fn never_too_soon(garage: Garage, passage: Passage) {
  require any line in garage.ledger.lines {
    any finding in line.findings { mentions(finding, passage) }
  }

  claim every feed in garage.feeds { feed.vouches_for(passage.time) }
}

// **Nothing waits without cause.** Some gate doesn't vouch for a passage that's waiting.
pub proof fn never_waits_longer(garage: Garage, passage: Passage) {
  require garage.waiting.items().has(passage)
  claim any feed in garage.feeds { not feed.vouches_for(passage.time) }

  prove every feed in garage.feeds {
    (passage.time < feed.complete_until) == feed.vouches_for(passage.time)
  } by {
    complete_until_is_exact(feed, passage.time)
  }
}

// **Nor is an edit too soon or too late.** One that has arrived has its line exactly when every
// gate vouches for the edit's own time, and never has two.
pub proof fn edits_are_on_time(garage: Garage, change: Frozen<Edit>) {
  claim garage.ledger.rulings.count(ruling => ruling.change == change)
    == if garage.arrived_edits.has(change)
        and every feed in garage.feeds { feed.vouches_for(change.time) } {
          1
        } else {
          0
        }

  prove every feed in garage.feeds {
    (change.time < feed.complete_until) == feed.vouches_for(change.time)
  } by {
    complete_until_is_exact(feed, change.time)
  }
}

// If a later passage is final, every gate has vouched for this one's time, so it can't be waiting.
proof fn later_means_vouched(garage: Garage, passage: Passage) {
  require garage.ledger.has_any_later(passage)
  claim every feed in garage.feeds { feed.vouches_for(passage.time) }
  claim not garage.waiting.items().has(passage)
}

// Some passage for the event is waiting or filed.
pub spec fn Garage.holds(self, event: EventKey) -> Bool {
  is_held(@waiting.items(), @ledger, event)
}

pub spec fn Garage.accounts_for(self, event: EventKey) -> Bool {
  @holds(event) or was_struck(@ledger.rulings, event)
}

// The event would be held with this report in, if no edit then took effect. Reporting a struck
// event again doesn't bring it back.
pub spec fn Garage.would_hold(self, report: Report, event: EventKey) -> Bool {
  @holds(event)
    or (report is :record(_, :passage(passage))
      and passage.key() == event
      and not @has_report(report)
      and not was_struck(@ledger.rulings, event))
}

// The passage is in the report, or is waiting or filed.
pub spec fn Garage.was_given(self, report: Report, passage: Passage) -> Bool {
  @waiting.items().has(passage)
    or @ledger.has(passage)
    or (report is :record(_, :passage(sent)) and sent == passage)
}

// The report has been taken in already, or would add nothing to those that have.
pub spec fn Garage.has_report(self, report: Report) -> Bool {
  match report {
    :record(number, record) => @feeds.get(record.gate().lane) is some(feed) and feed.has(number)
    :watermark(gate, mark) => @feeds.get(gate.lane) is some(feed) and feed.has_watermark(mark)
  }
}

// Everything before this time is final.
pub fn Garage.horizon(self) -> Time { horizon_of(@feeds) }

fn horizon_of(feeds: [Feed]) -> Time {
  require feeds.size > 0
  claim every feed in feeds { result <= feed.complete_until }
  claim any feed in feeds { result == feed.complete_until }

  feeds.map(feed => feed.complete_until).min() else panic("a garage has a gate")
}

// Takes in a report from one of this garage's gates. Returns false if it told us nothing new.
pub fn Garage.receive(edit self, report: Report) -> Bool {
  require report.sender().lane < @feeds.size

  // Only what's new has to be saved, since anything else changes nothing at all.
  claim result == not (old self).has_report(report)
  claim result or identical(self, old self)

  // No report is ignored or forgotten.
  claim every other: Report {
    if other == report or (old self).has_report(other) { @has_report(other) }
  }

  // **Never rewritten.**
  claim (old @ledger.lines).is_prefix_of(@ledger.lines)

  // **Only late evidence or an edit causes a correction:** an event that's in the correction, and
  // whose time every gate had already vouched for, or an edit that has just taken effect.
  claim every at in old @ledger.lines.size..@ledger.lines.size {
    if @ledger.lines[at].corrects is not none {
      (report is :record(_, :passage(passage))
          and @ledger.lines[at].cites(passage)
          and every feed in old @feeds { feed.vouches_for(passage.time) })
        or any turn in old @ledger.rulings.size..@ledger.rulings.size {
          explains(@ledger.rulings[turn], @ledger.lines[at])
        }
    }
  }

  // **Never lost.** An event is held from the moment that it counts as arrived, until it's struck.
  claim if report is :record(number, :passage(passage))
      and not (old @feeds)[passage.gate.lane].has(number) {
    result and @accounts_for(passage.key())
  }

  // **As edited.** The events that are held change only as the new rulings say, and each of those
  // goes by what was held at its turn.
  claim every event: EventKey {
    @holds(event) == is_held_after(
      (old self).would_hold(report, event),
      @ledger.rulings,
      old @ledger.rulings.size,
      event,
    )
  }

  claim have_right_verdicts(
    @ledger.rulings,
    old @ledger.rulings.size,
    event => (old self).would_hold(report, event),
  )
  claim are_in_turn(@ledger.rulings, old @ledger.rulings.size)

  // **No amendment changes how many events are held.** Only a new event adds one, and only a void
  // takes one away.
  spec is_new_event = result
    and report is :record(_, :passage(passage))
    and not (old self).accounts_for(passage.key())
  claim @waiting.size + @ledger.size() + voids_in(@ledger.rulings)
    == old @waiting.size
      + (old @ledger).size()
      + voids_in(old @ledger.rulings)
      + if is_new_event { 1 } else { 0 }

  // No edit is lost or made up.
  claim every change: Frozen<Edit> {
    @arrived_edits.has(change)
      == ((old @arrived_edits).has(change)
        or (result and report is :record(_, :edit(sent)) and sent == change))
  }

  // No passage is made up. An amendment changes only its plate and its mark.
  claim every passage: Passage {
    if @waiting.items().has(passage) or @ledger.has(passage) {
      any given: Passage {
        (old self).was_given(report, given) and passage.comes_from(given)
      }
    }
  }

  // A report counts for its own gate, and only for what it says.
  claim @feeds.size == old @feeds.size
  claim every lane, feed in @feeds {
    every other: Size {
      feed.has(other)
        == ((old @feeds)[lane].has(other)
          or (report is :record(number, record) and record.gate().lane == lane and number == other))
    }
  }

  claim every lane, feed in @feeds {
    feed.heard
      == (old @feeds)[lane].heard
        + if result and report is :watermark(gate, mark) and gate.lane == lane {
          [mark]
        } else {
          []
        }
  }

  match report {
    :record(number, record) => {
      if not @feeds[record.gate().lane].add_record(number) { return false }
      match record {
        :passage(passage) => if @arrived.add(passage.key()) {
          prove passages_for(@waiting.items(), passage.key()) == 0
          @waiting.push(passage, is_older)
        }
        :edit(change) => if @arrived_edits.add(change) { @waiting_edits.push(change, goes_before) }
      }
    }
    :watermark(gate, mark) => if not @feeds[gate.lane].add_watermark(mark) { return false }
  }

  // Only the event that has just arrived can be older than something that's filed.
  prove every late in @waiting.items() {
    if @ledger.has_any_later(late) {
      report is :record(_, :passage(passage))
        and passage == late
        and every feed in old @feeds { feed.vouches_for(late.time) }
    }
  } by {
    later_means_vouched(old self, late)
  }

  // With the report taken in, the garage is as `settle` needs it.
  prove each_once(@waiting.items())
  prove every passage in @waiting.items() { (old self).was_given(report, passage) }
  prove every event: EventKey {
    (old self).would_hold(report, event) == is_held(@waiting.items(), @ledger, event)
  }

  prove every event: EventKey {
    not (@ledger.knows(event) and has_event(@waiting.items(), event))
  }

  prove every event: EventKey {
    @arrived.has(event)
      == (is_held(@waiting.items(), @ledger, event) or was_struck(@ledger.rulings, event))
  }

  settle(horizon_of(@feeds), edit @waiting, edit @waiting_edits, edit @ledger, edit @arrived)
  true
}

// What a report would make of this garage. Proofs use it to say that a report was handed over, and
// to them it's none if `receive` doesn't return.
pub fn Garage.after(self, report: Report) -> Garage? {
  var garage = copy self
  _ = garage.receive(report)
  garage
}

// What a gate is keeping from becoming final, and why.
pub data Holdup {
  held: Int,  // how many passages and edits are waiting for it
  last_watermark: Time,
  missing: Int,  // how many records that watermark covers that haven't arrived
}

pub fn Garage.holdup(self, lane: Size) -> Holdup {
  require lane < @feeds.size

  // **The right gates are named:** those that don't vouch for something that's waiting.
  claim (result.held > 0)
    == ((any passage in @waiting.items() { not @feeds[lane].vouches_for(passage.time) })
      or any change in @waiting_edits.items() { not @feeds[lane].vouches_for(change.time) })

  claim result.held
    == @waiting.items().count(passage => not @feeds[lane].vouches_for(passage.time))
      + @waiting_edits.items().count(change => not @feeds[lane].vouches_for(change.time))

  // **And so is the reason:** the gate's newest watermark, if any, and how many records that lacks.
  claim every mark in @feeds[lane].heard { mark.until <= result.last_watermark }
  claim any mark in @feeds[lane].heard + [Watermark { until: 0, count: 0 }] {
    result.last_watermark == mark.until and result.missing == @feeds[lane].count_missing(mark)
  }

  feed = @feeds[lane]
  prove every passage in @waiting.items() {
    (passage.time < feed.complete_until) == feed.vouches_for(passage.time)
  } by {
    complete_until_is_exact(feed, passage.time)
  }

  prove every change in @waiting_edits.items() {
    (change.time < feed.complete_until) == feed.vouches_for(change.time)
  }

  held = @waiting.unordered().count(passage => passage.time >= feed.complete_until)
    + @waiting_edits.unordered().count(change => change.time >= feed.complete_until)
  match feed.pending.max_by(mark => mark.until) {
    some(mark) if mark.until > feed.complete_until => Holdup {
      held,
      last_watermark: mark.until,
      missing: feed.missing(mark).size,
    }
    else => Holdup { held, last_watermark: feed.complete_until, missing: 0 }
  }
}
