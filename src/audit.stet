// Checks a finished run against the rules, from the nodes' disks and what the operator was shown.
// It calls none of the nodes' code, so that a mistake there can't hide here too.
import ./clock { Time }
import ./edits { Edit }
import ./ledger { Ruling, Verdict }
import ./operator { Posting }
import ./outcome { Outcome }
import ./pairing { Finding }
import ./passage { Direction, GateId, Passage }
import ./protocol { Report }
import ./scenario { Layout }

pub table Violation | message: Str {
  too_soon          | "a line was final before every gate had vouched for it"
  rewritten         | "the ledger differs from the lines that the operator was shown"
  bad_correction    | "a correction doesn't point to a standing finding"
  counted_twice     | "a finding was stated twice"
  wrong_findings    | "the ledger isn't the pairing of the events that arrived, as edited"
  wrong_record      | "an event that arrived isn't the one in its gate's log"
  wrong_edits       | "the edits didn't each take effect once, in turn and with the right result"
}

// A finding without its gates, which depend on which passage for an event came first.
pub data Visit { plate: Text, entry: Time?, exit: Time? }

pub fn visit_of(finding: Finding) -> Visit {
  match finding {
    :stay(entry, exit) => Visit { plate: entry.plate, entry: entry.time, exit: exit.time }
    :no_exit(entry) => Visit { plate: entry.plate, entry: entry.time, exit: none }
    :no_entry(exit) => Visit { plate: exit.plate, entry: none, exit: exit.time }
  }
}

// Pairs passages the plain way, with all of them at hand.
pub fn pair_all(passages: [Passage]) -> Set<Visit> {
  var events = passages.map(passage => (passage.time, passage.direction == :entry, passage.plate))
  events.sort()
  events.dedup()

  var inside_since = Map<Text, Time>(), visits = Set<Visit>()
  for (time, is_entry, plate) in events {
    entry = inside_since.swap_remove(plate)
    if is_entry { inside_since[plate] = time }
    if not is_entry {
      visits.add(Visit { plate, entry, exit: time })
    } else if entry is not none {
      visits.add(Visit { plate, entry, exit: none })
    }
  }

  visits
}

// Fails with the first violation that it finds.
pub fn check(layout: Layout, outcome: Outcome) {
  var postings = List.filled(layout.sites.size, List<Posting>())
  for (_, notice) in outcome.notices {
    if notice is :posted(posting) { postings[posting.garage].push(posting) }
  }

  var positions = Map.of(layout.gates(), gate => (gate, List<Int>()))
  for journal in outcome.journals {
    for at, report in journal { positions[report.sender()].push(at) }
  }

  for garage in 0..layout.sites.size {
    check_garage(layout, outcome, garage, postings[garage], positions)
  }
}

// `positions` says where each gate's reports are in its reconciler's journal.
fn check_garage(
  layout: Layout,
  outcome: Outcome,
  garage: Size,
  postings: [Posting],
  positions: Map<GateId, List<Int>>,
) {
  if postings.map(posting => posting.line) != outcome.garages[garage].ledger.lines {
    fail Violation.rewritten
  }

  journal = outcome.journals[layout.sites[garage].reconciler]
  vouched = layout.gates_of(garage).map(gate => vouched_times(journal, positions[gate]))
  for posting in postings {
    horizon = horizon_at(vouched, posting.journal_size)
    if posting.line.ruling is some(ruling) and ruling.change.time >= horizon {
      fail Violation.too_soon
    }

    for visit in posting.line.findings.map(visit_of) {
      if [visit.entry, visit.exit].any(time => time is some(t) and t >= horizon) {
        fail Violation.too_soon
      }
    }
  }

  final_horizon = horizon_at(vouched, journal.size)
  var due = List<(Int, Passage)>(), turns = Map<Frozen<Edit>, Int>()
  for at in layout.gates_of(garage).flat_map(gate => positions[gate]) {
    :record(number, record) = journal[at] else continue
    if outcome.gate_logs[record.gate()].get(number) != record { fail Violation.wrong_record }
    match record {
      :passage(passage) => if passage.time < final_horizon { due.push((at + 1, passage)) }
      :edit(change) => if change.time < final_horizon {
        _ = turns.get_or_insert(change, max(at + 1, first_vouched(vouched, change.time)))
      }
    }
  }

  (rulings, edited) = apply_edits(due, turns)
  if postings.filter_map(posting => posting.line.ruling) != rulings { fail Violation.wrong_edits }
  if read_ledger(postings) != pair_all(edited) { fail Violation.wrong_findings }
}

// An event, as an edit names it.
data Event { plate: Text, direction: Direction, time: Time }

fn event_of(passage: Passage) -> Event {
  Event { plate: passage.plate, direction: passage.direction, time: passage.time }
}

fn named_by(change: Edit) -> Event {
  Event { plate: change.plate, direction: change.direction, time: change.event_time }
}

fn added_by(change: Edit) -> Event? { Event { ..named_by(change), plate: try change.new_plate } }

// Works out each edit's result, and the passages that are left. Each passage comes with the
// journal's size when it arrived, and each edit with the size at which it was due.
fn apply_edits(
  take arrivals: List<(Int, Passage)>,
  turns: Map<Frozen<Edit>, Int>,
) -> (List<Ruling>, List<Passage>) {
  var named = Set.of(turns.map((change, _) => named_by(change)))
  named.extend(turns.filter_map((change, _) => added_by(change)))
  var left = List<Passage>(), held = Map<Event, (Int, Passage)>()
  for (since, passage) in take arrivals {
    event = event_of(passage)
    if not named.has(event) {
      left.push(passage)
    } else if since <= (held.get(event)?.0 else since) {
      held[event] = (since, passage)
    }
  }

  var rulings = List<Ruling>()
  for change in turns.keys().sorted_by(change => (change.time, change.gate.lane, change.order)) {
    var verdict = Verdict.no_such_event
    if held.get(named_by(change)) is some((since, _)) and since <= turns[change] {
      is_taken = added_by(change) is some(added)
        and held.get(added) is some((other_since, _))
        and other_since <= turns[change]
      verdict = if is_taken { :already_there } else { :applied }
    }

    rulings.push(Ruling { change, verdict })
    if verdict != :applied { continue }

    (_, struck) = held.swap_remove(named_by(change)) else panic("it was just found")
    plate = change.new_plate else continue
    amended = Passage { ..struck, plate }
    held[event_of(amended)] = (turns[change], amended)
  }

  for _, (_, passage) in held { left.push(passage) }
  (rulings, left)
}

// What the lines come to, once their corrections are applied.
fn read_ledger(postings: [Posting]) -> Set<Visit> {
  var stated_at = Map<Visit, Int>()
  for position, posting in postings {
    if posting.line.corrects is some(earlier)
        and stated_at.swap_remove(visit_of(earlier.finding)) != earlier.line {
      fail Violation.bad_correction
    }

    for finding in posting.line.findings {
      if stated_at.put(visit_of(finding), position) is not none { fail Violation.counted_twice }
    }
  }

  Set.of(stated_at.keys())
}

// A gate had vouched for everything before `until` once the journal had this many reports.
data Vouched { journal_size: Int, until: Time }

// The result rises in both fields.
fn vouched_times(journal: [Report], positions: [Int]) -> List<Vouched> {
  var arrived_at = Map<Int, Int>()
  for at in positions {
    if journal[at] is :record(number, _) { _ = arrived_at.get_or_insert(number, at + 1) }
  }

  // How long the journal was when the first n records were all in it.
  var all_in: List<Int> = [0]
  while arrived_at.get(all_in.size - 1) is some(size) {
    all_in.push(max(size, all_in[all_in.size - 1]))
  }

  var steps: List<Vouched> = [Vouched { journal_size: 0, until: 0 }]
  for at in positions {
    if journal[at] is :watermark(_, mark) and all_in.get(mark.count) is some(size) {
      steps.push(Vouched { journal_size: max(size, at + 1), until: mark.until })
    }
  }

  steps.sort_by(step => step.journal_size)
  for at in 1..steps.size { steps[at].until = max(steps[at].until, steps[at - 1].until) }
  steps
}

fn horizon_at(gates: [List<Vouched>], journal_size: Int) -> Time {
  times = gates.map(
    steps => steps[steps.partition_point(step => step.journal_size <= journal_size) - 1].until
  )
  times.min() else panic("a garage has a gate")
}

// How long the journal was when the last of the gates vouched for this time. They all must have.
fn first_vouched(gates: [List<Vouched>], time: Time) -> Int {
  sizes = gates.map(steps => steps[steps.partition_point(step => step.until <= time)].journal_size)
  sizes.max() else panic("a garage has a gate")
}
