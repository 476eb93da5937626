// Words an outcome for the operator.
import unicode
import ./blame { Blame, blames }
import ./clock { show }
import ./edits { Edit, goes_before }
import ./garage { Garage, Holdup }
import ./ledger { Ruling }
import ./operator { Notice, Posting }
import ./outcome { Outcome }
import ./pairing { Finding }
import ./passage { Direction, GateId, Passage }
import ./scenario { Layout, Node }

// Everything that the operator saw, as it happened.
pub fn timeline(layout: Layout, outcome: Outcome) -> Text {
  var text = ""
  for (time, notice) in outcome.notices {
    text.add("{show(time)}  {describe_notice(layout, notice)}\n")
  }

  text
}

fn describe_notice(layout: Layout, notice: Notice) -> Text {
  match notice {
    :posted(posting) => describe_posting(layout, posting)
    :cut(gate, some(until)) => "{gate_name(layout, gate)} loses its link until {show(until)}"
    :cut(gate, none) => "{gate_name(layout, gate)} loses its link for good"
    :crashed(node) => "{node_name(layout, node)} crashes"
    :restarted(node) => "{node_name(layout, node)} restarts"
    :overdue(gate, holdup) => "HELD UP at {describe_holdup(layout, gate, holdup)}"
    :caught_up(gate) => "{gate_name(layout, gate)} has caught up"
    :double_of(kept) => {
      event = "{kept.plate} {way(kept.direction)} {show(kept.time)}"
      "{gate_name(layout, kept.gate)} ignores a double of {event}"
    }
  }
}

// People count lines from 1.
fn line_name(layout: Layout, garage: Size, position: Size) -> Text {
  "{layout.sites[garage].name} #{position + 1}"
}

fn describe_posting(layout: Layout, posting: Posting) -> Text {
  name = line_name(layout, posting.garage, posting.position)
  if posting.line.ruling is some(ruling) { return "{name}  {describe_ruling(layout, ruling)}" }

  findings = posting.line.findings.map(finding => describe_finding(layout, finding))
  earlier = posting.line.corrects else return "{name}  {findings.join("; ")}"

  var text = "{name}  CORRECTS #{earlier.line + 1}\n            was  {describe_finding(layout, earlier.finding)}"
  for finding in findings { text.add("\n            now  {finding}") }
  if findings.is_empty() { text.add("\n            now  withdrawn") }
  text
}

fn describe_finding(layout: Layout, finding: Finding) -> Text {
  match finding {
    :stay(entry, exit) =>
      "stay      {entry.plate}  {describe_passage(layout, entry)}, {describe_passage(layout, exit)}"
    :no_exit(entry) => "no exit   {entry.plate}  {describe_passage(layout, entry)}"
    :no_entry(exit) => "no entry  {exit.plate}  {describe_passage(layout, exit)}"
  }
}

fn describe_passage(layout: Layout, passage: Passage) -> Text {
  note = match passage.source {
    :camera => ""
    :handwritten => " (handwritten)"
    :amended => " (amended)"
  }

  "{way(passage.direction)} {show(passage.time)} {layout.name_of(:gate(passage.gate))}{note}"
}

fn way(direction: Direction) -> Str {
  if direction == :entry { "in" } else { "out" }
}

fn describe_edit(layout: Layout, change: Edit) -> Text {
  event = "{change.plate}  {way(change.direction)} {show(change.event_time)}"
  made = "made {show(change.time)} {layout.name_of(:gate(change.gate))}"
  match change.new_plate {
    some(plate) => "amend     {event} to {plate}, {made}"
    none => "void      {event}, {made}"
  }
}

fn describe_ruling(layout: Layout, ruling: Ruling) -> Text {
  described = describe_edit(layout, ruling.change)
  match ruling.verdict {
    :applied => described
    :no_such_event => "{described}: no such event"
    :already_there => {
      plate = ruling.change.new_plate else panic("only an amendment adds an event")
      "{described}: {plate} has that event already"
    }
  }
}

fn describe_holdup(layout: Layout, gate: GateId, holdup: Holdup) -> Text {
  time = show(holdup.last_watermark)
  reason = if holdup.missing > 0 {
    "its watermark of {time} covers {holdup.missing.with_noun("missing event", "missing events")}"
  } else {
    "no watermark since {time}"
  }

  waiting = holdup.held.with_noun("event waits", "events wait")
  "{layout.sites[gate.garage].name} by {gate_name(layout, gate)}: {reason}, {waiting} for it"
}

fn gate_name(layout: Layout, gate: GateId) -> Text { node_name(layout, :gate(gate)) }

fn node_name(layout: Layout, node: Node) -> Text {
  "{if node is :gate(_) { "gate" } else { "reconciler" }} {layout.name_of(node)}"
}

// The findings that still lack a partner, the entries of parked cars, and the passages and edits
// that aren't final, one to a line.
pub fn loose_ends(layout: Layout, outcome: Outcome) -> Text {
  var unmatched = List<Text>(), parked = List<Text>(), waiting = List<Text>()
  for at, garage in outcome.garages {
    standing = garage.ledger.standing.entry_list().filter(entry => entry.key is not :stay(_, _))
    for entry in standing.sorted_by(entry => entry.value) {
      unmatched.push("{line_name(layout, at, entry.value)}  {describe_finding(layout, entry.key)}")
    }

    for entry in garage.ledger.parked().sorted_by(entry => (entry.time, entry.plate[..])) {
      parked.push(describe_unpaired(layout, entry))
    }

    for passage in garage.waiting.unordered().sorted_by(passage => passage.rank()) {
      waiting.push(describe_unpaired(layout, passage))
    }

    var changes = copy garage.waiting_edits
    while changes.pop(goes_before) is some(change) {
      waiting.push("{layout.sites[at].name}  {describe_edit(layout, change)}")
    }
  }

  section("Still unmatched", unmatched)
    + section("Still parked", parked)
    + section("Not final yet", waiting)
}

fn describe_unpaired(layout: Layout, passage: Passage) -> Text {
  "{layout.sites[passage.gate.garage].name}  {passage.plate}  {describe_passage(layout, passage)}"
}

// Where each garage stands at the end, and what's holding it up.
pub fn summary(layout: Layout, outcome: Outcome) -> Text {
  var rows: List<List<Text>> = [
    [
      "garage", "final before", "stays", "no exit", "no entry", "corrections", "parked", "waiting",
      "to arrive",
    ],
  ]
  for at, garage in outcome.garages {
    rows.push(
      [layout.sites[at].name, show(garage.horizon())] + totals(garage, outcome.undelivered(at))
    )
  }

  messages = outcome.messages
  section(
    "At {show(outcome.end)}",
    unicode.format_table(rows, [unicode.Align.left] + List.filled(8, unicode.Align.right))
      .lines()
      .map(line => copy line),
  )
    + section("Held up", blames(layout, outcome).map(blame => describe_blame(layout, blame)))
    + section("Down", outcome.down.map(node => node_name(layout, node)))
    + "\nMessages: {messages.sent} sent, {messages.lost} lost, {messages.repeated} repeated\n"
}

fn totals(garage: Garage, undelivered: Int) -> List<Text> {
  ledger = garage.ledger
  counts = [
    ledger.standing.count((finding, _) => finding is :stay(_, _)),
    ledger.standing.count((finding, _) => finding is :no_exit(_)),
    ledger.standing.count((finding, _) => finding is :no_entry(_)),
    ledger.lines.count(line => line.corrects is not none),
    ledger.parked().size,
    garage.waiting.size + garage.waiting_edits.size,
    undelivered,
  ]
  counts.map(count => "{count}")
}

fn describe_blame(layout: Layout, blame: Blame) -> Text {
  match blame.cause {
    :gate_behind(gate, holdup) => describe_holdup(layout, gate, holdup)
    :reconciler_down => "{by_reconciler(layout, blame.garage)}: it's down"
    :reconciler_restarted(time) =>
      "{by_reconciler(layout, blame.garage)}: it restarted at {show(time)}"
  }
}

fn by_reconciler(layout: Layout, garage: Size) -> Text {
  site = layout.sites[garage]
  "{site.name} by {node_name(layout, :reconciler(site.reconciler))}"
}

fn section(title: Str, lines: [Text]) -> Text {
  if lines.is_empty() { "" } else { "\n{title}\n  {lines.join("\n  ")}\n" }
}
